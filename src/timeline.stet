// A table of how each site's figures changed during a run.
import unicode { Align }
import ./report { cell }
import ./scenario { SiteId, SiteSetup, Tick }
import ./tally { Tally }

pub type Timeline {
  sites: List<SiteSetup>,
  // The figures in each site's latest row.
  latest: List<List<Text>>,
  rows: List<List<Text>>,
}

pub fn Timeline.new(take sites: List<SiteSetup>) -> Timeline {
  heading: List<Text> = [
    "tick", "site", "capacity", "guests", "demand", "home", "away", "refused", "served away",
  ]
  Timeline { latest: List.filled(sites.size, List<Text>()), sites, rows: [heading] }
}

// Adds a row for each site whose figures differ from the tick before.
pub fn Timeline.record(edit self, now: Tick, tallies: [Tally]) {
  for id, site in @sites {
    figures = site_figures(@sites, id, now, tallies)
    if figures == @latest[id] { continue }
    start: List<Text> = ["{now}", site.name]
    @rows.push(start + figures)
    @latest[id] = figures
  }
}

pub fn Timeline.text(self) -> Text {
  unicode.format_table(@rows, [Align.right, Align.left] + List.filled(6, Align.right))
}

fn site_figures(sites: [SiteSetup], id: SiteId, now: Tick, tallies: [Tally]) -> List<Text> {
  own = tallies.filter(tally => tally.flow.home == id)
  home = own.sum(tally => tally.served[id])
  amounts = [
    sites[id].capacity_at(now),
    tallies.sum(tally => tally.served[id]) - home,
    own.sum(tally => tally.demand),
    home,
    own.sum(tally => tally.served.sum()) - home,
    own.sum(tally => tally.refused),
  ]

  amounts.map(amount => cell(amount)) + [describe_away(sites, own)]
}

// Says how much of each class was served at each host, as in "video at paris 150".
fn describe_away(sites: [SiteSetup], own: [Tally]) -> Text {
  var amounts = Map<(Text, SiteId), Int>()
  for tally in own {
    for host, amount in tally.served {
      if amount > 0 and host != tally.flow.home {
        amounts.get_or_insert((tally.flow.class, host), 0) += amount
      }
    }
  }

  amounts
    .map(((class, host), amount) => "{class} at {sites[host].name} {amount.with_commas()}")
    .join("; ")
}
