// The tables that the command prints.
import unicode { Align }
import ./network { Network }
import ./scenario { SiteSetup }
import ./tally { Tally }

// Shows where each region's requests were served, with a column for each site.
pub fn served_table(sites: [SiteSetup], totals: [Tally]) -> Text {
  var heading: List<Text> = ["region", "class", "demand"]
  heading.append(sites.map(site => site.name))
  heading.push("refused")

  var rows: List<List<Text>> = [heading]
  for tally in totals {
    rows.push(
      served_row(tally.flow.region, tally.flow.class, tally.demand, tally.served, tally.refused)
    )
  }

  served = List<Size>.filled_by(sites.size, site => totals.sum(tally => tally.served[site]))
  demand = totals.sum(tally => tally.demand)
  rows.push(served_row("total", "", demand, served, totals.sum(tally => tally.refused)))

  unicode.format_table(rows, [Align.left, Align.left] + List.filled(sites.size + 2, Align.right))
}

fn served_row(region: Str, class: Str, demand: Size, served: [Size], refused: Size) -> List<Text> {
  var row: List<Text> = [region, class, cell(demand)]
  row.append(served.map(cell))
  row.push(cell(refused))
  row
}

pub fn message_counts(network: Network) -> Text {
  "messages: {network.sent.with_commas()} sent, {network.lost.with_commas()} lost, "
    + "{network.repeated.with_commas()} repeated\n"
}

pub fn urgent_counts(totals: [Tally]) -> Text {
  urgent = totals.filter(tally => tally.flow.is_urgent)
  (refused, demand) = (urgent.sum(tally => tally.refused), urgent.sum(tally => tally.demand))
  "urgent: {refused.with_commas()} of {demand.with_commas()} refused\n"
}

// A dash for zero makes the amounts that matter stand out.
pub fn cell(amount: Size) -> Text {
  if amount == 0 { "-" } else { amount.with_commas() }
}
