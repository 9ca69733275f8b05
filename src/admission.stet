// What a site does with the requests that reach it. It serves them or refuses them, and has no way
// to send them on.
import ./scenario { Flow, SiteId }
import ./tally { Tally }

// Whether a site that's short of room refuses `first` before it refuses any of `second`. Guests
// were promised their room, so the site's own visitors come first. After that, the class decides.
pub spec fn is_refused_before(site: SiteId, first: Flow, second: Flow) -> Bool {
  if (first.home == site) != (second.home == site) {
    first.home == site
  } else {
    first.limit_ms > second.limit_ms
  }
}

pub spec fn load(tallies: [Tally], site: SiteId) -> Int {
  tallies.sum(tally => tally.served.get(site) else 0)
}

// Refuses whatever the site can't serve of the requests that were sent to it.
pub fn admit(edit tallies: [Tally], site: SiteId, capacity: Size) {
  require tallies.all(tally => site < tally.served.size)

  // The site serves all that it can, and no more.
  claim load(tallies, site) == min(load(old tallies, site), capacity)

  // It passes nothing on: what any other site serves stays as it was.
  claim every index, tally in tallies {
    before = (old tallies)[index]
    tally.flow == before.flow
      and tally.demand == before.demand
      and tally.served[site] <= before.served[site]
      and tally.served == before.served.with_item_at(site, tally.served[site])
  }

  // It refuses nothing while it still serves traffic that should have been refused first.
  claim every index, tally in tallies {
    tally.served[site] == (old tallies)[index].served[site] or every other in tallies {
      other.served[site] == 0 or not is_refused_before(site, other.flow.value, tally.flow.value)
    }
  }

  var excess = tallies.sum(tally => tally.served[site]) - capacity
  while excess > 0 {
    invariant excess == load(tallies, site) - capacity
    invariant load(tallies, site) <= load(old tallies, site)

    index = next_to_refuse(tallies, site) else panic("an overloaded site has requests")
    amount = min(excess, tallies[index].served[site])
    tallies[index].refuse(site, amount)
    excess -= amount
  }
}

// Returns the position of the flow that the site should refuse next, of those that it's serving.
// A tie goes against the later flow, as it does in the planner. If they disagreed, a site could
// move sensitive traffic to serve a flow that it then refused.
fn next_to_refuse(tallies: [Tally], site: SiteId) -> Size? {
  claim if result is some(chosen) {
    chosen < tallies.size and every tally in tallies {
      tally.served[site] == 0
        or not is_refused_before(site, tally.flow.value, tallies[chosen].flow.value)
    }
  }

  var chosen: Size? = none
  for index, tally in tallies {
    invariant every other in tallies[..index] {
      other.served[site] == 0
        or (chosen is some(at)
          and not is_refused_before(site, other.flow.value, tallies[at].flow.value))
    }

    if tally.served[site] == 0 { continue }
    if chosen is some(earlier)
        and rank(site, tallies[earlier].flow.value) > rank(site, tally.flow.value) {
      continue
    }

    chosen = index
  }

  chosen
}

fn rank(site: SiteId, flow: Flow) -> (Bool, Size) { (flow.home == site, flow.limit_ms) }
