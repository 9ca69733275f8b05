// What a site does with the requests that reach it. It serves them or refuses them, and has no way
// to send them on.
import ./scenario { Flow, SiteId }
import ./tally { Tally }

// Whether a site that's short of room refuses `first` before it refuses any of `second`. Guests
// were promised their room, so the site's own visitors come first. After that, the class decides.
pub spec fn is_refused_before(site: SiteId, first: Flow, second: Flow) -> Bool {
  if (first.home == site) != (second.home == site) {
    first.home == site
  } else {
    first.limit_ms > second.limit_ms
  }
}

pub spec fn load(tallies: [Tally], site: SiteId) -> Int {
  tallies.sum(tally => tally.served.get(site) else 0)
}

// Has every site refuse what it can't serve.
pub fn admit_everywhere(edit tallies: [Tally], capacities: [Size]) {
  require tallies.all(tally => tally.served.size == capacities.size)
  claim every index, tally in tallies {
    tally.flow == (old tallies)[index].flow and tally.demand == (old tallies)[index].demand
  }

  claim every site, capacity in capacities { is_admitted(tallies, old tallies, site, capacity) }

  for site, capacity in capacities {
    invariant every index, tally in tallies {
      sent = (old tallies)[index]
      tally.flow == sent.flow
        and tally.demand == sent.demand
        and every later in site..capacities.size { tally.served[later] == sent.served[later] }
    }

    invariant every done in 0..site { is_admitted(tallies, old tallies, done, capacities[done]) }

    admit(edit tallies, site, capacity)
  }
}

// Whether a site serves as much as it can of what it was `sent`, and has refused the rest in order.
pub spec fn is_admitted(tallies: [Tally], sent: [Tally], site: SiteId, capacity: Int) -> Bool {
  tallies.size == sent.size
    and load(tallies, site) == min(load(sent, site), capacity)
    and every index, tally in tallies {
      served = tally.served.get(site) else 0
      arrived = sent[index].served.get(site) else 0
      served == arrived or (served < arrived and is_next_to_refuse(tallies, site, tally.flow.value))
    }
}

// Whether the site serves nothing that it should refuse before `flow`.
pub spec fn is_next_to_refuse(tallies: [Tally], site: SiteId, flow: Flow) -> Bool {
  every other in tallies {
    (other.served.get(site) else 0) == 0 or not is_refused_before(site, other.flow.value, flow)
  }
}

pub spec fn guest_load(tallies: [Tally], site: SiteId) -> Int {
  tallies.sum(tally => if tally.flow.home == site { 0 } else { tally.served.get(site) else 0 })
}

pub proof fn guests_that_fit_are_served(
  tallies: [Tally],
  sent: [Tally],
  site: SiteId,
  capacity: Int,
) {
  require is_admitted(tallies, sent, site, capacity), guest_load(sent, site) <= capacity
  require every index, tally in tallies {
    tally.flow == sent[index].flow and site < tally.served.size
  }

  claim every index, tally in tallies {
    tally.flow.home == site or tally.served[site] == sent[index].served[site]
  }
}

// Refuses whatever the site can't serve of the requests that were sent to it.
fn admit(edit tallies: [Tally], site: SiteId, capacity: Size) {
  require tallies.all(tally => site < tally.served.size)

  // The site serves all that it can, and no more.
  claim load(tallies, site) == min(load(old tallies, site), capacity)

  // It passes nothing on: what any other site serves stays as it was.
  claim every index, tally in tallies {
    before = (old tallies)[index]
    tally.flow == before.flow
      and tally.demand == before.demand
      and tally.served[site] <= before.served[site]
      and tally.served == before.served.with_item_at(site, tally.served[site])
  }

  // It refuses nothing while it still serves traffic that should have been refused first.
  claim every index, tally in tallies {
    tally.served[site] == (old tallies)[index].served[site] or every other in tallies {
      other.served[site] == 0 or not is_refused_before(site, other.flow.value, tally.flow.value)
    }
  }

  var excess = tallies.sum(tally => tally.served[site]) - capacity
  while excess > 0 {
    invariant excess == load(tallies, site) - capacity
    invariant load(tallies, site) <= load(old tallies, site)

    index = next_to_refuse(tallies, site) else panic("an overloaded site has requests")
    amount = min(excess, tallies[index].served[site])
    tallies[index].refuse(site, amount)
    excess -= amount
  }
}

// Returns the position of the flow that the site should refuse next, of those that it's serving.
// A tie goes against the later flow, as it does in the planner. If they disagreed, a site could
// move sensitive traffic to serve a flow that it then refused.
fn next_to_refuse(tallies: [Tally], site: SiteId) -> Size? {
  claim if result is some(chosen) {
    chosen < tallies.size and every tally in tallies {
      tally.served[site] == 0
        or not is_refused_before(site, tally.flow.value, tallies[chosen].flow.value)
    }
  }

  var chosen: Size? = none
  for index, tally in tallies {
    invariant every other in tallies[..index] {
      other.served[site] == 0
        or (chosen is some(at)
          and not is_refused_before(site, other.flow.value, tallies[at].flow.value))
    }

    if tally.served[site] == 0 { continue }
    if chosen is some(earlier)
        and rank(site, tallies[earlier].flow.value) > rank(site, tally.flow.value) {
      continue
    }

    chosen = index
  }

  chosen
}

fn rank(site: SiteId, flow: Flow) -> (Bool, Size) { (flow.home == site, flow.limit_ms) }
