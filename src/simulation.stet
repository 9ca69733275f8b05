// Runs a scenario one tick at a time. In each tick, messages arrive, the sites decide, and then the
// requests are served.
part proofs/simulation

import ./admission { guest_load, is_admitted, is_next_to_refuse, load }
import ./messages { Message }
import ./network { Network }
import ./scenario { Demand, Scenario, SiteId, Tick }
import ./site { Conditions, Site }
import ./spare { is_in_notice, lendable, most_lendable, own_demand, recent_spare, spare_at }
import ./steps { are_same_ways, routed_to }
import ./sums { sum_by_positions }
import ./tally { Tally }

pub type Simulation {
  pub readonly scenario: Scenario,
  pub readonly sites: List<Site>,
  // For each site, its flows' positions in the scenario's demands, in the order of its routes.
  flows_at: List<List<Size>>,
  pub readonly network: Network,
  pub readonly now: Tick,
  // One tally for each of the scenario's demands, over all the ticks so far.
  pub readonly totals: List<Tally>,
}
  claim @sites.size == @flows_at.size == @scenario.sites.size
  claim every demand in @scenario.demands {
    demand.flow.delays_ms.size == @sites.size and demand.flow.home < @sites.size
  }
  claim every id, flows in @flows_at { are_flows_of(flows, @scenario.demands, id) }
  claim every id, site in @sites { has_routes_for(site, @flows_at[id], @scenario.demands) }
  claim @totals.size == @scenario.demands.size
  claim every index, total in @totals { total.flow == @scenario.demands[index].flow }
  claim every id, site in @sites {
    site.id == id and site.policy == @scenario.policy and site.site_count() == @sites.size
  }
  // Whatever happens to the messages, a guest counts only on room that its host is holding for it.
  claim are_promises_backed(@sites, @now) and are_offers_backed(@network, @sites, @now)
  // No room is promised twice.
  claim every site in @sites { lends_only_spare_room(site, @scenario, @now) }

// Whether a site's promises for each tick from `now` on add up to no more than it could lend in one
// of the ticks when they could have been made.
spec fn lends_only_spare_room(site: Site, scenario: Scenario, now: Int) -> Bool {
  site.spare.recorded() == recent_spare(scenario, site.id, now) and every later: Tick {
    first = later - scenario.policy.lease_ticks + 1
    later < now or site.lender.in_force(later) <= most_lendable(scenario, site.id, first, now)
  }
}

spec fn are_promises_backed(sites: [Site], now: Tick) -> Bool {
  every guest_id, guest in sites {
    every host_id, host in sites {
      every later: Tick {
        later < now or guest.holds(host_id, later) <= host.owes(guest_id, later)
      }
    }
  }
}

spec fn are_offers_backed(network: Network, sites: [Site], now: Tick) -> Bool {
  every message: Message {
    not network.carries(message) or is_backed(message, sites, now)
  }
}

spec fn is_backed(message: Message, sites: [Site], now: Tick) -> Bool {
  message.from < sites.size and sites[message.from].stands_behind(message, now)
}

spec fn are_routes_promised(guests: [Site], hosts: [Site], now: Tick) -> Bool {
  every guest_id, guest in guests {
    every host_id, host in hosts {
      routed_to(guest.router.routes, host_id) <= host.owes(guest_id, now)
    }
  }
}

// Whether a site has kept to its steps in this tick, has shared its room, and has promised no more
// for this tick than it could lend.
spec fn has_acted(site: Site, before: Site, scenario: Scenario, flows: [Size], now: Tick) -> Bool {
  first = now - scenario.policy.lease_ticks + 1
  site.has_stepped_since(before, demand_of(flows, scenario, now), now)
    and site.has_shared_since(before, lendable(scenario, site.id, now), now)
    and site.lender.in_force(now) <= most_lendable(scenario, site.id, first, now + 1)
}

spec fn demand_of(flows: [Size], scenario: Scenario, now: Tick) -> [Size] {
  flows.map(index => scenario.demands.get(index)?.requests.amount_at(now) else 0)
}

// Whether `flows` has the position of each demand whose home is `id`, once.
spec fn are_flows_of(flows: [Size], demands: [Demand], id: SiteId) -> Bool {
  flows.all_distinct(index => index)
    and (every index in flows { index < demands.size and demands[index].flow.home == id })
    and every index, demand in demands { demand.flow.home != id or flows.has(index) }
}

spec fn has_routes_for(site: Site, flows: [Size], demands: [Demand]) -> Bool {
  site.router.routes.size == flows.size and every position, index in flows {
    index < demands.size and site.router.routes[position].flow == demands[index].flow
  }
}

pub fn Simulation.new(take scenario: Scenario) -> Simulation {
  require scenario.demands.all(demand => {
    demand.flow.delays_ms.size == scenario.sites.size and demand.flow.may_use(demand.flow.home)
  })

  claim result.scenario == old scenario and result.now == 0
  claim every total in result.totals { total.demand == 0 }

  flows = scenario.demands.map(demand => demand.flow)
  site_count = scenario.sites.size
  flows_at = List.filled_by(site_count, id => flows_of(scenario.demands, id))
  sites = List.filled_by(site_count, id => {
    Site.new(id, site_count, scenario.policy, flows_at[id].map(index => flows[index]))
  })

  totals = flows.map(flow => Tally.new(flow))
  Simulation { network: Network.new(scenario.faults), scenario, sites, flows_at, now: 0, totals }
}

// Returns the positions of a site's own demands, the most delay-sensitive first.
fn flows_of(demands: [Demand], id: SiteId) -> List<Size> {
  claim are_flows_of(result, demands, id)

  List<Size>
    .filled_by(demands.size, index => index)
    .filter(index => demands[index].flow.home == id)
    .sorted_by(index => demands[index].flow.limit_ms)
}

pub fn Simulation.is_over(self) -> Bool { @now >= @scenario.ticks }

// How many of a demand's requests in `tick` its home sends to a site, by the route that it has now.
pub spec fn Simulation.sent(self, index: Int, site: SiteId, tick: Int) -> Int {
  demand = @scenario.demands.get(index) else return 0
  position = @flows_at[demand.flow.home].find(index) else return 0
  @sites[demand.flow.home].router.routes[position].sent_to(site, demand.requests.amount_at(tick))
}

// The same, for all the demands together.
pub spec fn Simulation.arrivals(self, site: SiteId, tick: Int) -> Int {
  range_list(0, @scenario.demands.size).sum(index => @sent(index, site, tick))
}

// The same, for the demands whose home is elsewhere.
pub spec fn Simulation.guests(self, host: SiteId, tick: Int) -> Int {
  range_list(0, @scenario.demands.size).sum(index => @sent_as_guest(index, host, tick))
}

spec fn Simulation.sent_as_guest(self, index: Int, host: SiteId, tick: Int) -> Int {
  if @scenario.demands.get(index)?.flow.home == host { 0 } else { @sent(index, host, tick) }
}

// All of a host's guests together fit in what it had spare in one tick of the last lease, and it
// has none while it's closed.
pub spec fn Simulation.is_not_swamped(self, host: SiteId, tick: Tick) -> Bool {
  opaque

  site = @scenario.sites.get(host) else return false
  guests = @guests(host, tick)
  guests == 0
    or (not site.is_closed_during(tick, tick + 1)
      and any earlier in @lease_start(tick)..tick { guests <= spare_at(@scenario, host, earlier) })
}

// A host refuses no guest, unless its capacity has fallen within the last lease.
pub spec fn Simulation.keeps_its_promises(
  self,
  host: SiteId,
  tallies: [Tally],
  tick: Tick,
) -> Bool {
  opaque

  site = @scenario.sites.get(host) else return false
  site.has_lost_capacity(@lease_start(tick), tick) or every index, tally in tallies {
    tally.flow.home == host or tally.served.get(host) == @sent(index, host, tick)
  }
}

// A host that has guests refuses nobody, unless its capacity has fallen or its own demand has risen
// within the last lease.
pub spec fn Simulation.is_unharmed_by_guests(
  self,
  host: SiteId,
  tallies: [Tally],
  tick: Tick,
) -> Bool {
  opaque

  site = @scenario.sites.get(host) else return false
  @guests(host, tick) == 0
    or load(tallies, host) == @arrivals(host, tick)
    or site.has_lost_capacity(@lease_start(tick), tick)
    or any earlier in @lease_start(tick)..tick {
      own_demand(@scenario, host, earlier) < own_demand(@scenario, host, tick)
    }
}

// A host serves no more guests than its limit for this very tick. It isn't sent more either, so it
// never has to refuse one for its limit.
pub spec fn Simulation.keeps_to_guest_limit(
  self,
  host: SiteId,
  tallies: [Tally],
  tick: Tick,
) -> Bool {
  opaque

  site = @scenario.sites.get(host) else return false
  guest_load(tallies, host) <= @guests(host, tick) <= site.guest_limit.amount_at(tick)
}

// The first tick whose promises haven't run out by `tick`.
spec fn Simulation.lease_start(self, tick: Tick) -> Int {
  max(tick - @scenario.policy.lease_ticks + 1, 0)
}

// Runs a tick, and returns its tally for each of the scenario's demands.
pub fn Simulation.advance(edit self) -> List<Tally> {
  claim @scenario == old @scenario and @now == old @now + 1
  claim result.size == @scenario.demands.size

  // Every request that the scenario makes in this tick is served or refused.
  claim every index, tally in result {
    demand = @scenario.demands[index]
    tally.flow == demand.flow
      and tally.served.sum() + tally.refused == demand.requests.amount_at(old @now)
  }

  // The totals grow by just this tick's figures.
  claim every index, total in @totals {
    before = (old @totals)[index]
    total.demand == before.demand + result[index].demand
      and total.refused == before.refused + result[index].refused
      and every site, amount in total.served {
        amount == before.served[site] + result[index].served[site]
      }
  }

  // Each site serves all that reaches it, up to its capacity and no further.
  claim every id, site in @scenario.sites {
    load(result, id) == min(@arrivals(id, old @now), site.true_capacity(old @now))
  }

  // Nothing is passed on: a site serves only what a flow's own home sent it. It refuses some of
  // that only once it has refused all that should go first.
  claim every index, tally in result {
    every site, amount in tally.served {
      sent = @sent(index, site, old @now)
      amount == sent or (amount < sent and is_next_to_refuse(result, site, tally.flow.value))
    }
  }

  // No site routes more to a host than that host had already promised it.
  claim are_routes_promised(@sites, old @sites, old @now)

  // Each site moves its traffic in steps, and lends its room to those who ask.
  claim every id, site in @sites {
    has_acted(site, (old @sites)[id], @scenario, @flows_at[id], old @now)
  }

  // What that means for each host and its guests.
  claim every host in 0..@sites.size {
    @is_not_swamped(host, old @now)
      and @keeps_its_promises(host, result, old @now)
      and @is_unharmed_by_guests(host, result, old @now)
      and @keeps_to_guest_limit(host, result, old @now)
  }

  now = @now
  @negotiate()

  capacities = @scenario.sites.map(site => site.capacity_at(now))
  var tallies = List.filled_by(@totals.size, index => @dispatch(index, now))
  spec dispatched = tallies
  admission.admit_everywhere(edit tallies, capacities)
  for index, tally in tallies { @totals[index].add(tally) }
  prove every id in 0..@sites.size { load(dispatched, id) == @arrivals(id, now) } by {
    loads_are_arrivals(self, dispatched, id, now)
  }

  prove every id in 0..@sites.size {
    @is_not_swamped(id, now)
      and @keeps_its_promises(id, tallies, now)
      and @is_unharmed_by_guests(id, tallies, now)
      and @keeps_to_guest_limit(id, tallies, now)
  } by {
    guests_fit_in_promises(self, old @sites, id, now)
    guests_in_spare_room_do_no_harm(self, dispatched, tallies, id, now)
  }

  tallies
}

// Has every site make this tick's decisions, and moves the clock on.
fn Simulation.negotiate(edit self) {
  claim @scenario == old @scenario and @totals == old @totals and @now == old @now + 1
  claim are_routes_promised(@sites, old @sites, old @now)
  claim every id, site in @sites {
    has_acted(site, (old @sites)[id], @scenario, @flows_at[id], old @now)
  }

  deliver(edit @network, edit @sites, @now)
  spec informed = @sites
  for id, flows in @flows_at {
    // The sites that have acted are a tick ahead of the rest.
    invariant every at, site in @sites {
      lends_only_spare_room(site, @scenario, if at < id { @now + 1 } else { @now })
    }

    // Acting changes a site's amounts and nothing else, and leaves every promise backed.
    invariant every at, site in @sites { is_same_site(site, (old @sites)[at]) }
    invariant are_promises_backed(@sites, @now) and are_offers_backed(@network, @sites, @now)
    invariant every done in 0..id {
      every host in 0..@sites.size {
        routed_to(@sites[done].router.routes, host) <= informed[done].holds(host, @now)
      }
    }

    spec before = @sites[id]
    messages = @sites[id].act(conditions(@scenario, id, flows, @now), @now)
    proof lending_stays_within_spare_room(@sites[id], before, @scenario, @now)
    prove has_acted(@sites[id], (old @sites)[id], @scenario, flows, @now)
    for message in messages { @network.send(message, @now) }
  }

  @now += 1
}

// What a site knows of itself. `flows` are its flows' positions in the scenario's demands.
fn conditions(scenario: Scenario, id: SiteId, flows: [Size], now: Tick) -> Conditions {
  proved require are_flows_of(flows, scenario.demands, id)
  claim result.demand == demand_of(flows, scenario, now)
  claim result.spare(scenario.policy) == spare_at(scenario, id, now)
  claim is_in_notice(scenario, id, now)
    == (result.closes_in is some(ticks) and ticks <= scenario.policy.notice_ticks)

  demand = flows.map(index => scenario.demands[index].requests.at(now))
  proof sum_by_positions(flows, scenario.demands.size, index => {
    if scenario.demands.get(index) is some(each) { each.requests.amount_at(now) } else { 0 }
  })

  prove demand.sum() == own_demand(scenario, id, now)
  site = scenario.sites[id]
  Conditions {
    demand,
    capacity: site.capacity_at(now),
    closes_in: site.closes_in(now),
    guest_limit: site.guest_limit.lowest_during(now, now + scenario.policy.lease_ticks),
  }
}

// Hands each site the messages that reach it in this tick.
fn deliver(edit network: Network, edit sites: [Site], now: Tick) {
  proved require are_promises_backed(sites, now) and are_offers_backed(network, sites, now)
  claim are_promises_backed(sites, now) and are_offers_backed(network, sites, now)
  claim every id, site in sites { site.has_only_listened_since((old sites)[id]) }

  for message in network.deliver(now) { sites[message.to].receive(message, now) }
}

fn Simulation.dispatch(self, index: Size, now: Tick) -> Tally {
  require index < @scenario.demands.size
  claim result.flow == @scenario.demands[index].flow
  claim result.demand == @scenario.demands[index].requests.amount_at(now)
  claim every site, amount in result.served { amount == @sent(index, site, now) }

  demand = @scenario.demands[index]
  home = demand.flow.home
  position = @flows_at[home].find(index) else panic("a flow's home has a route for it")
  @sites[home].router.routes[position].dispatch(demand.requests.at(now))
}
