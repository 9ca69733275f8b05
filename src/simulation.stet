// Runs a scenario one tick at a time. In each tick, messages arrive, the sites decide, and then the
// requests are served.
import ./admission
import ./network { Network }
import ./scenario { Scenario, SiteId, Tick }
import ./site { Conditions, Site }
import ./tally { Tally }

pub type Simulation {
  scenario: Scenario,
  pub readonly sites: List<Site>,
  // For each site, its flows' positions in the scenario's demands, in the order of its routes.
  flows_at: List<List<Size>>,
  pub readonly network: Network,
  pub readonly now: Tick,
  // One tally for each of the scenario's demands, over all the ticks so far.
  pub readonly totals: List<Tally>,
}

pub fn Simulation.new(take scenario: Scenario) -> Simulation {
  flows = scenario.demands.map(demand => demand.flow)
  site_count = scenario.sites.size
  flows_at = List.filled_by(site_count, id => {
    List<Size>
      .filled_by(flows.size, index => index)
      .filter(index => flows[index].home == id)
      .sorted_by(index => flows[index].limit_ms)
  })

  sites = List.filled_by(site_count, id => {
    Site.new(id, site_count, scenario.policy, flows_at[id].map(index => flows[index]))
  })

  totals = flows.map(flow => Tally.new(flow))
  Simulation { network: Network.new(scenario.faults), scenario, sites, flows_at, now: 0, totals }
}

pub fn Simulation.is_over(self) -> Bool { @now >= @scenario.ticks }

// Runs a tick, and returns its tally for each of the scenario's demands.
pub fn Simulation.advance(edit self) -> List<Tally> {
  // Every request that the scenario makes in this tick is served or refused, and added to the
  // totals.
  claim result.size == @scenario.demands.size and @now == old @now + 1
  claim every index, tally in result {
    demand = (old @scenario).demands[index].requests.amount_at(old @now)
    tally.served.sum() + tally.refused == demand
      and @totals[index].demand == (old @totals)[index].demand + demand
  }

  // No site serves more than its capacity.
  claim every id, site in @scenario.sites {
    admission.load(result, id) <= site.true_capacity(old @now)
  }

  demand = @scenario.demands.map(each => each.requests.at(@now))
  capacities = @scenario.sites.map(site => site.capacity_at(@now))
  @negotiate(demand, capacities)

  var tallies = List.filled_by(demand.size, index => @dispatch(index, demand[index]))
  for id, capacity in capacities { admission.admit(edit tallies, id, capacity) }
  for index, tally in tallies { @totals[index].add(tally) }
  @now += 1
  tallies
}

fn Simulation.negotiate(edit self, demand: [Size], capacities: [Size]) {
  for message in @network.deliver(@now) { @sites[message.to].receive(message, @now) }
  for id, capacity in capacities {
    conditions = Conditions {
      demand: @flows_at[id].map(index => demand[index]),
      capacity,
      closes_in: @scenario.sites[id].closes_in(@now),
    }

    for message in @sites[id].act(conditions, @now) { @network.send(message, @now) }
  }
}

fn Simulation.dispatch(self, index: Size, demand: Size) -> Tally {
  claim result.demand == demand

  home = @scenario.demands[index].flow.home
  position = @flows_at[home].find(index) else panic("a flow's home has a route for it")
  @sites[home].router.routes[position].dispatch(demand)
}
