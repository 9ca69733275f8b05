// How the tests in rules/ run a simulation and watch it from outside. They work from the scenario's
// own numbers, and not from what the sites make of them.
import ./route { Route }
import ./scenario { Flow }

// Returns every tick's tallies.
pub fn run(scenario: Scenario) -> List<List<Tally>> {
  var simulation = Simulation.new(scenario)
  List.filled_by(scenario.ticks, _ => simulation.advance())
}

pub fn sent_away(tally: Tally) -> Int { tally.served.sum() - tally.served[tally.flow.home] }

pub fn routes_of(simulation: Simulation) -> List<Route> {
  simulation.sites.flat_map(each => each.router.routes)
}

// The positions of a site's flows in the scenario's demands, in the order of its routes.
pub fn own_flows(simulation: Simulation, id: SiteId) -> List<Size> { simulation.flows_at[id] }

// What the next tick's tallies would be if no traffic moved in it.
pub fn unmoved_tallies(simulation: Simulation) -> List<Tally> {
  now = simulation.now
  var tallies = List.filled_by(simulation.totals.size, index => simulation.dispatch(index, now))
  capacities = simulation.scenario.sites.map(each => each.capacity_at(now))
  admission.admit_everywhere(edit tallies, capacities)
  tallies
}

pub fn is_near_enough(flow: Flow, site: SiteId) -> Bool {
  flow.delays_ms[site] is some(delay) and delay <= flow.limit_ms
}

pub fn true_capacity(scenario: Scenario, id: SiteId, now: Tick) -> Int {
  site = scenario.sites[id]
  if site.maintenance.any(period => period.has(now)) { 0 } else { site.capacity.at(now) }
}

// How far the site's own demand is below its target. It's negative if the site is overloaded.
pub fn true_spare(scenario: Scenario, id: SiteId, now: Tick) -> Int {
  own = scenario.demands.sum(each => if each.flow.home == id { each.requests.at(now) } else { 0 })
  true_capacity(scenario, id, now) * scenario.policy.target_percent / 100 - own
}

pub fn is_closing(scenario: Scenario, id: SiteId, now: Tick) -> Bool {
  warning = max(scenario.policy.notice_ticks, scenario.policy.lease_ticks - 1)
  scenario.sites[id].maintenance.any(period => period.from - warning <= now < period.from)
}
