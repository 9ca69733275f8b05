// How the tests in rules/ run a simulation and watch it from outside. They work from the scenario's
// own numbers, and not from what the sites make of them.
import ./helpers { schedule }
import ./random_scenarios {
  contested_scenario, last_change, patchy_scenario, with_reliable_network, with_rival,
}
import ./route { Route }
import ./rules/setups { api_at_rome }
import ./scenario { Flow, Period }
import ./scenario_file
import ./sketch { Sketch, policy_with, region, site }

const failed_neighbor: [u8] = embed "../examples/failed-neighbor.json"

// Returns every tick's tallies.
pub fn run(scenario: Scenario) -> List<List<Tally>> {
  var simulation = Simulation.new(scenario)
  List.filled_by(scenario.ticks, _ => simulation.advance())
}

pub fn sent_away(tally: Tally) -> Int { tally.served.sum() - tally.served[tally.flow.home] }

test "a failed site's api calls take over from a neighbor's downloads, which go farther" {
  ticks = run(scenario_file.parse(failed_neighbor))

  // Brussels fails at 30, while England's downloads have all that Paris can spare.
  expect ticks[29][1].served == [500, 300, 0, 0]
  expect ticks[35..].all(tallies => tallies[1].served == [500, 100, 0, 200])
  expect ticks[38..41].map(tallies => tallies[4].served[1]) == [0, 100, 200]
  expect ticks[13..].all(tallies => tallies[1].refused == 0)
  expect ticks[40..].all(tallies => tallies.all(tally => tally.refused == 0))
}

test "urgent traffic at a closing host takes room in time, and its site's downloads get none" {
  ticks = run(api_at_rome())

  // Rome's notice starts at 30. West hears of it and asks at 31, and Hub promises at 39.
  expect ticks[39..42].map(tallies => tallies[1].served)
    == [[0, 100, 0, 30], [0, 100, 20, 10], [0, 100, 30, 0]]
  expect ticks[13..].all(tallies => tallies[1].refused == 0 and sent_away(tallies[2]) == 0)
  expect ticks[34..].all(tallies => sent_away(tallies[0]) == 10)
}

test "urgent traffic that's over its site's target keeps its room, however much is needed" {
  var scenario = api_at_rome()
  scenario.policy.target_percent = 80
  scenario.sites[2].capacity = schedule([(0, 50)])
  scenario.sites[3].capacity = schedule([])
  scenario.demands[0].flow =
    Frozen.of(Flow { ..scenario.demands[1].flow.value, home: 0, delays_ms: [5, none, 10, none] })
  scenario.demands[0].requests = schedule([(20, 200)])
  scenario.demands[1].requests = schedule([(0, 100)])
  scenario.demands[2].requests = schedule([(0, 20)])
  away = run(scenario).map(tallies => tallies.map(sent_away))
  expect away[19] == [0, 20, 20] and away[29..].all(amounts => amounts == [20, 20, 0])
}

test "no room is taken from a closing host" {
  var scenario = api_at_rome()
  scenario.sites[2].maintenance = [Period { from: each(21..45), until: 60 }]
  scenario.sites[3].capacity = schedule([])
  closes = scenario.sites[2].maintenance[0].from
  scenario.policy.notice_ticks = closes - 11
  ticks = run(scenario)
  expect ticks[5..closes].all(tallies => sent_away(tallies[0]) == 40)
  expect ticks.all(tallies => sent_away(tallies[1]) == 0)
}

test "a home that's emptying takes room for all its urgent traffic" {
  var scenario = api_at_rome()
  scenario.sites[1].maintenance = [Period { from: 50, until: 60 }]
  scenario.sites[3].capacity = schedule([])
  scenario.demands[1].requests = schedule([(0, 25)])
  away = run(scenario).map(tallies => tallies.map(sent_away))
  expect away[38..41] == [[15, 0, 0], [15, 20, 0], [15, 25, 0]]
  expect away[41..].all(amounts => amounts == [15, 25, 0])
}

test "urgent traffic starts to take room elsewhere before its host's limit falls" {
  var scenario = api_at_rome()
  scenario.sites[3].maintenance = []
  scenario.sites[3].guest_limit = schedule([(0, 30), (40, 10)])
  ticks = run(scenario)

  // West hears of the cut and asks at 34, and Hub's old promises run out at 42.
  expect ticks[13..40].all(tallies => tallies[1].refused == 0)
  expect ticks[43..].all(tallies => tallies[1].served == [0, 100, 20, 10])
}

// From the start, London and Madrid both need more of Paris than they can have for their api calls.
fn contested_from_start() -> Sketch {
  Sketch {
    ticks: 4000,
    policy: policy_with(step: 100, return_step: 25),
    classes: `"api": {"limit_ms": 20, "urgent": true}, "video": {"limit_ms": 60}`,
    sites: [site("london", 500), site("madrid", 1000), site("paris", 500), site("rome", 200)],
    regions: [
      region("england", [("london", 5), ("paris", 15)], `"api": 1000`),
      region("spain", [("madrid", 5), ("paris", 15), ("rome", 30)], `"api": 500, "video": 201`),
      region("portugal", [("madrid", 10)], `"video": 749`),
    ],
  }
}

test "with nothing changing, urgent traffic keeps its room, though a rival refuses its own" {
  ticks = run(contested_from_start().scenario()).map(tallies => tallies.map(tally => tally.served))
  expect ticks[40..].all(served => served == ticks[40])
  expect ticks[40][1][2] >= 245
}

// London fails at 40, and takes room in Paris from Madrid, whose regions reach different hosts.
fn room_taken() -> Sketch {
  Sketch {
    ticks: 80,
    policy: policy_with(step: 100, return_step: 25),
    classes: `"api": {"limit_ms": 20, "urgent": true}, "video": {"limit_ms": 60}`,
    sites: [
      site("london", 1200, `"changes": [{"at": 40, "capacity": 0}]`),
      site("paris", 1400),
      site("madrid", 1300),
      site("rome", 1300),
    ],
    regions: [
      region("england", [("london", 5), ("paris", 10)], `"api": 1200`),
      region("east", [("madrid", 5), ("paris", 15), ("rome", 18)], `"api": 700, "video": 600`),
      region("north", [("madrid", 5), ("paris", 15)], `"api": 1000, "video": 300`),
      region("south", [("madrid", 5), ("rome", 30)], `"api": 300, "video": 1000`),
    ],
  }
}

test "a site whose room is taken refuses no urgent request, and its video leaves first" {
  ticks = run(room_taken().scenario()).map(tallies => tallies.filter(tally => tally.flow.home == 2))
  for tallies in ticks[10..] {
    expect tallies.all(tally => not tally.flow.is_urgent or tally.refused == 0)
  }

  at_paris = ticks.map(tallies => {
    [true, false].map(
      urgent => tallies
        .filter(tally => tally.flow.is_urgent == urgent)
        .sum(tally => tally.served[1])
    )
  })

  expect at_paris[39] == [700, 700] and at_paris[47] == [700, 0]
  expect at_paris[10..47].all(amounts => amounts[0] == 700)
}

pub fn routes_of(simulation: Simulation) -> List<Route> {
  simulation.sites.flat_map(each => each.router.routes)
}

// The positions of a site's flows in the scenario's demands, in the order of its routes.
pub fn own_flows(simulation: Simulation, id: SiteId) -> List<Size> { simulation.flows_at[id] }

// What the next tick's tallies would be if no traffic moved in it.
pub fn unmoved_tallies(simulation: Simulation) -> List<Tally> {
  now = simulation.now
  var tallies = List.filled_by(simulation.totals.size, index => simulation.dispatch(index, now))
  capacities = simulation.scenario.sites.map(each => each.capacity_at(now))
  admission.admit_everywhere(edit tallies, capacities)
  tallies
}

pub fn is_near_enough(flow: Flow, site: SiteId) -> Bool {
  flow.delays_ms[site] is some(delay) and delay <= flow.limit_ms
}

pub fn true_capacity(scenario: Scenario, id: SiteId, now: Tick) -> Int {
  site = scenario.sites[id]
  if site.maintenance.any(period => period.has(now)) { 0 } else { site.capacity.at(now) }
}

// How far the site's own demand is below its target. It's negative if the site is overloaded.
pub fn true_spare(scenario: Scenario, id: SiteId, now: Tick) -> Int {
  own = scenario.demands.sum(each => if each.flow.home == id { each.requests.at(now) } else { 0 })
  true_capacity(scenario, id, now) * scenario.policy.target_percent / 100 - own
}

pub fn is_closing(scenario: Scenario, id: SiteId, now: Tick) -> Bool {
  warning = max(scenario.policy.notice_ticks, scenario.policy.lease_ticks - 1)
  scenario.sites[id].maintenance.any(period => period.from - warning <= now < period.from)
}

test "other sites never make a steady site refuse more of its urgent requests" (seed: Int) {
  var scenario = with_reliable_network(contested_scenario(seed))

  // The last site and its hosts have no changes.
  steady = scenario.sites.size - 1
  for edit site in scenario.sites { site.capacity = schedule([(0, site.capacity.at(0))]) }
  reachable = scenario.demands[
    scenario.demands.find_where(each => each.flow.home == steady)
      else panic("each site has a region")
  ].flow.delays_ms
  for edit demand in scenario.demands {
    if reachable[demand.flow.home] is not none {
      demand.requests = schedule([(0, demand.requests.peak())])
    }
  }

  refused = run(scenario).map(tallies => {
    tallies
      .filter(tally => tally.flow.home == steady and tally.flow.is_urgent)
      .sum(tally => tally.refused)
  })

  expect refused.reversed().is_sorted()
}

fn expect_urgent_to_stay_served(seed: Int) {
  refused = run(with_rival(patchy_scenario(seed), last_change)).map(tallies => {
    tallies
      .filter(tally => tally.flow.home == 0 and tally.flow.is_urgent)
      .sum(tally => tally.refused)
  })

  expect refused.reversed().is_sorted()
}

test "a site with several regions refuses no more urgent requests when its room is taken" (
  seed: Int,
) {
  expect_urgent_to_stay_served(seed)
}

test "urgent traffic doesn't come home from a cut host while ordinary traffic waits there" {
  ticks = run(with_rival(patchy_scenario(4017), last_change))[last_change..]
    .map(tallies => tallies.filter(tally => tally.flow.home == 0))
  urgent_away = ticks.map(tallies => tallies.filter(tally => tally.flow.is_urgent).sum(sent_away))
  left = ticks.find_where(
    tallies => tallies.all(tally => tally.flow.is_urgent or tally.served[1] == 0)
  ) else panic("the rival takes all the room of the ordinary traffic")
  expect left > 1 and urgent_away[..left].is_sorted()
}

test "urgent traffic doesn't come home before other urgent traffic has left" {
  expect_urgent_to_stay_served(2343)
}
