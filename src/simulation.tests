// How the tests in rules/ run a simulation and watch it from outside. They work from the scenario's
// own numbers, and not from what the sites make of them.
import ./helpers { schedule }
import ./main { home_closes, host_closes }
import ./random_scenarios {
  closing_hosts_scenario, contested_scenario, last_change, patchy_scenario, with_closures_ahead,
  with_guest_limits, with_late_change, with_reliable_network, with_rival, with_urgent_classes,
}
import ./route { Route }
import ./rules/setups { api_at_rome }
import ./scenario { Flow, Period, no_limit }
import ./scenario_file
import ./sketch { Sketch, policy_with, region, site }

const failed_neighbor: [u8] = embed "../examples/failed-neighbor.json"

// Returns every tick's tallies.
pub fn run(scenario: Scenario) -> List<List<Tally>> {
  var simulation = Simulation.new(scenario)
  List.filled_by(scenario.ticks, _ => simulation.advance())
}

pub fn sent_away(tally: Tally) -> Int { tally.served.sum() - tally.served[tally.flow.home] }

test "a failed site's api calls take over from a neighbor's downloads, which go farther" {
  ticks = run(scenario_file.parse(failed_neighbor))

  // Brussels fails at 30, while England's downloads have all that Paris can spare.
  expect ticks[29][1].served == [500, 300, 0, 0]
  expect ticks[35..].all(tallies => tallies[1].served == [500, 100, 0, 200])
  expect ticks[38..41].map(tallies => tallies[4].served[1]) == [0, 100, 200]
  expect ticks[13..].all(tallies => tallies[1].refused == 0)
  expect ticks[40..].all(tallies => tallies.all(tally => tally.refused == 0))
}

test "urgent traffic at a closing host takes room in time, and its site's downloads get none" {
  ticks = run(api_at_rome())

  // Rome's notice starts at 30. West hears of it and asks at 31, and Hub promises at 39.
  expect ticks[39..42].map(tallies => tallies[1].served)
    == [[0, 100, 0, 30], [0, 100, 20, 10], [0, 100, 30, 0]]
  expect ticks[13..].all(tallies => tallies[1].refused == 0 and sent_away(tallies[2]) == 0)
  expect ticks[34..].all(tallies => sent_away(tallies[0]) == 10)
}

test "urgent traffic that's over its site's target keeps its room, however much is needed" {
  var scenario = api_at_rome()
  scenario.policy.target_percent = 80
  scenario.sites[2].capacity = schedule([(0, 50)])
  scenario.sites[3].capacity = schedule([])
  scenario.demands[0].flow =
    Frozen.of(Flow { ..scenario.demands[1].flow.value, home: 0, delays_ms: [5, none, 10, none] })
  scenario.demands[0].requests = schedule([(20, 200)])
  scenario.demands[1].requests = schedule([(0, 100)])
  scenario.demands[2].requests = schedule([(0, 20)])
  away = run(scenario).map(tallies => tallies.map(sent_away))
  expect away[19] == [0, 20, 20] and away[29..].all(amounts => amounts == [20, 20, 0])
}

test "no room is taken from a closing host" {
  var scenario = api_at_rome()
  scenario.sites[2].maintenance = [Period { from: each(21..45), until: 60 }]
  scenario.sites[3].capacity = schedule([])
  closes = scenario.sites[2].maintenance[0].from
  scenario.policy.notice_ticks = closes - 11
  ticks = run(scenario)
  expect ticks[5..closes].all(tallies => sent_away(tallies[0]) == 40)
  expect ticks.all(tallies => sent_away(tallies[1]) == 0)
}

test "a home that's emptying takes room for all its urgent traffic" {
  var scenario = api_at_rome()
  scenario.sites[1].maintenance = [Period { from: 50, until: 60 }]
  scenario.sites[3].capacity = schedule([])
  scenario.demands[1].requests = schedule([(0, 25)])
  away = run(scenario).map(tallies => tallies.map(sent_away))
  expect away[38..41] == [[15, 0, 0], [15, 20, 0], [15, 25, 0]]
  expect away[41..].all(amounts => amounts == [15, 25, 0])
}

test "urgent traffic starts to take room elsewhere before its host's limit falls" {
  var scenario = api_at_rome()
  scenario.sites[3].maintenance = []
  scenario.sites[3].guest_limit = schedule([(0, 30), (40, 10)])
  ticks = run(scenario)

  // West hears of the cut and asks at 34, and Hub's old promises run out at 42.
  expect ticks[13..40].all(tallies => tallies[1].refused == 0)
  expect ticks[43..].all(tallies => tallies[1].served == [0, 100, 20, 10])
}

// From the start, London and Madrid both need more of Paris than they can have for their api calls.
fn contested_from_start() -> Sketch {
  Sketch {
    ticks: 4000,
    policy: policy_with(step: 100, return_step: 25),
    classes: `"api": {"limit_ms": 20, "urgent": true}, "video": {"limit_ms": 60}`,
    sites: [site("london", 500), site("madrid", 1000), site("paris", 500), site("rome", 200)],
    regions: [
      region("england", [("london", 5), ("paris", 15)], `"api": 1000`),
      region("spain", [("madrid", 5), ("paris", 15), ("rome", 30)], `"api": 500, "video": 201`),
      region("portugal", [("madrid", 10)], `"video": 749`),
    ],
  }
}

test "with nothing changing, urgent traffic keeps its room, though a rival refuses its own" {
  ticks = run(contested_from_start().scenario()).map(tallies => tallies.map(tally => tally.served))
  expect ticks[40..].all(served => served == ticks[40])
  expect ticks[40][1][2] >= 245
}

// London fails at 40, and takes room in Paris from Madrid, whose regions reach different hosts.
fn room_taken() -> Sketch {
  Sketch {
    ticks: 80,
    policy: policy_with(step: 100, return_step: 25),
    classes: `"api": {"limit_ms": 20, "urgent": true}, "video": {"limit_ms": 60}`,
    sites: [
      site("london", 1200, `"changes": [{"at": 40, "capacity": 0}]`),
      site("paris", 1400),
      site("madrid", 1300),
      site("rome", 1300),
    ],
    regions: [
      region("england", [("london", 5), ("paris", 10)], `"api": 1200`),
      region("east", [("madrid", 5), ("paris", 15), ("rome", 18)], `"api": 700, "video": 600`),
      region("north", [("madrid", 5), ("paris", 15)], `"api": 1000, "video": 300`),
      region("south", [("madrid", 5), ("rome", 30)], `"api": 300, "video": 1000`),
    ],
  }
}

test "a site whose room is taken refuses no urgent request, and its video leaves first" {
  ticks = run(room_taken().scenario()).map(tallies => tallies.filter(tally => tally.flow.home == 2))
  for tallies in ticks[10..] {
    expect tallies.all(tally => not tally.flow.is_urgent or tally.refused == 0)
  }

  at_paris = ticks.map(tallies => {
    [true, false].map(
      urgent => tallies
        .filter(tally => tally.flow.is_urgent == urgent)
        .sum(tally => tally.served[1])
    )
  })

  expect at_paris[39] == [700, 700] and at_paris[47] == [700, 0]
  expect at_paris[10..47].all(amounts => amounts[0] == 700)
}

test "a site's own notice gets nothing refused, and it still empties as far as it can" {
  ticks = run(home_closes().scenario())
  expect ticks[13..60].all(tallies => tallies.all(tally => tally.refused == 0))
  expect ticks[59].map(tally => tally.served) == [[0, 1000, 0], [500, 0, 500]]
}

test "a host's notice gets nothing refused, even once it has closed" {
  ticks = run(Scenario { ..host_closes().scenario(), ticks: 120 })
  expect ticks[28..].all(tallies => tallies.all(tally => tally.refused == 0))
}

pub fn routes_of(simulation: Simulation) -> List<Route> {
  simulation.sites.flat_map(each => each.router.routes)
}

// The positions of a site's flows in the scenario's demands, in the order of its routes.
pub fn own_flows(simulation: Simulation, id: SiteId) -> List<Size> { simulation.flows_at[id] }

// What the next tick's tallies would be if no traffic moved in it.
pub fn unmoved_tallies(simulation: Simulation) -> List<Tally> {
  now = simulation.now
  var tallies = List.filled_by(simulation.totals.size, index => simulation.dispatch(index, now))
  capacities = simulation.scenario.sites.map(each => each.capacity_at(now))
  admission.admit_everywhere(edit tallies, capacities)
  tallies
}

pub fn is_near_enough(flow: Flow, site: SiteId) -> Bool {
  flow.delays_ms[site] is some(delay) and delay <= flow.limit_ms
}

pub fn true_capacity(scenario: Scenario, id: SiteId, now: Tick) -> Int {
  site = scenario.sites[id]
  if site.maintenance.any(period => period.has(now)) { 0 } else { site.capacity.at(now) }
}

// How far the site's own demand is below its target. It's negative if the site is overloaded.
pub fn true_spare(scenario: Scenario, id: SiteId, now: Tick) -> Int {
  own = scenario.demands.sum(each => if each.flow.home == id { each.requests.at(now) } else { 0 })
  true_capacity(scenario, id, now) * scenario.policy.target_percent / 100 - own
}

pub fn is_closing(scenario: Scenario, id: SiteId, now: Tick) -> Bool {
  warning = max(scenario.policy.notice_ticks, scenario.policy.lease_ticks - 1)
  scenario.sites[id].maintenance.any(period => period.from - warning <= now < period.from)
}

// Whether every message that a guest could be going by says that a host is closing, and doesn't
// need its room back. `history` has the sites as they were at the start of each tick so far.
fn is_closing_and_idle(scenario: Scenario, history: [List<Site>], host: SiteId) -> Bool {
  now = history.size - 1
  for then in max(now - scenario.faults.max_delay_ticks, 0)..=now {
    if not is_closing(scenario, host, then) { return false }
    if history[then][host].lender.committed(then) > true_spare(scenario, host, then) {
      return false
    }
  }

  true
}

fn expect_no_needless_refusals(scenario: Scenario) {
  var simulation = Simulation.new(scenario), history = List<List<Site>>()
  for now in 0..scenario.ticks {
    history.push(simulation.sites)
    tallies = simulation.advance()
    heard_of = history[max(now + 1 - scenario.faults.max_delay_ticks, 0)]
    for guest, site in simulation.sites {
      before = history[now][guest].router.routes
      could_stay = List.filled_by(scenario.sites.size, host => {
        held = heard_of[host].lender.promised[guest].room_at(now)
        is_closing_and_idle(scenario, history, host)
          and before.sum(route => route.routed[host]) <= held
      })

      var refused_at_home = 0
      for flow, index in own_flows(simulation, guest) {
        sent = site.router.routes[flow].dispatch(tallies[index].demand)
        refused_at_home += sent.served[guest] - tallies[index].served[guest]
      }

      for flow, index in own_flows(simulation, guest) {
        // What left those hosts, less what other hosts took in, has come home.
        var came_home = 0
        was_sent = before[flow].dispatch(tallies[index].demand).served
        for host, sent in site.router.routes[flow].dispatch(tallies[index].demand).served {
          left = was_sent[host] - sent
          if host != guest and (could_stay[host] or left < 0) { came_home += left }
        }

        expect came_home <= 0 or refused_at_home == 0
      }
    }
  }
}

test "no traffic leaves an idle closing host for a home that has to refuse requests" (seed: Int) {
  scenario = closing_hosts_scenario(seed)
  expect_no_needless_refusals(each(scenario, with_urgent_classes(scenario)))
}

test "no traffic leaves an idle closing host for room at home that isn't free yet" {
  expect_no_needless_refusals(closing_hosts_scenario(each(90, 149, 180, 189, 286, 337)))
}

test "other sites never make a steady site refuse more of its urgent requests" (seed: Int) {
  var scenario = with_reliable_network(contested_scenario(seed))

  // The last site and its hosts have no changes.
  steady = scenario.sites.size - 1
  for edit site in scenario.sites { site.capacity = schedule([(0, site.capacity.at(0))]) }
  reachable = scenario.demands[
    scenario.demands.find_where(each => each.flow.home == steady)
      else panic("each site has a region")
  ].flow.delays_ms
  for edit demand in scenario.demands {
    if reachable[demand.flow.home] is not none {
      demand.requests = schedule([(0, demand.requests.peak())])
    }
  }

  refused = run(scenario).map(tallies => {
    tallies
      .filter(tally => tally.flow.home == steady and tally.flow.is_urgent)
      .sum(tally => tally.refused)
  })

  expect refused.reversed().is_sorted()
}

test "nothing leaves an idle closing host to be refused, while others' room is contested" (
  seed: Int,
) {
  var scenario = with_reliable_network(contested_scenario(seed))
  scenario.sites[0].maintenance = [Period { from: last_change - 5, until: last_change }]
  expect_no_needless_refusals(scenario)
}

test "urgent traffic isn't sent home from a closing host in place of going to an open one" {
  expect_no_needless_refusals(with_urgent_classes(closing_hosts_scenario(each(337, 7039))))
}

test "nothing leaves an idle closing host to be refused, while guest limits change" (seed: Int) {
  scenario = with_guest_limits(closing_hosts_scenario(seed))
  expect_no_needless_refusals(each(scenario, with_urgent_classes(scenario)))
}

// A tick's tallies, and what they'd have been if nothing had moved in it.
data Outcome { moved: List<Tally>, unmoved: List<Tally>, has_promise_run_out: Bool }

fn next_outcome(edit simulation: Simulation) -> Outcome {
  unmoved = unmoved_tallies(simulation)
  routes = routes_of(simulation)
  has_promise_run_out = simulation.sites.any(host => {
    routes.sum(route => route.routed[host.id]) > host.lender.committed(simulation.now)
  })

  Outcome { moved: simulation.advance(), unmoved, has_promise_run_out }
}

// How many more the moves got refused, of a class together with the more sensitive ones.
fn Outcome.extra_refused(self, class: Size) -> Int {
  limit_ms = [20, 40, 60][class]
  @moved.sum(tally => if tally.flow.limit_ms <= limit_ms { tally.refused } else { 0 })
    - @unmoved.sum(tally => if tally.flow.limit_ms <= limit_ms { tally.refused } else { 0 })
}

// Whether traffic came home to a full site, while the room that it left stands empty.
fn Outcome.wastes_room(self) -> Bool {
  if @moved.all(tally => tally.refused == 0) { return false }
  for index, tally in @moved {
    before = @unmoved[index]
    if sent_away(tally) >= sent_away(before) { continue }
    for host in 1..tally.served.size {
      is_emptier = @moved.sum(each => each.served[host]) < @unmoved.sum(each => each.served[host])
      if is_emptier and tally.served[host] < before.served[host] { return true }
    }
  }

  false
}

// Only site 0 has visitors, so its hosts never need their room back.
fn expect_moves_to_refuse_nobody(scenario: Scenario) {
  var simulation = Simulation.new(scenario)
  outcomes = List.filled_by(scenario.ticks, _ => next_outcome(edit simulation))
  is_falling = scenario.sites.any(site => site.guest_limit.at(scenario.ticks) < no_limit)
  for now, outcome in outcomes {
    if outcome.has_promise_run_out { continue }

    // Just before a limit falls, it can take several ticks to make way for more sensitive traffic.
    may_be_making_way = is_falling and now + scenario.policy.lease_ticks >= scenario.ticks
    var has_made_way = false
    for class in 0..3 {
      expect outcome.extra_refused(class) <= 0 or has_made_way
      if may_be_making_way
          and class < 2
          and outcomes[now..].any(later => later.extra_refused(class) < 0) {
        has_made_way = true
      }
    }

    expect not outcome.wastes_room() or has_made_way
  }
}

test "a site's moves get no more refused than standing still, whatever is closing" (seed: Int) {
  var scenario = with_closures_ahead(patchy_scenario(seed))
  if each(false, true) { scenario = with_late_change(scenario) }
  expect_moves_to_refuse_nobody(each(scenario, with_urgent_classes(scenario)))
}

test "a site's moves get no more refused than standing still, as all its hosts' limits fall" (
  seed: Int,
) {
  var scenario = with_late_change(patchy_scenario(seed))
  limit = each(100, 300)
  for edit site in scenario.sites {
    site.guest_limit = schedule([(0, no_limit), (scenario.ticks, limit)])
  }

  expect_moves_to_refuse_nobody(each(scenario, with_urgent_classes(scenario)))
}

fn expect_urgent_to_stay_served(seed: Int) {
  refused = run(with_rival(patchy_scenario(seed), last_change)).map(tallies => {
    tallies
      .filter(tally => tally.flow.home == 0 and tally.flow.is_urgent)
      .sum(tally => tally.refused)
  })

  expect refused.reversed().is_sorted()
}

test "a site with several regions refuses no more urgent requests when its room is taken" (
  seed: Int,
) {
  expect_urgent_to_stay_served(seed)
}

test "urgent traffic doesn't come home from a cut host while ordinary traffic waits there" {
  ticks = run(with_rival(patchy_scenario(4017), last_change))[last_change..]
    .map(tallies => tallies.filter(tally => tally.flow.home == 0))
  urgent_away = ticks.map(tallies => tallies.filter(tally => tally.flow.is_urgent).sum(sent_away))
  left = ticks.find_where(
    tallies => tallies.all(tally => tally.flow.is_urgent or tally.served[1] == 0)
  ) else panic("the rival takes all the room of the ordinary traffic")
  expect left > 1 and urgent_away[..left].is_sorted()
}

test "urgent traffic doesn't come home before other urgent traffic has left" {
  expect_urgent_to_stay_served(2343)
}
