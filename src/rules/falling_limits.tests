// Before a guest limit falls, traffic leaves in steps if it has somewhere to go. The rest stays,
// unless the host or more sensitive traffic needs its room.
import server/scenarios
import ../helpers { schedule }
import ../main { expect_output }
import ../random_scenarios {
  busy_host_scenario, contested_scenario, last_change, random_scenario, with_guest_limits,
  with_reliable_network,
}
import ../scenario { Change, Flow, Scenario, no_limit }
import ../scenario_file
import ../simulation { run, sent_away }
import ../sketch { Sketch, policy_with, region, site }
import ./setups { api_at_rome, rome_closes }

const guest_limit: [u8] = embed "../../examples/guest-limit.json"

test "before a limit falls, what another host has room for moves in steps, and the rest stays" {
  ticks = run(scenario_file.parse(guest_limit))
  expect ticks[45..51].map(tallies => tallies[0].served[1]) == [300, 200, 150, 150, 150, 100]
  expect ticks[6..50].all(tallies => tallies[0].refused == 0)
  expect ticks[50..].all(tallies => tallies[0].served == [1000, 100, 150])
}

// The same as `rome_closes`, but Rome stays open, and has a guest limit from 40.
fn rome_is_limited(limit: Size) -> Scenario {
  var scenario = rome_closes()
  scenario.sites[1].maintenance = []
  scenario.sites[1].guest_limit = schedule([(0, no_limit), (40, limit)])
  scenario
}

test "traffic with nowhere else to go stays until the tick when a limit falls" {
  limit = each(0, 10)
  var scenario = rome_is_limited(limit)
  scenario.sites[2].capacity = schedule([])
  away = run(scenario).map(tallies => sent_away(tallies[1]))
  expect away[5..40].all(amount => amount == 40) and away[40] == limit
}

test "other traffic makes room at home in steps before a limit falls, so nothing is refused" {
  ticks = run(rome_is_limited(10))
  away = ticks.map(tallies => tallies[..2].map(sent_away))
  expect away[35..39] == [[0, 40], [20, 40], [30, 20], [30, 10]]
  expect ticks[5..].all(tallies => tallies.all(tally => tally.refused == 0))
}

// London has traffic at three hosts and little room at home, when Paris's limit falls at 50.
fn limit_falls_several_hosts() -> Sketch {
  Sketch {
    ticks: 50,
    policy: policy_with(step: 100, return_step: 25, target_percent: 90, more: `"calm_ticks": 0`),
    classes: `"api": {"limit_ms": 20, "urgent": true}, "chat": {"limit_ms": 40}, `
      + `"video": {"limit_ms": 60}, "downloads": {"limit_ms": 80}`,
    sites: [
      site("london", 400),
      site("brussels", 700),
      site("madrid", 300),
      site("paris", 800, `"changes": [{"at": 50, "guest_limit": 100}]`),
    ],
    regions: [
      region(
        "england",
        [("london", 5), ("paris", 10), ("brussels", 15), ("madrid", 50)],
        `"api": 700, "chat": 200, "video": 200, "downloads": 600`,
      ),
    ],
  }
}

test "before a limit falls, no more comes home than fits there" {
  ticks = run(limit_falls_several_hosts().scenario())
  expect ticks[16..].all(tallies => tallies.all(tally => tally.refused == 0))
}

test "a host that gets busy just before its limit falls takes back only the room that it needs" {
  var scenario = rome_is_limited(10)
  scenario.sites[2].capacity = schedule([])
  scenario.demands[2].requests = schedule([(35, 70)])
  away = run(scenario).map(tallies => sent_away(tallies[1]))
  expect away[35..] == [40, 30, 30, 30, 30, 10]
}

test "a limit that falls during a host's notice applies from its own tick" {
  var scenario = rome_closes()
  scenario.sites[2].capacity = schedule([])
  falls = each(18..40)
  scenario.sites[1].guest_limit = schedule([(0, 30), (falls, 10)])
  away = run(scenario).map(tallies => sent_away(tallies[1]))
  expect away[5..falls].all(amount => amount == 30)
  expect away[falls..40].all(amount => amount == 10) and away[40] == 0
}

test "a lower limit cuts ordinary traffic first" {
  var scenario = api_at_rome()
  scenario.sites[2].capacity = schedule([(0, 100)])
  scenario.sites[2].guest_limit = schedule([(0, 70), (40, 35)])
  scenario.demands[2].requests = schedule([])
  away = run(scenario).map(tallies => tallies[..2].map(tally => tally.served[2]))
  expect away[15..40].all(amounts => amounts == [40, 30])
  expect away[40..].all(amounts => amounts == [5, 30])
}

// London has 900 downloads in Paris, whose limit falls to 100 at 50. Its chat rises by 1 at 44.
fn limit_falls() -> Sketch {
  Sketch {
    ticks: 50,
    policy: policy_with(step: 100, return_step: 25),
    classes: `"chat": {"limit_ms": 20}, "downloads": {"limit_ms": 200}`,
    sites: [
      site("london", 1000),
      site("paris", 1000, `"changes": [{"at": 50, "guest_limit": 100}]`),
    ],
    regions: [
      region("england", [("london", 5), ("paris", 15)], `"chat": 1000, "downloads": 900`, [
        (44, `"chat": 1001`),
      ]),
    ],
  }
}

test "one extra chat request before a limit falls sends no downloads home" with scenarios {
  output = """
    region   class      demand  london   paris  refused
    england  chat       50,006  50,000       -        6
    england  downloads  45,000       -  37,800    7,200
    total               95,006  50,000  37,800    7,206

    messages: 99 sent, 0 lost, 0 repeated

    """
  expect_output(limit_falls(), output)
}

// England's chat rises to 1,100 at 44. Returns what's refused of chat and downloads until the fall.
fn refused_before_fall(downloads: Size, is_urgent: Bool) -> List<List<Size>> {
  var scenario = limit_falls().scenario()
  scenario.demands[0].flow = Frozen.of(Flow { ..scenario.demands[0].flow.value, is_urgent })
  scenario.demands[0].requests = schedule([(0, 1000), (44, 1100)])
  scenario.demands[1].requests = schedule([(0, downloads)])
  run(scenario)[44..].map(tallies => tallies.map(tally => tally.refused))
}

test "downloads stay until a limit falls, if chat couldn't get their room in time" {
  expect refused_before_fall(each(700, 900), each(false, true)).all(refused => refused == [100, 0])
}

test "downloads make way before a limit falls, if chat can get their room in time" {
  expect refused_before_fall(300, each(false, true))
    == [[100, 100], [100, 200], [0, 300], [0, 300], [0, 300], [0, 300]]
  expect refused_before_fall(600, each(false, true))[5] == [0, 600]
}

test "chat gets in before a limit falls, once the downloads have made way" with scenarios {
  sketch = Sketch {
    ticks: 50,
    policy: policy_with(step: 100, return_step: 25),
    classes: `"chat": {"limit_ms": 20}, "downloads": {"limit_ms": 200}`,
    sites: [
      site("london", 1000),
      site("paris", 1000, `"changes": [{"at": 50, "guest_limit": 100}]`),
    ],
    regions: [
      region("england", [("london", 5), ("paris", 15)], `"chat": 1000, "downloads": 300`, [
        (44, `"chat": 1100`),
      ]),
    ],
  }

  output = """
    region   class      demand  london   paris  refused
    england  chat       50,600  50,000     400      200
    england  downloads  15,000       -  12,000    3,000
    total               65,600  50,000  12,400    3,200

    messages: 99 sent, 0 lost, 0 repeated

    """
  expect_output(sketch, output)
}

// Lets traffic settle, and has site 0's limit fall just as the run ends. If any class is urgent,
// only those count, since they take room from ordinary traffic ahead of the fall.
fn expect_no_early_refusals(take scenario: Scenario) {
  // The lease is long enough for traffic to settle again before the fall.
  scenario.policy.lease_ticks = 50
  scenario.ticks = last_change + 300
  fall = Change { at: scenario.ticks, amount: 5 * scenario.faults.seed.floor_mod(4) }
  scenario.sites[0].guest_limit.changes.push(fall)
  ticks = run(scenario)
    .last_items(scenario.policy.lease_ticks)
    .map(tallies => tallies.filter(tally => tally.flow.is_urgent or not scenario.has_urgent_class))
  refused = ticks.map(tallies => tallies.sum(tally => tally.refused))
  expect refused.all(amount => amount <= refused[0])
}

test "settled traffic doesn't leave a host before its limit falls, just to be refused" (seed: Int) {
  scenario = each(random_scenario(seed), busy_host_scenario(seed), contested_scenario(seed))
  expect_no_early_refusals(with_reliable_network(with_guest_limits(scenario)))
}

test "traffic that could stay until a limit falls doesn't push other traffic out early" {
  scenario = each(random_scenario(265), random_scenario(397), contested_scenario(3))
  expect_no_early_refusals(with_reliable_network(with_guest_limits(scenario)))
}

test "flows that change places before a limit falls aren't refused meanwhile" {
  scenario = random_scenario(each(2067, 10152))
  expect_no_early_refusals(with_reliable_network(with_guest_limits(scenario)))
}
