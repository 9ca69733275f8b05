// A site empties before its maintenance. No traffic moves to a closing host, but what's there stays
// while it has nowhere else to go.
import server/scenarios
import ../helpers { schedule }
import ../main { expect_output }
import ../policy { Policy }
import ../random_scenarios { closing_hosts_scenario, with_urgent_classes }
import ../scenario { Cut, Period }
import ../scenario_file
import ../simulation { Simulation, is_closing, routes_of, run, sent_away }
import ../sketch { Sketch, policy_with, region, site }
import ./setups { quick_busy_neighbor, rome_closes }

const maintenance: [u8] = embed "../../examples/maintenance.json"

test "a site empties before its maintenance, and its guests find another host" {
  var scenario = scenario_file.parse(maintenance)
  scenario.faults.seed = each(0..20)
  ticks = run(scenario)
  served_at_osaka = ticks.map(tallies => tallies.sum(tally => tally.served[1]))

  // Osaka is hosting Tokyo's excess when its notice begins, at 30. It's closed from 50 until 80.
  expect served_at_osaka[29] == 600
  expect served_at_osaka[49..90].all(amount => amount == 0)
  expect ticks[10..].all(tallies => tallies.all(tally => tally.refused == 0))

  // Tokyo's downloads go from Osaka to Singapore without coming home on the way.
  expect ticks[20..].all(tallies => sent_away(tallies[2]) == 100)

  // Only Seoul is near enough for Osaka's interactive traffic.
  expect ticks[60][3].served == [0, 0, 200, 0]
  expect ticks[119][3..6].all(tally => sent_away(tally) == 0)
}

test "whatever happens, no traffic moves to a host that's known to be closing" (seed: Int) {
  var scenario = closing_hosts_scenario(seed)
  if each(false, true) { scenario = with_urgent_classes(scenario) }
  scenario.faults.loss_percent = each(0, 30)

  // With no loss, the news takes one delay. Otherwise older offers can stand until they run out.
  lag = if scenario.faults.loss_percent == 0 {
    scenario.faults.max_delay_ticks
  } else {
    scenario.policy.lease_ticks
  }

  var simulation = Simulation.new(scenario)
  for now in 0..scenario.ticks {
    before = routes_of(simulation)
    _ = simulation.advance()
    for index, route in routes_of(simulation) {
      for host, amount in route.routed {
        is_known = is_closing(scenario, host, max(now - lag, 0)) and is_closing(scenario, host, now)
        expect not is_known or amount <= before[index].routed[host]
      }
    }
  }
}

test "a host that has reopened lends nothing until a calm has passed" with scenarios {
  sketch = Sketch {
    ticks: 50,
    policy: policy_with(step: 100, return_step: 25, more: `"notice_ticks": 10`),
    sites: [
      site("london", 1000),
      site("paris", 1000, `"maintenance": [{"from": 20, "until": 30}]`),
    ],
    regions: [region("england", [("london", 5), ("paris", 15)], `"video": 1200`)],
  }

  output = """
    region   class  demand  london  paris  refused
    england  video  60,000  50,000  4,400    5,600
    total           60,000  50,000  4,400    5,600

    messages: 99 sent, 0 lost, 0 repeated

    """
  expect_output(sketch, output)
}

// Oslo is 40 over its capacity, and can spill only to Rome, which closes at 40.
fn only_host_closes() -> Sketch {
  Sketch {
    ticks: 45,
    sites: [site("oslo", 100), site("rome", 100, `"maintenance": [{"from": 40, "until": 50}]`)],
    regions: [region("north", [("oslo", 5), ("rome", 20)], `"video": 140`)],
  }
}

test "traffic with nowhere else to go stays until its host closes" with scenarios {
  output = """
    region  class  demand   oslo   rome  refused
    north   video   6,300  4,500  1,420      380
    total           6,300  4,500  1,420      380

    messages: 89 sent, 0 lost, 0 repeated

    """
  expect_output(only_host_closes(), output)
}

test "traffic stays until its host closes, even if the host gives no notice" with scenarios {
  output = """
    region  class  demand   oslo   rome  refused
    north   video   6,300  4,500  1,420      380
    total           6,300  4,500  1,420      380

    messages: 89 sent, 0 lost, 0 repeated

    """
  var sketch = only_host_closes()
  sketch.policy = policy_with(more: `"notice_ticks": 0`)
  expect_output(sketch, output)
}

test "traffic that's cut off from a closing host stays until its promise runs out" {
  var scenario = rome_closes()
  scenario.sites[2].capacity = schedule([])
  scenario.faults.cuts = [Cut { sites: [1], during: Period { from: 25, until: 41 } }]
  away = run(scenario).map(tallies => sent_away(tallies[1]))
  expect away[5..32].all(amount => amount == 40) and away[32..].all(amount => amount == 0)
}

test "what fits at home leaves a closing host, even above the target" with scenarios {
  output = """
    region  class  demand   oslo   rome  refused
    north   video   6,300  4,240  1,640      420
    total           6,300  4,240  1,640      420

    messages: 89 sent, 0 lost, 0 repeated

    """
  var sketch = only_host_closes()
  sketch.policy = policy_with(step: 10, target_percent: 80)
  expect_output(sketch, output)
}

test "what another host has room for leaves a closing host" with scenarios {
  output = """
    region  class  demand   oslo   rome  bern  refused
    north   video   6,300  4,500  1,165   330      305
    total           6,300  4,500  1,165   330      305

    messages: 178 sent, 0 lost, 0 repeated

    """
  var sketch = only_host_closes()
  sketch.sites.push(site("bern", 15))
  sketch.regions = [region("north", [("oslo", 5), ("rome", 20), ("bern", 30)], `"video": 140`)]
  expect_output(sketch, output)
}

test "what leaves a closing host in a dip doesn't go back at the next peak" with scenarios {
  output = """
    region  class  demand   oslo  rome  refused
    north   video   6,450  4,490   980      980
    total           6,450  4,490   980      980

    messages: 89 sent, 0 lost, 0 repeated

    """
  var sketch = only_host_closes()
  changes = [(25, `"video": 110`), (30, `"video": 160`)]
  sketch.regions = [region("north", [("oslo", 5), ("rome", 20)], `"video": 140`, changes)]
  expect_output(sketch, output)
}

test "traffic leaves a closing host for home only once other traffic has made room there" {
  ticks = run(rome_closes())
  away = ticks.map(tallies => tallies[..2].map(sent_away))
  expect away[22..26] == [[0, 40], [20, 40], [40, 20], [40, 0]]
  expect ticks[5..].all(tallies => tallies.all(tally => tally.refused == 0))
}

test "a closing host that gets busy takes back only the room that it needs" with scenarios {
  output = """
    region  class  demand   oslo   rome  refused
    north   video   6,300  4,500  1,340      460
    south   video     800      -    380      420
    total           7,100  4,500  1,720      880

    messages: 89 sent, 0 lost, 0 repeated

    """
  var sketch = only_host_closes()
  sketch.regions.push(region("south", [("rome", 5)], `"video": 0`, [(35, `"video": 80`)]))
  expect_output(sketch, output)
}

test "after a closing host's short spike, what hasn't left stays until it closes" {
  var scenario = rome_closes()
  scenario.policy.step = 5
  scenario.sites[2].capacity = schedule([])
  spike = each(20..30)
  scenario.demands[2].requests = schedule([(spike, 100), (spike + 2, 0)])
  away = run(scenario).map(tallies => sent_away(tallies[1]))
  expect away[spike..spike + 2] == [40, 35]
  expect away[spike + 2..40].all(amount => amount == 30) and away[40] == 0
}

test "guests give a busy closing host its room evenly and in steps, right up to its last tick" {
  var scenario = quick_busy_neighbor()
  scenario.policy = Policy { step: 10, return_step: 5, target_percent: 100 }
  scenario.sites[2].maintenance = [Period { from: 40, until: 50 }]
  busy = each(18..38)
  scenario.demands[2].requests = schedule([(busy, 40)])
  away = run(scenario).map(tallies => tallies[..2].map(sent_away))
  expect away[busy..busy + 2] == [[50, 50], [40, 40]]
  expect away[busy + 2..40].all(amounts => amounts == [30, 30]) and away[40] == [0, 0]
}
