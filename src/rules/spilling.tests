// Excess traffic leaves in steps, the least sensitive first, and comes home gradually after a calm.
// A bad network can only hold it up or send it home.
import server/scenarios
import ../main { expect_output }
import ../random_scenarios { restless_guest_scenario }
import ../scenario { Cut, Faults, Period, Tick }
import ../scenario_file
import ../simulation { Simulation, own_flows, run, sent_away, true_capacity }
import ../sketch { Sketch, policy_with, region, site }
import ./setups { surge }

test "a surge moves downloads and then video, and both come home gradually" {
  ticks = run(scenario_file.parse(surge))
  away = ticks.map(tallies => tallies[..3].map(sent_away))

  // The surge starts at 20, and a request and its answer take a tick each.
  expect away[21..27]
    == [[0, 0, 0], [0, 0, 100], [0, 0, 200], [0, 100, 200], [0, 150, 200], [0, 150, 200]]

  // Paris has 200 to spare, and video can't reach New York, so most downloads go there.
  expect ticks[59][..3].map(tally => tally.served) == [[300, 0, 0], [600, 150, 0], [0, 50, 150]]

  // The surge ends at 60.
  expect away[69..72] == [[0, 150, 200], [0, 125, 200], [0, 100, 200]]
  expect away[82..84] == [[0, 0, 25], [0, 0, 0]]

  // Requests are refused only until enough has moved.
  refused = ticks.map(tallies => tallies.sum(tally => tally.refused))
  expect refused[20..24] == [250, 250, 150, 50] and refused.sum() == 700
}

test "traffic comes home slowly and after a calm, unless more sensitive traffic needs its room" (
  seed: Int,
) {
  scenario = restless_guest_scenario(seed)
  var simulation = Simulation.new(scenario), last_left = Map<Size, Tick>()
  for now in 0..scenario.ticks {
    before = simulation.sites[0].router.routes
    tallies = simulation.advance()

    // The flows are in order of class, so `more_sensitive` is what the earlier ones had at home.
    var more_sensitive = 0, returned_by_choice = 0
    for flow, index in own_flows(simulation, 0) {
      was_away = min(before[flow].away(), tallies[index].demand)
      returned = was_away - sent_away(tallies[index])
      if returned < 0 { last_left[flow] = now }
      if returned > 0 and more_sensitive <= true_capacity(scenario, 0, now) {
        returned_by_choice += returned
        expect last_left.get(flow) is some(left) and now - left > scenario.policy.calm_ticks
      }

      more_sensitive += tallies[index].demand - was_away
    }

    expect returned_by_choice <= scenario.policy.return_step
  }
}

test "a chain of moves that's longer than the step refuses one ordinary request at a time"
    with scenarios {
  sketch = Sketch {
    ticks: 40,
    policy: policy_with(step: 1, return_step: 1),
    classes: `"chat": {"limit_ms": 30}, "video": {"limit_ms": 60}, `
      + `"downloads": {"limit_ms": 200}`,
    sites: [site("london", 100), site("paris", 2), site("rome", 2)],
    regions: [
      region("england", [("london", 5), ("paris", 20), ("rome", 50)], `"chat": 100, "video": 2`, [
        (20, `"chat": 102`),
      ]),
      region("wales", [("london", 5), ("rome", 50)], `"downloads": 2`),
    ],
  }

  output = """
    tick  site    capacity  guests  demand  home  away  refused  served away
       0  london       100       -     104   100     -        4
       0  paris          2       -       -     -     -        -
       0  rome           2       -       -     -     -        -
       4  london       100       -     104   100     1        3  downloads at rome 1
       4  rome           2       1       -     -     -        -
       5  london       100       -     104   100     2        2  downloads at rome 2
       5  rome           2       2       -     -     -        -
       6  london       100       -     104   100     3        1  video at paris 1; downloads at rome 2
       6  paris          2       1       -     -     -        -
       7  london       100       -     104   100     4        -  video at paris 2; downloads at rome 2
       7  paris          2       2       -     -     -        -
      20  london       100       -     106   100     3        3  video at paris 1; video at rome 1; downloads at rome 1
      20  paris          2       1       -     -     -        -
      21  london       100       -     106   100     4        2  chat at paris 1; video at paris 1; video at rome 1; downloads at rome 1
      21  paris          2       2       -     -     -        -
      22  london       100       -     106   100     3        3  chat at paris 1; video at rome 2
      22  paris          2       1       -     -     -        -
      23  london       100       -     106   100     4        2  chat at paris 2; video at rome 2
      23  paris          2       2       -     -     -        -

    region   class      demand  london  paris  rome  refused
    england  chat        4,040   4,000     36     -        4
    england  video          80       -     29    38       13
    wales    downloads      80       -      -    33       47
    total                4,200   4,000     65    71       64

    messages: 158 sent, 0 lost, 0 repeated

    """
  expect_output(sketch, output, "--timeline")
}

test "a bad network delays the spill, but it settles with nothing refused" {
  var scenario = scenario_file.parse(surge)
  seed = each(0..20)
  scenario.faults = Faults { seed, loss_percent: 20, repeat_percent: 20, max_delay_ticks: 3 }
  ticks = run(scenario)
  for tallies in ticks[40..60] {
    expect tallies.map(sent_away) == [0, 150, 200, 0, 0, 0, 0, 0, 0]
    expect tallies.all(tally => tally.refused == 0)
  }

  expect ticks[99].all(tally => sent_away(tally) == 0)
}

test "a site that's cut off keeps its room until the promises run out, and regains it afterward" {
  var scenario = scenario_file.parse(surge)
  scenario.faults.cuts = [Cut { sites: [0], during: Period { from: 30, until: 45 } }]
  away = run(scenario).map(tallies => tallies.sum(sent_away))

  // The last promise to get through is sent at 29, and lasts for 8 ticks.
  expect away[30..37].all(amount => amount == 350)
  expect away[37..49].all(amount => amount == 0)
  expect away[49..53] == [100, 200, 300, 350]
}

test "with every message lost, nothing spills, whatever the seed" with scenarios {
  sketch = Sketch {
    ticks: 20,
    network: `"loss_percent": 100`,
    sites: [site("oslo", 100), site("rome", 100)],
    regions: [region("north", [("oslo", 5), ("rome", 20)], `"video": 140`)],
  }

  output = """
    region  class  demand   oslo  rome  refused
    north   video   2,800  2,000     -      800
    total           2,800  2,000     -      800

    messages: 20 sent, 20 lost, 0 repeated

    """
  expect_output(sketch, output, "--seed 7")
}

test "with every message repeated, only the excess spills" with scenarios {
  sketch = Sketch {
    ticks: 20,
    network: `"repeat_percent": 100`,
    sites: [site("oslo", 100), site("rome", 100)],
    regions: [region("north", [("oslo", 5), ("rome", 20)], `"video": 140`)],
  }

  output = """
    region  class  demand   oslo  rome  refused
    north   video   2,800  2,000   620      180
    total           2,800  2,000   620      180

    messages: 39 sent, 0 lost, 39 repeated

    """
  expect_output(sketch, output)
}
