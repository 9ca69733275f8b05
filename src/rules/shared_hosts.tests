// Guests share a host's room evenly, and give it back when the host gets busy.
import server/scenarios
import ../helpers { schedule }
import ../main { expect_output }
import ../scenario_file
import ../simulation { run, sent_away }
import ../sketch { Sketch, policy_with, region, site }
import ./setups { busy_neighbor, quick_busy_neighbor }

const shared_neighbor: [u8] = embed "../../examples/shared-neighbor.json"

test "two sites that overload at once share their neighbor, and don't swamp it" {
  ticks = run(scenario_file.parse(shared_neighbor))
  for tallies in ticks {
    expect tallies.sum(tally => tally.served[1]) <= 900
    expect tallies.all(tally => tally.flow.home != 1 or tally.refused + sent_away(tally) == 0)
  }

  guests = ticks[49].filter(tally => sent_away(tally) > 0)
  expect guests.map(tally => "{tally.flow.region} {tally.flow.class} {tally.served[1]}")
    == ["illinois video 200", "new-york video 200"]
}

// East and west can spill only to hub, and each site has room for 100. East's demand is 150, and
// hub's own is 50 from tick 30.
fn shared_hub(ticks: Int, west: Str, west_changes: [(Int, Str)] = []) -> Sketch {
  Sketch {
    ticks,
    policy: policy_with(step: 10),
    classes: `"video": {"limit_ms": 50}`,
    sites: [site("east", 100), site("west", 100), site("hub", 100)],
    regions: [
      region("e", [("east", 5), ("hub", 10)], `"video": 150`),
      region("w", [("west", 5), ("hub", 10)], west, west_changes),
      region("h", [("hub", 5)], `"video": 0`, [(30, `"video": 50`)]),
    ],
  }
}

test "room that one guest doesn't want goes to the others" with scenarios {
  output = """
    region  class  demand   east   west    hub  refused
    e       video   9,000  6,000      -  2,410      590
    w       video   6,600      -  6,000    560       40
    h       video   1,500      -      -  1,490       10
    total          17,100  6,000  6,000  4,460      640

    messages: 238 sent, 0 lost, 0 repeated

    """
  expect_output(shared_hub(60, west: `"video": 110`), output)
}

test "a busy host cuts its guests evenly" with scenarios {
  output = """
    region  class  demand   east   west    hub  refused
    e       video   9,000  6,000      -  1,995    1,005
    w       video   9,000      -  6,000  1,995    1,005
    h       video   1,500      -      -  1,410       90
    total          19,500  6,000  6,000  5,400    2,100

    messages: 238 sent, 0 lost, 0 repeated

    """
  expect_output(shared_hub(60, west: `"video": 150`), output)
}

test "room that's spare again at a busy host is lent again" with scenarios {
  output = """
    region  class  demand   east   west    hub  refused
    e       video  12,000  8,000      -  2,900    1,100
    w       video  12,000      -  8,000  2,900    1,100
    h       video   1,000      -      -    910       90
    total          25,000  8,000  8,000  6,710    2,290

    messages: 318 sent, 0 lost, 0 repeated

    """
  var sketch = shared_hub(80, west: `"video": 150`)
  sketch.regions[2] =
    region("h", [("hub", 5)], `"video": 0`, [(30, `"video": 50`), (50, `"video": 0`)])
  expect_output(sketch, output)
}

test "a neighbor that gets busy isn't swamped once its earlier promises have run out" {
  var scenario = scenario_file.parse(busy_neighbor)
  (lease_ticks, loss_percent) = each((5, 30), (8, 50))
  scenario.policy.lease_ticks = lease_ticks
  scenario.faults.loss_percent = loss_percent
  scenario.faults.seed = each(1..=400)

  // From 30, hub has 50 visitors of its own, and 50 to spare.
  for tallies in run(scenario)[29 + lease_ticks..] {
    expect tallies.sum(sent_away) <= 50 and tallies[2].refused == 0
  }
}

test "guests who are given room back after their host's spike stay in it" {
  var scenario = quick_busy_neighbor()
  scenario.demands[2].requests = schedule([(30, 80), (31, 20)])
  away = run(scenario).map(tallies => tallies[..2].map(sent_away))
  expect away[30..32] == [[50, 50], [10, 10]]
  expect away[32..].all(amounts => amounts == [40, 40])
}

test "a guest whose demand dips for a tick at a busy host gets its room back for good" {
  var scenario = quick_busy_neighbor()
  scenario.demands[1].requests = schedule([(0, 150), (35, 100), (36, 150)])
  away = run(scenario).map(tallies => tallies[..2].map(sent_away))
  expect away[31..].all(amounts => amounts[0] == 25)
  expect away[38..].all(amounts => amounts[1] == 25)
}

// West needs no host from `west_dips` until 30, and east is cut off from 31.
fn east_is_cut_off(step: Int, west_dips: Int) -> Sketch {
  Sketch {
    ..shared_hub(37, `"video": 150`, [(west_dips, `"video": 100`), (30, `"video": 150`)]),
    policy: policy_with(step, return_step: step, more: `"calm_ticks": 0, "lease_ticks": 7`),
    network: `"cuts": [{"sites": ["east"], "during": {"from": 31, "until": 37}}]`,
  }
}

test "a busy host doesn't give a returning guest the room of one that's cut off" with scenarios {
  output = """
    region  class  demand   east   west    hub  refused
    e       video   5,550  3,700      -  1,650      200
    w       video   5,500      -  3,700  1,300      500
    h       video     350      -      -    300       50
    total          11,400  3,700  3,700  3,250      750

    messages: 146 sent, 12 lost, 0 repeated

    """
  expect_output(east_is_cut_off(step: 50, west_dips: 29), output)
}

test "a guest whose old promise is about to run out gets none of a cut-off guest's room"
    with scenarios {
  output = """
    region  class  demand   east   west    hub  refused
    e       video   5,550  3,700      -  1,625      225
    w       video   5,300      -  3,675  1,050      575
    h       video     350      -      -    350        -
    total          11,200  3,700  3,675  3,025      800

    messages: 146 sent, 12 lost, 0 repeated

    """
  expect_output(east_is_cut_off(step: 25, west_dips: 25), output)
}
