// Urgent traffic never loses room to another site. Where a site's room is taken, its ordinary
// traffic is what leaves.
import server/scenarios
import ../helpers { schedule }
import ../main { expect_output }
import ../random_scenarios {
  contested_scenario, last_change, patchy_scenario, with_reliable_network, with_rival,
}
import ../scenario { Flow }
import ../simulation { run, sent_away }
import ../sketch { Sketch, policy_with, region, site }
import ./setups { api_at_rome }

test "urgent traffic that's over its site's target keeps its room, however much is needed" {
  var scenario = api_at_rome()
  scenario.policy.target_percent = 80
  scenario.sites[2].capacity = schedule([(0, 50)])
  scenario.sites[3].capacity = schedule([])
  scenario.demands[0].flow =
    Frozen.of(Flow { ..scenario.demands[1].flow.value, home: 0, delays_ms: [5, none, 10, none] })
  scenario.demands[0].requests = schedule([(20, 200)])
  scenario.demands[1].requests = schedule([(0, 100)])
  scenario.demands[2].requests = schedule([(0, 20)])
  away = run(scenario).map(tallies => tallies.map(sent_away))
  expect away[19] == [0, 20, 20] and away[29..].all(amounts => amounts == [20, 20, 0])
}

// Madrid has api calls in Paris, and London comes to need all the room there for its own.
fn contested_later() -> Sketch {
  Sketch {
    ticks: 120,
    policy: policy_with(step: 100, return_step: 25),
    classes: `"api": {"limit_ms": 20, "urgent": true}, "video": {"limit_ms": 60}`,
    sites: [site("london", 500), site("madrid", 1000), site("paris", 500), site("rome", 200)],
    regions: [
      region("england", [("london", 5), ("paris", 15)], `"api": 500`, [(20, `"api": 1000`)]),
      region("spain", [("madrid", 5), ("paris", 15), ("rome", 30)], `"api": 500, "video": 220`),
      region("portugal", [("madrid", 10)], `"video": 730`),
    ],
  }
}

test "urgent traffic keeps room that its site needs, however short another is" with scenarios {
  output = """
    region    class   demand  london   madrid   paris    rome  refused
    england   api    110,000  60,000        -  24,780       -   25,220
    spain     api     60,000       -   33,980  26,020       -        -
    spain     video   26,400       -    2,980   4,320  19,100        -
    portugal  video   87,600       -   83,040       -       -    4,560
    total            284,000  60,000  120,000  55,120  19,100   29,780

    messages: 717 sent, 0 lost, 0 repeated
    urgent: 25,220 of 170,000 refused

    """
  expect_output(contested_later(), output)
}

// From the start, London and Madrid both need more of Paris than they can have for their api calls.
fn contested_from_start() -> Sketch {
  Sketch {
    ticks: 4000,
    policy: policy_with(step: 100, return_step: 25),
    classes: `"api": {"limit_ms": 20, "urgent": true}, "video": {"limit_ms": 60}`,
    sites: [site("london", 500), site("madrid", 1000), site("paris", 500), site("rome", 200)],
    regions: [
      region("england", [("london", 5), ("paris", 15)], `"api": 1000`),
      region("spain", [("madrid", 5), ("paris", 15), ("rome", 30)], `"api": 500, "video": 201`),
      region("portugal", [("madrid", 10)], `"video": 749`),
    ],
  }
}

test "with nothing changing, urgent traffic keeps its room, though a rival refuses its own" {
  ticks = run(contested_from_start().scenario()).map(tallies => tallies.map(tally => tally.served))
  expect ticks[40..].all(served => served == ticks[40])
  expect ticks[40][1][2] >= 245
}

test "other sites never make a steady site refuse more of its urgent requests" (seed: Int) {
  var scenario = with_reliable_network(contested_scenario(seed))

  // The last site and its hosts have no changes.
  steady = scenario.sites.size - 1
  for edit site in scenario.sites { site.capacity = schedule([(0, site.capacity.at(0))]) }
  reachable = scenario.demands[
    scenario.demands.find_where(each => each.flow.home == steady)
      else panic("each site has a region")
  ].flow.delays_ms
  for edit demand in scenario.demands {
    if reachable[demand.flow.home] is not none {
      demand.requests = schedule([(0, demand.requests.peak())])
    }
  }

  refused = run(scenario).map(tallies => {
    tallies
      .filter(tally => tally.flow.home == steady and tally.flow.is_urgent)
      .sum(tally => tally.refused)
  })

  expect refused.reversed().is_sorted()
}

// London fails at 40, and takes room in Paris, where Madrid has both api calls and video.
fn room_taken_simply() -> Sketch {
  Sketch {
    ticks: 47,
    policy: policy_with(step: 100, return_step: 25),
    classes: `"api": {"limit_ms": 20, "urgent": true}, "video": {"limit_ms": 60}`,
    sites: [
      site("london", 1200, `"changes": [{"at": 40, "capacity": 0}]`),
      site("paris", 1400),
      site("madrid", 500),
      site("rome", 1300),
    ],
    regions: [
      region("england", [("london", 5), ("paris", 10)], `"api": 1200`),
      region("east", [("madrid", 5), ("paris", 15), ("rome", 18)], `"api": 500, "video": 300`),
      region("north", [("madrid", 5), ("paris", 15)], `"api": 400, "video": 100`),
    ],
  }
}

test "a site whose room is taken withdraws its video before its urgent traffic" with scenarios {
  output = """
    region   class   demand  london   paris  madrid  rome  refused
    england  api     56,400  48,000   1,500       -     -    6,900
    east     api     23,500       -       -  23,500     -        -
    east     video   14,100       -  10,500       -   600    3,000
    north    api     18,800       -  16,600       -     -    2,200
    north    video    4,700       -   3,400       -     -    1,300
    total           117,500  48,000  32,000  23,500   600   13,400

    messages: 279 sent, 0 lost, 0 repeated
    urgent: 9,100 of 98,700 refused

    """
  expect_output(room_taken_simply(), output)
}

// London fails at 40, and takes room in Paris from Madrid, whose regions reach different hosts.
fn room_taken() -> Sketch {
  Sketch {
    ticks: 80,
    policy: policy_with(step: 100, return_step: 25),
    classes: `"api": {"limit_ms": 20, "urgent": true}, "video": {"limit_ms": 60}`,
    sites: [
      site("london", 1200, `"changes": [{"at": 40, "capacity": 0}]`),
      site("paris", 1400),
      site("madrid", 1300),
      site("rome", 1300),
    ],
    regions: [
      region("england", [("london", 5), ("paris", 10)], `"api": 1200`),
      region("east", [("madrid", 5), ("paris", 15), ("rome", 18)], `"api": 700, "video": 600`),
      region("north", [("madrid", 5), ("paris", 15)], `"api": 1000, "video": 300`),
      region("south", [("madrid", 5), ("rome", 30)], `"api": 300, "video": 1000`),
    ],
  }
}

test "a site whose room is taken refuses no urgent request, and its video leaves first" {
  ticks = run(room_taken().scenario()).map(tallies => tallies.filter(tally => tally.flow.home == 2))
  for tallies in ticks[10..] {
    expect tallies.all(tally => not tally.flow.is_urgent or tally.refused == 0)
  }

  at_paris = ticks.map(tallies => {
    [true, false].map(
      urgent => tallies
        .filter(tally => tally.flow.is_urgent == urgent)
        .sum(tally => tally.served[1])
    )
  })

  expect at_paris[39] == [700, 700] and at_paris[47] == [700, 0]
  expect at_paris[10..47].all(amounts => amounts[0] == 700)
}

fn expect_urgent_to_stay_served(seed: Int) {
  refused = run(with_rival(patchy_scenario(seed), last_change)).map(tallies => {
    tallies
      .filter(tally => tally.flow.home == 0 and tally.flow.is_urgent)
      .sum(tally => tally.refused)
  })

  expect refused.reversed().is_sorted()
}

test "a site with several regions refuses no more urgent requests when its room is taken" (
  seed: Int,
) {
  expect_urgent_to_stay_served(seed)
}

test "urgent traffic doesn't come home before other urgent traffic has left" {
  expect_urgent_to_stay_served(2343)
}

test "urgent traffic doesn't come home from a cut host while ordinary traffic waits there" {
  ticks = run(with_rival(patchy_scenario(4017), last_change))[last_change..]
    .map(tallies => tallies.filter(tally => tally.flow.home == 0))
  urgent_away = ticks.map(tallies => tallies.filter(tally => tally.flow.is_urgent).sum(sent_away))
  left = ticks.find_where(
    tallies => tallies.all(tally => tally.flow.is_urgent or tally.served[1] == 0)
  ) else panic("the rival takes all the room of the ordinary traffic")
  expect left > 1 and urgent_away[..left].is_sorted()
}
