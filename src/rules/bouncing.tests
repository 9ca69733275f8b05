// Traffic doesn't bounce between sites, except that a full host's empty room is used in a dip.
import server/scenarios
import ../helpers { schedule }
import ../main { expect_output }
import ../random_scenarios {
  busy_host_scenario, contested_scenario, last_change, random_scenario, with_guest_limits,
  with_reliable_network,
}
import ../scenario { Change, Scenario, Schedule }
import ../scenario_file
import ../simulation { run, sent_away }
import ../sketch { Sketch, chat_and_bulk, region, site }
import ./setups { surge }

test "demand that swings up and down doesn't bounce traffic, at the guest or at the host" {
  var scenario = scenario_file.parse(surge)
  swinging = each(1, 4)  // England's video, or France's
  scenario.demands[1].requests = Schedule { changes: [Change { at: 0, amount: 600 }] }
  high = scenario.demands[swinging].requests.at(0)
  scenario.demands[swinging].requests.changes = List.filled_by(25, swing => {
    Change { at: 4 * swing, amount: if swing % 2 == 0 { high + 50 } else { high - 200 } }
  })

  ticks = run(scenario)
  expect sent_away(ticks[99][2]) == 200
  for tallies in ticks[20..] {
    for flow in 0..3 {
      expect tallies[flow].served[1..] == ticks[99][flow].served[1..]
    }
  }
}

test "short dips in demand don't bounce traffic when its host is full" {
  var scenario = Sketch {
    ticks: 60,
    classes: chat_and_bulk,
    sites: [site("oslo", 100), site("rome", 40)],
    regions: [region("north", [("oslo", 5), ("rome", 20)], `"chat": 100, "bulk": 40`)],
  }.scenario()

  scenario.demands[0].requests =
    schedule([(0, 140), (12, 100), (16, 140), (20, 100), (24, 140), (28, 100)])
  ticks = run(scenario)
  away = ticks.map(tallies => tallies.map(sent_away))

  // At its peak, chat needs all of Rome. In the dips everything fits, wherever chat is.
  expect away[5..38].all(amounts => amounts == [40, 0])
  expect ticks[5..].all(tallies => tallies[0].refused == 0)

  // The last peak ends at 28. After the calm, bulk takes chat's place in small steps.
  expect away[38..40] == [[35, 5], [30, 10]] and away[45] == [0, 40]
  expect ticks[28..].all(tallies => tallies[1].refused == 0)
}

test "at a full host, downloads use the room that chat leaves empty in a dip" with scenarios {
  sketch = Sketch {
    ticks: 24,
    classes: chat_and_bulk,
    sites: [site("oslo", 100), site("rome", 40)],
    regions: [
      region("north", [("oslo", 5), ("rome", 20)], `"chat": 140, "bulk": 150`, [
        (12, `"chat": 10`),
        (16, `"chat": 140`),
        (20, `"chat": 10`),
      ]),
    ],
  }

  output = """
    region  class  demand   oslo  rome  refused
    north   chat    2,320  1,600   530      190
    north   bulk    3,600    800   230    2,570
    total           5,920  2,400   760    2,760

    messages: 47 sent, 0 lost, 0 repeated

    """
  expect_output(sketch, output)
}

// How many times the amounts rise and then fall.
fn count_bounces(amounts: [Int]) -> Int {
  var bounces = 0, has_risen = false
  for at in 1..amounts.size {
    if amounts[at] == amounts[at - 1] { continue }
    if has_risen and amounts[at] < amounts[at - 1] { bounces += 1 }
    has_risen = amounts[at] > amounts[at - 1]
  }

  bounces
}

fn expect_few_bounces(drawn: Scenario, most: Int) {
  scenario = with_reliable_network(drawn, :from_three_delays, keeps_cuts: true)
  ticks = run(scenario)
  for index, demand in scenario.demands {
    for host in 0..scenario.sites.size {
      if host == demand.flow.home { continue }

      served = ticks[last_change..].map(tallies => Int(tallies[index].served[host]))
      expect count_bounces(served) <= most
    }
  }
}

test "while nothing changes, no host draws traffic in and sends it back repeatedly" (seed: Int) {
  // Messages that were on their way at the last change can cause one.
  expect_few_bounces(each(random_scenario(seed), busy_host_scenario(seed)), 1)
}

test "a host with a steady guest limit doesn't draw traffic in and send it back" (seed: Int) {
  expect_few_bounces(with_guest_limits(each(random_scenario(seed), busy_host_scenario(seed))), 1)
}

test "a host whose room is being taken doesn't keep drawing traffic in and sending it back" (
  seed: Int,
) {
  // Room that's lent and then taken can cause a second.
  expect_few_bounces(Scenario { ..contested_scenario(seed), ticks: last_change + 60 }, 2)
}

test "a host with a guest limit doesn't bounce traffic while its room is being taken" (seed: Int) {
  scenario = with_guest_limits(contested_scenario(seed))
  expect_few_bounces(Scenario { ..scenario, ticks: last_change + 60 }, 2)
}

test "a site that's waiting for room doesn't have two hosts cut for it in turn" {
  expect_few_bounces(Scenario { ..contested_scenario(18263), ticks: last_change + 60 }, 2)
}

test "a site's downloads don't keep moving into its urgent traffic's room, to have it taken" {
  seed = each(2093, 3492, 7729, 9273)
  expect_few_bounces(Scenario { ..contested_scenario(seed), ticks: last_change + 60 }, 1)
}
