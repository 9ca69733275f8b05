import ./scenario { Cut, Faults, Period }
import ./scenario_file

const surge: [u8] = embed "../examples/surge.json"
const shared_neighbor: [u8] = embed "../examples/shared-neighbor.json"
const maintenance: [u8] = embed "../examples/maintenance.json"

// Returns every tick's tallies.
fn run(scenario: Scenario) -> List<List<Tally>> {
  var simulation = Simulation.new(scenario)
  List.filled_by(scenario.ticks, _ => simulation.advance())
}

fn sent_away(tally: Tally) -> Int { tally.served.sum() - tally.served[tally.flow.home] }

test "a surge moves downloads and then video, and both come home gradually" {
  ticks = run(scenario_file.parse(surge))
  away = ticks.map(tallies => tallies[..3].map(sent_away))

  // The surge starts at 20, and a request and its answer take a tick each.
  expect away[21..27]
    == [[0, 0, 0], [0, 0, 100], [0, 0, 200], [0, 100, 200], [0, 150, 200], [0, 150, 200]]

  // Paris has 200 to spare, and video can't reach New York, so most downloads go there.
  expect ticks[59][..3].map(tally => tally.served) == [[300, 0, 0], [600, 150, 0], [0, 50, 150]]

  // The surge ends at 60.
  expect away[69..72] == [[0, 150, 200], [0, 125, 200], [0, 100, 200]]
  expect away[82..84] == [[0, 0, 25], [0, 0, 0]]

  // Requests are refused only until enough has moved.
  refused = ticks.map(tallies => tallies.sum(tally => tally.refused))
  expect refused[20..24] == [250, 250, 150, 50] and refused.sum() == 700
}

test "two sites that overload at once share their neighbor, and don't swamp it" {
  ticks = run(scenario_file.parse(shared_neighbor))
  for tallies in ticks {
    expect tallies.sum(tally => tally.served[1]) <= 900
    expect tallies.all(tally => tally.flow.home != 1 or tally.refused + sent_away(tally) == 0)
  }

  guests = ticks[49].filter(tally => sent_away(tally) > 0)
  expect guests.map(tally => "{tally.flow.region} {tally.flow.class} {tally.served[1]}")
    == ["illinois video 200", "new-york video 200"]
}

test "a bad network delays the spill, but it settles with nothing refused" {
  var scenario = scenario_file.parse(surge)
  seed = each(0..20)
  scenario.faults = Faults { seed, loss_percent: 20, repeat_percent: 20, max_delay_ticks: 3 }
  ticks = run(scenario)
  for tallies in ticks[40..60] {
    expect tallies.map(sent_away) == [0, 150, 200, 0, 0, 0, 0, 0, 0]
    expect tallies.all(tally => tally.refused == 0)
  }

  expect ticks[99].all(tally => sent_away(tally) == 0)
}

test "a site that's cut off keeps its room until the promises run out, and regains it afterward" {
  var scenario = scenario_file.parse(surge)
  scenario.faults.cuts = [Cut { sites: [0], during: Period { from: 30, until: 45 } }]
  away = run(scenario).map(tallies => tallies.sum(sent_away))

  // The last promise to get through is sent at 29, and lasts for 8 ticks.
  expect away[30..37].all(amount => amount == 350)
  expect away[37..49].all(amount => amount == 0)
  expect away[49..53] == [100, 200, 300, 350]
}

test "a site empties before its maintenance, and its guests find another host" {
  var scenario = scenario_file.parse(maintenance)
  scenario.faults.seed = each(0..20)
  ticks = run(scenario)
  served_at_osaka = ticks.map(tallies => tallies.sum(tally => tally.served[1]))

  // Osaka is hosting Tokyo's excess when its notice begins, at 30. It's closed from 50 until 80.
  expect served_at_osaka[29] == 600
  expect served_at_osaka[49..90].all(amount => amount == 0)
  expect ticks[10..].all(tallies => tallies.all(tally => tally.refused == 0))

  // Tokyo's downloads go from Osaka to Singapore without coming home on the way.
  expect ticks[20..].all(tallies => sent_away(tallies[2]) == 100)

  // Only Seoul is near enough for Osaka's interactive traffic.
  expect ticks[60][3].served == [0, 0, 200, 0]
  expect ticks[119][3..6].all(tally => sent_away(tally) == 0)
}
