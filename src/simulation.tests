import ./scenario_file

const surge: [u8] = embed "../examples/surge.json"
const shared_neighbor: [u8] = embed "../examples/shared-neighbor.json"

// Returns every tick's tallies.
fn run(scenario: Scenario) -> List<List<Tally>> {
  var simulation = Simulation.new(scenario)
  List.filled_by(scenario.ticks, _ => simulation.advance())
}

fn sent_away(tally: Tally) -> Int { tally.served.sum() - tally.served[tally.flow.home] }

test "a surge moves downloads and then video, and both come home gradually" {
  ticks = run(scenario_file.parse(surge))
  away = ticks.map(tallies => tallies[..3].map(sent_away))

  // The surge starts at 20, and a request and its answer take a tick each.
  expect away[21..27]
    == [[0, 0, 0], [0, 0, 100], [0, 0, 200], [0, 100, 200], [0, 150, 200], [0, 150, 200]]

  // Paris has 200 to spare, and video can't reach New York, so most downloads go there.
  expect ticks[59][..3].map(tally => tally.served) == [[300, 0, 0], [600, 150, 0], [0, 50, 150]]

  // The surge ends at 60.
  expect away[69..72] == [[0, 150, 200], [0, 125, 200], [0, 100, 200]]
  expect away[82..84] == [[0, 0, 25], [0, 0, 0]]

  // Requests are refused only until enough has moved.
  refused = ticks.map(tallies => tallies.sum(tally => tally.refused))
  expect refused[20..24] == [250, 250, 150, 50] and refused.sum() == 700
}

test "two sites that overload at once share their neighbor, and don't swamp it" {
  ticks = run(scenario_file.parse(shared_neighbor))
  for tallies in ticks {
    expect tallies.sum(tally => tally.served[1]) <= 900
    expect tallies.all(tally => tally.flow.home != 1 or tally.refused + sent_away(tally) == 0)
  }

  guests = ticks[49].filter(tally => sent_away(tally) > 0)
  expect guests.map(tally => "{tally.flow.region} {tally.flow.class} {tally.served[1]}")
    == ["illinois video 200", "new-york video 200"]
}
