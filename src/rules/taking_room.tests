// Urgent traffic goes first. If it would be refused, it takes room from other sites' ordinary
// traffic.
import server/scenarios
import ../helpers { schedule }
import ../main { expect_output }
import ../scenario { Period }
import ../scenario_file
import ../simulation { run, sent_away }
import ../sketch { Sketch, api_video_and_bulk, policy_with, region, site }
import ./setups { api_at_rome }

const failed_neighbor: [u8] = embed "../../examples/failed-neighbor.json"

test "after a sudden outage, urgent traffic moves first, the most sensitive first" with scenarios {
  output = """
    region  class  demand   west  hub  refused
    w       api       600    300  230       70
    w       video     600    300  190      110
    w       bulk      800    400  180      220
    total           2,000  1,000  600      400

    messages: 39 sent, 0 lost, 0 repeated
    urgent: 180 of 1,200 refused

    """
  sketch = Sketch {
    ticks: 20,
    classes: api_video_and_bulk,
    sites: [site("west", 100, `"changes": [{"at": 10, "capacity": 0}]`), site("hub", 200)],
    regions: [region("w", [("west", 5), ("hub", 10)], `"api": 30, "video": 30, "bulk": 40`)],
  }

  expect_output(sketch, output)
}

test "urgent traffic gets free room first, and keeps it from a more sensitive class"
    with scenarios {
  output = """
    region  class  demand   east  south   west    hub  refused
    e       bulk    5,600  4,000      -      -    180    1,420
    s       video   5,200      -  4,000      -  1,070      130
    w       api     4,600      -      -  4,000    110      490
    total          15,400  4,000  4,000  4,000  1,360    2,040

    messages: 237 sent, 0 lost, 0 repeated
    urgent: 620 of 9,800 refused

    """
  sketch = Sketch {
    ticks: 40,
    classes: api_video_and_bulk,
    sites: [site("east", 100), site("south", 100), site("west", 100), site("hub", 40)],
    regions: [
      region("e", [("east", 5), ("hub", 10)], `"bulk": 140`),
      region("s", [("south", 5), ("hub", 10)], `"video": 130`),
      region("w", [("west", 5), ("hub", 10)], `"api": 100`, [(20, `"api": 130`)]),
    ],
  }

  expect_output(sketch, output)
}

test "a busy host takes back ordinary traffic's room before urgent traffic's" with scenarios {
  output = """
    region  class  demand   east   west    hub  refused
    e       bulk    4,550  3,500      -    510      540
    w       api     4,550      -  3,500    780      270
    h       bulk      600      -      -    550       50
    total           9,700  3,500  3,500  1,840      860

    messages: 138 sent, 0 lost, 0 repeated
    urgent: 270 of 4,550 refused

    """
  sketch = Sketch {
    ticks: 35,
    classes: api_video_and_bulk,
    sites: [site("east", 100), site("west", 100), site("hub", 60)],
    regions: [
      region("e", [("east", 5), ("hub", 10)], `"bulk": 130`),
      region("w", [("west", 5), ("hub", 10)], `"api": 130`),
      region("h", [("hub", 5)], `"bulk": 0`, [(20, `"bulk": 40`)]),
    ],
  }

  expect_output(sketch, output)
}

test "urgent traffic takes a nearby host's room, and the downloads there go farther"
    with scenarios {
  output = """
    region  class  demand   east   west    hub  far  refused
    e       bulk    5,600  4,000      -    950  470      180
    w       api     4,600      -  4,000    320    -      280
    total          10,200  4,000  4,000  1,270  470      460

    messages: 237 sent, 0 lost, 0 repeated
    urgent: 280 of 4,600 refused

    """
  sketch = Sketch {
    ticks: 40,
    classes: api_video_and_bulk,
    sites: [site("east", 100), site("west", 100), site("hub", 40), site("far", 100)],
    regions: [
      region("e", [("east", 5), ("hub", 10), ("far", 90)], `"bulk": 140`),
      region("w", [("west", 5), ("hub", 10), ("far", 90)], `"api": 100`, [(20, `"api": 130`)]),
    ],
  }

  expect_output(sketch, output)
}

test "a failed site's api calls take over from a neighbor's downloads, which go farther" {
  ticks = run(scenario_file.parse(failed_neighbor))

  // Brussels fails at 30, while England's downloads have all that Paris can spare.
  expect ticks[29][1].served == [500, 300, 0, 0]
  expect ticks[35..].all(tallies => tallies[1].served == [500, 100, 0, 200])
  expect ticks[38..41].map(tallies => tallies[4].served[1]) == [0, 100, 200]
  expect ticks[13..].all(tallies => tallies[1].refused == 0)
  expect ticks[40..].all(tallies => tallies.all(tally => tally.refused == 0))
}

test "ordinary guests are cut evenly, and get the room back when the need is over" with scenarios {
  output = """
    region  class  demand   east  south   west    hub  refused
    e       bulk   12,000  8,000      -      -  2,525    1,475
    s       bulk    8,800      -  8,000      -    760       40
    w       api     8,600      -      -  7,625    695      280
    total          29,400  8,000  8,000  7,625  3,980    1,795

    messages: 477 sent, 0 lost, 0 repeated
    urgent: 280 of 8,600 refused

    """
  sketch = Sketch {
    ticks: 80,
    classes: api_video_and_bulk,
    sites: [site("east", 100), site("south", 100), site("west", 100), site("hub", 60)],
    regions: [
      region("e", [("east", 5), ("hub", 10)], `"bulk": 150`),
      region("s", [("south", 5), ("hub", 10)], `"bulk": 110`),
      region("w", [("west", 5), ("hub", 10)], `"api": 100`, [
        (20, `"api": 130`),
        (40, `"api": 100`),
      ]),
    ],
  }

  expect_output(sketch, output)
}

test "being over its target isn't enough for a site to take room" with scenarios {
  output = """
    region  class  demand   east   west    hub  refused
    e       bulk    5,400  3,830      -  1,490       80
    w       api     4,350      -  4,200     60       90
    total           9,750  3,830  4,200  1,550      170

    messages: 178 sent, 0 lost, 0 repeated
    urgent: 90 of 4,350 refused

    """
  sketch = Sketch {
    ticks: 45,
    policy: policy_with(target_percent: 80),
    classes: api_video_and_bulk,
    sites: [site("east", 100), site("west", 100), site("hub", 50)],
    regions: [
      region("e", [("east", 5), ("hub", 10)], `"bulk": 120`),
      region("w", [("west", 5), ("hub", 10)], `"api": 80`, [
        (15, `"api": 100`),
        (30, `"api": 110`),
      ]),
    ],
  }

  expect_output(sketch, output)
}

test "a site uses its own downloads' room before it takes any" with scenarios {
  output = """
    region  class  demand   east   west    hub  refused
    e       bulk    4,200  3,500      -    490      210
    w       api     3,950      -  3,500    360       90
    w       bulk      700      -      -    320      380
    total           8,850  3,500  3,500  1,170      680

    messages: 138 sent, 0 lost, 0 repeated
    urgent: 90 of 3,950 refused

    """
  sketch = Sketch {
    ticks: 35,
    classes: api_video_and_bulk,
    sites: [site("east", 100), site("west", 100), site("hub", 40)],
    regions: [
      region("e", [("east", 5), ("hub", 10)], `"bulk": 120`),
      region("w", [("west", 5), ("hub", 10)], `"api": 100, "bulk": 20`, [(20, `"api": 130`)]),
    ],
  }

  expect_output(sketch, output)
}

test "a home that's emptying takes room for all its urgent traffic" {
  var scenario = api_at_rome()
  scenario.sites[1].maintenance = [Period { from: 50, until: 60 }]
  scenario.sites[3].capacity = schedule([])
  scenario.demands[1].requests = schedule([(0, 25)])
  away = run(scenario).map(tallies => tallies.map(sent_away))
  expect away[38..41] == [[15, 0, 0], [15, 20, 0], [15, 25, 0]]
  expect away[41..].all(amounts => amounts == [15, 25, 0])
}

test "no room is taken from a closing host" {
  var scenario = api_at_rome()
  scenario.sites[2].maintenance = [Period { from: each(21..45), until: 60 }]
  scenario.sites[3].capacity = schedule([])
  closes = scenario.sites[2].maintenance[0].from
  scenario.policy.notice_ticks = closes - 11
  ticks = run(scenario)
  expect ticks[5..closes].all(tallies => sent_away(tallies[0]) == 40)
  expect ticks.all(tallies => sent_away(tallies[1]) == 0)
}

test "urgent traffic at a closing host takes room in time, and its site's downloads get none" {
  ticks = run(api_at_rome())

  // Rome's notice starts at 30. West hears of it and asks at 31, and Hub promises at 39.
  expect ticks[39..42].map(tallies => tallies[1].served)
    == [[0, 100, 0, 30], [0, 100, 20, 10], [0, 100, 30, 0]]
  expect ticks[13..].all(tallies => tallies[1].refused == 0 and sent_away(tallies[2]) == 0)
  expect ticks[34..].all(tallies => sent_away(tallies[0]) == 10)
}

test "urgent traffic starts to take room elsewhere before its host's limit falls" {
  var scenario = api_at_rome()
  scenario.sites[3].maintenance = []
  scenario.sites[3].guest_limit = schedule([(0, 30), (40, 10)])
  ticks = run(scenario)

  // West hears of the cut and asks at 34, and Hub's old promises run out at 42.
  expect ticks[13..40].all(tallies => tallies[1].refused == 0)
  expect ticks[43..].all(tallies => tallies[1].served == [0, 100, 20, 10])
}
