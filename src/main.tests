// These tests run the real main on a simulated machine. They're about the command itself, and those
// of the sites' rules are in rules/.
import server/scenarios { CommandResult, run_command, start_command }
import ./random_scenarios { random_scenario }
import ./rules/setups { surge }
import ./sketch { Sketch, api_video_and_bulk, policy_with, region, site }
import ./tally { Tally }

fn with_tool(scene: fn()) {
  scenarios.run(main, autostart: false, () => {
    scenarios.write_file("surge.json", surge)
    scene()
  })
}

pub fn expect_result(sketch: Sketch, expected: CommandResult, options: Str = "") {
  with_tool(() => {
    expect run_command("- {options}", input: sketch.json()) == expected
  })
}

pub fn expect_output(sketch: Sketch, stdout: Str, options: Str = "") {
  expect_result(sketch, CommandResult { stdout }, options)
}

test "the table shows what was served and refused" with scenarios {
  input = """
    \{
      "ticks": 10,
      "policy": \{"step": 10, "return_step": 5},
      "classes": \{"bulk": \{"limit_ms": 200}, "chat": \{"limit_ms": 30}},
      "sites": \{"oslo": \{"capacity": 150}, "rome": \{"capacity": 80}},
      "regions": \{
        "north": \{"home": "oslo", "delay_ms": \{"oslo": 5}, "demand": \{"bulk": 70, "chat": 100}},
        "south": \{"home": "rome", "delay_ms": \{"rome": 5}, "demand": \{"chat": 3}}
      }
    }
    """
  output = """
    region  class  demand   oslo  rome  refused
    north   chat    1,000  1,000     -        -
    north   bulk      700    500     -      200
    south   chat       30      -    30        -
    total           1,730  1,500    30      200

    messages: 0 sent, 0 lost, 0 repeated

    """
  with_tool(() => {
    expect run_command("-", input: input) == CommandResult { stdout: output }
  })
}

test "the timeline has a row whenever a site's figures change" with scenarios {
  input = """
    \{
      "ticks": 20,
      "policy": \{"step": 20, "return_step": 15, "calm_ticks": 2, "target_percent": 100},
      "classes": \{"bulk": \{"limit_ms": 200}},
      "sites": \{"oslo": \{"capacity": 100}, "rome": \{"capacity": 80}},
      "regions": \{
        "north": \{
          "home": "oslo",
          "delay_ms": \{"oslo": 5, "rome": 40},
          "demand": \{"bulk": 130},
          "changes": [\{"at": 10, "demand": \{"bulk": 90}}]
        }
      }
    }
    """
  output = """
    tick  site  capacity  guests  demand  home  away  refused  served away
       0  oslo       100       -     130   100     -       30
       0  rome        80       -       -     -     -        -
       4  oslo       100       -     130   100    20       10  bulk at rome 20
       4  rome        80      20       -     -     -        -
       5  oslo       100       -     130   100    30        -  bulk at rome 30
       5  rome        80      30       -     -     -        -
      10  oslo       100       -      90    60    30        -  bulk at rome 30
      12  oslo       100       -      90    75    15        -  bulk at rome 15
      12  rome        80      15       -     -     -        -
      13  oslo       100       -      90    90     -        -
      13  rome        80       -       -     -     -        -

    region  class  demand   oslo  rome  refused
    north   bulk    2,200  1,825   245      130
    total           2,200  1,825   245      130

    messages: 39 sent, 0 lost, 0 repeated

    """
  with_tool(() => {
    expect run_command("- --timeline", input: input) == CommandResult { stdout: output }
  })
}

test "a scenario is read from a file or from standard input" with scenarios {
  with_tool(() => {
    expect run_command("surge.json").stdout.contains("england")
    expect run_command("-", input: surge.utf8_lossy()) == run_command("surge.json")
  })
}

test "a seed repeats a run, and --seed replaces the scenario's" with scenarios {
  input =
    surge.utf8_lossy().replace(`"policy"`, `"network": {"seed": 5, "loss_percent": 40}, "policy"`)
  with_tool(() => {
    expect run_command("- --seed 5", input: input) == run_command("-", input: input)
    expect run_command("- --seed 6", input: input).stdout != run_command("-", input: input).stdout
  })
}

test "each kind of mistake has its exit code" with scenarios {
  with_tool(() => {
    expect run_command("-", input: "\{}")
      == CommandResult { exit_code: 1, stderr: "spill: \"ticks\": is needed\n" }
    expect run_command("x")
      == CommandResult { exit_code: 2, stderr: "spill: \"x\": no such file or folder\n" }
    expect run_command("").exit_code == 2
    expect run_command("--help").stdout.contains("usage")
  })
}

test "a reader that goes away ends the tool with 141" with scenarios {
  with_tool(() => {
    process = start_command("surge.json")
    process.close_output()
    expect process.wait_for_exit(1m) == 141
  })
}

fn short_lease_warning(lease: Int, delay: Int) -> Text {
  "spill: warning: lease_ticks ({lease}) is less than three times max_delay_ticks ({delay}), "
    + "so promises can run out before they're renewed\n"
}

test "a lease that's too short to spill anything still runs, with a warning" with scenarios {
  sketch = Sketch {
    ticks: 45,
    policy: policy_with(more: `"lease_ticks": 1`),
    sites: [site("oslo", 100), site("rome", 100)],
    regions: [region("north", [("oslo", 5), ("rome", 20)], `"video": 140`)],
  }

  output = """
    region  class  demand   oslo  rome  refused
    north   video   6,300  4,500     -    1,800
    total           6,300  4,500     -    1,800

    messages: 45 sent, 0 lost, 0 repeated

    """
  expect_result(sketch, CommandResult { stdout: output, stderr: short_lease_warning(1, 1) })
}

// Runs an empty scenario with some more settings, and returns what it prints on standard error.
fn warnings_with(more: Str, network: Str) -> Text {
  policy = policy_with(step: 1, return_step: 1, target_percent: 90, more: more)
  sketch = Sketch {
    ticks: 1,
    policy,
    network: some("{network}"),
    classes: "",
    sites: [],
    regions: [],
  }

  result = run_command("-", input: sketch.json())
  expect result.exit_code == 0
  result.stderr
}

test "a lease gets a warning only under three times the delay, defaults included" with scenarios {
  with_tool(() => {
    expect warnings_with(`"lease_ticks": 2`, "") == short_lease_warning(2, 1)
    expect warnings_with(`"lease_ticks": 3`, "") == ""
    expect warnings_with("", `"max_delay_ticks": 2`) == ""
    expect warnings_with("", `"max_delay_ticks": 3`) == short_lease_warning(8, 3)
    expect warnings_with(`"lease_ticks": 9`, `"max_delay_ticks": 3`) == ""
  })
}

test "the output's last line totals the urgent classes" with scenarios {
  output = """
    region  class  demand   west  refused
    w       api     1,200  1,000      200
    w       video     900      -      900
    w       bulk       50      -       50
    total           2,150  1,000    1,150

    messages: 0 sent, 0 lost, 0 repeated
    urgent: 1,100 of 2,100 refused

    """
  sketch = Sketch {
    ticks: 10,
    classes: api_video_and_bulk,
    sites: [site("west", 100)],
    regions: [region("w", [("west", 5)], `"api": 120, "video": 90, "bulk": 5`)],
  }

  expect_output(sketch, output)
}

test "an urgent class gets its line even if it has no demand" with scenarios {
  output = """
    region  class  demand  west  refused
    w       bulk       50    50        -
    total              50    50        -

    messages: 0 sent, 0 lost, 0 repeated
    urgent: 0 of 0 refused

    """
  sketch = Sketch {
    ticks: 10,
    classes: api_video_and_bulk,
    sites: [site("west", 100)],
    regions: [region("w", [("west", 5)], `"bulk": 5`)],
  }

  expect_output(sketch, output)
}

test "an urgent class that's no more sensitive than an ordinary one is a mistake" with scenarios {
  sketch = Sketch {
    ticks: 5,
    classes: `"video": {"limit_ms": 60}, "games": {"limit_ms": 60, "urgent": true}`,
    sites: [site("west", 100)],
    regions: [region("w", [("west", 5)], `"video": 10`)],
  }

  stderr = "spill: urgent class games has a limit of 60 ms, "
    + "which isn't lower than the 60 ms of ordinary class video\n"
  expect_result(sketch, CommandResult { exit_code: 1, stderr })
}

test "after a sudden outage, urgent traffic moves first, the most sensitive first" with scenarios {
  output = """
    region  class  demand   west  hub  refused
    w       api       600    300  230       70
    w       video     600    300  190      110
    w       bulk      800    400  180      220
    total           2,000  1,000  600      400

    messages: 39 sent, 0 lost, 0 repeated
    urgent: 180 of 1,200 refused

    """
  sketch = Sketch {
    ticks: 20,
    classes: api_video_and_bulk,
    sites: [site("west", 100, `"changes": [{"at": 10, "capacity": 0}]`), site("hub", 200)],
    regions: [region("w", [("west", 5), ("hub", 10)], `"api": 30, "video": 30, "bulk": 40`)],
  }

  expect_output(sketch, output)
}

test "a busy host takes back ordinary traffic's room before urgent traffic's" with scenarios {
  output = """
    region  class  demand   east   west    hub  refused
    e       bulk    4,550  3,500      -    510      540
    w       api     4,550      -  3,500    780      270
    h       bulk      600      -      -    550       50
    total           9,700  3,500  3,500  1,840      860

    messages: 138 sent, 0 lost, 0 repeated
    urgent: 270 of 4,550 refused

    """
  sketch = Sketch {
    ticks: 35,
    classes: api_video_and_bulk,
    sites: [site("east", 100), site("west", 100), site("hub", 60)],
    regions: [
      region("e", [("east", 5), ("hub", 10)], `"bulk": 130`),
      region("w", [("west", 5), ("hub", 10)], `"api": 130`),
      region("h", [("hub", 5)], `"bulk": 0`, [(20, `"bulk": 40`)]),
    ],
  }

  expect_output(sketch, output)
}

test "urgent traffic takes a nearby host's room, and the downloads there go farther"
    with scenarios {
  output = """
    region  class  demand   east   west    hub  far  refused
    e       bulk    5,600  4,000      -    950  470      180
    w       api     4,600      -  4,000    320    -      280
    total          10,200  4,000  4,000  1,270  470      460

    messages: 237 sent, 0 lost, 0 repeated
    urgent: 280 of 4,600 refused

    """
  sketch = Sketch {
    ticks: 40,
    classes: api_video_and_bulk,
    sites: [site("east", 100), site("west", 100), site("hub", 40), site("far", 100)],
    regions: [
      region("e", [("east", 5), ("hub", 10), ("far", 90)], `"bulk": 140`),
      region("w", [("west", 5), ("hub", 10), ("far", 90)], `"api": 100`, [(20, `"api": 130`)]),
    ],
  }

  expect_output(sketch, output)
}

test "ordinary guests are cut evenly, and get the room back when the need is over" with scenarios {
  output = """
    region  class  demand   east  south   west    hub  refused
    e       bulk   12,000  8,000      -      -  2,525    1,475
    s       bulk    8,800      -  8,000      -    760       40
    w       api     8,600      -      -  7,625    695      280
    total          29,400  8,000  8,000  7,625  3,980    1,795

    messages: 477 sent, 0 lost, 0 repeated
    urgent: 280 of 8,600 refused

    """
  sketch = Sketch {
    ticks: 80,
    classes: api_video_and_bulk,
    sites: [site("east", 100), site("south", 100), site("west", 100), site("hub", 60)],
    regions: [
      region("e", [("east", 5), ("hub", 10)], `"bulk": 150`),
      region("s", [("south", 5), ("hub", 10)], `"bulk": 110`),
      region("w", [("west", 5), ("hub", 10)], `"api": 100`, [
        (20, `"api": 130`),
        (40, `"api": 100`),
      ]),
    ],
  }

  expect_output(sketch, output)
}

test "being over its target isn't enough for a site to take room" with scenarios {
  output = """
    region  class  demand   east   west    hub  refused
    e       bulk    5,400  3,830      -  1,490       80
    w       api     4,350      -  4,200     60       90
    total           9,750  3,830  4,200  1,550      170

    messages: 178 sent, 0 lost, 0 repeated
    urgent: 90 of 4,350 refused

    """
  sketch = Sketch {
    ticks: 45,
    policy: policy_with(target_percent: 80),
    classes: api_video_and_bulk,
    sites: [site("east", 100), site("west", 100), site("hub", 50)],
    regions: [
      region("e", [("east", 5), ("hub", 10)], `"bulk": 120`),
      region("w", [("west", 5), ("hub", 10)], `"api": 80`, [
        (15, `"api": 100`),
        (30, `"api": 110`),
      ]),
    ],
  }

  expect_output(sketch, output)
}

test "a site uses its own downloads' room before it takes any" with scenarios {
  output = """
    region  class  demand   east   west    hub  refused
    e       bulk    4,200  3,500      -    490      210
    w       api     3,950      -  3,500    360       90
    w       bulk      700      -      -    320      380
    total           8,850  3,500  3,500  1,170      680

    messages: 138 sent, 0 lost, 0 repeated
    urgent: 90 of 3,950 refused

    """
  sketch = Sketch {
    ticks: 35,
    classes: api_video_and_bulk,
    sites: [site("east", 100), site("west", 100), site("hub", 40)],
    regions: [
      region("e", [("east", 5), ("hub", 10)], `"bulk": 120`),
      region("w", [("west", 5), ("hub", 10)], `"api": 100, "bulk": 20`, [(20, `"api": 130`)]),
    ],
  }

  expect_output(sketch, output)
}

test "urgent traffic gets free room first, and keeps it from a more sensitive class"
    with scenarios {
  output = """
    region  class  demand   east  south   west    hub  refused
    e       bulk    5,600  4,000      -      -    180    1,420
    s       video   5,200      -  4,000      -  1,070      130
    w       api     4,600      -      -  4,000    110      490
    total          15,400  4,000  4,000  4,000  1,360    2,040

    messages: 237 sent, 0 lost, 0 repeated
    urgent: 620 of 9,800 refused

    """
  sketch = Sketch {
    ticks: 40,
    classes: api_video_and_bulk,
    sites: [site("east", 100), site("south", 100), site("west", 100), site("hub", 40)],
    regions: [
      region("e", [("east", 5), ("hub", 10)], `"bulk": 140`),
      region("s", [("south", 5), ("hub", 10)], `"video": 130`),
      region("w", [("west", 5), ("hub", 10)], `"api": 100`, [(20, `"api": 130`)]),
    ],
  }

  expect_output(sketch, output)
}

// Madrid has api calls in Paris, and London comes to need all the room there for its own.
fn contested_later() -> Sketch {
  Sketch {
    ticks: 120,
    policy: policy_with(step: 100, return_step: 25),
    classes: `"api": {"limit_ms": 20, "urgent": true}, "video": {"limit_ms": 60}`,
    sites: [site("london", 500), site("madrid", 1000), site("paris", 500), site("rome", 200)],
    regions: [
      region("england", [("london", 5), ("paris", 15)], `"api": 500`, [(20, `"api": 1000`)]),
      region("spain", [("madrid", 5), ("paris", 15), ("rome", 30)], `"api": 500, "video": 220`),
      region("portugal", [("madrid", 10)], `"video": 730`),
    ],
  }
}

test "urgent traffic keeps room that its site needs, however short another is" with scenarios {
  output = """
    region    class   demand  london   madrid   paris    rome  refused
    england   api    110,000  60,000        -  24,780       -   25,220
    spain     api     60,000       -   33,980  26,020       -        -
    spain     video   26,400       -    2,980   4,320  19,100        -
    portugal  video   87,600       -   83,040       -       -    4,560
    total            284,000  60,000  120,000  55,120  19,100   29,780

    messages: 717 sent, 0 lost, 0 repeated
    urgent: 25,220 of 170,000 refused

    """
  expect_output(contested_later(), output)
}

// London fails at 40, and takes room in Paris, where Madrid has both api calls and video.
fn room_taken_simply() -> Sketch {
  Sketch {
    ticks: 47,
    policy: policy_with(step: 100, return_step: 25),
    classes: `"api": {"limit_ms": 20, "urgent": true}, "video": {"limit_ms": 60}`,
    sites: [
      site("london", 1200, `"changes": [{"at": 40, "capacity": 0}]`),
      site("paris", 1400),
      site("madrid", 500),
      site("rome", 1300),
    ],
    regions: [
      region("england", [("london", 5), ("paris", 10)], `"api": 1200`),
      region("east", [("madrid", 5), ("paris", 15), ("rome", 18)], `"api": 500, "video": 300`),
      region("north", [("madrid", 5), ("paris", 15)], `"api": 400, "video": 100`),
    ],
  }
}

test "a site whose room is taken withdraws its video before its urgent traffic" with scenarios {
  output = """
    region   class   demand  london   paris  madrid  rome  refused
    england  api     56,400  48,000   1,500       -     -    6,900
    east     api     23,500       -       -  23,500     -        -
    east     video   14,100       -  10,500       -   600    3,000
    north    api     18,800       -  16,600       -     -    2,200
    north    video    4,700       -   3,400       -     -    1,300
    total           117,500  48,000  32,000  23,500   600   13,400

    messages: 279 sent, 0 lost, 0 repeated
    urgent: 9,100 of 98,700 refused

    """
  expect_output(room_taken_simply(), output)
}

// The tests below read the printed tables back, and compare them with the run's own tallies.

fn read_cell(cell: Str) -> Int {
  if cell == "-" { return 0 }
  cell.replace(",", "").trim_suffix(";").to_int() else panic("a cell holds a number")
}

// Returns the words of each line, without the heading.
fn read_rows(section: Str) -> List<List<Text>> {
  section.lines()[1..].map(line => line.words().map(word => "{word}"))
}

test "the table has each flow's figures over the whole run, and then their totals" (seed: Int) {
  scenario = random_scenario(seed)
  var simulation = Simulation.new(scenario)
  columns = scenario.sites.size + 2
  var expected = List.filled(scenario.demands.size + 1, List.filled(columns, 0))
  for _ in 0..scenario.ticks {
    for index, tally in simulation.advance() {
      for column, amount in [tally.demand] + tally.served + [tally.refused] {
        expected[index][column] += amount
        expected[scenario.demands.size][column] += amount
      }
    }
  }

  [served, messages] =
    simulate(scenario, false).split_text("\n\n").list() else panic("expected two sections")
  rows = read_rows(served)
  expect rows.map(row => row.last_items(columns).map(cell => read_cell(cell))) == expected
  for index, demand in scenario.demands {
    expect rows[index][..3].join(" ") == "{demand.flow.region} {demand.flow.class}"
  }

  network = simulation.network
  expect messages.replace(",", "")
    == "messages: {network.sent} sent {network.lost} lost {network.repeated} repeated\n"
}

// A site's guests, demand, home, away and refused.
fn timeline_figures(tallies: [Tally], id: Size) -> List<Int> {
  var guests = 0, demand = 0, home = 0, refused = 0
  for tally in tallies {
    if tally.flow.home == id {
      demand += tally.demand
      home += tally.served[id]
      refused += tally.refused
    } else {
      guests += tally.served[id]
    }
  }

  [guests, demand, home, demand - home - refused, refused]
}

test "a site's latest row in the timeline has its figures in every tick" (seed: Int) {
  scenario = random_scenario(seed)
  (timeline, _) = simulate(scenario, true).cut_text("\n\n")
  rows = read_rows(timeline)
  var simulation = Simulation.new(scenario)
  for now in 0..scenario.ticks {
    tallies = simulation.advance()
    for id, site in scenario.sites {
      row = rows.last_where(each => read_cell(each[2]) == id and read_cell(each[0]) <= now)
        else panic("each site has a row at tick 0")
      expect read_cell(row[3]) == site.capacity_at(now)
      expect row[4..9].map(cell => read_cell(cell)) == timeline_figures(tallies, id)

      // The rest is entries such as "40 at site 2 15;".
      var away = 0
      for entry in row[9..].chunks(5) {
        own = tallies.filter(tally => tally.flow.home == id and tally.flow.class == entry[0])
        expect read_cell(entry[4]) == own.sum(tally => tally.served[read_cell(entry[3])])
        away += read_cell(entry[4])
      }

      expect away == read_cell(row[7])
    }
  }
}
