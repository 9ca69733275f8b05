// These tests run the real main on a simulated machine. They're about the command itself, and those
// of the sites' rules are in rules/.
import server/scenarios { CommandResult, run_command, start_command }
import ./random_scenarios { random_scenario }
import ./rules/setups { surge }
import ./sketch { Sketch, api_video_and_bulk, policy_with, region, site }
import ./tally { Tally }

fn with_tool(scene: fn()) {
  scenarios.run(main, autostart: false, () => {
    scenarios.write_file("surge.json", surge)
    scene()
  })
}

pub fn expect_result(sketch: Sketch, expected: CommandResult, options: Str = "") {
  with_tool(() => {
    expect run_command("- {options}", input: sketch.json()) == expected
  })
}

pub fn expect_output(sketch: Sketch, stdout: Str, options: Str = "") {
  expect_result(sketch, CommandResult { stdout }, options)
}

test "the table shows what was served and refused" with scenarios {
  input = """
    \{
      "ticks": 10,
      "policy": \{"step": 10, "return_step": 5},
      "classes": \{"bulk": \{"limit_ms": 200}, "chat": \{"limit_ms": 30}},
      "sites": \{"oslo": \{"capacity": 150}, "rome": \{"capacity": 80}},
      "regions": \{
        "north": \{"home": "oslo", "delay_ms": \{"oslo": 5}, "demand": \{"bulk": 70, "chat": 100}},
        "south": \{"home": "rome", "delay_ms": \{"rome": 5}, "demand": \{"chat": 3}}
      }
    }
    """
  output = """
    region  class  demand   oslo  rome  refused
    north   chat    1,000  1,000     -        -
    north   bulk      700    500     -      200
    south   chat       30      -    30        -
    total           1,730  1,500    30      200

    messages: 0 sent, 0 lost, 0 repeated

    """
  with_tool(() => {
    expect run_command("-", input: input) == CommandResult { stdout: output }
  })
}

test "the timeline has a row whenever a site's figures change" with scenarios {
  input = """
    \{
      "ticks": 20,
      "policy": \{"step": 20, "return_step": 15, "calm_ticks": 2, "target_percent": 100},
      "classes": \{"bulk": \{"limit_ms": 200}},
      "sites": \{"oslo": \{"capacity": 100}, "rome": \{"capacity": 80}},
      "regions": \{
        "north": \{
          "home": "oslo",
          "delay_ms": \{"oslo": 5, "rome": 40},
          "demand": \{"bulk": 130},
          "changes": [\{"at": 10, "demand": \{"bulk": 90}}]
        }
      }
    }
    """
  output = """
    tick  site  capacity  guests  demand  home  away  refused  served away
       0  oslo       100       -     130   100     -       30
       0  rome        80       -       -     -     -        -
       4  oslo       100       -     130   100    20       10  bulk at rome 20
       4  rome        80      20       -     -     -        -
       5  oslo       100       -     130   100    30        -  bulk at rome 30
       5  rome        80      30       -     -     -        -
      10  oslo       100       -      90    60    30        -  bulk at rome 30
      12  oslo       100       -      90    75    15        -  bulk at rome 15
      12  rome        80      15       -     -     -        -
      13  oslo       100       -      90    90     -        -
      13  rome        80       -       -     -     -        -

    region  class  demand   oslo  rome  refused
    north   bulk    2,200  1,825   245      130
    total           2,200  1,825   245      130

    messages: 39 sent, 0 lost, 0 repeated

    """
  with_tool(() => {
    expect run_command("- --timeline", input: input) == CommandResult { stdout: output }
  })
}

test "a named file's timeline shows a host that loses capacity, and its guests leaving"
    with scenarios {
  sketch = Sketch {
    ticks: 20,
    sites: [site("oslo", 100), site("rome", 100, `"changes": [{"at": 12, "capacity": 10}]`)],
    regions: [region("north", [("oslo", 5), ("rome", 20)], `"video": 150`)],
  }

  output = """
    tick  site  capacity  guests  demand  home  away  refused  served away
       0  oslo       100       -     150   100     -       50
       0  rome       100       -       -     -     -        -
       4  oslo       100       -     150   100    20       30  video at rome 20
       4  rome       100      20       -     -     -        -
       5  oslo       100       -     150   100    40       10  video at rome 40
       5  rome       100      40       -     -     -        -
       6  oslo       100       -     150   100    50        -  video at rome 50
       6  rome       100      50       -     -     -        -
      12  oslo       100       -     150   100    10       40  video at rome 10
      12  rome        10      10       -     -     -        -

    region  class  demand   oslo  rome  refused
    north   video   3,000  2,000   440      560
    total           3,000  2,000   440      560

    messages: 39 sent, 0 lost, 0 repeated

    """
  with_tool(() => {
    scenarios.write_file("falls.json", sketch.json())
    expect run_command("falls.json --timeline") == CommandResult { stdout: output }
  })
}

test "a scenario is read from a file or from standard input" with scenarios {
  with_tool(() => {
    expect run_command("surge.json").stdout.contains("england")
    expect run_command("-", input: surge.utf8_lossy()) == run_command("surge.json")
  })
}

test "a seed repeats a run, and --seed replaces the scenario's" with scenarios {
  input =
    surge.utf8_lossy().replace(`"policy"`, `"network": {"seed": 5, "loss_percent": 40}, "policy"`)
  with_tool(() => {
    expect run_command("- --seed 5", input: input) == run_command("-", input: input)
    expect run_command("- --seed 6", input: input).stdout != run_command("-", input: input).stdout
  })
}

test "each kind of mistake has its exit code" with scenarios {
  with_tool(() => {
    expect run_command("-", input: "\{}")
      == CommandResult { exit_code: 1, stderr: "spill: \"ticks\": is needed\n" }
    expect run_command("x")
      == CommandResult { exit_code: 2, stderr: "spill: \"x\": no such file or folder\n" }
    expect run_command("").exit_code == 2
    expect run_command("--help").stdout.contains("usage")
  })
}

test "a region whose home is beyond its class's limit is a mistake" with scenarios {
  sketch = Sketch {
    ticks: 5,
    policy: policy_with(step: 100, return_step: 25),
    sites: [site("oslo", 100)],
    regions: [region("north", [("oslo", 61)], `"video": 10`)],
  }

  stderr = "spill: region north is 61 ms from its home, oslo, but video has a limit of 60 ms\n"
  expect_result(sketch, CommandResult { exit_code: 1, stderr })
}

test "a missing file is named in the message" with scenarios {
  stderr = "spill: \"missing.json\": no such file or folder\n"
  with_tool(() => {
    expect run_command("missing.json") == CommandResult { exit_code: 2, stderr }
  })
}

test "a reader that goes away ends the tool with 141" with scenarios {
  with_tool(() => {
    process = start_command("surge.json")
    process.close_output()
    expect process.wait_for_exit(1m) == 141
  })
}

fn short_lease_warning(lease: Int, delay: Int) -> Text {
  "spill: warning: lease_ticks ({lease}) is less than three times max_delay_ticks ({delay}), "
    + "so promises can run out before they're renewed\n"
}

test "a lease that's too short to spill anything still runs, with a warning" with scenarios {
  sketch = Sketch {
    ticks: 45,
    policy: policy_with(more: `"lease_ticks": 1`),
    sites: [site("oslo", 100), site("rome", 100)],
    regions: [region("north", [("oslo", 5), ("rome", 20)], `"video": 140`)],
  }

  output = """
    region  class  demand   oslo  rome  refused
    north   video   6,300  4,500     -    1,800
    total           6,300  4,500     -    1,800

    messages: 45 sent, 0 lost, 0 repeated

    """
  expect_result(sketch, CommandResult { stdout: output, stderr: short_lease_warning(1, 1) })
}

// Runs an empty scenario with some more settings, and returns what it prints on standard error.
fn warnings_with(more: Str, network: Str) -> Text {
  policy = policy_with(step: 1, return_step: 1, target_percent: 90, more: more)
  sketch = Sketch {
    ticks: 1,
    policy,
    network: some("{network}"),
    classes: "",
    sites: [],
    regions: [],
  }

  result = run_command("-", input: sketch.json())
  expect result.exit_code == 0
  result.stderr
}

test "a lease gets a warning only under three times the delay, defaults included" with scenarios {
  with_tool(() => {
    expect warnings_with(`"lease_ticks": 2`, "") == short_lease_warning(2, 1)
    expect warnings_with(`"lease_ticks": 3`, "") == ""
    expect warnings_with("", `"max_delay_ticks": 2`) == ""
    expect warnings_with("", `"max_delay_ticks": 3`) == short_lease_warning(8, 3)
    expect warnings_with(`"lease_ticks": 9`, `"max_delay_ticks": 3`) == ""
  })
}

test "the output's last line totals the urgent classes" with scenarios {
  output = """
    region  class  demand   west  refused
    w       api     1,200  1,000      200
    w       video     900      -      900
    w       bulk       50      -       50
    total           2,150  1,000    1,150

    messages: 0 sent, 0 lost, 0 repeated
    urgent: 1,100 of 2,100 refused

    """
  sketch = Sketch {
    ticks: 10,
    classes: api_video_and_bulk,
    sites: [site("west", 100)],
    regions: [region("w", [("west", 5)], `"api": 120, "video": 90, "bulk": 5`)],
  }

  expect_output(sketch, output)
}

test "an urgent class gets its line even if it has no demand" with scenarios {
  output = """
    region  class  demand  west  refused
    w       bulk       50    50        -
    total              50    50        -

    messages: 0 sent, 0 lost, 0 repeated
    urgent: 0 of 0 refused

    """
  sketch = Sketch {
    ticks: 10,
    classes: api_video_and_bulk,
    sites: [site("west", 100)],
    regions: [region("w", [("west", 5)], `"bulk": 5`)],
  }

  expect_output(sketch, output)
}

test "an urgent class that's no more sensitive than an ordinary one is a mistake" with scenarios {
  sketch = Sketch {
    ticks: 5,
    classes: `"video": {"limit_ms": 60}, "games": {"limit_ms": 60, "urgent": true}`,
    sites: [site("west", 100)],
    regions: [region("w", [("west", 5)], `"video": 10`)],
  }

  stderr = "spill: urgent class games has a limit of 60 ms, "
    + "which isn't lower than the 60 ms of ordinary class video\n"
  expect_result(sketch, CommandResult { exit_code: 1, stderr })
}

// The tests below read the printed tables back, and compare them with the run's own tallies.

fn read_cell(cell: Str) -> Int {
  if cell == "-" { return 0 }
  cell.replace(",", "").trim_suffix(";").to_int() else panic("a cell holds a number")
}

// Returns the words of each line, without the heading.
fn read_rows(section: Str) -> List<List<Text>> {
  section.lines()[1..].map(line => line.words().map(word => "{word}"))
}

test "the table has each flow's figures over the whole run, and then their totals" (seed: Int) {
  scenario = random_scenario(seed)
  var simulation = Simulation.new(scenario)
  columns = scenario.sites.size + 2
  var expected = List.filled(scenario.demands.size + 1, List.filled(columns, 0))
  for _ in 0..scenario.ticks {
    for index, tally in simulation.advance() {
      for column, amount in [tally.demand] + tally.served + [tally.refused] {
        expected[index][column] += amount
        expected[scenario.demands.size][column] += amount
      }
    }
  }

  [served, messages] =
    simulate(scenario, false).split_text("\n\n").list() else panic("expected two sections")
  rows = read_rows(served)
  expect rows.map(row => row.last_items(columns).map(cell => read_cell(cell))) == expected
  for index, demand in scenario.demands {
    expect rows[index][..3].join(" ") == "{demand.flow.region} {demand.flow.class}"
  }

  network = simulation.network
  expect messages.replace(",", "")
    == "messages: {network.sent} sent {network.lost} lost {network.repeated} repeated\n"
}

// A site's guests, demand, home, away and refused.
fn timeline_figures(tallies: [Tally], id: Size) -> List<Int> {
  var guests = 0, demand = 0, home = 0, refused = 0
  for tally in tallies {
    if tally.flow.home == id {
      demand += tally.demand
      home += tally.served[id]
      refused += tally.refused
    } else {
      guests += tally.served[id]
    }
  }

  [guests, demand, home, demand - home - refused, refused]
}

test "a site's latest row in the timeline has its figures in every tick" (seed: Int) {
  scenario = random_scenario(seed)
  (timeline, _) = simulate(scenario, true).cut_text("\n\n")
  rows = read_rows(timeline)
  var simulation = Simulation.new(scenario)
  for now in 0..scenario.ticks {
    tallies = simulation.advance()
    for id, site in scenario.sites {
      row = rows.last_where(each => read_cell(each[2]) == id and read_cell(each[0]) <= now)
        else panic("each site has a row at tick 0")
      expect read_cell(row[3]) == site.capacity_at(now)
      expect row[4..9].map(cell => read_cell(cell)) == timeline_figures(tallies, id)

      // The rest is entries such as "40 at site 2 15;".
      var away = 0
      for entry in row[9..].chunks(5) {
        own = tallies.filter(tally => tally.flow.home == id and tally.flow.class == entry[0])
        expect read_cell(entry[4]) == own.sum(tally => tally.served[read_cell(entry[3])])
        away += read_cell(entry[4])
      }

      expect away == read_cell(row[7])
    }
  }
}
