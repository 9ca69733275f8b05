// These tests run the real main on a simulated machine.
import server/scenarios { CommandResult, run_command, start_command }

const surge: [u8] = embed "../examples/surge.json"

fn with_tool(scene: fn()) {
  scenarios.run(main, autostart: false, () => {
    scenarios.write_file("surge.json", surge)
    scene()
  })
}

test "the table shows what was served and refused" with scenarios {
  input = """
    \{
      "ticks": 10,
      "policy": \{"step": 10, "return_step": 5},
      "classes": \{"bulk": \{"limit_ms": 200}, "chat": \{"limit_ms": 30}},
      "sites": \{"oslo": \{"capacity": 150}, "rome": \{"capacity": 80}},
      "regions": \{
        "north": \{"home": "oslo", "delay_ms": \{"oslo": 5}, "demand": \{"bulk": 70, "chat": 100}},
        "south": \{"home": "rome", "delay_ms": \{"rome": 5}, "demand": \{"chat": 3}}
      }
    }
    """
  table_text = """
    region  class  demand   oslo  rome  refused
    north   chat    1,000  1,000     -        -
    north   bulk      700    500     -      200
    south   chat       30      -    30        -
    total           1,730  1,500    30      200

    messages: 0 sent, 0 lost, 0 repeated

    """
  with_tool(() => {
    expect run_command("-", input: input) == CommandResult { stdout: table_text }
  })
}

test "the timeline has a row whenever a site's figures change" with scenarios {
  input = """
    \{
      "ticks": 20,
      "policy": \{"step": 20, "return_step": 15, "calm_ticks": 2, "target_percent": 100},
      "classes": \{"bulk": \{"limit_ms": 200}},
      "sites": \{"oslo": \{"capacity": 100}, "rome": \{"capacity": 80}},
      "regions": \{
        "north": \{
          "home": "oslo",
          "delay_ms": \{"oslo": 5, "rome": 40},
          "demand": \{"bulk": 130},
          "changes": [\{"at": 10, "demand": \{"bulk": 90}}]
        }
      }
    }
    """
  output = """
    tick  site  capacity  guests  demand  home  away  refused  served away
       0  oslo       100       -     130   100     -       30
       0  rome        80       -       -     -     -        -
       4  oslo       100       -     130   100    20       10  bulk at rome 20
       4  rome        80      20       -     -     -        -
       5  oslo       100       -     130   100    30        -  bulk at rome 30
       5  rome        80      30       -     -     -        -
      10  oslo       100       -      90    60    30        -  bulk at rome 30
      12  oslo       100       -      90    75    15        -  bulk at rome 15
      12  rome        80      15       -     -     -        -
      13  oslo       100       -      90    90     -        -
      13  rome        80       -       -     -     -        -

    region  class  demand   oslo  rome  refused
    north   bulk    2,200  1,825   245      130
    total           2,200  1,825   245      130

    messages: 39 sent, 0 lost, 0 repeated

    """
  with_tool(() => {
    expect run_command("- --timeline", input: input) == CommandResult { stdout: output }
  })
}

test "a scenario is read from a file or from standard input" with scenarios {
  with_tool(() => {
    expect run_command("surge.json").stdout.contains("england")
    expect run_command("-", input: surge.utf8_lossy()) == run_command("surge.json")
  })
}

test "a seed repeats a run, and --seed replaces the scenario's" with scenarios {
  input =
    surge.utf8_lossy().replace(`"policy"`, `"network": {"seed": 5, "loss_percent": 40}, "policy"`)
  with_tool(() => {
    expect run_command("- --seed 5", input: input) == run_command("-", input: input)
    expect run_command("- --seed 6", input: input).stdout != run_command("-", input: input).stdout
  })
}

test "each kind of mistake has its exit code" with scenarios {
  with_tool(() => {
    expect run_command("-", input: "\{}")
      == CommandResult { exit_code: 1, stderr: "spill: \"ticks\": is needed\n" }
    expect run_command("x")
      == CommandResult { exit_code: 2, stderr: "spill: \"x\": no such file or folder\n" }
    expect run_command("").exit_code == 2
    expect run_command("--help").stdout.contains("usage")
  })
}

test "a reader that goes away ends the tool with 141" with scenarios {
  with_tool(() => {
    process = start_command("surge.json")
    process.close_output()
    expect process.wait_for_exit(1m) == 141
  })
}
