// These tests run the real main on a simulated machine.
import server/scenarios { CommandResult, run_command, start_command }

const surge: [u8] = embed "../examples/surge.json"

fn with_tool(scene: fn()) {
  scenarios.run(main, autostart: false, () => {
    scenarios.write_file("surge.json", surge)
    scene()
  })
}

test "a scenario is read from a file or from standard input" with scenarios {
  with_tool(() => {
    expect run_command("surge.json") == CommandResult { stdout: "3 sites, 9 flows, 100 ticks\n" }
    expect run_command("-", input: surge.utf8_lossy()) == run_command("surge.json")
  })
}

test "each kind of mistake has its exit code" with scenarios {
  with_tool(() => {
    expect run_command("-", input: "\{}")
      == CommandResult { exit_code: 1, stderr: "spill: \"ticks\": is needed\n" }
    expect run_command("x")
      == CommandResult { exit_code: 2, stderr: "spill: \"x\": no such file or folder\n" }
    expect run_command("").exit_code == 2
    expect run_command("--help").stdout.contains("usage")
  })
}

test "a reader that goes away ends the tool with 141" with scenarios {
  with_tool(() => {
    process = start_command("surge.json")
    process.close_output()
    expect process.wait_for_exit(1m) == 141
  })
}
