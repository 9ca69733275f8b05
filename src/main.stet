// spill SCENARIO [--seed N] [--timeline]
//
// Simulates a scenario, and prints where each region was served.
import cli
import io
import system
import ./report
import ./scenario { Scenario }
import ./scenario_file
import ./simulation { Simulation }
import ./timeline { Timeline }

// Simulates delivery sites that spill their excess traffic to each other.
data Options {
  scenario: cli.FileOrDash,  // a JSON file, or - for standard input
  seed: Int?,                // use this seed for the network's faults, in place of the scenario's
  timeline: Bool,            // also show each site's figures, whenever they change
}

Options is cli.Cli { scenario as "SCENARIO" }

table Problem  | exit_code: u8 {
  bad_scenario | 1
  unreadable   | 2
  output_lost  | 3
}

data Failure { problem: Problem, message: Text }

fn load(file: cli.FileOrDash) -> Scenario {
  source = io.reader_or_stdin(file.path()).read_all() catch e {
    fail Failure { problem: :unreadable, message: "{e}" }
  }

  scenario_file.parse(source) catch e {
    fail Failure { problem: :bad_scenario, message: e.message }
  }
}

// A promise has to last for an offer, the request that answers it, and the next offer.
fn warn_of_short_lease(scenario: Scenario) {
  (lease, delay) = (scenario.policy.lease_ticks, scenario.faults.max_delay_ticks)
  if lease >= 3 * delay { return }
  io.print_error(
    "spill: warning: lease_ticks ({lease}) is less than three times max_delay_ticks ({delay}), "
      + "so promises can run out before they're renewed"
  )
}

fn simulate(scenario: Scenario, shows_timeline: Bool) -> Text {
  var simulation = Simulation.new(scenario), timeline = Timeline.new(scenario.sites)
  while not simulation.is_over() {
    now = simulation.now
    tallies = simulation.advance()
    if shows_timeline { timeline.record(now, tallies) }
  }

  var sections = List<Text>()
  if shows_timeline { sections.push(timeline.text()) }
  sections.push(report.served_table(scenario.sites, simulation.totals))
  var counts = report.message_counts(simulation.network)
  if scenario.has_urgent_class { counts.add(report.urgent_counts(simulation.totals)) }
  sections.push(counts)
  sections.join("\n")
}

fn run(options: Options) {
  var scenario = load(options.scenario)
  if options.seed is some(seed) { scenario.faults.seed = seed }
  warn_of_short_lease(scenario)

  output = simulate(scenario, options.timeline)
  io.with_stdout(add => add(output)) catch e {
    fail Failure { problem: :output_lost, message: "the output is incomplete: {e.text()}" }
  }
}

fn main() -> u8 {
  options = cli.read<Options>("spill") catch e { return cli.report(e) }
  run(options) catch failure {
    return io.report(failure.problem.exit_code, "spill: {system.unquoted_line(failure.message)}")
  }

  0
}
