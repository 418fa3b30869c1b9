// takeover [FILE] [--seed N] [--messages]
import cli
import io
import system
import ./chart
import ./outages
import ./parser
import ./scenario { Scenario }
import ./simulation
import ./spread
import ./timeline
import ./wording { seconds }

// Simulates hosts that share floating addresses, as the scenario in FILE or standard input says.
data Options {
  file: cli.File?,
  seed: Int = 1,   // chooses which messages are lost or delayed
  messages: Bool,  // show every message in the timeline
}

Options is cli.Cli { file as "FILE" }

// With no clock, file or random source to read, the same scenario and seed give the same report.
fn report(plan: Scenario, options: Options) -> Text uses nothing {
  outcome = simulation.run(plan, options.seed, keeps_routine: options.messages)
  var sections: List<Text> = [timeline.section(plan, outcome.timeline)]
  if not plan.clients.is_empty() {
    sections.push(chart.section(plan, outcome.clients))
    sections.push(outages.section(plan, outcome.clients))
  }

  sections.push(spread.section(plan, outcome))
  sections.join("\n")
}

// Prints the message on standard error, with any control characters escaped, and returns the code.
fn report_error(exit_code: u8, message: Str) -> u8 {
  io.report(exit_code, "takeover: {system.unquoted_line(message)}")
}

fn warn_of_late_faults(plan: Scenario) {
  why = "the run ends at {seconds(plan.settings.run)}, so this never happens"
  for scheduled in plan.faults {
    if scheduled.at > plan.settings.run {
      io.print_error("takeover: line {scheduled.line_number}: {why}")
    }
  }
}

fn main() -> u8 {
  options = cli.read<Options>("takeover") catch e { return cli.report(e) }
  input = io.reader_or_stdin(options.file?.path()).read_all() catch e {
    return report_error(2, "{e}")
  }

  text = input.utf8() else return report_error(1, "the scenario isn't UTF-8 text")
  plan = parser.parse(text) catch e { return report_error(1, "line {e.line_number}: {e.message}") }
  if plan.addresses.is_empty() { return report_error(1, "the scenario declares no address") }

  io.with_stdout(add => add(report(plan, options))) catch e {
    return report_error(3, "the output is incomplete: {e.text()}")
  }

  warn_of_late_faults(plan)
  0
}
