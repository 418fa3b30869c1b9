// The tests in this folder run the whole command, and each file has one subject. The reports that
// they expect are in reports/.
import server/scenarios { CommandResult, run_command }
import ../main { with_tool }

const reports = embed "reports/"

// The text of reports/NAME.txt.
pub fn report_named(name: Str) -> Text {
  (_, bytes) = reports.first_where(((file, _)) => file == "{name}.txt")
    else panic("there's no report named {name}")
  bytes.utf8_lossy()
}

// Expects the command to succeed, and to print just that report and those warnings.
pub fn expect_whole_report(scenario: Str, name: Str, options: Str = "", warnings: Str = "") {
  with_tool(() => {
    expect run_command(options, input: scenario)
      == CommandResult { stdout: report_named(name), stderr: warnings }
  })
}

pub fn refusal(exit_code: Int, message: Str) -> CommandResult {
  CommandResult { exit_code, stderr: "takeover: {message}\n" }
}
