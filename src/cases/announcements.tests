// Clients that go on failing because no announcement reaches them.
import server/scenarios { CommandResult, run_command, write_file }
import ../main { with_tool }
import ./harness { expect_whole_report, report_named }

test "the last announcement corrects one client, and the other has to forget" with scenarios {
  scenario = """
    subnet campus 203.0.113.0/24
    host makati campus
    host pasig campus
    address 203.0.113.10
    client ana 203.0.113.10
    client ben 203.0.113.10 remember 20s
    set run 30s
    at 5s lose announcements to ana
    at 5s lose announcements to ben
    at 10s crash makati
    at 16s deliver announcements to ana
    """
  with_tool(() => {
    write_file("lost.txt", scenario)
    expect run_command("lost.txt") == CommandResult { stdout: report_named("lost-announcements") }
  })
}

test "with announcements turned off, even a quick move leaves a long outage" with scenarios {
  scenario = """
    subnet campus 203.0.113.0/24
    host makati campus
    host pasig campus
    address 203.0.113.10
    client ana 203.0.113.10 remember 12s
    set run 15s
    set announcements 0
    at 5s drain makati
    at 5s restart makati
    """
  expect_whole_report(scenario, "no-announcements")
}
