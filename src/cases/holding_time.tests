// Changes of the holding time during a run. promises.tests has the time that was already promised.
import server/scenarios
import ./harness { expect_whole_report }

test "a shorter holding time makes the next takeover quicker" with scenarios {
  scenario = """
    subnet campus 203.0.113.0/24
    host makati campus
    host pasig campus
    address 203.0.113.10
    client ana 203.0.113.10
    at 10s crash makati
    at 20s restart makati
    at 25s set hold 2s
    at 40s crash pasig
    """
  expect_whole_report(scenario, "shorter-hold")
}

test "a longer holding time outlasts a cut, and makes the next takeover slower" with scenarios {
  scenario = """
    subnet campus 203.0.113.0/24
    host makati campus
    host pasig campus
    address 203.0.113.10
    client ana 203.0.113.10
    set run 30s
    at 5s set hold 10s
    at 10s cut makati
    at 17s heal makati
    at 20s crash makati
    """
  expect_whole_report(scenario, "longer-hold")
}

test "a longer holding time gives a silent host no more time" with scenarios {
  scenario = """
    subnet campus 203.0.113.0/24
    host makati campus
    host pasig campus
    address 203.0.113.10
    client ana 203.0.113.10
    set run 30s
    set timeout 8s
    set hold 3s
    at 10s crash makati
    at 11s set hold 20s
    at 13s set hold 30s
    """
  expect_whole_report(scenario, "longer-hold-silent-host")
}

test "a shorter holding time makes a silent host unhealthy, and a longer doesn't undo that"
    with scenarios {
  scenario = """
    subnet campus 203.0.113.0/24
    host makati campus
    host pasig campus
    address 203.0.113.10
    client ana 203.0.113.10
    set run 30s
    set timeout 8s
    at 10s crash pasig
    at 11500ms set hold 2s
    at 12s set hold 6s
    at 14s restart pasig
    """
  expect_whole_report(scenario, "shorter-hold-silent-host")
}

test "a shorter holding time ends the wait for the hosts, and a longer doesn't reopen it"
    with scenarios {
  scenario = """
    subnet campus 203.0.113.0/24
    host makati campus
    host pasig campus
    address 203.0.113.10
    client ana 203.0.113.10
    set run 30s
    set timeout 8s
    at 0s crash pasig
    at 2500ms set hold 2s
    at 2750ms set hold 9s
    """
  expect_whole_report(scenario, "shorter-hold-ends-wait")
}

test "a holding time that's set while the coordinator is down outlasts its restart" with scenarios {
  scenario = """
    subnet campus 203.0.113.0/24
    host makati campus
    host pasig campus
    address 203.0.113.10
    client ana 203.0.113.10
    set run 30s
    at 10s crash coordinator
    at 11s set hold 3s
    at 11s set hold 8s
    at 12s restart coordinator
    at 20s crash makati
    at 31s set hold 2s
    """
  warning = "takeover: line 12: the run ends at 30.000s, so this never happens\n"
  expect_whole_report(scenario, "hold-set-while-down", warnings: warning)
}
