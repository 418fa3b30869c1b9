// The reasons that a report gives for an outage.
import server/scenarios
import ./harness { expect_whole_report }

test "with nothing lost, a host is only waiting for orders" with scenarios {
  scenario = """
    subnet campus 203.0.113.0/24
    host makati campus
    host pasig campus
    address 203.0.113.10
    client ana 203.0.113.10
    set run 16s
    at 10s crash makati
    """
  expect_whole_report(scenario, "nothing-lost")
}

test "lost heartbeats and orders are counted" with scenarios {
  scenario = """
    subnet campus 203.0.113.0/24
    host makati campus
    host pasig campus
    address 203.0.113.10
    client ana 203.0.113.10
    set loss 50%
    set run 8s
    """
  expect_whole_report(scenario, "lost-messages")
}

test "orders that come too late are counted" with scenarios {
  scenario = """
    subnet campus 203.0.113.0/24
    host makati campus
    address 203.0.113.10
    client ana 203.0.113.10
    set latency 2500ms
    set run 6s
    """
  expect_whole_report(scenario, "late-orders")
}

test "a host that's cut off gets a row of its own" with scenarios {
  scenario = """
    subnet campus 203.0.113.0/24
    host makati campus
    host pasig campus
    address 203.0.113.10
    client ana 203.0.113.10
    set hold 10s
    set run 25s
    at 10s crash makati
    at 18s cut pasig
    at 22s heal pasig
    """
  expect_whole_report(scenario, "cut-off-assignee")
}

test "healthy hosts that are draining are listed as that" with scenarios {
  scenario = """
    subnet campus 203.0.113.0/24
    host makati campus
    host pasig campus
    address 203.0.113.10
    client ana 203.0.113.10
    set run 15s
    at 5s drain makati
    at 5s drain pasig
    at 9s crash makati
    at 12s cut pasig
    """
  expect_whole_report(scenario, "all-draining")
}

test "a host that's too slow, and a subnet that no host reaches" with scenarios {
  scenario = """
    subnet campus 203.0.113.0/24
    subnet library 198.51.100.0/24
    host makati campus
    address 203.0.113.10 198.51.100.20
    client ana 203.0.113.10
    client ben 198.51.100.20
    set latency 3s
    set run 10s
    """
  expect_whole_report(scenario, "slow-and-unreached")
}

test "a long run's counts are in plain digits" with scenarios {
  scenario = """
    subnet campus 203.0.113.0/24
    host makati campus
    host pasig campus
    address 203.0.113.10
    client ana 203.0.113.10
    set run 100m
    at 0s crash makati
    at 0s crash pasig
    """
  expect_whole_report(scenario, "long-run")
}
