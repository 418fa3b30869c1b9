// Hosts that are unplugged from a subnet.
import server/scenarios
import ./harness { expect_whole_report }

test "an unplugged host loses one subnet's addresses, and later gets its share back"
    with scenarios {
  scenario = """
    subnet campus 203.0.113.0/24
    subnet library 198.51.100.0/24
    host makati campus library
    host pasig campus library
    address 203.0.113.10 203.0.113.11 198.51.100.12
    client ana 203.0.113.10
    client ben 198.51.100.12
    client carlo 203.0.113.10 every 7s deaf
    set run 30s
    at 10s unplug makati campus
    at 20s plug makati campus
    """
  expect_whole_report(scenario, "unplugged-from-one-subnet")
}

test "a short unplugging goes unnoticed, and a repeated one changes nothing" with scenarios {
  scenario = """
    subnet campus 203.0.113.0/24
    host makati campus
    host pasig campus
    address 203.0.113.10
    client ana 203.0.113.10
    client ben 203.0.113.10 remember 0s
    set run 12s
    at 4s unplug makati campus
    at 6s plug makati campus
    at 7s unplug makati campus
    at 8s unplug makati campus
    """
  expect_whole_report(scenario, "short-unplugging")
}

test "a host that claims an address while it's unplugged announces it to nobody" with scenarios {
  scenario = """
    subnet campus 203.0.113.0/24
    host makati campus
    host pasig campus
    address 203.0.113.10
    client ana 203.0.113.10
    set run 12s
    set announcements 2
    at 3s crash makati
    at 6500ms unplug pasig campus
    at 8250ms plug pasig campus
    """
  expect_whole_report(scenario, "claim-while-unplugged")
}

test "the last host gives up a subnet's addresses until its cable is back" with scenarios {
  scenario = """
    subnet campus 203.0.113.0/24
    subnet library 198.51.100.0/24
    host makati campus library
    host pasig campus
    address 203.0.113.10 198.51.100.11
    client ana 203.0.113.10
    client ben 198.51.100.11
    set run 15s
    at 0s drain pasig
    at 3s unplug makati campus
    at 8s plug makati campus
    at 13s unplug makati library
    """
  expect_whole_report(scenario, "last-host-unplugged")
}

test "a host that's cut off can't tell the coordinator that it's unplugged" with scenarios {
  scenario = """
    subnet campus 203.0.113.0/24
    host makati campus
    host pasig campus
    address 203.0.113.10
    client ana 203.0.113.10 every 500ms
    set run 12s
    at 3s cut makati
    at 4s unplug makati campus
    """
  expect_whole_report(scenario, "unplugged-and-cut-off")
}

test "a restarted host knows at once that it's unplugged" with scenarios {
  scenario = """
    subnet campus 203.0.113.0/24
    host makati campus
    host pasig campus
    address 203.0.113.10
    client ana 203.0.113.10
    set run 12s
    set detection 60s
    at 2s unplug makati campus
    at 6s restart makati
    """
  expect_whole_report(scenario, "restart-while-unplugged")
}

test "with no detection time, the news still waits for a heartbeat" with scenarios {
  scenario = """
    subnet campus 203.0.113.0/24
    host makati campus
    host pasig campus
    address 203.0.113.10
    client ana 203.0.113.10 every 250ms
    set run 6s
    set latency 200ms
    set detection 0s
    at 0s drain pasig
    at 2250ms unplug makati campus
    at 4250ms resume pasig
    """
  expect_whole_report(scenario, "no-detection-time")
}
