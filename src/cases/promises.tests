// The end that each address is promised, and what happens when it comes.
import server/scenarios
import ./harness { expect_whole_report }

test "a host drops each address at its own end" with scenarios {
  scenario = """
    subnet campus 203.0.113.0/24
    host makati campus
    host pasig campus
    address 203.0.113.10 203.0.113.11
    client ana 203.0.113.10
    client ben 203.0.113.11
    set run 30s
    set hold 20s
    at 5s set hold 2s
    at 7s drain pasig
    at 10s cut makati
    at 10s resume pasig
    """
  expect_whole_report(scenario, "own-ends")
}

// makati is told to hold nothing until 15s before pasig is renewed, and only then gets its address.
test "hosts drop their addresses in the order in which they first got that time" with scenarios {
  scenario = """
    subnet campus 203.0.113.0/24
    host makati campus
    host pasig campus
    host taguig campus
    address 203.0.113.10 203.0.113.11
    client ana 203.0.113.11
    set run 20s
    at 0s drain makati
    at 10s resume makati
    at 10s drain taguig
    at 10500ms crash coordinator
    """
  expect_whole_report(scenario, "drops-in-one-millisecond")
}

test "--messages groups the addresses of a set of orders by their ends" with scenarios {
  scenario = """
    subnet campus 203.0.113.0/24
    host makati campus
    host pasig campus
    address 203.0.113.10 203.0.113.11 203.0.113.12
    set run 2500ms
    set hold 60s
    at 500ms set hold 2s
    at 500ms drain pasig
    """
  expect_whole_report(scenario, "orders-grouped-by-end", options: "--messages")
}

test "an old promise is explained, and an address that's assigned later doesn't get it"
    with scenarios {
  scenario = """
    subnet campus 203.0.113.0/24
    host makati campus
    host pasig campus
    address 203.0.113.10 203.0.113.11
    client ana 203.0.113.10
    client ben 203.0.113.11
    set run 90s
    set hold 60s
    at 10s set hold 2s
    at 20s crash makati
    at 20s drain pasig
    at 25s resume pasig
    """
  expect_whole_report(scenario, "old-promise")
}

test "a promise is old just while the holding time is shorter, even after a restart"
    with scenarios {
  scenario = """
    subnet campus 203.0.113.0/24
    host makati campus
    host pasig campus
    address 203.0.113.10
    client ana 203.0.113.10
    set run 35s
    set hold 20s
    at 10s crash makati
    at 13s set hold 2s
    at 16s restart coordinator
    at 22s set hold 20s
    """
  expect_whole_report(scenario, "old-promise-after-restart")
}
