// The scenarios that are refused, and some that only look as if they should be.
import server/scenarios { run_command }
import ../main { with_tool }
import ./harness { expect_whole_report, refusal }

test "a subnet's network and broadcast addresses can't float" with scenarios {
  network = "subnet campus 203.0.113.64/26\nhost makati campus"
  with_tool(() => {
    expect run_command("", input: "{network}\naddress 203.0.113.126 203.0.113.127")
      == refusal(1, "line 3: 203.0.113.127 is the broadcast address of campus")
    expect run_command("", input: "{network}\naddress 203.0.113.64")
      == refusal(1, "line 3: 203.0.113.64 is the network address of campus")
  })
}

test "nor can a network address that's spelled as IPv6" with scenarios {
  network = "subnet campus 203.0.113.0/24\nhost makati campus"
  with_tool(() => {
    expect run_command("", input: "{network}\naddress ::ffff:203.0.113.0")
      == refusal(1, "line 3: 203.0.113.0 is the network address of campus")
  })
}

test "both addresses of a /31 can float, and so can those that only look reserved" with scenarios {
  scenario = """
    subnet link 203.0.113.4/31
    subnet campus 10.0.0.0/23
    subnet lab 2001:db8::/64
    host makati link campus lab
    address 203.0.113.4 203.0.113.5 10.0.0.255 10.0.1.0 2001:db8::
    set run 1s
    """
  expect_whole_report(scenario, "addresses-that-look-reserved")
}

test "a misspelled fault gets a list of them all" with scenarios {
  network = "subnet campus 203.0.113.0/24\nhost makati campus\naddress 203.0.113.10"
  faults = "crash, restart, cut, heal, drain, resume, unplug, plug, lose, deliver or set hold"
  with_tool(() => {
    expect run_command("", input: "{network}\nat 5s unplg makati campus")
      == refusal(1, "line 4: expected {faults}")
  })
}

test "a fault or a client that's cut short gets the form of its line" with scenarios {
  network = "subnet campus 203.0.113.0/24\nhost makati campus\naddress 203.0.113.10"
  with_tool(() => {
    expect run_command("", input: "{network}\nat 5s crash")
      == refusal(1, "line 4: expected crash HOST")
    expect run_command("", input: "{network}\nclient ana 203.0.113.10 deaf every")
      == refusal(1, "line 4: expected client NAME IP [every TIME] [remember TIME] [deaf]")
  })
}

test "a host can't be unplugged from a subnet that it wasn't declared with" with scenarios {
  scenario = """
    subnet campus 203.0.113.0/24
    subnet library 198.51.100.0/24
    host makati campus
    address 203.0.113.10
    at 5s unplug makati library
    """
  with_tool(() => {
    expect run_command("", input: scenario)
      == refusal(1, "line 5: makati wasn't declared with the subnet library")
  })
}

test "only the holding time can be set during a run, and to no less than at the start"
    with scenarios {
  network = """
    subnet campus 203.0.113.0/24
    host makati campus
    host pasig campus
    address 203.0.113.10
    client ana 203.0.113.10
    """
  with_tool(() => {
    expect run_command("", input: "{network}\nat 5s set timeout 2s")
      == refusal(1, "line 6: only hold can be set during a run, not timeout")
    expect run_command("", input: "{network}\nat 5s set hold 0s")
      == refusal(1, "line 6: this time has to be at least 1ms")
  })
}
