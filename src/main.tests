// These tests run the real main on a simulated machine.
import server/scenarios { CommandResult, run_command, start_command, write_file }

const crash = """
  subnet office 203.0.113.0/24
  subnet attic 198.51.100.0/24
  host web1 office
  host web2 office
  address 203.0.113.10 198.51.100.1
  at 10s crash web1
  """

pub fn with_tool(scene: fn()) {
  scenarios.run(main, autostart: false, files: [("crash", crash)], scene)
}

test "a crash is reported, from a file or from standard input" with scenarios {
  expected = """
    Timeline
       0.010s  coordinator  hears from web1, and counts it as healthy
       0.010s  coordinator  hears from web2, and counts it as healthy
       0.010s  coordinator  gives 203.0.113.10 to web1 (on office, web1 has 0, web2 has 0)
       0.020s  web1         claims 203.0.113.10
      10.000s  web1         CRASHES
      10.000s  web1         no longer answers for 203.0.113.10
      12.000s  coordinator  misses web1's heartbeats, and counts it as unhealthy
      14.000s  coordinator  frees 203.0.113.10: web1's holding time is over
      14.000s  coordinator  gives 203.0.113.10 to web2 (on office, web2 has 0)
      14.010s  web2         claims 203.0.113.10

    Final spread at 60.000s
      office 203.0.113.0/24
        web1 (crashed)  0
        web2            1  203.0.113.10
      attic 198.51.100.0/24
        (no host)  1  198.51.100.1

    """
  with_tool(() => {
    expect run_command("crash") == CommandResult { stdout: expected }
    expect run_command("", input: crash) == CommandResult { stdout: expected }
  })
}

test "--messages shows what's sent and lost" with scenarios {
  with_tool(() => {
    shown = run_command("--messages", input: "{crash}\nat 20s cut web2").stdout
    expect shown.contains(
      "1.000s  web1         sends a heartbeat: refuses orders from before 0.010s\n"
    )
    expect shown.contains("1.010s  coordinator  orders web1 to hold 203.0.113.10 until 6.000s\n")
    expect shown.contains("20.000s  (network)    loses web2's heartbeat of 20.000s\n")
  })
}

test "a client's outage is in the report" with scenarios {
  with_tool(() => {
    shown = run_command("", input: "{crash}\nclient ana 203.0.113.10").stdout
    expect shown.contains("14.020s  ana          hears web2's announcement, and forgets web1\n")
    expect shown.contains("\nOutages\n  ana, using 203.0.113.10: 5 of 60 requests failed\n")
  })
}

test "a seed repeats its report, and another seed gives another" with scenarios {
  lossy = "{crash}\nset loss 50%\nset jitter 300ms"
  with_tool(() => {
    expect run_command("--seed 7", input: lossy) == run_command("--seed 7", input: lossy)
    expect run_command("--seed 7", input: lossy) != run_command("--seed 8", input: lossy)
  })
}

fn refusal(exit_code: Int, message: Str) -> CommandResult {
  CommandResult { exit_code, stderr: "takeover: {message}\n" }
}

test "each way to go wrong has its message and exit code" with scenarios {
  with_tool(() => {
    expect run_command("", input: "\nset hold soon")
      == refusal(1, "line 2: soon isn't a time, such as 250ms, 5s or 2m")
    expect run_command("", input: "") == refusal(1, "the scenario declares no address")
    write_file("latin", [u8(0xf1)])
    expect run_command("latin") == refusal(1, "the scenario isn't UTF-8 text")
    expect run_command("x") == refusal(2, "\"x\": no such file or folder")
    expect run_command("--seed x").exit_code == 2
  })
}

test "a reader that goes away ends the tool with 141" with scenarios {
  with_tool(() => {
    process = start_command("crash")
    process.close_output()
    expect process.wait_for_exit(1m) == 141
  })
}

// Each scenario in examples/ shows what its opening comment says.
const crash_example: [u8] = embed "../examples/crash.txt"
const partition_example: [u8] = embed "../examples/partition.txt"
const maintenance_example: [u8] = embed "../examples/maintenance.txt"
const cable_example: [u8] = embed "../examples/cable.txt"

// Expects each of the passages in the report, in this order.
fn expect_report(scenario: [u8], passages: [Str]) {
  scenarios.run(main, autostart: false, () => {
    result = run_command("", input: scenario.utf8_lossy())
    expect result.exit_code == 0
    var rest = result.stdout
    for passage in passages {
      (_, some(after)) = rest.cut_text(passage) else panic("the report lacks: {passage}")
      rest = copy after
    }
  })
}

test "crash.txt" with scenarios {
  expect_report(crash_example, [
    "14.010s  pasig        claims 203.0.113.10\n",
    "14.010s  (network)    loses pasig's announcement to ben\n",
    "14.020s  carlo        ignores pasig's announcement\n",
    "ana    ..........xxxxx.......",
    "ben    ..........xxxxx!!!!!!!!!!!!!!!!!!.",
    "ben remembers makati: 3 announcements were lost\n",
    "carlo remembers makati: it ignores announcements\n",
    "pasig             2  203.0.113.10, 203.0.113.11\n",
  ])
}

test "partition.txt" with scenarios {
  expect_report(partition_example, [
    "10.000s  makati       IS CUT OFF from the coordinator\n",
    "19.000s  makati       drops 203.0.113.10, as its holding time is over\n",
    "asks pasig to release 203.0.113.11 (on campus, pasig has 2, makati has 0)\n",
    "For 0.250s from 19.000s, after makati's holding time ran out at 19.000s\n",
    "49.000s  24 failed  the coordinator is down, so it can't renew or move the address\n",
    "55.250s     served  ana asks again who has the address, and makati answers\n",
  ])
}

test "maintenance.txt" with scenarios {
  expect_report(maintenance_example, [
    "asks pasig to release 203.0.113.11 (it's draining)\n",
    "pasig        releases 203.0.113.11\n",
    "frees 203.0.113.11: pasig confirms that it doesn't hold it\n",
    "makati       claims 203.0.113.11\n",
    "For 0.100s from 10.100s, after pasig released the address at 10.056s\n",
    "makati  2  203.0.113.10, 203.0.113.11\n",
    "pasig   1  198.51.100.21\n",
  ])
}

test "cable.txt" with scenarios {
  expect_report(cable_example, [
    "13.000s  makati       IS PLUGGED INTO campus\n  25.000s  makati       IS UNPLUGGED from campus\n",
    "29.010s  coordinator  asks makati to release 203.0.113.10 (it's unplugged from campus)\n",
    "49.040s  makati       claims 203.0.113.11\n",
    "ana  ..........uuu............uuuuu..............................\n",
    "13.000s    served  makati, which ana still remembers, is plugged in again\n",
    "ben, using 198.51.100.20: 0 of 60 requests failed\n",
    "makati  1  198.51.100.20\n",
  ])
}

fn expect_whole_report(scenario: Str, report: Str) { expect_warned_report(scenario, "", report) }

fn expect_warned_report(scenario: Str, warnings: Str, report: Str) {
  with_tool(() => {
    expect run_command("", input: scenario) == CommandResult { stdout: report, stderr: warnings }
  })
}

test "a host can't be unplugged from a subnet that it wasn't declared with" with scenarios {
  scenario = """
    subnet campus 203.0.113.0/24
    subnet library 198.51.100.0/24
    host makati campus
    address 203.0.113.10
    at 5s unplug makati library
    """
  with_tool(() => {
    expect run_command("", input: scenario)
      == refusal(1, "line 5: makati wasn't declared with the subnet library")
  })
}

test "only the holding time can be set during a run, and to no less than at the start"
    with scenarios {
  network = """
    subnet campus 203.0.113.0/24
    host makati campus
    host pasig campus
    address 203.0.113.10
    client ana 203.0.113.10
    """
  with_tool(() => {
    expect run_command("", input: "{network}\nat 5s set timeout 2s")
      == refusal(1, "line 6: only hold can be set during a run, not timeout")
    expect run_command("", input: "{network}\nat 5s set hold 0s")
      == refusal(1, "line 6: this time has to be at least 1ms")
  })
}

test "a fault after the end of the run gets a warning, and one at its very end happens"
    with scenarios {
  scenario = """
    subnet campus 203.0.113.0/24
    host makati campus
    host pasig campus
    address 203.0.113.10
    client ana 203.0.113.10
    set run 16s
    at 10s set hold 2s
    at 12500ms crash makati
    at 16s drain pasig
    at 90s restart makati
    """
  warning = "takeover: line 10: the run ends at 16.000s, so this never happens\n"
  expect_warned_report(scenario, warning, """
    Timeline
       0.010s  coordinator  hears from makati, and counts it as healthy
       0.010s  coordinator  hears from pasig, and counts it as healthy
       0.010s  coordinator  gives 203.0.113.10 to makati (on campus, makati has 0, pasig has 0)
       0.020s  makati       claims 203.0.113.10
      10.000s  coordinator  IS SET to a holding time of 2.000s
      12.500s  makati       CRASHES
      12.500s  makati       no longer answers for 203.0.113.10
      14.000s  coordinator  misses makati's heartbeats, and counts it as unhealthy
      14.000s  coordinator  frees 203.0.113.10: makati's holding time is over
      14.000s  coordinator  gives 203.0.113.10 to pasig (on campus, pasig has 0)
      14.010s  pasig        claims 203.0.113.10
      14.020s  ana          hears pasig's announcement, and forgets makati
      16.000s  pasig        STARTS DRAINING

    Clients at a glance
           0s                                                   16.000s
      ana  ................................................xxxxx----...
      (. no outage   x no host has the address   ! the client remembers the wrong host)
      (- a request would be served, but the client hasn't tried again yet)

    Outages
      ana, using 203.0.113.10: 2 of 16 requests failed
        For 2.000s from 13.000s, after makati crashed at 12.500s
          13.000s  1 failed  makati is down, so the address can't move until makati confirms a release or its holding time ends at 14.000s
          14.000s  1 failed  the address is assigned to pasig, which is waiting for orders to hold it
          15.000s    served  an announcement has pointed ana to pasig

    Final spread at 16.000s
      campus 203.0.113.0/24
        makati (crashed)  0
        pasig (draining)  1  203.0.113.10

    """)
}

// Each kind of fault, and how the timeline shows it.
table Mischief | words: Str                     | shown: Str {
  crash        | "crash a"                      | "a CRASHES"
  restart      | "restart a"                    | "a RESTARTS"
  cut          | "cut a"                        | "a IS CUT OFF from the coordinator"
  heal         | "heal a"                       | "a IS RECONNECTED to the coordinator"
  drain        | "drain a"                      | "a STARTS DRAINING"
  resume       | "resume a"                     | "a STOPS DRAINING"
  unplug       | "unplug a net"                 | "a IS UNPLUGGED from net"
  plug         | "plug a net"                   | "a IS PLUGGED INTO net"
  halt         | "crash coordinator"            | "coordinator CRASHES"
  reboot       | "restart coordinator"          | "coordinator RESTARTS"
  set_hold     | "set hold 2s"                  | "coordinator IS SET to a holding time of 2.000s"
  lose         | "lose announcements to ana"    | "(network) STARTS LOSING announcements to ana"
  deliver      | "deliver announcements to ana" | "(network) STOPS LOSING announcements to ana"
}

// Added to 59.995s, so that times fall just before, at and after each other and the default end.
type Millis = Int where 0 <= it <= 9

type DrawnLine = fault(Millis, Mischief) | set_run(Millis) | comment

fn near_the_end(millis: Millis) -> Text { "{(F64(59_995 + millis) / 1000.0).to_fixed(3)}s" }

test "every fault either happens or gets a warning, and never both" (lines: List<DrawnLine>)
    with scenarios {
  var scenario = "subnet net 10.0.0.0/24\nhost a net\naddress 10.0.0.1\nclient ana 10.0.0.1\n"
  var end: Millis = 5
  for line in lines {
    match line {
      :fault(at, mischief) => scenario.add("at {near_the_end(at)} {mischief.words}\n")
      :set_run(length) => {
        scenario.add("set run {near_the_end(length)}\n")
        end = length
      }
      :comment => scenario.add("# at 90s crash a\n")
    }
  }

  var happenings = List<Text>(), warnings = ""
  for index, line in lines {
    :fault(at, mischief) = line else continue
    if at <= end {
      happenings.push("{near_the_end(at)} {mischief.shown}")
    } else {
      why = "the run ends at {near_the_end(end)}, so this never happens"
      warnings.add("takeover: line {index + 5}: {why}\n")
    }
  }

  with_tool(() => {
    result = run_command("", input: scenario)
    faults_shown = result.stdout.lines()
      .map(line => line.words().list().join(" "))
      .filter(line => Mischief.all.any(mischief => line.ends_with(mischief.shown)))
    expect faults_shown.sorted() == happenings.sorted()
    expect result.stderr == warnings and result.exit_code == 0
  })
}

test "a subnet's network and broadcast addresses can't float" with scenarios {
  network = "subnet campus 203.0.113.64/26\nhost makati campus"
  with_tool(() => {
    expect run_command("", input: "{network}\naddress 203.0.113.126 203.0.113.127")
      == refusal(1, "line 3: 203.0.113.127 is the broadcast address of campus")
    expect run_command("", input: "{network}\naddress 203.0.113.64")
      == refusal(1, "line 3: 203.0.113.64 is the network address of campus")
  })
}

test "both addresses of a /31 can float, and so can those that only look reserved" with scenarios {
  scenario = """
    subnet link 203.0.113.4/31
    subnet campus 10.0.0.0/23
    subnet lab 2001:db8::/64
    host makati link campus lab
    address 203.0.113.4 203.0.113.5 10.0.0.255 10.0.1.0 2001:db8::
    set run 1s
    """
  expect_whole_report(scenario, """
    Timeline
      0.010s  coordinator  hears from makati, and counts it as healthy
      0.010s  coordinator  gives 203.0.113.4 to makati (on link, makati has 0)
      0.010s  coordinator  gives 203.0.113.5 to makati (on link, makati has 1)
      0.010s  coordinator  gives 10.0.0.255 to makati (on campus, makati has 0)
      0.010s  coordinator  gives 10.0.1.0 to makati (on campus, makati has 1)
      0.010s  coordinator  gives 2001:db8:: to makati (on lab, makati has 0)
      0.020s  makati       claims 203.0.113.4
      0.020s  makati       claims 203.0.113.5
      0.020s  makati       claims 10.0.0.255
      0.020s  makati       claims 10.0.1.0
      0.020s  makati       claims 2001:db8::

    Final spread at 1.000s
      link 203.0.113.4/31
        makati  2  203.0.113.4, 203.0.113.5
      campus 10.0.0.0/23
        makati  2  10.0.0.255, 10.0.1.0
      lab 2001:db8::/64
        makati  1  2001:db8::

    """)
}

test "a misspelled fault gets a list of them all" with scenarios {
  network = "subnet campus 203.0.113.0/24\nhost makati campus\naddress 203.0.113.10"
  faults = "crash, restart, cut, heal, drain, resume, unplug, plug, lose, deliver or set hold"
  with_tool(() => {
    expect run_command("", input: "{network}\nat 5s unplg makati campus")
      == refusal(1, "line 4: expected {faults}")
  })
}
