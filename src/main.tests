// The command itself: its input, options, exit codes and warnings. These tests run the real main
// on a simulated machine. Those in cases/ do too, and check what a report says on each subject.
import server/scenarios { CommandResult, run_command, start_command, write_file }
import ./cases/harness { expect_whole_report, refusal }

const crash = """
  subnet office 203.0.113.0/24
  subnet attic 198.51.100.0/24
  host web1 office
  host web2 office
  address 203.0.113.10 198.51.100.1
  at 10s crash web1
  """

pub fn with_tool(scene: fn()) {
  scenarios.run(main, autostart: false, files: [("crash", crash)], scene)
}

test "a crash is reported, from a file or from standard input" with scenarios {
  expected = """
    Timeline
       0.010s  coordinator  hears from web1, and counts it as healthy
       0.010s  coordinator  hears from web2, and counts it as healthy
       0.010s  coordinator  gives 203.0.113.10 to web1 (on office, web1 has 0, web2 has 0)
       0.020s  web1         claims 203.0.113.10
      10.000s  web1         CRASHES
      10.000s  web1         no longer answers for 203.0.113.10
      12.000s  coordinator  misses web1's heartbeats, and counts it as unhealthy
      14.000s  coordinator  frees 203.0.113.10: web1's holding time is over
      14.000s  coordinator  gives 203.0.113.10 to web2 (on office, web2 has 0)
      14.010s  web2         claims 203.0.113.10

    Final spread at 60.000s
      office 203.0.113.0/24
        web1 (crashed)  0
        web2            1  203.0.113.10
      attic 198.51.100.0/24
        (no host)  1  198.51.100.1

    """
  with_tool(() => {
    expect run_command("crash") == CommandResult { stdout: expected }
    expect run_command("", input: crash) == CommandResult { stdout: expected }
  })
}

test "--messages shows what's sent and lost" with scenarios {
  with_tool(() => {
    shown = run_command("--messages", input: "{crash}\nat 20s cut web2").stdout
    expect shown.contains(
      "1.000s  web1         sends a heartbeat: refuses orders from before 0.010s\n"
    )
    expect shown.contains("1.010s  coordinator  orders web1 to hold 203.0.113.10 until 6.000s\n")
    expect shown.contains("20.000s  (network)    loses web2's heartbeat of 20.000s\n")
  })
}

test "a client's outage is in the report" with scenarios {
  with_tool(() => {
    shown = run_command("", input: "{crash}\nclient ana 203.0.113.10").stdout
    expect shown.contains("14.020s  ana          hears web2's announcement, and forgets web1\n")
    expect shown.contains("\nOutages\n  ana, using 203.0.113.10: 5 of 60 requests failed\n")
  })
}

test "a seed repeats its report, and another seed gives another" with scenarios {
  lossy = "{crash}\nset loss 50%\nset jitter 300ms"
  with_tool(() => {
    expect run_command("--seed 7", input: lossy) == run_command("--seed 7", input: lossy)
    expect run_command("--seed 7", input: lossy) != run_command("--seed 8", input: lossy)
  })
}

test "each way to go wrong has its message and exit code" with scenarios {
  with_tool(() => {
    expect run_command("", input: "\nset hold soon")
      == refusal(1, "line 2: soon isn't a time, such as 250ms, 5s or 2m")
    expect run_command("", input: "") == refusal(1, "the scenario declares no address")
    write_file("latin", [u8(0xf1)])
    expect run_command("latin") == refusal(1, "the scenario isn't UTF-8 text")
    expect run_command("missing.txt") == refusal(2, "\"missing.txt\": no such file or folder")
    expect run_command("--seed x").exit_code == 2
  })
}

test "a reader that goes away ends the tool with 141" with scenarios {
  with_tool(() => {
    process = start_command("crash")
    process.close_output()
    expect process.wait_for_exit(1m) == 141
  })
}

test "a fault after the end of the run gets a warning, and one at its very end happens"
    with scenarios {
  scenario = """
    subnet campus 203.0.113.0/24
    host makati campus
    host pasig campus
    address 203.0.113.10
    client ana 203.0.113.10
    set run 16s
    at 10s set hold 2s
    at 12500ms crash makati
    at 16s drain pasig
    at 90s restart makati
    """
  warning = "takeover: line 10: the run ends at 16.000s, so this never happens\n"
  expect_whole_report(scenario, "fault-after-the-end", warnings: warning)
}

// Each kind of fault, and how the timeline shows it.
table Mischief | words: Str                     | shown: Str {
  crash        | "crash a"                      | "a CRASHES"
  restart      | "restart a"                    | "a RESTARTS"
  cut          | "cut a"                        | "a IS CUT OFF from the coordinator"
  heal         | "heal a"                       | "a IS RECONNECTED to the coordinator"
  drain        | "drain a"                      | "a STARTS DRAINING"
  resume       | "resume a"                     | "a STOPS DRAINING"
  unplug       | "unplug a net"                 | "a IS UNPLUGGED from net"
  plug         | "plug a net"                   | "a IS PLUGGED INTO net"
  halt         | "crash coordinator"            | "coordinator CRASHES"
  reboot       | "restart coordinator"          | "coordinator RESTARTS"
  set_hold     | "set hold 2s"                  | "coordinator IS SET to a holding time of 2.000s"
  lose         | "lose announcements to ana"    | "(network) STARTS LOSING announcements to ana"
  deliver      | "deliver announcements to ana" | "(network) STOPS LOSING announcements to ana"
}

// Added to 59.995s, so that times fall just before, at and after each other and the default end.
type Millis = Int where 0 <= it <= 9

type DrawnLine = fault(Millis, Mischief) | set_run(Millis) | comment

fn near_the_end(millis: Millis) -> Text { "{(F64(59_995 + millis) / 1000.0).to_fixed(3)}s" }

test "every fault either happens or gets a warning, and never both" (lines: List<DrawnLine>)
    with scenarios {
  var scenario = "subnet net 10.0.0.0/24\nhost a net\naddress 10.0.0.1\nclient ana 10.0.0.1\n"
  var end: Millis = 5
  for line in lines {
    match line {
      :fault(at, mischief) => scenario.add("at {near_the_end(at)} {mischief.words}\n")
      :set_run(length) => {
        scenario.add("set run {near_the_end(length)}\n")
        end = length
      }
      :comment => scenario.add("# at 90s crash a\n")
    }
  }

  var happenings = List<Text>(), warnings = ""
  for index, line in lines {
    :fault(at, mischief) = line else continue
    if at <= end {
      happenings.push("{near_the_end(at)} {mischief.shown}")
    } else {
      why = "the run ends at {near_the_end(end)}, so this never happens"
      warnings.add("takeover: line {index + 5}: {why}\n")
    }
  }

  with_tool(() => {
    result = run_command("", input: scenario)
    faults_shown = result.stdout.lines()
      .map(line => line.words().list().join(" "))
      .filter(line => Mischief.all.any(mischief => line.ends_with(mischief.shown)))
    expect faults_shown.sorted() == happenings.sorted()
    expect result.stderr == warnings and result.exit_code == 0
  })
}
