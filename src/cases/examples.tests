// Each scenario in examples/ shows what its opening comment says, and README.md's runs as shown.
import server/scenarios { CommandResult, run_command }
import ../main { with_tool }

const readme: [u8] = embed "../../README.md"
const crash_example: [u8] = embed "../../examples/crash.txt"
const partition_example: [u8] = embed "../../examples/partition.txt"
const maintenance_example: [u8] = embed "../../examples/maintenance.txt"
const cable_example: [u8] = embed "../../examples/cable.txt"

// Expects each of the passages in the report, in this order.
fn expect_report(scenario: [u8], passages: [Str]) {
  with_tool(() => {
    result = run_command("", input: scenario.utf8_lossy())
    expect result.exit_code == 0
    var rest = result.stdout
    for passage in passages {
      (_, some(after)) = rest.cut_text(passage) else panic("the report lacks: {passage}")
      rest = copy after
    }
  })
}

test "crash.txt" with scenarios {
  expect_report(crash_example, [
    "14.010s  pasig        claims 203.0.113.10\n",
    "14.010s  (network)    loses pasig's announcement to ben\n",
    "14.020s  carlo        ignores pasig's announcement\n",
    "ana    ..........xxxxx.......",
    "ben    ..........xxxxx!!!!!!!!!!!!!!!!!!.",
    "ben remembers makati: 3 announcements were lost\n",
    "carlo remembers makati: it ignores announcements\n",
    "pasig             2  203.0.113.10, 203.0.113.11\n",
  ])
}

test "partition.txt" with scenarios {
  expect_report(partition_example, [
    "10.000s  makati       IS CUT OFF from the coordinator\n",
    "19.000s  makati       drops 203.0.113.10, as its holding time is over\n",
    "asks pasig to release 203.0.113.11 (on campus, pasig has 2, makati has 0)\n",
    "For 0.250s from 19.000s, after makati's holding time ran out at 19.000s\n",
    "49.000s  24 failed  the coordinator is down, so it can't renew or move the address\n",
    "55.250s     served  ana asks again who has the address, and makati answers\n",
  ])
}

test "maintenance.txt" with scenarios {
  expect_report(maintenance_example, [
    "asks pasig to release 203.0.113.11 (it's draining)\n",
    "pasig        releases 203.0.113.11\n",
    "frees 203.0.113.11: pasig confirms that it doesn't hold it\n",
    "makati       claims 203.0.113.11\n",
    "For 0.100s from 10.100s, after pasig released the address at 10.056s\n",
    "makati  2  203.0.113.10, 203.0.113.11\n",
    "pasig   1  198.51.100.21\n",
  ])
}

test "cable.txt" with scenarios {
  expect_report(cable_example, [
    "13.000s  makati       IS PLUGGED INTO campus\n  25.000s  makati       IS UNPLUGGED from campus\n",
    "29.010s  coordinator  asks makati to release 203.0.113.10 (it's unplugged from campus)\n",
    "49.040s  makati       claims 203.0.113.11\n",
    "ana  ..........uuu............uuuuu..............................\n",
    "13.000s    served  makati, which ana still remembers, is plugged in again\n",
    "ben, using 198.51.100.20: 0 of 60 requests failed\n",
    "makati  1  198.51.100.20\n",
  ])
}

test "README.md's first scenario prints just the report that it shows" with scenarios {
  text = readme.utf8_lossy()
  [_, scenario, report] = text.split_text("```text\n").map(block => block.cut_text("```").0)
    else panic("README.md has one block for the scenario, and one for its report")
  with_tool(() => {
    expect run_command("", input: scenario) == CommandResult { stdout: report }
  })
}
