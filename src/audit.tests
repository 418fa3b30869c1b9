// Plays random scenarios, and audits each run with the ledger.
import ./random_scenarios { Ranges, random_scenario }
import ./fixtures { Run, play, two_hosts }
import ./ledger { Ledger, audit }
import ./model_report { check_report }
import ./outages
import ./simulation { Outcome }

const hostile = Ranges {
  tick: 250ms,
  later_holds: "1ms 750ms 2s 5s 12s",
  settings: """
    run 45s
    heartbeat 250ms 1s 2s
    timeout 500ms 3s 8s
    hold 750ms 5s 5s
    detection 0s 250ms 2s 9s
    latency 1ms 250ms 1s
    jitter 0s 0s 100ms 4s
    loss 0% 0% 20% 60%
    announcements 0 1 3 9
    announcement-gap 100ms 1s
    announcement-loss 0% 50%
    """,
}

test "every event of a hostile run keeps the rules, and every failure is truly explained" (
  seed: u32,
) {
  Run { plan, outcome } = play(random_scenario(seed, hostile), seed, keeps_routine: true)
  _ = audit(plan, outcome)
}

test "the report of a hostile run says just what the ledger saw" (seed: u32) {
  Run { plan, outcome } = play(random_scenario(seed, hostile), seed, keeps_routine: true)
  check_report(plan, outcome)
}

// With a quarter second squeezed into a millisecond, messages often arrive together or out of turn.
const crowded = Ranges {
  tick: 1ms,
  later_holds: "1ms 2ms 5ms 20ms 40ms",
  settings: """
    run 180ms
    heartbeat 1ms 2ms 7ms
    timeout 1ms 4ms 30ms
    hold 2ms 5ms 20ms
    detection 0s 1ms 8ms
    latency 1ms 2ms
    jitter 0s 3ms 8ms
    loss 0% 0% 20%
    announcements 0 3 9
    announcement-gap 1ms 3ms
    announcement-loss 0% 50%
    """,
}

test "so does that of a crowded run, whose coordinator keeps restarting" (seed: u32) {
  var scenario = random_scenario(seed, crowded)
  for number in 1..10 { scenario.add("at {17 * number}ms restart coordinator\n") }

  Run { plan, outcome } = play(scenario, seed, keeps_routine: true)
  check_report(plan, outcome)
}

// Random scenarios are too short for a thousand of anything. Between them, these runs take each
// count in the outages that far.
test "so does that of a run whose counts reach the thousands" {
  base = """
    client c 10.0.0.1 every 5ms
    set run 12600ms
    set timeout 9s
    """
  slow_handover = """
    set hold 9s
    set latency 2300ms
    set announcements 2500
    set announcement-gap 1ms
    at 1s drain a
    """
  trouble = each(
    slow_handover,
    "{slow_handover}\nset announcement-loss 50%",
    "{slow_handover}\nset announcement-loss 100%",
    "set heartbeat 1ms\nset hold 20ms\nset loss 15%",  // All orders are lost or come too late.
  )
  Run { plan, outcome } = play("{two_hosts}\n{base}\n{trouble}", keeps_routine: true)
  check_report(plan, outcome)
}

// Without this, the scenarios could stop reaching a sentence and the tests above would still pass.
test "hostile runs reach every sentence of an outage" {
  var unseen: List<Text> = [
    "before any host",
    "released the address",
    "ran out",
    "crashed at",
    "restarted at",
    "was unplugged from",
    "to the end",
    "has asked for a release",
    "hasn't noticed yet",
    "hasn't acted yet",
    "confirms a release",
    "holding time was shortened\n",
    "hasn't heard",
    "waiting for orders to hold it\n",
    "heartbeat was lost",
    "heartbeats were lost",
    "orders was lost",
    "orders were lost",
    "set of orders came too late",
    "sets of orders came too late",
    "cut off from the coordinator",
    "coordinator is down",
    "just started",
    "is down\n",
    "is cut off\n",
    "is draining\n",
    "is unplugged\n",
    "doesn't know yet\n",
    "heard from in time\n",
    "none reaches it",
    "it ignores",
    "turned off",
    "announcements were lost\n",
    "announcement is on the way",
    "lost, and",
    "has pointed",
    "memory has expired",
    "asks again",
    "still remembers, has the address again",
    "still remembers, is plugged in again",
  ]
  for seed in 0..1000 {
    Run { plan, outcome } = play(random_scenario(seed, hostile), seed, keeps_routine: true)
    check_report(plan, outcome)
    shown = outages.section(plan, outcome.clients)
    unseen.retain(phrase => not shown.contains(phrase))
  }

  expect unseen == []
}

// The audit needs every event, but a student's run keeps only some.
test "leaving out the routine events changes nothing else" (seed: u32) {
  scenario = random_scenario(seed, hostile)
  full = play(scenario, seed, keeps_routine: true).outcome
  timeline = full.timeline.filter(record => not record.event.is_routine())
  expect play(scenario, seed).outcome == Outcome { ..full, timeline }
}

const workable = Ranges {
  tick: 250ms,
  later_holds: "3s 5s 12s",
  settings: """
    run 90s
    latency 1ms 250ms
    jitter 0s 500ms
    announcement-loss 0% 100%
    """,
}

// Whether the scenario leaves the host running, connected, not draining, and plugged into the
// address's subnet.
fn ends_eligible(ledger: Ledger, host: Int, id: Int) -> Bool {
  if ledger.is_unplugged(host, id) { return false }
  not (ledger.crashed.has(host) or ledger.draining.has(host) or ledger.cut.has(host))
}

test "once the faults stop, the spread is even and every client that can be is served" (seed: u32) {
  drawn = random_scenario(seed, workable)

  // A restart wipes what the coordinator has heard, which could hide that it had got stuck.
  is_spared = each(true, false)
  scenario = if is_spared {
    drawn.lines().filter(line => not line.ends_with("coordinator")).join("\n")
  } else {
    "{drawn}at 30s restart coordinator"
  }

  Run { plan, outcome } = play(scenario, seed, keeps_routine: true)
  ledger = audit(plan, outcome)
  expect outcome.timeline.all(record => record.at < 50s or record.event is not :decided(_))

  for id, address in ledger.addresses {
    var counts = List<Int>()
    for host in 0..plan.hosts.size {
      if ends_eligible(ledger, host, id) and ledger.can_reach(host, id) {
        counts.push(ledger.neighbors(id).count(each => each.active_on == host))
      }
    }

    expect (address.active_on is none) == counts.is_empty()
    if address.active_on is some(host) { expect ends_eligible(ledger, host, id) }
    expect counts.all(a => counts.all(b => a - b <= 1))
  }

  for client in outcome.clients {
    is_failing = client.outages.any(outage => outage.recovery is none)
    expect is_failing == (ledger.addresses[client.address].active_on is none)
  }
}
