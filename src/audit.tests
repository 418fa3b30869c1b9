// Plays random scenarios, and audits each run with the ledger.
import random
import time
import ./ledger { Ledger, audit }
import ./model_report { check_report }
import ./outages
import ./parser
import ./scenario { Fault, Scenario, ScheduledFault }
import ./simulation

fn pick(edit rng: random.Rng, choices: Str) -> Text {
  words = choices.words().list()
  words[rng.below(words.size)]
}

// Faults come in the first 30s, on quarter seconds, so that many coincide with other events.
fn random_scenario(seed: Int, settings: Str) -> Scenario {
  var rng = random.new(seed), text = "subnet x 10.0.0.0/24\nsubnet y 10.0.1.0/24\n"
  for host in 0..4 {
    text.add("host h{host} {pick(edit rng, "x y")} {pick(edit rng, "x y")}\n")
  }

  for number in 0..rng.between(3, 9) {
    ip = "10.0.{rng.below(2)}.{number + 1}"
    text.add("address {ip}\n")
    if number < 3 {
      habits = "every {pick(edit rng, "250ms 1s 7s")} remember {pick(edit rng, "0s 4s 20s")}"
      text.add("client c{number} {ip} {habits} {if rng.chance(0.2) { "deaf" } else { "" }}\n")
    }
  }

  for _ in 0..rng.below(25) {
    fault = match rng.below(8) {
      0 => "{pick(edit rng, "crash restart restart")} coordinator"
      1 => "{pick(edit rng, "lose deliver")} announcements to c{rng.below(3)}"
      else => "{pick(edit rng, "crash restart restart cut heal drain resume")} h{rng.below(4)}"
    }

    text.add("at {rng.below(120) * 250}ms {fault}\n")
  }

  var later_holds = ""
  for line in settings.lines() {
    (name, some(choices)) = line.cut(' ') else panic("a setting needs choices")
    if name == "later-holds" {
      later_holds = choices
    } else {
      text.add("set {name} {pick(edit rng, choices)}\n")
    }
  }

  var plan = parser.parse(text)
  if rng.chance(0.7) { pull_cables(edit plan, edit rng) }
  if rng.chance(0.6) { change_holds(edit plan, edit rng, later_holds) }
  plan
}

// Half of the changes come just after another fault, while it may still be playing out.
fn change_holds(edit plan: Scenario, edit rng: random.Rng, choices: Str) {
  for _ in 0..rng.between(1, 8) {
    var at = 250ms * rng.below(120)
    if rng.chance(0.5) and rng.choice(plan.faults) is some(other) {
      at = min(other.at + 250ms * rng.below(6), 29750ms)
    }

    hold = time.parse_duration(pick(edit rng, choices)) else panic("a choice is a time")
    schedule(edit plan, edit rng, added(at, :set_hold(hold)))
  }
}

// Most cables are plugged in again, and some so soon that the host never notices.
fn pull_cables(edit plan: Scenario, edit rng: random.Rng) {
  for _ in 0..rng.between(1, 8) {
    host = rng.below(4)
    subnet = rng.choice(plan.hosts[host].subnets) else panic("a host has a subnet")
    start = rng.below(120)
    end = min(start + rng.below(if rng.chance(0.5) { 10 } else { 60 }), 119)
    schedule(edit plan, edit rng, added(250ms * start, :unplug(host, subnet)))
    if rng.chance(0.8) {
      schedule(edit plan, edit rng, added(250ms * end, :plug(host, subnet)))
    }
  }
}

// A fault that's on no line of the scenario's text.
fn added(at: Duration, fault: Fault) -> ScheduledFault {
  ScheduledFault { at, fault, line_number: 0 }
}

// The fault may come before or after any other of the same millisecond.
fn schedule(edit plan: Scenario, edit rng: random.Rng, scheduled: ScheduledFault) {
  plan.faults.insert(rng.below(plan.faults.size + 1), scheduled)
}

const hostile = """
  run 45s
  heartbeat 250ms 1s 2s
  timeout 500ms 3s 8s
  hold 750ms 5s 5s
  later-holds 1ms 750ms 2s 5s 12s
  detection 0s 250ms 2s 9s
  latency 1ms 250ms 1s
  jitter 0s 0s 100ms 4s
  loss 0% 0% 20% 60%
  announcements 0 1 3 9
  announcement-gap 100ms 1s
  announcement-loss 0% 50%
  """

test "every event of a hostile run keeps the rules, and every failure is truly explained" (
  seed: u32,
) {
  plan = random_scenario(seed, hostile)
  _ = audit(plan, simulation.run(plan, seed, keeps_routine: true))
}

test "the report of a hostile run says just what the ledger saw" (seed: u32) {
  plan = random_scenario(seed, hostile)
  check_report(plan, simulation.run(plan, seed, keeps_routine: true))
}

const crowded = """
  run 180ms
  heartbeat 1ms 2ms 7ms
  timeout 1ms 4ms 30ms
  hold 2ms 5ms 20ms
  later-holds 1ms 2ms 5ms 20ms 40ms
  detection 0s 1ms 8ms
  latency 1ms 2ms
  jitter 0s 3ms 8ms
  loss 0% 0% 20%
  announcements 0 3 9
  announcement-gap 1ms 3ms
  announcement-loss 0% 50%
  """

// With a quarter second squeezed into a millisecond, messages often arrive together or out of turn.
test "so does that of a crowded run, whose coordinator keeps restarting" (seed: u32) {
  var plan = random_scenario(seed, crowded)
  for edit scheduled in plan.faults { scheduled.at = scheduled.at / 250 }
  for edit client in plan.clients {
    client.interval = client.interval / 250
    client.remember = client.remember / 250
  }

  for number in 1..10 { plan.faults.push(added(17ms * number, :restart_coordinator)) }

  check_report(plan, simulation.run(plan, seed, keeps_routine: true))
}

// Random scenarios are too short for a thousand of anything. Between them, these runs take each
// count in the outages that far.
test "so does that of a run whose counts reach the thousands" {
  base = """
    subnet x 10.0.0.0/24
    host a x
    host b x
    address 10.0.0.1
    client c 10.0.0.1 every 5ms
    set run 12600ms
    set timeout 9s
    """
  slow_handover = """
    set hold 9s
    set latency 2300ms
    set announcements 2500
    set announcement-gap 1ms
    at 1s drain a
    """
  trouble = each(
    slow_handover,
    "{slow_handover}\nset announcement-loss 50%",
    "{slow_handover}\nset announcement-loss 100%",
    "set heartbeat 1ms\nset hold 20ms\nset loss 15%",  // All orders are lost or come too late.
  )
  plan = parser.parse("{base}\n{trouble}")
  check_report(plan, simulation.run(plan, 1, keeps_routine: true))
}

// Without this, the scenarios could stop reaching a sentence and the tests above would still pass.
test "hostile runs reach every sentence of an outage" {
  var unseen: List<Text> = [
    "before any host",
    "released the address",
    "ran out",
    "crashed at",
    "restarted at",
    "was unplugged from",
    "to the end",
    "has asked for a release",
    "hasn't noticed yet",
    "hasn't acted yet",
    "confirms a release",
    "holding time was shortened\n",
    "hasn't heard",
    "waiting for orders to hold it\n",
    "heartbeat was lost",
    "heartbeats were lost",
    "orders was lost",
    "orders were lost",
    "set of orders came too late",
    "sets of orders came too late",
    "cut off from the coordinator",
    "coordinator is down",
    "just started",
    "is down\n",
    "is cut off\n",
    "is draining\n",
    "is unplugged\n",
    "doesn't know yet\n",
    "heard from in time\n",
    "none reaches it",
    "it ignores",
    "turned off",
    "announcements were lost\n",
    "announcement is on the way",
    "lost, and",
    "has pointed",
    "memory has expired",
    "asks again",
    "still remembers, has the address again",
    "still remembers, is plugged in again",
  ]
  for seed in 0..1000 {
    plan = random_scenario(seed, hostile)
    outcome = simulation.run(plan, seed, keeps_routine: true)
    check_report(plan, outcome)
    shown = outages.section(plan, outcome.clients)
    unseen.retain(phrase => not shown.contains(phrase))
  }

  expect unseen == []
}

// The audit needs every event, but a student's run keeps only some.
test "leaving out the routine events changes nothing else" (seed: u32) {
  plan = random_scenario(seed, hostile)
  full = simulation.run(plan, seed, keeps_routine: true)
  timeline = full.timeline.filter(record => not record.event.is_routine())
  expect simulation.run(plan, seed) == simulation.Outcome { ..full, timeline }
}

const workable = """
  run 90s
  later-holds 3s 5s 12s
  latency 1ms 250ms
  jitter 0s 500ms
  announcement-loss 0% 100%
  """

// Whether the scenario leaves the host running, connected, not draining, and plugged into the
// address's subnet.
fn ends_eligible(ledger: Ledger, host: Int, id: Int) -> Bool {
  if ledger.is_unplugged(host, id) { return false }
  not (ledger.crashed.has(host) or ledger.draining.has(host) or ledger.cut.has(host))
}

test "once the faults stop, the spread is even and every client that can be is served" (seed: u32) {
  var plan = random_scenario(seed, workable)

  // A restart wipes what the coordinator has heard, which could hide that it had got stuck.
  is_spared = each(true, false)
  if is_spared {
    plan.faults.retain(
      scheduled => scheduled.fault is not :crash_coordinator | :restart_coordinator
    )
  } else {
    plan.faults.push(added(30s, :restart_coordinator))
  }

  outcome = simulation.run(plan, seed, keeps_routine: true)
  ledger = audit(plan, outcome)
  expect outcome.timeline.all(record => record.at < 50s or record.event is not :decided(_))

  for id, address in ledger.addresses {
    var counts = List<Int>()
    for host in 0..plan.hosts.size {
      if ends_eligible(ledger, host, id) and ledger.can_reach(host, id) {
        counts.push(ledger.neighbors(id).count(each => each.active_on == host))
      }
    }

    expect (address.active_on is none) == counts.is_empty()
    if address.active_on is some(host) { expect ends_eligible(ledger, host, id) }
    expect counts.all(a => counts.all(b => a - b <= 1))
  }

  for client in outcome.clients {
    is_failing = client.outages.any(outage => outage.recovery is none)
    expect is_failing == (ledger.addresses[client.address].active_on is none)
  }
}
