import ./experience { Outage, Phase, Recovery, Stop }
import ./fixtures { play, two_hosts_and_ana }

fn outages(extra_lines: Str) -> List<Outage> {
  play("{two_hosts_and_ana}\n{extra_lines}").outcome.clients[0].outages
}

fn only_outage(extra_lines: Str) -> Outage {
  [outage] = outages(extra_lines) else panic("there should be one outage")
  outage
}

fn causes(outage: Outage) -> List<Cause> { outage.phases.map(phase => phase.cause) }

test "a client that's always served has no outage" { expect outages("") == [] }

test "a crash with lost announcements is a wait, a handover, and then a stale memory" {
  stale = Stale { remembered: 0, holder: 1, claimed: 14010ms, announced: 3, lost: 3 }
  expect only_outage("at 10s crash a\nat 5s lose announcements to ana") == Outage {
    start: 10s,
    trigger: :stopped(Stop { host: 0, at: 10s, ending: :crashed }),
    phases: [
      Phase { start: 10s, failures: 4, cause: :holder_down(0, 14s, false) },
      Phase { start: 14s, failures: 1, cause: :awaiting_orders(1, Missing {}) },
      Phase { start: 15s, failures: 18, cause: :stale(stale) },
    ],
    // The last of a's announcements renewed ana's memory at 2.03s, for 30s.
    recovery: Recovery { at: 33s, host: 1, cure: :forgot },
  }
}

test "a cut host is blamed only once its holding time is over" {
  outage = only_outage("at 10s cut a")
  expect outage.trigger == :stopped(Stop { host: 0, at: 14s, ending: :expired })
  expect outage.recovery == Recovery { at: 15s, host: 1, cure: :corrected }
}

test "a release that the coordinator never hears of is waited out" {
  outage = only_outage("at 10s drain a\nat 10025ms cut a")
  expect outage.trigger == :stopped(Stop { host: 0, at: 10020ms, ending: :released })
  expect causes(outage) == [:release_unconfirmed(0), :awaiting_orders(1, Missing {})]
}

// The first cut loses a renewal, so a stops a second before its lease ends. The second loses the
// orders that ask for the address back.
test "a host that's been asked for its address isn't said to be waiting for it" {
  outage = only_outage("at 9015ms cut a\nat 10s heal a\nat 10s drain a\nat 10015ms cut a")
  expect outage.trigger == :stopped(Stop { host: 0, at: 13s, ending: :expired })
  expect causes(outage) == [:release_unconfirmed(0), :awaiting_orders(1, Missing {})]
}

test "a coordinator that's down, and then waiting for the hosts, is blamed" {
  outage = only_outage("at 10s crash coordinator\nat 15s crash b\nat 20s restart coordinator")
  expect causes(outage)
    == [:coordinator_down, :coordinator_waiting, :awaiting_orders(0, Missing {})]
  expect outage.recovery == Recovery { at: 24s, host: 0, cure: :returned }
}

// Why the run's last failed request failed.
fn last_cause(extra_lines: Str) -> Cause? {
  outage = try outages(extra_lines).last()
  causes(outage).last()
}

// Each cut loses a set of orders and then heartbeats. Between them, a is renewed until 9s.
test "a renewal starts the counts afresh" {
  before = "at 2015ms cut a\nat 3500ms heal a"
  after = "at 5015ms cut a\nat 9s heal a"
  expect last_cause("{before}\n{after}")
    == :awaiting_orders(0, Missing { heartbeats_lost: 3, orders_lost: 1 })
}

// The cut loses one message each way. Orders reach a at 11s, while it's down, and then come some
// that it refuses as older than its restart. Its heartbeats from before the crash keep the lease.
test "orders that a host doesn't obey are neither lost nor a renewal" {
  network = "set heartbeat 500ms\nset latency 2s\nset hold 10s\nset run 12s"
  faults = "at 10100ms crash a\nat 10400ms cut a\nat 10600ms heal a\nat 11200ms restart a"
  expect last_cause("{network}\n{faults}")
    == :awaiting_orders(0, Missing { heartbeats_lost: 1, orders_lost: 1 })
}

// Both are sent at 14s, and the heartbeat goes out before the coordinator decides.
test "a heartbeat lost as the address is assigned isn't counted, but the orders are" {
  expect last_cause("at 10s crash a\nat 14s cut b\nat 15s heal b")
    == :awaiting_orders(1, Missing { orders_lost: 1 })
}

// The first orders arrive after twice the latency, and are good until 5s.
test "orders come too late from the very end of their holding time" {
  expect last_cause("set latency 2499ms\nset run 5s") == :awaiting_orders(0, Missing {})
  expect last_cause("set latency 2500ms\nset run 5s")
    == :awaiting_orders(0, Missing { orders_late: 1 })
}

// From 13s, a gets four sets of orders a second for ben's address, each 2s after its heartbeat.
test "the same orders can renew one address and come too late for another" {
  network = "address 10.0.0.2\nset latency 1s\nset hold 60s\nset heartbeat 250ms\nset run 20s"
  faults = "at 5s set hold 1500ms\nat 9s drain b"
  outcome = play("{two_hosts_and_ana}\n{network}\nclient ben 10.0.0.2\n{faults}").outcome
  expect outcome.cluster.hosts[0].active_addresses(20s) == [0]
  [_, outage] = outcome.clients[1].outages else panic("ben fails at the start, and after the drain")
  expect causes(outage).last() == :awaiting_orders(0, Missing { orders_late: 29 })
}

// Host a was promised until 14s, from its heartbeat of 9s. It sends its last at 12s.
test "a heartbeat that reaches a crashed coordinator doesn't make an old promise new" {
  faults = "set run 13s\nat 10s set hold 2s\nat 12500ms crash a"
  expect last_cause(faults) == :holder_down(0, 14s, false)
  expect last_cause("{faults}\nat 12s crash coordinator") == :holder_down(0, 14s, true)
}

test "an outage can last to the end" {
  outage = only_outage("at 10s crash a\nat 10s crash b")
  hosts = List.filled_by(2, host => Unavailable { host, condition: :impaired(:down) })
  expect causes(outage) == [:holder_down(0, 14s, false), :no_eligible_host(hosts)]
  expect outage.recovery is none and outage.failures() == 51
}

test "an outage can come before any host has held the address" {
  outage = only_outage("at 0s crash a")
  expect outage.trigger is none
  expect outage.recovery == Recovery { at: 4s, host: 1, cure: :asked }
}

test "separate failures are separate outages" {
  found = outages("at 10s crash a\nat 20s restart a\nat 30s crash b")
  expect found.map(outage => (outage.start, outage.trigger)) == [
    (10s, :stopped(Stop { host: 0, at: 10s, ending: :crashed })),
    (30s, :stopped(Stop { host: 1, at: 30s, ending: :crashed })),
  ]
}
