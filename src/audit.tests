// Plays random scenarios, and checks each event against a plain ledger of the events before it.
// The ledger calls none of the nodes' rules.
import random
import ./coordinator { Decision, Load }
import ./diagnosis { Outage, Phase, Recovery, Stop }
import ./history { Record, Request }
import ./parser
import ./scenario { Fault, Scenario, ScheduledFault }
import ./simulation { Outcome }

fn pick(edit rng: random.Rng, choices: Str) -> Text {
  words = choices.words().list()
  words[rng.below(words.size)]
}

// Faults come in the first 30s, on quarter seconds, so that many coincide with other events.
fn random_scenario(seed: Int, settings: Str) -> Scenario {
  var rng = random.new(seed), text = "subnet x 10.0.0.0/24\nsubnet y 10.0.1.0/24\n"
  for host in 0..4 {
    text.add("host h{host} {pick(edit rng, "x y")} {pick(edit rng, "x y")}\n")
  }

  for number in 0..rng.between(3, 9) {
    ip = "10.0.{rng.below(2)}.{number}"
    text.add("address {ip}\n")
    if number < 3 {
      habits = "every {pick(edit rng, "250ms 1s 7s")} remember {pick(edit rng, "0s 4s 20s")}"
      text.add("client c{number} {ip} {habits} {if rng.chance(0.2) { "deaf" } else { "" }}\n")
    }
  }

  for _ in 0..rng.below(25) {
    fault = match rng.below(8) {
      0 => "{pick(edit rng, "crash restart restart")} coordinator"
      1 => "{pick(edit rng, "lose deliver")} announcements to c{rng.below(3)}"
      else => "{pick(edit rng, "crash restart restart cut heal drain resume")} h{rng.below(4)}"
    }

    text.add("at {rng.below(120) * 250}ms {fault}\n")
  }

  for line in settings.lines() {
    (name, some(choices)) = line.cut(' ') else panic("a setting needs choices")
    text.add("set {name} {pick(edit rng, choices)}\n")
  }

  parser.parse(text)
}

data ModelAddress {
  active_on: Int? = none,
  claimed: Duration = 0s,
  announced: Int = 0,
  leased_to: Int? = none,
  promised_until: Duration = 0s,
}

data Ledger {
  plan: Scenario,
  addresses: List<ModelAddress>,
  crashed: Set<Int> = Set(),
  healthy: Set<Int> = Set(),
  ever_drained: Set<Int> = Set(),
  is_coordinator_up: Bool = true,
  stops: List<(Int, Stop)> = [],            // With their addresses.
  corrections: List<(Int, Duration)> = [],  // Of which client, and when.
  missed: List<Int>,                        // By client, since the last claim of its address.
  requests: List<Int>,                      // By client.
  failures: List<Int>,                      // By client.
}

fn audit(plan: Scenario, outcome: Outcome) -> Ledger {
  zeros = List.filled(plan.clients.size, 0)
  addresses = List.filled(plan.addresses.size, ModelAddress {})
  var ledger = Ledger { plan, addresses, missed: zeros, requests: zeros, failures: zeros }
  for record in outcome.timeline { ledger.check(record, outcome) }

  for id, client in outcome.clients {
    expect client.requests == ledger.requests[id]
    expect client.outages.sum(outage => outage.failures()) == ledger.failures[id]
  }

  for id, address in ledger.addresses { expect outcome.cluster.holder(id) == address.active_on }

  ledger
}

fn Ledger.check(edit self, record: Record, outcome: Outcome) {
  match record.event {
    :struck(fault) => @note_fault(fault)
    :decided(decision) => @check_decision(decision, record.at)
    :claimed(host, id) => {
      expect @addresses[id].active_on is none and @addresses[id].leased_to == host
      expect not @crashed.has(host) and @can_reach(host, id)
      @addresses[id] = ModelAddress {
        ..@addresses[id],
        active_on: host,
        claimed: record.at,
        announced: 0,
      }

      for client in 0..@missed.size {
        if @plan.clients[client].address == id { @missed[client] = 0 }
      }
    }
    :stopped(host, id, ending) => {
      @stops.push((id, Stop { host, at: record.at, ending }))
      expect @addresses[id].active_on == host
      @addresses[id].active_on = none
    }
    :sent(message) => if message.payload is :orders(orders) {
      for id in orders.addresses {
        expect @addresses[id].leased_to == message.host
        @addresses[id].promised_until = max(@addresses[id].promised_until, orders.until)
      }
    }
    :announced(host, id, _) => {
      expect @addresses[id].active_on == host
      @addresses[id].announced += 1
    }
    :missed(client, _) => @missed[client] += 1
    :requested(client, request) =>
      @check_request(client, request, record.at, outcome.clients[client].outages)
    :heard(client, _, response) => if response is :corrected(_) {
      @corrections.push((client, record.at))
    }
    :lost(_) => {}
  }
}

fn Ledger.can_reach(self, host: Int, id: Int) -> Bool {
  @plan.hosts[host].subnets.any(subnet => subnet == @plan.addresses[id].subnet)
}

fn Ledger.neighbors(self, id: Int) -> List<ModelAddress> {
  var found = List<ModelAddress>()
  for other, address in @addresses {
    if @plan.addresses[other].subnet == @plan.addresses[id].subnet { found.push(address) }
  }

  found
}

fn Ledger.note_fault(edit self, fault: Fault) {
  match fault {
    :crash(host) => _ = @crashed.add(host)
    :restart(host) => _ = @crashed.swap_remove(host)
    :drain(host) => _ = @ever_drained.add(host)
    :crash_coordinator | :restart_coordinator => {
      @is_coordinator_up = fault is :restart_coordinator
      @healthy = Set()
    }
    else => {}
  }
}

fn Ledger.check_decision(edit self, decision: Decision, now: Duration) {
  expect @is_coordinator_up
  match decision {
    :found_healthy(host) => _ = @healthy.add(host)
    :found_silent(host) => _ = @healthy.swap_remove(host)
    :recalled(host, id, _) => expect @addresses[id].leased_to == host
    :saw_release(host, id) | :saw_expiry(host, id) => {
      expect @addresses[id].leased_to == host and @addresses[id].active_on is none
      if decision is :saw_expiry(_, _) { expect now >= @addresses[id].promised_until }
      @addresses[id] = ModelAddress { ..@addresses[id], leased_to: none, promised_until: 0s }
    }
    :placed(host, id, among) => {
      @check_placement(host, id, among)
      @addresses[id].leased_to = host
    }
  }
}

fn Ledger.check_placement(self, chosen: Int, id: Int, among: [Load]) {
  expect @addresses[id].leased_to is none and among.any(load => load.host == chosen)
  fewest = @neighbors(id).count(address => address.leased_to == chosen)
  for host in 0..@plan.hosts.size {
    is_candidate = @healthy.has(host) and @can_reach(host, id)
    if among.first_where(load => load.host == host) is some(load) {
      count = @neighbors(id).count(address => address.leased_to == host)
      expect is_candidate and load.count == count and count >= fewest
    } else {
      expect not is_candidate or @ever_drained.has(host)
    }
  }
}

fn Ledger.check_request(
  edit self,
  client: Int,
  request: Request,
  now: Duration,
  outages: [Outage],
) {
  id = @plan.clients[client].address
  active_on = @addresses[id].active_on
  outage = outages.last_where(each => each.start <= now and now < (each.recovery?.at else 24h))
  is_served = active_on is not none and request.destination == active_on
  expect request.is_served == is_served and (outage is none) == is_served

  @requests[client] += 1
  if outage is some(found) {
    @failures[client] += 1
    phase = found.phases.last_where(each => each.start <= now) else panic("an outage has a phase")
    @check_cause(client, request, now, phase)
    if found.start == now {
      stop = @stops.last_where(
        ((address, stop)) => address == id
          and (request.destination is none or request.destination == stop.host)
      )
      expect found.trigger == stop.map(pair => pair.1)
    }
  }

  for ended in outages {
    if ended.recovery is some(recovery) and recovery.at == now {
      @check_recovery(client, request, recovery)
    }
  }
}

fn Ledger.check_recovery(self, client: Int, request: Request, recovery: Recovery) {
  visitor = @plan.clients[client]
  last_failure = recovery.at - visitor.interval
  expect request.destination == recovery.host
  match recovery.cure {
    :corrected => expect not request.did_ask
      and @corrections.any(((id, at)) => id == client and at > last_failure)
    :forgot | :asked => expect request.did_ask
    :returned => expect not request.did_ask and @addresses[visitor.address].claimed > last_failure
  }
}

fn Ledger.check_cause(self, client: Int, request: Request, now: Duration, phase: Phase) {
  visitor = @plan.clients[client]
  address = @addresses[visitor.address]
  expect (phase.cause is :stale(_)) == (address.active_on is not none)
  match phase.cause {
    :stale(stale) => {
      expect request.destination == stale.remembered and address.active_on == stale.holder
      expect stale.claimed == address.claimed
      if now == phase.start + visitor.interval * (phase.failures - 1) {
        expect stale.announced == address.announced and stale.lost == @missed[client]
      }

      // The report says that those which weren't lost are still on the way.
      settings = @plan.settings
      arrival = settings.announcement_gap * @missed[client] + settings.latency + settings.jitter
      expect visitor.is_deaf
        or address.announced == @missed[client]
        or now < address.claimed + arrival
    }
    :holder_down(host, until) => expect @crashed.has(host)
      and address.leased_to == host
      and now < until
      and until == address.promised_until
    :release_unconfirmed(host) | :awaiting_orders(host) =>
      expect not @crashed.has(host) and address.leased_to == host
    :coordinator_down => expect not @is_coordinator_up
    :coordinator_listening => expect @is_coordinator_up and address.leased_to is none
    :no_eligible_host => for host in @healthy {
      expect not @can_reach(host, visitor.address) or @ever_drained.has(host)
    }
  }
}

const hostile = """
  run 45s
  heartbeat 250ms 1s 2s
  timeout 500ms 3s 8s
  hold 750ms 5s 5s
  latency 1ms 250ms 1s
  jitter 0s 0s 100ms 4s
  loss 0% 0% 20% 60%
  announcements 0 1 3 9
  announcement-loss 0% 50%
  """

test "every event of a hostile run keeps the rules, and every failure is truly explained" (
  seed: u32,
) {
  plan = random_scenario(seed, hostile)
  _ = audit(plan, simulation.run(plan, seed, keeps_routine: true))
}

const workable = """
  run 90s
  latency 1ms 250ms
  jitter 0s 500ms
  announcement-loss 0% 100%
  """

// Whether the scenario leaves the host running, connected and not draining.
fn ends_eligible(outcome: Outcome, host: Int) -> Bool {
  state = outcome.cluster.hosts[host]
  state.is_up and not state.is_draining and not outcome.is_cut[host]
}

test "once the faults stop, the spread is even and every client that can be is served" (seed: u32) {
  var plan = random_scenario(seed, workable)
  plan.faults.push(ScheduledFault { at: 30s, fault: :restart_coordinator })
  outcome = simulation.run(plan, seed, keeps_routine: true)
  ledger = audit(plan, outcome)
  expect outcome.timeline.all(record => record.at < 50s or record.event is not :decided(_))

  for id, address in ledger.addresses {
    var counts = List<Int>()
    for host in 0..plan.hosts.size {
      if ends_eligible(outcome, host) and ledger.can_reach(host, id) {
        counts.push(ledger.neighbors(id).count(each => each.active_on == host))
      }
    }

    expect (address.active_on is none) == counts.is_empty()
    if address.active_on is some(host) { expect ends_eligible(outcome, host) }
    expect counts.all(a => counts.all(b => a - b <= 1))
  }

  for client in outcome.clients {
    is_failing = client.outages.any(outage => outage.recovery is none)
    expect is_failing == (ledger.addresses[client.address].active_on is none)
  }
}
