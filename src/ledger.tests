// Checks each event of a run against a plain ledger of the events before it. The ledger calls none
// of the nodes' rules.
import ./coordinator { Decision, Load }
import ./diagnosis { Outage, Phase, Recovery, Stop }
import ./history { Record, Request }
import ./scenario { Fault, Scenario }
import ./simulation { Outcome }

pub data ModelAddress {
  active_on: Int? = none,
  claimed: Duration = 0s,
  announced: Int = 0,
  leased_to: Int? = none,
  promised_until: Duration = 0s,
}

pub data Ledger {
  plan: Scenario,
  addresses: List<ModelAddress>,
  crashed: Set<Int> = Set(),
  healthy: Set<Int> = Set(),
  ever_drained: Set<Int> = Set(),
  is_coordinator_up: Bool = true,
  stops: List<(Int, Stop)> = [],            // With their addresses.
  corrections: List<(Int, Duration)> = [],  // Of which client, and when.
  missed: List<Int>,                        // By client, since the last claim of its address.
  requests: List<Int>,                      // By client.
  failures: List<Int>,                      // By client.
}

pub fn audit(plan: Scenario, outcome: Outcome) -> Ledger {
  zeros = List.filled(plan.clients.size, 0)
  addresses = List.filled(plan.addresses.size, ModelAddress {})
  var ledger = Ledger { plan, addresses, missed: zeros, requests: zeros, failures: zeros }
  for record in outcome.timeline { ledger.check(record, outcome) }

  for id, client in outcome.clients {
    expect client.requests == ledger.requests[id]
    expect client.outages.sum(outage => outage.failures()) == ledger.failures[id]
  }

  for id, address in ledger.addresses { expect outcome.cluster.holder(id) == address.active_on }

  ledger
}

fn Ledger.check(edit self, record: Record, outcome: Outcome) {
  match record.event {
    :struck(fault) => @note_fault(fault)
    :decided(decision) => @check_decision(decision, record.at)
    :claimed(host, id) => {
      expect @addresses[id].active_on is none and @addresses[id].leased_to == host
      expect not @crashed.has(host) and @can_reach(host, id)
      @addresses[id] = ModelAddress {
        ..@addresses[id],
        active_on: host,
        claimed: record.at,
        announced: 0,
      }

      for client in 0..@missed.size {
        if @plan.clients[client].address == id { @missed[client] = 0 }
      }
    }
    :stopped(host, id, ending) => {
      @stops.push((id, Stop { host, at: record.at, ending }))
      expect @addresses[id].active_on == host
      @addresses[id].active_on = none
    }
    :sent(message) => if message.payload is :orders(orders) {
      for id in orders.addresses {
        expect @addresses[id].leased_to == message.host
        @addresses[id].promised_until = max(@addresses[id].promised_until, orders.until)
      }
    }
    :announced(host, id, _) => {
      expect @addresses[id].active_on == host
      @addresses[id].announced += 1
    }
    :missed(client, _) => @missed[client] += 1
    :requested(client, request) =>
      @check_request(client, request, record.at, outcome.clients[client].outages)
    :heard(client, _, response) => if response is :corrected(_) {
      @corrections.push((client, record.at))
    }
    :lost(_) => {}
  }
}

pub fn Ledger.can_reach(self, host: Int, id: Int) -> Bool {
  @plan.hosts[host].subnets.any(subnet => subnet == @plan.addresses[id].subnet)
}

pub fn Ledger.neighbors(self, id: Int) -> List<ModelAddress> {
  var found = List<ModelAddress>()
  for other, address in @addresses {
    if @plan.addresses[other].subnet == @plan.addresses[id].subnet { found.push(address) }
  }

  found
}

fn Ledger.note_fault(edit self, fault: Fault) {
  match fault {
    :crash(host) => _ = @crashed.add(host)
    :restart(host) => _ = @crashed.swap_remove(host)
    :drain(host) => _ = @ever_drained.add(host)
    :crash_coordinator | :restart_coordinator => {
      @is_coordinator_up = fault is :restart_coordinator
      @healthy = Set()
    }
    else => {}
  }
}

fn Ledger.check_decision(edit self, decision: Decision, now: Duration) {
  expect @is_coordinator_up
  match decision {
    :found_healthy(host) => _ = @healthy.add(host)
    :found_silent(host) => _ = @healthy.swap_remove(host)
    :recalled(host, id, _) => expect @addresses[id].leased_to == host
    :saw_release(host, id) | :saw_expiry(host, id) => {
      expect @addresses[id].leased_to == host and @addresses[id].active_on is none
      if decision is :saw_expiry(_, _) { expect now >= @addresses[id].promised_until }
      @addresses[id] = ModelAddress { ..@addresses[id], leased_to: none, promised_until: 0s }
    }
    :placed(host, id, among) => {
      @check_placement(host, id, among)
      @addresses[id].leased_to = host
    }
  }
}

fn Ledger.check_placement(self, chosen: Int, id: Int, among: [Load]) {
  expect @addresses[id].leased_to is none and among.any(load => load.host == chosen)
  fewest = @neighbors(id).count(address => address.leased_to == chosen)
  for host in 0..@plan.hosts.size {
    is_candidate = @healthy.has(host) and @can_reach(host, id)
    if among.first_where(load => load.host == host) is some(load) {
      count = @neighbors(id).count(address => address.leased_to == host)
      expect is_candidate and load.count == count and count >= fewest
    } else {
      expect not is_candidate or @ever_drained.has(host)
    }
  }
}

fn Ledger.check_request(
  edit self,
  client: Int,
  request: Request,
  now: Duration,
  outages: [Outage],
) {
  id = @plan.clients[client].address
  active_on = @addresses[id].active_on
  outage = outages.last_where(each => each.start <= now and now < (each.recovery?.at else 24h))
  is_served = active_on is not none and request.destination == active_on
  expect request.is_served == is_served and (outage is none) == is_served

  @requests[client] += 1
  if outage is some(found) {
    @failures[client] += 1
    phase = found.phases.last_where(each => each.start <= now) else panic("an outage has a phase")
    @check_cause(client, request, now, phase)
    if found.start == now {
      stop = @stops.last_where(
        ((address, stop)) => address == id
          and (request.destination is none or request.destination == stop.host)
      )
      expect found.trigger == stop.map(pair => pair.1)
    }
  }

  for ended in outages {
    if ended.recovery is some(recovery) and recovery.at == now {
      @check_recovery(client, request, recovery)
    }
  }
}

fn Ledger.check_recovery(self, client: Int, request: Request, recovery: Recovery) {
  visitor = @plan.clients[client]
  last_failure = recovery.at - visitor.interval
  expect request.destination == recovery.host
  match recovery.cure {
    :corrected => expect not request.did_ask
      and @corrections.any(((id, at)) => id == client and at > last_failure)
    :forgot | :asked => expect request.did_ask
    :returned => expect not request.did_ask and @addresses[visitor.address].claimed > last_failure
  }
}

fn Ledger.check_cause(self, client: Int, request: Request, now: Duration, phase: Phase) {
  visitor = @plan.clients[client]
  address = @addresses[visitor.address]
  expect (phase.cause is :stale(_)) == (address.active_on is not none)
  match phase.cause {
    :stale(stale) => {
      expect request.destination == stale.remembered and address.active_on == stale.holder
      expect stale.claimed == address.claimed
      if now == phase.start + visitor.interval * (phase.failures - 1) {
        expect stale.announced == address.announced and stale.lost == @missed[client]
      }

      // The report says that those which weren't lost are still on the way.
      settings = @plan.settings
      arrival = settings.announcement_gap * @missed[client] + settings.latency + settings.jitter
      expect visitor.is_deaf
        or address.announced == @missed[client]
        or now < address.claimed + arrival
    }
    :holder_down(host, until) => expect @crashed.has(host)
      and address.leased_to == host
      and now < until
      and until == address.promised_until
    :release_unconfirmed(host) | :awaiting_orders(host) =>
      expect not @crashed.has(host) and address.leased_to == host
    :coordinator_down => expect not @is_coordinator_up
    :coordinator_listening => expect @is_coordinator_up and address.leased_to is none
    :no_eligible_host => for host in @healthy {
      expect not @can_reach(host, visitor.address) or @ever_drained.has(host)
    }
  }
}
