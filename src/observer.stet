// Watches a run, and writes down each client's experience. It has facts.stet keep the books, and
// asks diagnosis.stet why each request failed.
import ./client { Memory }
import ./cluster { Cluster }
import ./diagnosis
import ./experience { Cause, Experience, Outage, Phase, Recovery, Situation }
import ./facts { Facts }
import ./history { Event, Request }
import ./protocol { AddressId, ClientId, HostId, SubnetId, Time }
import ./scenario { Scenario }

pub type Observer {
  pub readonly clients: List<Experience>,
  situations: List<Situation>,  // By client, how things stand now.
  facts: Facts,
}

pub fn Observer.new(plan: Scenario) -> Observer {
  Observer {
    clients: plan.clients.map(client => Experience { address: client.address }),
    situations: List.filled(plan.clients.size, Situation {}),
    facts: Facts(plan),
  }
}

// Takes each event as it happens.
pub fn Observer.see(edit self, event: Event, cluster: Cluster) {
  match event {
    :claimed(host, address) => {
      is_unplugged = cluster.hosts[host].is_unplugged(@facts.addresses[address].subnet)
      @see_holder(address, host, is_unplugged, cluster.now)
    }
    :stopped(_, address, _) => @see_holder(address, none, false, cluster.now)
    :struck(:unplug(host, subnet)) => @see_cable(host, subnet, true, cluster.now)
    :struck(:plug(host, subnet)) => @see_cable(host, subnet, false, cluster.now)
    :requested(id, request) => @see_request(id, request, cluster)
    else => {}
  }

  // This comes last, because a request is explained by what has happened since the one before.
  @facts.note(event, cluster)
}

// Call this whenever a client's memory may have changed.
pub fn Observer.see_memory(edit self, id: ClientId, memory: Memory?, now: Time) {
  if memory != @situations[id].memory {
    @enter(id, Situation { ..@situations[id], since: now, memory })
  }
}

fn Observer.see_holder(
  edit self,
  address: AddressId,
  holder: HostId?,
  is_holder_unplugged: Bool,
  now: Time,
) {
  for id in 0..@clients.size {
    if @clients[id].address == address {
      @enter(id, Situation { ..@situations[id], since: now, holder, is_holder_unplugged })
    }
  }
}

fn Observer.see_cable(edit self, host: HostId, subnet: SubnetId, is_unplugged: Bool, now: Time) {
  for id in 0..@clients.size {
    if @situations[id].holder == host and @facts.addresses[@clients[id].address].subnet == subnet {
      @enter(id, Situation { ..@situations[id], since: now, is_holder_unplugged: is_unplugged })
    }
  }
}

fn Observer.enter(edit self, id: ClientId, situation: Situation) {
  @situations[id] = situation
  if is_failing(@clients[id]) { @clients[id].situations.push(situation) }
}

fn Observer.see_request(edit self, id: ClientId, request: Request, cluster: Cluster) {
  edit client = @clients[id]
  client.requests += 1
  if request.is_served {
    if not is_failing(client) { return }
    host = request.destination else panic("a served request went to a host")
    cure = diagnosis.cure(@facts.clients[id], request)
    client.outages[client.outages.size - 1].recovery = Recovery { at: cluster.now, host, cure }
    return
  }

  if not is_failing(client) {
    trigger = diagnosis.trigger(client.address, request, @facts, cluster)
    client.outages.push(Outage { start: cluster.now, trigger })
    client.situations.push(@situations[id])
  }

  cause = diagnosis.cause(id, request, @facts, cluster)
  add_failure(edit client.outages[client.outages.size - 1].phases, cause, cluster.now)
}

fn is_failing(client: Experience) -> Bool {
  client.outages.last() is some(outage) and outage.recovery is none
}

fn add_failure(edit phases: List<Phase>, take cause: Cause, now: Time) {
  if edit phases.last() is some(phase) and continues(cause, phase.cause) {
    phase.failures += 1
    phase.cause = cause
  } else {
    phases.push(Phase { start: now, failures: 1, cause })
  }
}

// A change in the counts doesn't make a new cause of the same stale memory, or of the same wait.
fn continues(cause: Cause, earlier: Cause) -> Bool {
  if cause is :stale(now) and earlier is :stale(then) {
    return now.remembered == then.remembered and now.claimed == then.claimed
  }

  if cause is :awaiting_orders(host, _) and earlier is :awaiting_orders(earlier_host, _) {
    return host == earlier_host
  }

  cause == earlier
}
