// Watches a run, and works out why each request failed. Unlike the nodes, it can see everything.
import ./client { Memory }
import ./cluster { Cluster, Impairment, Message }
import ./history { Ending, Event, Request }
import ./protocol { AddressId, ClientId, Holding, HostId, SubnetId, Time }
import ./scenario { Scenario }

// The address is active, but the client sends its requests to an earlier holder.
pub data Stale {
  remembered: HostId,
  holder: HostId,
  claimed: Time,
  // The holder's announcements since then, and how many of those to this client were lost.
  announced: Int,
  lost: Int,
}

// What went missing between the coordinator and the host that an address is assigned to, since it
// was assigned, claimed or renewed. Orders count only if they list the address.
pub data Missing { heartbeats_lost: Int = 0, orders_lost: Int = 0, orders_late: Int = 0 }

// Why the coordinator can't use a host. It's the first of these that's true.
pub type Condition =
  | impaired(Impairment)
  | back  // It counts as healthy, but its newest heartbeat is out of date.
  | unheard

pub data Unavailable { host: HostId, condition: Condition }

// How far the nodes have got with moving an address off its unplugged holder.
pub type Progress = unnoticed | noticed | recalled

// Why a request failed. In every case but the first two, the address is active on no host.
pub type Cause =
  | stale(Stale)
  | holder_unplugged(HostId, Progress)
  | holder_down(HostId, until: Time, is_old_promise: Bool)
  | release_unconfirmed(HostId)
  | awaiting_orders(HostId, Missing)
  | assignee_cut_off(HostId)  // It would be waiting for orders, if any could reach it.
  | coordinator_down
  | coordinator_listening
  | no_eligible_host(List<Unavailable>)  // Every host that reaches the subnet.

// Requests that failed one after another for one cause, which is as it stood at the last of them.
pub data Phase { start: Time, failures: Int, cause: Cause }

pub data Stop { host: HostId, at: Time, ending: Ending }

// What an outage is put down to. If a host was unplugged when it stopped, that's the cable.
pub type Trigger = stopped(Stop) | unplugged(HostId, at: Time)

// How the client came to be served again.
pub type Cure =
  | corrected  // By an announcement.
  | forgot     // Its memory expired, and it asked.
  | asked      // It had been asking all along.
  | returned   // The host that it remembered has the address again.
  | replugged  // That host has had it all along, and is plugged in again.

pub data Recovery { at: Time, host: HostId, cure: Cure }

// From a failed request to the next that's served.
pub data Outage {
  start: Time,
  trigger: Trigger?,  // None if no host had ever held the address.
  phases: List<Phase> = [],
  recovery: Recovery? = none,
}

pub fn Outage.failures(self) -> Int { @phases.sum(phase => phase.failures) }

// How things stand for a client until the next change, whether or not it sends a request.
pub data Situation {
  since: Time = 0s,
  holder: HostId? = none,
  is_holder_unplugged: Bool = false,
  memory: Memory? = none,
}

// What one client went through.
pub type Experience {
  pub readonly address: AddressId,
  pub readonly requests: Int = 0,
  pub readonly outages: List<Outage> = [],
  pub readonly situations: List<Situation> = [],  // Only those during its outages.
  situation: Situation = Situation {},
  last_destination: HostId? = none,
  was_corrected: Bool = false,  // Since its last request.
  was_claimed: Bool = false,    // Its address, since its last request.
  announcements_lost: Int = 0,  // Since the address was last claimed.
}

// Counts what goes missing for an address. A heartbeat is for all of a host's addresses, so those
// are counted by host, and this keeps the host's count from when the tally began.
type Tally { heartbeats_lost_before: Int = 0, orders_lost: Int = 0, orders_late: Int = 0 }

type AddressFacts {
  subnet: SubnetId,
  claimed: Time = 0s,
  announced: Int = 0,  // Since it was last claimed.
  last_stop: Trigger? = none,
  last_stop_by_host: Map<HostId, Trigger> = Map(),
  tally: Tally = Tally {},
}

pub type Observer {
  pub readonly clients: List<Experience>,
  addresses: List<AddressFacts>,
  heartbeats_lost: List<Int>,  // By host, in the whole run.
  // By host, when the newest heartbeat that the coordinator has ever heard was sent. The
  // coordinator itself forgets that when it restarts.
  newest_heard: List<Time>,
}

pub fn Observer.new(plan: Scenario) -> Observer {
  Observer {
    clients: plan.clients.map(client => Experience { address: client.address }),
    addresses: plan.addresses.map(address => AddressFacts { subnet: address.subnet }),
    heartbeats_lost: List.filled(plan.hosts.size, 0),
    newest_heard: List.filled(plan.hosts.size, 0s),
  }
}

// Takes each event as it happens.
pub fn Observer.see(edit self, event: Event, cluster: Cluster) {
  match event {
    :claimed(host, address) => {
      @addresses[address].claimed = cluster.now
      @addresses[address].announced = 0
      for edit client in @clients {
        if client.address == address {
          client.announcements_lost = 0
          client.was_claimed = true
        }
      }

      is_unplugged = cluster.hosts[host].is_unplugged(@addresses[address].subnet)
      @see_holder(address, host, is_unplugged, cluster.now)
    }
    :stopped(host, address, ending) => {
      stop = @cable_fault(host, address, cluster)
        else Trigger.stopped(Stop { host, at: cluster.now, ending })
      @addresses[address].last_stop = stop
      @addresses[address].last_stop_by_host[host] = stop
      @see_holder(address, none, false, cluster.now)
    }
    :announced(_, address, _) => @addresses[address].announced += 1
    :missed(id, _) => @clients[id].announcements_lost += 1
    :heard(id, _, response) => if response is :corrected(_) { @clients[id].was_corrected = true }
    :requested(id, request) => @see_request(id, request, cluster)
    :decided(decision) => if decision is :placed(host, address, _) { @restart_tally(address, host) }
    :lost(message) => @see_loss(message, cluster)
    :arrived(message) => @see_arrival(message, cluster)
    :struck(:unplug(host, subnet)) => @see_cable(host, subnet, true, cluster.now)
    :struck(:plug(host, subnet)) => @see_cable(host, subnet, false, cluster.now)
    :struck(_) | :noticed(_, _, _) | :sent(_) => {}
  }
}

// Returns none unless the host is unplugged from the address's subnet.
fn Observer.cable_fault(self, host: HostId, address: AddressId, cluster: Cluster) -> Trigger? {
  :unplugged(host, try cluster.hosts[host].unplugged_since(@addresses[address].subnet))
}

fn Observer.restart_tally(edit self, address: AddressId, host: HostId) {
  @addresses[address].tally = Tally { heartbeats_lost_before: @heartbeats_lost[host] }
}

fn Observer.see_loss(edit self, message: Message, cluster: Cluster) {
  match message.payload {
    :heartbeat(_) => @heartbeats_lost[message.host] += 1
    :orders(orders) => for Holding { address, .. } in orders.holdings {
      if is_assigned(address, message.host, cluster) { @addresses[address].tally.orders_lost += 1 }
    }
  }
}

// Takes a message that its receiver has yet to act on.
fn Observer.see_arrival(edit self, message: Message, cluster: Cluster) {
  if message.payload is :heartbeat(heartbeat) and cluster.coordinator.is_up {
    @newest_heard[message.host] = max(@newest_heard[message.host], heartbeat.sent)
  }

  :orders(orders) = message.payload else return
  for holding in orders.holdings {
    address = holding.address
    if not is_assigned(address, message.host, cluster) { continue }
    if not holding.is_live(cluster.now) {
      @addresses[address].tally.orders_late += 1
    } else if cluster.hosts[message.host].would_obey(orders) {
      @restart_tally(address, message.host)  // The host claims the address, or has it renewed.
    }
  }
}

// An address can move on while orders that list it are still on their way to its last host.
fn is_assigned(address: AddressId, host: HostId, cluster: Cluster) -> Bool {
  cluster.coordinator.entries[address].lease?.host == host
}

fn Observer.see_holder(
  edit self,
  address: AddressId,
  holder: HostId?,
  is_holder_unplugged: Bool,
  now: Time,
) {
  for edit client in @clients {
    if client.address == address {
      client.enter(Situation { ..client.situation, since: now, holder, is_holder_unplugged })
    }
  }
}

fn Observer.see_cable(edit self, host: HostId, subnet: SubnetId, is_unplugged: Bool, now: Time) {
  for edit client in @clients {
    if client.situation.holder == host and @addresses[client.address].subnet == subnet {
      client.enter(Situation { ..client.situation, since: now, is_holder_unplugged: is_unplugged })
    }
  }
}

// Call this whenever a client's memory may have changed.
pub fn Observer.see_memory(edit self, id: ClientId, memory: Memory?, now: Time) {
  edit client = @clients[id]
  if memory != client.situation.memory {
    client.enter(Situation { ..client.situation, since: now, memory })
  }
}

fn Experience.enter(edit self, situation: Situation) {
  @situation = situation
  if @is_failing() { @situations.push(situation) }
}

fn Observer.see_request(edit self, id: ClientId, request: Request, cluster: Cluster) {
  if request.is_served {
    @clients[id].succeed(request, cluster.now)
  } else {
    cause = @cause(@clients[id], request, cluster)
    if not @clients[id].is_failing() {
      trigger = @trigger(@clients[id].address, request, cluster)
      @clients[id].begin_outage(trigger, cluster.now)
    }

    @clients[id].suffer(cause, cluster.now)
  }

  edit client = @clients[id]
  client.requests += 1
  client.last_destination = request.destination
  client.was_corrected = false
  client.was_claimed = false
}

fn Experience.is_failing(self) -> Bool {
  @outages.last() is some(outage) and outage.recovery is none
}

fn Experience.succeed(edit self, request: Request, now: Time) {
  if not @is_failing() { return }
  host = request.destination else panic("a served request went to a host")
  @outages[@outages.size - 1].recovery = Recovery { at: now, host, cure: @cure(request) }
}

fn Experience.cure(self, served: Request) -> Cure {
  if @last_destination is none { return :asked }
  if served.did_ask { return :forgot }

  // Announcements can point it to another host and then back to the one that it last tried.
  if @was_corrected { return :corrected }
  if @was_claimed { :returned } else { :replugged }
}

// Takes a failed request. It's about the host that the client tried, or else the latest holder.
fn Observer.trigger(self, address: AddressId, request: Request, cluster: Cluster) -> Trigger? {
  holder = cluster.holder(address)
  host = (request.destination else holder) else return @addresses[address].last_stop
  if host == holder { return @cable_fault(host, address, cluster) }
  @addresses[address].last_stop_by_host.get(host)
}

fn Experience.begin_outage(edit self, trigger: Trigger?, now: Time) {
  @outages.push(Outage { start: now, trigger })
  @situations.push(@situation)
}

fn Experience.suffer(edit self, take cause: Cause, now: Time) {
  edit phases = @outages[@outages.size - 1].phases
  if edit phases.last() is some(phase) and cause.continues(phase.cause) {
    phase.failures += 1
    phase.cause = cause
  } else {
    phases.push(Phase { start: now, failures: 1, cause })
  }
}

// A change in the counts doesn't make a new cause of the same stale memory, or of the same wait.
fn Cause.continues(self, earlier: Cause) -> Bool {
  if self is :stale(now) and earlier is :stale(then) {
    return now.remembered == then.remembered and now.claimed == then.claimed
  }

  if self is :awaiting_orders(host, _) and earlier is :awaiting_orders(earlier_host, _) {
    return host == earlier_host
  }

  self == earlier
}

fn Observer.cause(self, client: Experience, request: Request, cluster: Cluster) -> Cause {
  holder = cluster.holder(client.address) else return @why_unheld(client.address, cluster)
  facts = @addresses[client.address]
  if cluster.hosts[holder].is_unplugged(facts.subnet) {
    return :holder_unplugged(holder, progress(holder, client.address, cluster))
  }

  :stale(Stale {
    remembered: request.destination else panic("a client that asks finds the holder"),
    holder,
    claimed: facts.claimed,
    announced: facts.announced,
    lost: client.announcements_lost,
  })
}

fn progress(holder: HostId, address: AddressId, cluster: Cluster) -> Progress {
  entry = cluster.coordinator.entries[address]
  if entry.lease is some(lease) and lease.is_recalled { return :recalled }
  if cluster.hosts[holder].known_unplugged.has(entry.subnet) { :noticed } else { :unnoticed }
}

fn Observer.why_unheld(self, address: AddressId, cluster: Cluster) -> Cause {
  coordinator = cluster.coordinator
  lease = coordinator.entries[address].lease else {
    if not coordinator.is_up { return :coordinator_down }
    if coordinator.is_listening(cluster.now) { return :coordinator_listening }
    return :no_eligible_host(unavailable_hosts(coordinator.entries[address].subnet, cluster))
  }

  // Until the lease is released or runs out, even a working coordinator could only wait.
  host = cluster.hosts[lease.host]
  if not host.is_up and cluster.now < lease.until {
    is_old_promise = lease.until > @newest_heard[lease.host] + coordinator.timing.hold
    return :holder_down(lease.host, lease.until, is_old_promise)
  }

  if not coordinator.is_up {
    if not has_orders_coming(lease.host, address, cluster) { return :coordinator_down }
  } else if lease.is_recalled or host.orders.issued > lease.granted {
    return :release_unconfirmed(lease.host)
  }

  if cluster.is_cut[lease.host] { return :assignee_cut_off(lease.host) }

  tally = @addresses[address].tally
  :awaiting_orders(lease.host, Missing {
    heartbeats_lost: @heartbeats_lost[lease.host] - tally.heartbeats_lost_before,
    orders_lost: tally.orders_lost,
    orders_late: tally.orders_late,
  })
}

// Takes a subnet on which the coordinator finds no host. It goes by how each host really is, since
// the coordinator can't tell a crash from a cut, and hears late of a drain or a cable.
fn unavailable_hosts(subnet: SubnetId, cluster: Cluster) -> List<Unavailable> {
  var found = List<Unavailable>()
  for id, member in cluster.coordinator.members {
    if member.subnets.has(subnet) {
      found.push(Unavailable { host: id, condition: condition(id, subnet, cluster) })
    }
  }

  found
}

fn condition(id: HostId, subnet: SubnetId, cluster: Cluster) -> Condition {
  if cluster.impairment(id, subnet) is some(impairment) { return :impaired(impairment) }

  coordinator = cluster.coordinator
  if coordinator.members[id].is_healthy(coordinator.timing, cluster.now) { :back } else { :unheard }
}

// Whether orders are on their way that the host would claim the address on, if they arrived now.
fn has_orders_coming(host: HostId, address: AddressId, cluster: Cluster) -> Bool {
  cluster.in_flight.any(
    (_, message) => message.host == host
      and message.payload is :orders(orders)
      and orders.allows(address, cluster.now)
      and cluster.hosts[host].would_obey(orders)
  )
}
