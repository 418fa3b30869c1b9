// Keeps the books on every event. These are the facts about the past that diagnosis.stet needs.
import ./cluster { Cluster, Message }
import ./experience { Stop }
import ./history { Ending, Event, Request }
import ./protocol { AddressId, ClientId, Heartbeat, Holding, HostId, Orders, SubnetId, Time }
import ./scenario { Scenario }

pub type Facts {
  pub readonly addresses: List<AddressFacts>,
  pub readonly hosts: List<HostFacts>,
  pub readonly clients: List<ClientFacts>,
}

pub data AddressFacts {
  subnet: SubnetId,
  claimed: Time = 0s,
  announced: Int = 0,  // Since it was last claimed.
  last_stop: StopFacts? = none,
  last_stop_by_host: Map<HostId, StopFacts> = Map(),
  tally: Tally = Tally {},
}

pub data StopFacts {
  stop: Stop,
  unplugged_since: Time?,  // If the host was unplugged from the address's subnet when it stopped.
}

// Counts what goes missing for an address. A heartbeat is for all of a host's addresses, so those
// are counted by host, and this keeps the host's count from when the tally began.
pub data Tally { heartbeats_lost_before: Int = 0, orders_lost: Int = 0, orders_late: Int = 0 }

pub data HostFacts {
  heartbeats_lost: Int = 0,  // In the whole run.
  // When the newest heartbeat that the coordinator has ever heard was sent. The coordinator itself
  // forgets that when it restarts.
  newest_heard: Time = 0s,
}

pub data ClientFacts {
  address: AddressId,
  last_destination: HostId? = none,
  was_corrected: Bool = false,  // Since its last request.
  was_claimed: Bool = false,    // Its address, since its last request.
  announcements_lost: Int = 0,  // Since the address was last claimed.
}

pub fn Facts.new(plan: Scenario) -> Facts {
  Facts {
    addresses: plan.addresses.map(address => AddressFacts { subnet: address.subnet }),
    hosts: List.filled(plan.hosts.size, HostFacts {}),
    clients: plan.clients.map(client => ClientFacts { address: client.address }),
  }
}

// Takes each event as it happens. The receiver of a message that arrives has yet to act on it.
// It's inline because every request comes through here, and a call cost 3% of a busy run.
pub inline fn Facts.note(edit self, event: Event, cluster: Cluster) {
  match event {
    :claimed(_, address) => @note_claim(address, cluster.now)
    :stopped(host, address, ending) => @note_stop(host, address, ending, cluster)
    :announced(_, address, _) => @addresses[address].announced += 1
    :missed(id, _) => @clients[id].announcements_lost += 1
    :heard(id, _, response) => if response is :corrected(_) { @clients[id].was_corrected = true }
    :requested(id, request) => @note_request(id, request)
    :decided(decision) => if decision is :placed(host, address, _) { @restart_tally(address, host) }
    :lost(message) => @note_loss(message, cluster)
    :arrived(message) => match message.payload {
      :heartbeat(heartbeat) => @note_heartbeat(message.host, heartbeat, cluster)
      :orders(orders) => @note_orders(message.host, orders, cluster)
    }
    :struck(_) | :noticed(_, _, _) | :sent(_) => {}
  }
}

fn Facts.note_claim(edit self, address: AddressId, now: Time) {
  @addresses[address].claimed = now
  @addresses[address].announced = 0
  for edit client in @clients {
    if client.address == address {
      client.announcements_lost = 0
      client.was_claimed = true
    }
  }
}

fn Facts.note_stop(edit self, host: HostId, address: AddressId, ending: Ending, cluster: Cluster) {
  edit facts = @addresses[address]
  stopped = StopFacts {
    stop: Stop { host, at: cluster.now, ending },
    unplugged_since: cluster.hosts[host].unplugged_since(facts.subnet),
  }

  facts.last_stop = stopped
  facts.last_stop_by_host[host] = stopped
}

fn Facts.note_request(edit self, id: ClientId, request: Request) {
  edit client = @clients[id]
  client.last_destination = request.destination
  client.was_corrected = false
  client.was_claimed = false
}

fn Facts.note_loss(edit self, message: Message, cluster: Cluster) {
  match message.payload {
    :heartbeat(_) => @hosts[message.host].heartbeats_lost += 1
    :orders(orders) => for Holding { address, .. } in orders.holdings {
      if is_assigned(address, message.host, cluster) { @addresses[address].tally.orders_lost += 1 }
    }
  }
}

fn Facts.note_heartbeat(edit self, host: HostId, heartbeat: Heartbeat, cluster: Cluster) {
  if not cluster.coordinator.is_up { return }
  @hosts[host].newest_heard = max(@hosts[host].newest_heard, heartbeat.sent)
}

fn Facts.note_orders(edit self, host: HostId, orders: Orders, cluster: Cluster) {
  for holding in orders.holdings {
    if not is_assigned(holding.address, host, cluster) { continue }
    if not holding.is_live(cluster.now) {
      @addresses[holding.address].tally.orders_late += 1
    } else if cluster.hosts[host].would_obey(orders) {
      @restart_tally(holding.address, host)  // The host claims the address, or has it renewed.
    }
  }
}

fn Facts.restart_tally(edit self, address: AddressId, host: HostId) {
  @addresses[address].tally = Tally { heartbeats_lost_before: @hosts[host].heartbeats_lost }
}

// An address can move on while orders that list it are still on their way to its last host.
fn is_assigned(address: AddressId, host: HostId, cluster: Cluster) -> Bool {
  cluster.coordinator.entries[address].lease?.host == host
}
