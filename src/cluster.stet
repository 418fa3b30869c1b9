// The coordinator, the hosts and the messages that are on their way between them. The caller plays
// the world: it chooses when time passes, which nodes fail, and which messages arrive in what
// order.
import ./coordinator { Coordinator, Decision, Entry, Timing, assigns_nothing, covers }
import ./host { Change, Host }
import ./protocol { AddressId, Heartbeat, HostId, Orders, SubnetId, Time }

pub type Payload = heartbeat(Heartbeat) | orders(Orders)

// The host is the sender of a heartbeat, and the receiver of orders.
pub data Message { host: HostId, payload: Payload }

pub type MessageId = Int

// What the receiver of a message did.
pub type Reaction = heard(List<Decision>) | obeyed(Change)

// What keeps a host from working normally on a subnet, whether or not any node knows of it.
pub type Impairment = down | cut_off | draining | unplugged

pub type Cluster {
  pub readonly now: Time,
  pub readonly coordinator: Coordinator,
  pub readonly hosts: List<Host>,
  // By host, whether it's cut off from the coordinator. It's for the caller to lose those messages.
  pub readonly is_cut: List<Bool>,
  pub readonly in_flight: Map<MessageId, Message>,
  next_id: MessageId,
}
  // No address is ever active on two hosts.
  claim every address: AddressId {
    every a in 0..@hosts.size {
      every b in 0..@hosts.size {
        if @hosts[a].is_active(address, @now) and @hosts[b].is_active(address, @now) { a == b }
      }
    }
  }

  // That follows because an address has one lease, and a host holds only what's leased to it.
  claim every id, host in @hosts { is_backed(host.orders, id, @coordinator.entries, @now) }

  // And no message could change that, whenever it arrives.
  claim every _, message in @in_flight { is_harmless(message, @hosts, @coordinator.entries, @now) }

  // Only a review assigns an address.
  claim every pub method except [review] {
    assigns_nothing(old @coordinator.entries, @coordinator.entries)
  }

spec fn is_backed(orders: Orders, host: HostId, entries: [Entry], now: Time) -> Bool {
  orders.issued <= now and every holding in orders.holdings {
    holding.until <= now or covers(entries, host, orders.issued, holding)
  }
}

// A heartbeat's promise is being kept, and orders are either backed by leases or will be refused.
spec fn is_harmless(message: Message, hosts: [Host], entries: [Entry], now: Time) -> Bool {
  if message.host >= hosts.size { return false }
  obeyed = hosts[message.host].orders.issued
  match message.payload {
    :heartbeat(heartbeat) => heartbeat.obeyed <= obeyed
    :orders(orders) => orders.issued <= obeyed or is_backed(orders, message.host, entries, now)
  }
}

// Takes the subnets that each host can reach, and the subnet of each address.
pub fn Cluster.new(timing: Timing, reach: [List<SubnetId>], subnets: [SubnetId]) -> Cluster {
  Cluster {
    now: 0s,
    coordinator: Coordinator(timing, reach, subnets),
    hosts: List.filled(reach.size, Host.new()),
    is_cut: List.filled(reach.size, false),
    in_flight: Map(),
    next_id: 0,
  }
}

// The host on which the address is active.
pub fn Cluster.holder(self, address: AddressId) -> HostId? {
  @hosts.find_where(host => host.is_active(address, @now))
}

// Of several, the report names only the first.
pub fn Cluster.impairment(self, host: HostId, subnet: SubnetId) -> Impairment? {
  if not @hosts[host].is_up { return :down }
  if @is_cut[host] { return :cut_off }
  if @hosts[host].is_draining { return :draining }
  if @hosts[host].is_unplugged(subnet) { :unplugged } else { none }
}

pub fn Cluster.advance(edit self, to: Time) {
  require to >= @now

  @now = to
}

pub fn Cluster.send_heartbeat(edit self, host: HostId) -> MessageId? {
  heartbeat = try @hosts[host].heartbeat(@now)
  @send(Message { host, payload: :heartbeat(heartbeat) })
}

pub fn Cluster.send_orders(edit self, host: HostId) -> MessageId? {
  require host < @hosts.size

  orders = try @coordinator.issue_orders(host, @now)
  @send(Message { host, payload: :orders(orders) })
}

fn Cluster.send(edit self, take message: Message) -> MessageId {
  proved require is_harmless(message, @hosts, @coordinator.entries, @now)

  id = @next_id
  @next_id += 1
  @in_flight[id] = message
  id
}

pub fn Cluster.deliver(edit self, id: MessageId) -> Reaction {
  message = @in_flight.swap_remove(id) else panic("only a message in flight can arrive")
  match message.payload {
    :heartbeat(heartbeat) => :heard(@coordinator.hear(message.host, heartbeat))
    :orders(orders) => :obeyed(@hosts[message.host].obey(orders, @now))
  }
}

pub fn Cluster.lose(edit self, id: MessageId) { _ = @in_flight.swap_remove(id) }

pub fn Cluster.review(edit self) -> List<Decision> {
  claim (old @coordinator).is_fair_review(@coordinator.entries, @now)

  @coordinator.review(@now)
}

pub fn Cluster.crash_coordinator(edit self) { @coordinator.crash() }

pub fn Cluster.restart_coordinator(edit self) { @coordinator.restart(@now) }

pub fn Cluster.set_hold(edit self, hold: Duration) { @coordinator.set_hold(hold) }

pub fn Cluster.expire(edit self, host: HostId) -> List<AddressId> { @hosts[host].expire(@now) }

pub fn Cluster.crash(edit self, host: HostId) { @hosts[host].crash() }

pub fn Cluster.restart(edit self, host: HostId) { @hosts[host].restart(@now) }

pub fn Cluster.set_cut(edit self, host: HostId, is_cut: Bool) { @is_cut[host] = is_cut }

pub fn Cluster.set_draining(edit self, host: HostId, is_draining: Bool) {
  @hosts[host].set_draining(is_draining)
}

pub fn Cluster.set_unplugged(edit self, host: HostId, subnet: SubnetId, is_unplugged: Bool) {
  @hosts[host].set_unplugged(subnet, is_unplugged, @now)
}

pub fn Cluster.notice(edit self, host: HostId, subnet: SubnetId, detection: Duration) -> Bool {
  @hosts[host].notice(subnet, detection, @now)
}
