// The messages that the nodes exchange. The network may lose, delay and reorder any of them.

// Each of these is a position in the scenario's list of that kind of thing.
pub type HostId = Size
pub type SubnetId = Size
pub type AddressId = Size
pub type ClientId = Size

// The time since the simulation began. All nodes read the same clock.
pub type Time = Duration

// An address that a host may hold, and that address's end.
pub data Holding { address: AddressId, until: Time }

// It's over from the very moment of its end.
pub fn Holding.is_live(self, now: Time) -> Bool { now < @until }

// From the coordinator to a host: "hold these addresses and no others, each until its end". The one
// message serves to give an address, to renew it, and by leaving it out, to ask for it back.
pub data Orders {
  issued: Time,
  holdings: List<Holding>,  // Sorted by address, so that `allows` can search them quickly.
  // When the host's own holding time runs out. This allows and ends nothing: see `alarms`.
  alarm: Time,
}

// Whether they let a host that obeys them hold the address at this time.
pub fn Orders.allows(self, address: AddressId, now: Time) -> Bool {
  at = @holdings.partition_point(holding => holding.address < address)
  @holdings.get(at) is some(holding) and holding.address == address and holding.is_live(now)
}

// The times at which a host that obeys them looks for addresses to drop. Hosts that drop addresses
// in the same millisecond do so in the order that they first set an alarm for it. So `alarm`
// decides the order of the timeline's "drops" lines, even in orders that have no address that ends
// then.
pub fn Orders.alarms(self) -> Set<Time> {
  var times = Set.of([@alarm])
  for holding in @holdings {
    if holding.until != @alarm { _ = times.add(holding.until) }
  }

  times
}

// From a host to the coordinator: "I'm alive, and will never again act on orders that were issued
// before `obeyed`". That promise is how a host confirms that it has released an address.
pub data Heartbeat {
  sent: Time,
  obeyed: Time,
  is_draining: Bool,
  unplugged: List<SubnetId> = [],  // As far as the host knows.
}

// From a host to the clients of an address, like a gratuitous ARP: "I hold it now".
pub data Announcement { host: HostId, sent: Time }
