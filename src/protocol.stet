// The messages that the nodes exchange. The network may lose, delay and reorder any of them.

// Each of these is a position in the scenario's list of that kind of thing.
pub type HostId = Size
pub type SubnetId = Size
pub type AddressId = Size
pub type ClientId = Size

// The time since the simulation began. All nodes read the same clock.
pub type Time = Duration

// From the coordinator to a host: "hold these addresses and no others, each until its end". The one
// message serves to give an address, to renew it, and by leaving it out, to ask for it back.
pub data Orders {
  issued: Time,
  until: Time,  // The end that the host's holding time gives. For an address's own, call `end_of`.
  addresses: List<AddressId>,
  later_ends: Map<AddressId, Time> = Map(),  // Of those that were already promised for longer.
}

pub fn Orders.end_of(self, address: AddressId) -> Time { @later_ends.get(address) else @until }

// Whether they let a host that obeys them hold the address at this time.
pub fn Orders.allows(self, address: AddressId, now: Time) -> Bool {
  @addresses.has(address) and now < @end_of(address)
}

// All the addresses that they allow at this time.
pub fn Orders.allowed(self, now: Time) -> List<AddressId> {
  @addresses.filter(address => now < @end_of(address))
}

// From a host to the coordinator: "I'm alive, and will never again act on orders that were issued
// before `obeyed`". That promise is how a host confirms that it has released an address.
pub data Heartbeat {
  sent: Time,
  obeyed: Time,
  is_draining: Bool,
  unplugged: List<SubnetId> = [],  // As far as the host knows.
}

// From a host to the clients of an address, like a gratuitous ARP: "I hold it now".
pub data Announcement { host: HostId, sent: Time }
