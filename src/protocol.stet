// The messages that the nodes exchange. The network may lose, delay and reorder any of them.

// Each of these is a position in the scenario's list of that kind of thing.
pub type HostId = Size
pub type SubnetId = Size
pub type AddressId = Size
pub type ClientId = Size

// The time since the simulation began. All nodes read the same clock.
pub type Time = Duration

// From the coordinator to a host: "hold these addresses and no others, until this time". The one
// message serves to give an address, to renew it, and by leaving it out, to ask for it back.
pub data Orders { issued: Time, until: Time, addresses: List<AddressId> }

// From a host to the coordinator: "I'm alive, and will never again act on orders that were issued
// before `obeyed`". That promise is how a host confirms that it has released an address.
pub data Heartbeat {
  sent: Time,
  obeyed: Time,
  is_draining: Bool,
  unplugged: List<SubnetId> = [],  // As far as the host knows.
}

// From a host to the clients of an address, like a gratuitous ARP: "I hold it now".
pub data Announcement { host: HostId, sent: Time }
