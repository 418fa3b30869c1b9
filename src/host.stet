// The rules that a host follows.
import ./protocol { AddressId, Heartbeat, Orders, SubnetId, Time }

// A host's link to one subnet, as it really is.
type Cable { is_unplugged: Bool, since: Time }

pub type Host {
  // The newest orders that it has obeyed, less any addresses that it has since lost.
  pub readonly orders: Orders,
  pub readonly is_up: Bool,
  // An operator has asked it to hand its addresses over. This setting outlasts a restart.
  pub readonly is_draining: Bool,
  cables: Map<SubnetId, Cable> = Map(),  // Only those that have ever been unplugged.
  // The subnets that it takes itself to be unplugged from, in order. This lags behind the cables.
  pub readonly known_unplugged: List<SubnetId> = [],
}

// What a host did on receiving orders.
pub data Change { claimed: List<AddressId> = [], released: List<AddressId> = [] }

pub fn Host.new() -> Host {
  Host { orders: no_orders(0s), is_up: true, is_draining: false }
}

fn no_orders(issued: Time) -> Orders { Orders { issued, holdings: [], alarm: issued } }

// Whether it answers requests for the address. It needs no message to stop, so a host that's cut
// off from the coordinator still stops in time.
pub fn Host.is_active(self, address: AddressId, now: Time) -> Bool { @orders.allows(address, now) }

pub fn Host.active_addresses(self, now: Time) -> List<AddressId> {
  @orders.holdings.filter_map(holding => if holding.is_live(now) { holding.address } else { none })
}

pub fn Host.heartbeat(self, now: Time) -> Heartbeat? {
  if not @is_up { return none }
  Heartbeat {
    sent: now,
    obeyed: @orders.issued,
    is_draining: @is_draining,
    unplugged: @known_unplugged,
  }
}

// Orders that were overtaken on the way could bring back an address that has been released.
pub fn Host.would_obey(self, orders: Orders) -> Bool { @is_up and orders.issued > @orders.issued }

pub fn Host.obey(edit self, orders: Orders, now: Time) -> Change {
  if not @would_obey(orders) { return Change {} }

  before = @active_addresses(now)
  @orders = Orders { ..orders, holdings: orders.holdings.filter(holding => holding.is_live(now)) }
  after = @active_addresses(now)
  if after == before { return Change {} }  // Most orders only renew.
  Change { claimed: without(after, before), released: without(before, after) }
}

fn without(addresses: [AddressId], excluded: [AddressId]) -> List<AddressId> {
  excluded_set = Set.of(excluded)
  addresses.filter(address => not excluded_set.has(address))
}

// Returns the addresses whose holding time has run out, once.
pub fn Host.expire(edit self, now: Time) -> List<AddressId> {
  expired = @orders.holdings.filter_map(holding => if holding.is_live(now) {
    none
  } else {
    holding.address
  })

  if not expired.is_empty() { @orders.holdings.retain(holding => holding.is_live(now)) }
  expired
}

pub fn Host.crash(edit self) {
  @is_up = false
  @orders.holdings = []
}

// It has forgotten which orders it obeyed, so it refuses all that were issued before it started.
// It looks at its cables as it starts.
pub fn Host.restart(edit self, now: Time) {
  @is_up = true
  @orders = no_orders(now)
  @known_unplugged = @cables.keys().filter(subnet => @is_unplugged(subnet)).sorted()
}

pub fn Host.set_draining(edit self, is_draining: Bool) { @is_draining = is_draining }

// When it was unplugged from the subnet, if it still is.
pub fn Host.unplugged_since(self, subnet: SubnetId) -> Time? {
  if @cables.get(subnet) is some(cable) and cable.is_unplugged { cable.since } else { none }
}

pub fn Host.is_unplugged(self, subnet: SubnetId) -> Bool { @unplugged_since(subnet) is not none }

// It goes on holding its addresses, though the subnet's clients can't reach it.
pub fn Host.set_unplugged(edit self, subnet: SubnetId, is_unplugged: Bool, now: Time) {
  // So the rule that no address is active on two hosts counts an unplugged holder too.
  claim every address: AddressId {
    @is_active(address, now) == (old self).is_active(address, now)
  }

  if is_unplugged != @is_unplugged(subnet) { @cables[subnet] = Cable { is_unplugged, since: now } }
}

// Returns whether it has only now noticed that the cable is out, or that it's back.
pub fn Host.notice(edit self, subnet: SubnetId, detection: Duration, now: Time) -> Bool {
  cable = @cables.get(subnet) else return false
  is_news = cable.is_unplugged != @known_unplugged.has(subnet)
  if not (@is_up and is_news and now - cable.since >= detection) { return false }

  if cable.is_unplugged {
    @known_unplugged.insert(@known_unplugged.partition_point(each => each < subnet), subnet)
  } else {
    @known_unplugged.retain(each => each != subnet)
  }

  true
}
