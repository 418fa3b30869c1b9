import ./protocol { orders_to_hold }

const timing = Timing { timeout: 3s, hold: 5s }

// Hears an ordinary heartbeat from each of the hosts, and then acts as `act` does.
fn Coordinator.hear_all(edit self, hosts: [HostId], now: Time) -> ignorable List<Decision> {
  for host in hosts {
    _ = @hear(host, Heartbeat { sent: now, obeyed: 0s, is_draining: false })
  }

  @act(now)
}

// Reviews, and issues the orders that are owed.
fn Coordinator.act(edit self, now: Time) -> ignorable List<Decision> {
  decisions = @review(now)
  for host in 0..@members.size { _ = @issue_orders(host, now) }
  decisions
}

fn Coordinator.holders(self) -> List<HostId?> { @entries.map(entry => entry.lease?.host) }

fn ends(orders: Orders) -> List<(AddressId, Time)> {
  orders.holdings.map(holding => (holding.address, holding.until))
}

// Two hosts on one subnet, which were each given one address at 1s, until 6s.
fn pair() -> Coordinator {
  var coordinator = Coordinator(timing, [[0], [0]], [0, 0])
  coordinator.hear_all([0, 1], 1s)
  expect coordinator.holders() == [0, 1]
  coordinator
}

test "each subnet is spread by itself, among the hosts that reach it" {
  var coordinator = Coordinator(timing, [[0, 1], [0], [1]], [1, 1, 1, 0, 0, 0, 2])
  coordinator.hear_all([0, 1, 2], 1s)
  expect coordinator.holders() == [0, 2, 0, 0, 1, 0, none]
}

test "nothing is placed until every host is heard, or the timeout has passed" {
  var coordinator = Coordinator(timing, [[0], [0]], [0, 0])
  coordinator.hear_all([1], 1s)
  expect coordinator.holders() == [none, none]
  expect coordinator.next_deadline(1s) == 3s
  coordinator.act(3s)
  expect coordinator.holders() == [1, 1]
}

test "a silent host keeps its address until its holding time ends" {
  var coordinator = pair()
  expect coordinator.hear_all([1], 4s) == [:found_silent(0)]
  expect coordinator.next_deadline(4s) == 6s
  expect coordinator.act(5999ms) == []
  expect coordinator.act(6s) == [:saw_expiry(0, 0), :placed(1, 0, [Load { host: 1, count: 1 }])]
}

test "a heartbeat is answered once, and renews from when it was sent" {
  var coordinator = pair()
  _ = coordinator.hear(1, Heartbeat { sent: 2s, obeyed: 1s, is_draining: false })
  expect coordinator.issue_orders(1, 2500ms) == orders_to_hold([1], issued: 2500ms, until: 7s)
  expect coordinator.issue_orders(1, 2600ms) is none
}

test "a host that has restarted needn't be waited for" {
  var coordinator = pair()
  restarted = Heartbeat { sent: 2s, obeyed: 2s, is_draining: false }
  expect coordinator.hear(0, restarted) == [:saw_release(0, 0)]
  expect coordinator.holders() == [none, 1]
}

test "an overtaken heartbeat is ignored" {
  var coordinator = pair()
  _ = coordinator.hear(0, Heartbeat { sent: 500ms, obeyed: 0s, is_draining: true })
  expect coordinator.is_eligible(0, 0, 3900ms)
}

test "a host whose holding time is over isn't eligible, however long the timeout" {
  var coordinator = Coordinator(Timing { timeout: 9s, hold: 2s }, [[0]], [0])
  coordinator.hear_all([0], 1s)
  expect coordinator.act(3s) == [:found_silent(0), :saw_expiry(0, 0)]
}

test "a crashed coordinator decides nothing, and still knows its leases when it restarts" {
  var coordinator = pair()
  coordinator.crash()
  expect coordinator.hear_all([0, 1], 2s) == [] and coordinator.next_deadline(2s) is none
  coordinator.restart(2s)
  coordinator.hear_all([1], 5s)
  expect coordinator.holders() == [0, 1]
  coordinator.act(6s)
  expect coordinator.holders() == [1, 1]
}

test "a late heartbeat doesn't make a restarted coordinator cut a holding time short" {
  var coordinator = pair()
  coordinator.hear_all([0], 3s)
  coordinator.restart(3500ms)
  _ = coordinator.hear(0, Heartbeat { sent: 2s, obeyed: 1s, is_draining: false })
  expect coordinator.issue_orders(0, 4s).map(ends) == [(0, 8s)]
}

test "nor does it give the time that one address was promised to another" {
  var coordinator = pair()
  coordinator.hear_all([0], 3s)
  coordinator.restart(3500ms)
  _ = coordinator.hear(0, Heartbeat { sent: 2s, obeyed: 1s, is_draining: false })
  _ = coordinator.hear(1, Heartbeat { sent: 3s, obeyed: 3s, is_draining: true })
  _ = coordinator.review(4s)
  expect coordinator.issue_orders(0, 4s).map(ends) == [(0, 8s), (1, 7s)]
}

test "an address that a host is given afresh keeps nothing of its earlier promise" {
  var coordinator = pair()
  coordinator.set_hold(2s)
  expect coordinator.hear(0, Heartbeat { sent: 2s, obeyed: 2s, is_draining: false })
    == [:saw_release(0, 0)]
  _ = coordinator.review(2s)
  expect coordinator.issue_orders(0, 2s).map(ends) == [(0, 4s)]
}

// Host 0 was given all four addresses at 3s, until 8s, and host 1 has just turned up, at 4s.
fn lopsided() -> Coordinator {
  var coordinator = Coordinator(timing, [[0], [0]], [0, 0, 0, 0])
  coordinator.hear_all([0], 3s)
  uneven = Recall.uneven(Load { host: 0, count: 4 }, Load { host: 1, count: 0 })
  expect coordinator.hear_all([1], 4s) == [:found_healthy(1), :recalled(0, 3, uneven)]
  coordinator
}

test "addresses move to a newcomer one by one, each once its release is confirmed" {
  var coordinator = lopsided()
  _ = coordinator.hear(0, Heartbeat { sent: 4100ms, obeyed: 3s, is_draining: false })
  expect coordinator.act(4100ms) == []

  _ = coordinator.hear(0, Heartbeat { sent: 4200ms, obeyed: 4s, is_draining: false })
  coordinator.act(4200ms)
  expect coordinator.holders() == [0, 0, 0, 1]

  _ = coordinator.hear(0, Heartbeat { sent: 4300ms, obeyed: 4200ms, is_draining: false })
  coordinator.act(4300ms)
  expect coordinator.holders() == [0, 0, 1, 1]
  expect coordinator.hear_all([0, 1], 5s) == []
}

test "a recalled lease isn't renewed, so it moves even if the release is never confirmed" {
  var coordinator = lopsided()
  coordinator.hear_all([0, 1], 7s)
  expect coordinator.holders() == [0, 0, 0, 0]
  coordinator.act(8s)
  expect coordinator.holders() == [0, 0, 0, 1]
}

test "a difference of one moves nothing" {
  var coordinator = Coordinator(timing, [[0], [0]], [0])
  coordinator.hear_all([1], 3s)
  expect coordinator.hear_all([0], 4s) == [:found_healthy(0)]
}

test "a draining host gives up its addresses, and gets no more" {
  var coordinator = pair()
  _ = coordinator.hear(0, Heartbeat { sent: 2s, obeyed: 1s, is_draining: true })
  expect coordinator.review(2s) == [:recalled(0, 0, :draining)]
  expect coordinator.issue_orders(0, 2s) == orders_to_hold([], issued: 2s, until: 7s)

  _ = coordinator.hear(0, Heartbeat { sent: 3s, obeyed: 2s, is_draining: true })
  coordinator.act(3s)
  expect coordinator.holders() == [1, 1]
}

// Host 0 reaches two subnets, and was given the one address of each at 1s. Host 1 reaches the
// first.
fn two_subnets() -> Coordinator {
  var coordinator = Coordinator(timing, [[0, 1], [0]], [0, 1])
  coordinator.hear_all([0, 1], 1s)
  expect coordinator.holders() == [0, 0]
  coordinator
}

test "an unplugged host gives up that subnet's addresses alone, even if nobody can take them" {
  var coordinator = two_subnets()
  _ = coordinator.hear(0, Heartbeat { sent: 2s, obeyed: 1s, is_draining: false, unplugged: [1] })
  expect coordinator.review(2s) == [:recalled(0, 1, :unplugged)]
  expect coordinator.issue_orders(0, 2s) == orders_to_hold([0], issued: 2s, until: 7s)
  expect coordinator.is_eligible(0, 0, 2s)

  _ = coordinator.hear(0, Heartbeat { sent: 3s, obeyed: 2s, is_draining: false, unplugged: [1] })
  coordinator.act(3s)
  expect coordinator.holders() == [0, none]

  // An overtaken heartbeat doesn't say that the cable is back, but a newer one does.
  _ = coordinator.hear(0, Heartbeat { sent: 1500ms, obeyed: 1s, is_draining: false })
  coordinator.act(3200ms)
  expect coordinator.holders() == [0, none]
  coordinator.hear_all([0], 3500ms)
  expect coordinator.holders() == [0, 0]
}

test "a host that's both draining and unplugged is asked for its addresses as draining" {
  var coordinator = two_subnets()
  _ = coordinator.hear(0, Heartbeat { sent: 2s, obeyed: 1s, is_draining: true, unplugged: [1] })
  expect coordinator.review(2s) == [:recalled(0, 0, :draining), :recalled(0, 1, :draining)]
}

test "a shorter holding time makes a silent host unhealthy at once, but its lease stands" {
  var coordinator = pair()
  coordinator.hear_all([1], 2s)
  coordinator.set_hold(1s)
  expect coordinator.act(2500ms) == [:found_silent(0)]
  expect coordinator.next_deadline(2500ms) == 3s
  coordinator.hear_all([1], 5999ms)
  expect coordinator.holders() == [0, 1]
  coordinator.act(6s)
  expect coordinator.holders() == [1, 1]
}

test "renewals give a shorter holding time once that takes back nothing" {
  var coordinator = pair()
  coordinator.set_hold(2s)
  _ = coordinator.hear(0, Heartbeat { sent: 3s, obeyed: 1s, is_draining: false })
  expect coordinator.issue_orders(0, 3s).map(ends) == [(0, 6s)]
  _ = coordinator.hear(0, Heartbeat { sent: 5s, obeyed: 3s, is_draining: false })
  expect coordinator.issue_orders(0, 5s).map(ends) == [(0, 7s)]
}

test "orders give a longer holding time only after a new heartbeat" {
  var coordinator = pair()
  coordinator.set_hold(20s)

  // Host 0 gains the address that host 1 gives up, having sent only a heartbeat that was overtaken.
  _ = coordinator.hear(0, Heartbeat { sent: 500ms, obeyed: 0s, is_draining: false })
  _ = coordinator.hear(1, Heartbeat { sent: 2s, obeyed: 2s, is_draining: true })
  _ = coordinator.review(2s)
  expect coordinator.issue_orders(0, 2s) == orders_to_hold([0, 1], issued: 2s, until: 6s)

  _ = coordinator.hear(0, Heartbeat { sent: 3s, obeyed: 2s, is_draining: false })
  expect coordinator.issue_orders(0, 3s).map(ends) == [(0, 23s), (1, 23s)]
}

test "a longer holding time doesn't make a silent host healthy again, and the timeout still applies" {
  var coordinator = pair()
  coordinator.set_hold(1s)
  expect coordinator.act(2s) == [:found_silent(0), :found_silent(1)]
  coordinator.set_hold(20s)
  expect coordinator.hear_all([1], 2500ms) == [:found_healthy(1)]
  expect coordinator.next_deadline(3s) == 5500ms
}

test "the wait for the hosts can be shortened, but only a restart lengthens it" {
  var coordinator = Coordinator(timing, [[0]], [0])
  coordinator.set_hold(2s)
  coordinator.set_hold(9s)
  expect coordinator.next_deadline(1s) == 2s and not coordinator.is_waiting(2s)

  coordinator.restart(10s)
  expect coordinator.next_deadline(10s) == 13s

  coordinator.crash()
  coordinator.set_hold(1s)
  coordinator.restart(20s)
  expect coordinator.next_deadline(20s) == 21s
}
