import ./protocol { Holding, orders_to_hold }

// A host that was given addresses 0 and 1 at 1s, to hold until 6s.
fn holder() -> Host {
  var host = Host.new()
  change = host.obey(orders_to_hold([0, 1], issued: 1s, until: 6s), 1s)
  expect change == Change { claimed: [0, 1] }
  host
}

test "a host holds exactly what its newest orders list" {
  var host = holder()
  change = host.obey(orders_to_hold([1, 2], issued: 2s, until: 7s), 2s)
  expect change == Change { claimed: [2], released: [0] }
  expect host.active_addresses(2s) == [1, 2]
  expect host.heartbeat(3s) == Heartbeat { sent: 3s, obeyed: 2s, is_draining: false }
}

test "an address stops at the very moment that its holding time ends" {
  var host = holder()
  expect host.is_active(0, 5999ms) and host.expire(5999ms) == []
  expect not host.is_active(0, 6s)
  expect host.expire(6s) == [0, 1]
  expect host.expire(6s) == []
}

test "late orders don't bring back a released address" {
  var host = holder()
  _ = host.obey(orders_to_hold([], issued: 3s, until: 8s), 3s)
  expect host.obey(orders_to_hold([0, 1], issued: 2s, until: 7s), 4s) == Change {}
  expect host.active_addresses(4s) == []
}

test "orders that arrive after their holding time give nothing" {
  var host = Host.new()
  expect host.obey(orders_to_hold([0], issued: 1s, until: 6s), 6s) == Change {}
  expect host.expire(7s) == []
}

test "each address stops at its own end, and orders come too late for each by that end" {
  holdings = [Holding { address: 0, until: 9s }, Holding { address: 1, until: 6s }]
  orders = Orders { issued: 1s, holdings, alarm: 6s }
  var prompt = Host.new(), late = Host.new()
  expect prompt.obey(orders, 5999ms) == Change { claimed: [0, 1] }
  expect prompt.expire(6s) == [1] and prompt.active_addresses(8999ms) == [0]
  expect not prompt.is_active(0, 9s) and prompt.expire(9s) == [0]

  expect late.obey(orders, 6s) == Change { claimed: [0] }
  expect late.expire(6s) == [] and late.expire(9s) == [0]
}

test "a crashed host holds, says and obeys nothing" {
  var host = holder()
  host.crash()
  expect host.obey(orders_to_hold([0], issued: 2s, until: 7s), 2s) == Change {}
  expect not host.is_active(0, 2s) and host.heartbeat(2s) is none
}

test "a restarted host refuses orders from before its restart, and goes on draining" {
  var host = holder()
  host.set_draining(true)
  host.restart(3s)
  expect host.obey(orders_to_hold([0], issued: 2s, until: 7s), 4s) == Change {}
  expect host.heartbeat(4s) == Heartbeat { sent: 4s, obeyed: 3s, is_draining: true }
}

test "an unplugged host holds and claims as ordered, and a restart doesn't plug it in" {
  var host = holder()
  host.set_unplugged(0, true, 2s)
  change = host.obey(orders_to_hold([0, 1, 2], issued: 3s, until: 8s), 3s)
  expect change == Change { claimed: [2] } and host.active_addresses(3s) == [0, 1, 2]

  host.set_unplugged(0, true, 4s)
  host.restart(5s)
  expect host.unplugged_since(0) == 2s and not host.is_unplugged(1)
  host.set_unplugged(0, false, 6s)
  expect not host.is_unplugged(0)
}

test "a heartbeat has only the cables that the host has noticed, or found out when it started" {
  var host = holder()
  for subnet in [2, 0, 1] { host.set_unplugged(subnet, true, 2s) }
  expect host.notice(2, 2s, 4s) and host.notice(0, 2s, 4s)
  expect host.heartbeat(4s)?.unplugged == [0, 2]

  host.set_unplugged(0, false, 5s)
  host.restart(5s)
  expect host.heartbeat(5s)?.unplugged == [1, 2]
}
