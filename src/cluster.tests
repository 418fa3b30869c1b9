import random

// Hosts 0 and 1 reach subnet 0, which has three addresses. Hosts 1 and 2 reach subnet 1, with two.
fn small_cluster() -> Cluster {
  Cluster(Timing { timeout: 3s, hold: 5s }, [[0], [0, 1], [1]], [0, 0, 0, 1, 1])
}

// A second in which nothing is lost: every host reports, and gets its orders.
fn Cluster.calm_second(edit self) {
  @advance(@now + 1s)
  for host in 0..3 {
    if @send_heartbeat(host) is some(id) { _ = @deliver(id) }
  }

  _ = @review()
  for host in 0..3 {
    if @send_orders(host) is some(id) { _ = @deliver(id) }
  }
}

fn Cluster.holders(self) -> List<HostId?> { List.filled_by(5, address => @holder(address)) }

test "a crashed host's addresses move when its holding time ends" {
  var cluster = small_cluster()
  cluster.calm_second()
  expect cluster.holders() == [0, 1, 0, 1, 2]

  cluster.crash(1)
  for _ in 0..4 { cluster.calm_second() }
  expect cluster.holders() == [0, none, 0, none, 2]
  cluster.calm_second()
  expect cluster.holders() == [0, 0, 0, 2, 2]
}

// The host notices at once, if it's running.
fn Cluster.move_cable(edit self, host: HostId, subnet: SubnetId, is_unplugged: Bool) {
  @set_unplugged(host, subnet, is_unplugged)
  _ = @notice(host, subnet, 0s)
}

// Does one thing that a hostile world might. Faults are rare enough that addresses still move.
fn Cluster.misbehave(edit self, edit rng: random.Rng, spares_coordinator: Bool) {
  host = rng.below(3)
  message = rng.choice(@in_flight.keys())
  match rng.below(103) {
    0..=9 => @advance(@now + 500ms * rng.below(3))
    10..=24 => _ = @send_heartbeat(host)
    25..=44 => _ = @send_orders(host)
    45..=59 => _ = @review()
    60..=87 => if message is some(id) { _ = @deliver(id) }
    88..=90 => if message is some(id) { @lose(id) }
    91 => @crash(host)
    92..=93 => @restart(host)
    94..=95 => @set_draining(host, rng.chance(0.4))
    96 => if not spares_coordinator and rng.chance(0.3) { @crash_coordinator() }
    97 => if not spares_coordinator { @restart_coordinator() }
    98 => @move_cable(host, rng.below(2), rng.chance(0.4))
    99..=100 => @set_hold(500ms * rng.between(1, 10))
    else => _ = @expire(host)
  }
}

test "in any order of events no address is active twice, and calm brings an even spread" (
  seed: u32,
) {
  // A restart wipes what the coordinator has heard, which could hide that it had got stuck.
  spares_coordinator = each(true, false)
  var cluster = small_cluster(), rng = random.new(seed)
  for _ in 0..1000 {
    cluster.misbehave(edit rng, spares_coordinator)
    for address in 0..5 {
      expect cluster.hosts.count(host => host.is_active(address, cluster.now)) <= 1
    }
  }

  if not spares_coordinator { cluster.restart_coordinator() }
  for host in 0..3 {
    if not cluster.hosts[host].is_up { cluster.restart(host) }
    cluster.set_draining(host, false)
    for subnet in 0..2 { cluster.move_cable(host, subnet, false) }
  }

  // The messages that were still on their way may turn up during the calm.
  stragglers = cluster.in_flight.keys()
  cluster.calm_second()
  if each(false, true) {
    for id in stragglers { _ = cluster.deliver(id) }
  }

  for _ in 0..9 { cluster.calm_second() }
  holders = cluster.holders().map(holder => holder else panic("an address has no holder"))
  expect holders[..3].sorted() == [0, 0, 1] or holders[..3].sorted() == [0, 1, 1]
  expect holders[3..].sorted() == [1, 2]
}
