// The rules that the coordinator follows. It hears heartbeats (`hear`), decides who is to have each
// address (`review`), and tells the hosts (`issue_orders`). README.md's "assignment" is a lease
// here, and an address that's "asked back" is recalled.
//
// The `claim` lines say what's proved, in terms that specs/coordinator.stet defines. They never
// run, and nor do the `spec`, `prove` and `invariant` lines, which only guide the proofs.
part specs/coordinator, proofs/coordinator

import ./protocol { AddressId, Heartbeat, Holding, HostId, Orders, SubnetId, Time }

// Both count from when a host sent the last heartbeat that arrived.
pub data Timing {
  timeout: Duration,  // After this it's given no more addresses.
  hold: Duration,     // After this it loses those that it has.
}

// The coordinator can't see whether a host really holds an address, only whether it might.
pub data Lease {
  host: HostId,
  granted: Time,              // When the last orders that listed the address were issued.
  until: Time,                // No orders let the host hold it beyond this.
  is_recalled: Bool = false,  // Orders now leave the address out, so that the host releases it.
}

// What the coordinator knows of an address.
pub data Entry { subnet: SubnetId, lease: Lease? = none }

// What the coordinator knows of a host.
pub data Member {
  subnets: List<SubnetId>,
  heartbeat: Heartbeat? = none,
  hold: Duration = 0s,        // The shortest holding time since that heartbeat was heard.
  was_healthy: Bool = false,  // As of the last review.
  is_owed_orders: Bool = false,
}

pub type Coordinator {
  pub readonly timing: Timing,         // As it was last set. It outlasts a crash.
  pub readonly entries: List<Entry>,   // By address. They outlast a crash, as if on disk.
  pub readonly members: List<Member>,  // By host.
  pub readonly is_up: Bool = true,
  pub readonly started: Time = 0s,
  pub readonly wait: Duration,  // How long after that it gives up on hearing from every host.
}
  // Only a review assigns an address.
  claim every pub method except [review] { assigns_nothing(old @entries, @entries) }

  // Only a review asks for one back.
  claim every pub method except [review] { recalls_nothing(old @entries, @entries) }

  // A lease changes only on a heartbeat, in a review, or when orders are issued. So neither a crash
  // nor a new holding time touches one.
  claim every pub method except [hear, review, issue_orders] { @entries == old @entries }

  // No address is promised for longer than the holding time allows, unless that same address
  // already was.
  claim every pub method { @promises_no_more(old @entries) }

  // The holding time changes only when it's set, so it outlasts a restart.
  claim every pub method except [set_hold] { @timing == old @timing }

  // The holding time that counts for a host is never longer than the one that's set.
  claim every member in @members { member.heartbeat is none or member.hold <= @timing.hold }

  // What it knows of the hosts changes only when it hears one, forgets them all, or is set to a new
  // holding time.
  claim every pub method except [hear, crash, restart, set_hold] { @knows_the_same(old self) }

  // The timeout, and the subnets that each host can reach, never change.
  claim every pub method {
    @timing.timeout == old @timing.timeout
      and @members.size == (old @members).size
      and every host, member in @members { member.subnets == (old @members)[host].subnets }
  }

  // An unhealthy host becomes healthy only through a heartbeat, however much time passes.
  claim every pub method except [hear] {
    every host, member in @members {
      every now: Time {
        every later: Time {
          if later >= now and member.is_healthy(@timing, later) {
            (old @members)[host].is_healthy(old @timing, now)
          }
        }
      }
    }
  }

  // Only a restart lengthens the wait for the hosts, or reopens it.
  claim every pub method except [crash, restart] {
    every now: Time {
      if (old self).is_past_wait(now) { @is_past_wait(now) }
    }
  }

  // The start and length of that wait change only with a restart or a new holding time.
  claim every pub method except [restart, set_hold] {
    @started == old @started and @wait == old @wait
  }

// How many of a subnet's addresses are leased to a host.
pub data Load { host: HostId, count: Int }

pub type Decision =
  | found_healthy(HostId)
  | found_silent(HostId)
  | saw_release(HostId, AddressId)
  | saw_expiry(HostId, AddressId)
  | placed(HostId, AddressId, among: List<Load>)
  | recalled(HostId, AddressId, Recall)

pub type Recall = draining | unplugged | uneven(most: Load, fewest: Load)

// Takes the subnets that each host can reach, and the subnet of each address.
pub fn Coordinator.new(
  timing: Timing,
  reach: [List<SubnetId>],
  subnets: [SubnetId],
) -> Coordinator {
  // It starts with no address assigned, and with its full wait ahead of it.
  claim every entry in result.entries { entry.lease is none }
  claim result.started == 0s and result.wait == min(timing.timeout, timing.hold)

  Coordinator {
    timing,
    entries: subnets.map(subnet => Entry { subnet }),
    members: reach.map(reached => Member { subnets: reached }),
    wait: timing.full_wait(),
  }
}

// ---- Hearing, deciding and ordering ----

// Notes the heartbeat, and frees the addresses whose release it confirms.
pub fn Coordinator.hear(edit self, host: HostId, heartbeat: Heartbeat) -> List<Decision> {
  // A heartbeat ends a lease only if its host has obeyed orders newer than any that list it.
  claim @entries.size == (old @entries).size
  claim every address, entry in old @entries {
    @entries[address] == entry
      or (entry.lease is some(lease) and lease.host == host and lease.granted < heartbeat.obeyed)
  }

  // While it's running, it goes by the newest heartbeat that it has heard from each host. Only such
  // a heartbeat brings the host the holding time that was last set.
  claim @members.size == (old @members).size
  claim every id, was in old @members {
    is_news =
      @is_up and id == host and not (was.heartbeat is some(last) and last.sent > heartbeat.sent)
    @members[id].heartbeat == if is_news { heartbeat } else { was.heartbeat }
      and @members[id].hold == if is_news { @timing.hold } else { was.hold }
  }

  if not @is_up { return [] }
  edit member = @members[host]
  if member.heartbeat is some(last) and heartbeat.sent < last.sent { return [] }
  member.heartbeat = heartbeat
  member.hold = @timing.hold
  member.is_owed_orders = true

  var decisions = List<Decision>()
  for address in 0..@entries.size {
    if @entries[address].lease is some(lease) and lease.is_released_by(host, heartbeat) {
      @entries[address].lease = none
      decisions.push(:saw_release(host, address))
    }
  }

  decisions
}

// Whether the heartbeat shows that its sender has given up the lease for good.
pub fn Lease.is_released_by(self, host: HostId, heartbeat: Heartbeat) -> Bool {
  @host == host and @granted < heartbeat.obeyed
}

// Call this after heartbeats arrive and at each deadline, and then send the orders that are owed.
pub fn Coordinator.review(edit self, now: Time) -> List<Decision> {
  // No address is taken from a host before its holding time is over.
  claim keeps_leases(old @entries, @entries, now)

  // Every free address goes to an eligible host with the fewest, if there's any eligible host.
  claim (old self).is_fair_review(@entries, now)

  // No host that gains an address is left with two more than another eligible host.
  claim (old self).overloads_nobody(old @entries, @entries, now)

  // No address goes to a host that has said that it's unplugged from the address's subnet, even
  // if its lease on that address has only just run out.
  claim @gives_unplugged_hosts_nothing(old @entries, now)

  // It asks a host for an address only if that host is draining, is unplugged from that address's
  // own subnet, or has two more there than an eligible host.
  claim @recalls_for_cause(old @entries, now)

  // It asks for nothing back while it's still waiting for the hosts.
  claim if not (old self).is_past_wait(now) { recalls_nothing(old @entries, @entries) }

  // It never rests while a draining or unplugged host keeps an address, or a subnet is uneven.
  claim if @is_past_wait(now) {
    every entry in @entries {
      @spares_withdrawn_host(entry) and @is_even_or_moving(entry.subnet, now)
    }
  }

  var decisions = List<Decision>()
  if not @is_up { return decisions }

  @review_health(now, edit decisions)
  @end_expired_leases(now, edit decisions)
  if @is_waiting(now) { return decisions }

  spec unplaced = self
  @place_free_addresses(now, edit decisions)
  spec placed = self
  @recall_from_withdrawn_hosts(edit decisions)
  @even_out_subnets(now, edit decisions)

  // A recall moves no lease yet, so what was true of the placements still is.
  prove every subnet: SubnetId {
    every host: Int {
      load_of(placed.entries, host, subnet) == load_of(@entries, host, subnet)
    }
  }

  prove every address in 0..@entries.size {
    (old self).is_placed(unplaced.entries, @entries, address, now)
  } by {
    stays_placed(unplaced, old self, unplaced.entries, placed.entries, @entries, address, now)
  }

  decisions
}

// Returns the orders that the host is owed, if any, and renews the leases that they list.
pub fn Coordinator.issue_orders(edit self, host: HostId, now: Time) -> Orders? {
  // No lease is ended or shortened, and the orders allow nothing that a lease doesn't account for.
  claim keeps_leases(old @entries, @entries, now)
  claim if result is some(orders) {
    orders.issued == now
      and every holding in orders.holdings { covers(@entries, host, orders.issued, holding) }
  }

  // They list the addresses in order, and leave out none of the host's but those that a review has
  // asked back.
  claim if result is some(orders) {
    is_in_order(orders) and lists_all(orders, host, old @entries)
  }

  // They give each address the host's holding time from its newest heartbeat, or what that address
  // was already promised, whichever is later.
  claim if result is some(orders) { has_due_ends(orders, @members[host], old @entries) }

  if not @members[host].is_owed_orders { return none }
  @members[host].is_owed_orders = false
  heartbeat = try @members[host].heartbeat

  renewed_until = heartbeat.sent + @members[host].hold
  var holdings = List<Holding>()
  for address in 0..@entries.size {
    if @entries[address].lease is some(lease) and lease.host == host and not lease.is_recalled {
      // A lease may last longer, if it was renewed before the holding time was shortened, or on a
      // newer heartbeat that a restart has wiped.
      until = max(lease.until, renewed_until)
      @entries[address].lease = Lease { ..lease, granted: now, until }
      holdings.push(Holding { address, until })
    }
  }

  Orders { issued: now, holdings, alarm: renewed_until }
}

// The next time at which a review could decide something even though no heartbeat has arrived.
pub fn Coordinator.next_deadline(self, now: Time) -> Time? {
  if not @is_up { return none }
  var deadlines = @entries.filter_map(entry => entry.lease?.until)
  deadlines.append(@members.filter_map(member => member.healthy_until(@timing)))
  deadlines.push(@started + @wait)
  deadlines.filter(deadline => deadline > now).min()
}

// ---- Faults ----

// A shorter time counts at once, and a longer one from each host's next heartbeat or the next
// start. The leases stand, since a host that's out of touch goes on answering until its orders run
// out. Call `review` afterwards.
pub fn Coordinator.set_hold(edit self, hold: Duration) {
  // The wait, and the time that counts for each host, can get shorter but never longer.
  claim @timing.hold == hold
  claim @started == old @started and @wait == min(old @wait, hold)
  claim every id, was in old @members {
    @members[id].heartbeat == was.heartbeat and @members[id].hold == min(was.hold, hold)
  }

  // A host that has been heard from within the new time stays eligible.
  claim @keeps_eligible(old self, hold)

  @timing.hold = hold
  @wait = min(@wait, hold)
  for edit member in @members { member.hold = min(member.hold, hold) }
}

pub fn Coordinator.crash(edit self) {
  // It forgets every heartbeat.
  claim every member in @members { member.heartbeat is none }

  @is_up = false
  @members = @members.map(member => Member { subnets: member.subnets })
}

pub fn Coordinator.restart(edit self, now: Time) {
  // It forgets every heartbeat, and begins its full wait again.
  claim every member in @members { member.heartbeat is none }
  claim @started == now and @wait == min(@timing.timeout, @timing.hold)

  @crash()
  @is_up = true
  @started = now
  @wait = @timing.full_wait()
}

// ---- Health, eligibility and the wait for the hosts ----

// A host isn't healthy once its holding time is over, since a lease would be of no use to it.
fn Member.healthy_until(self, timing: Timing) -> Time? {
  @heartbeat.map(last => last.sent + min(timing.timeout, @hold))
}

pub fn Member.is_healthy(self, timing: Timing, now: Time) -> Bool {
  @healthy_until(timing) is some(until) and now < until
}

// Why the host should have none of the subnet's addresses, going by its newest heartbeat.
fn Member.withdrawal(self, subnet: SubnetId) -> Recall? {
  last = try @heartbeat
  if last.is_draining { return :draining }
  if last.unplugged.has(subnet) { :unplugged } else { none }
}

pub fn Coordinator.is_eligible(self, host: HostId, subnet: SubnetId, now: Time) -> Bool {
  member = @members[host]
  member.is_healthy(@timing, now)
    and member.withdrawal(subnet) is none
    and member.subnets.has(subnet)
}

// How long it waits for the hosts after it starts, unless the holding time is then shortened.
fn Timing.full_wait(self) -> Duration { min(@timeout, @hold) }

// After it starts, it waits to hear from every host, or else the first would get all the addresses.
pub fn Coordinator.is_waiting(self, now: Time) -> Bool {
  now < @started + @wait and @members.any(member => member.heartbeat is none)
}

// Returns the load of each host that's eligible on the subnet, in the hosts' order.
fn Coordinator.loads(self, subnet: SubnetId, now: Time) -> List<Load> {
  claim every load in result {
    @may_take(load.host, subnet, now) and load.count == load_of(@entries, load.host, subnet)
  }

  claim every host in 0..@members.size {
    if @may_take(host, subnet, now) {
      any load in result { load.host == host }
    }
  }

  var counts = List.filled(@members.size, 0)
  for at, entry in @entries {
    invariant every host, count in counts { count == load_of(@entries[..at], host, subnet) }

    if entry.subnet == subnet and entry.lease is some(lease) { counts[lease.host] += 1 }
  }

  var loads = List<Load>()
  for host, count in counts {
    if @is_eligible(host, subnet, now) { loads.push(Load { host, count }) }
  }

  loads
}

// ---- The steps of a review ----

fn Coordinator.review_health(edit self, now: Time, edit decisions: List<Decision>) {
  claim @knows_the_same(old self)

  for host in 0..@members.size {
    is_healthy = @members[host].is_healthy(@timing, now)
    if is_healthy != @members[host].was_healthy {
      @members[host].was_healthy = is_healthy
      decisions.push(if is_healthy { :found_healthy(host) } else { :found_silent(host) })
    }
  }
}

fn Coordinator.end_expired_leases(edit self, now: Time, edit decisions: List<Decision>) {
  claim keeps_leases(old @entries, @entries, now)
  claim @entries == without_expired(old @entries, now)

  for address in 0..@entries.size {
    if @entries[address].lease is some(lease) and lease.until <= now {
      decisions.push(:saw_expiry(lease.host, address))
      @entries[address].lease = none
    }
  }
}

fn Coordinator.place_free_addresses(edit self, now: Time, edit decisions: List<Decision>) {
  claim keeps_leases(old @entries, @entries, now)
  claim @knows_the_same(old self)
  claim every address in 0..@entries.size {
    (old self).is_placed(old @entries, @entries, address, now)
  }

  claim (old self).overloads_nobody(old @entries, @entries, now)
  claim recalls_nothing(old @entries, @entries)

  // The subnets that turn out to have no eligible host, so that each is only searched once.
  var hostless = Set<SubnetId>()
  for address in 0..@entries.size {
    invariant every subnet in hostless {
      every host in 0..@members.size { not (old self).may_take(host, subnet, now) }
    }

    invariant @knows_the_same(old self) and @entries.size == (old @entries).size
    invariant @entries[address..] == (old @entries)[address..]

    // Placing a later address doesn't change the loads at an earlier one's turn.
    invariant every done in 0..address { (old self).is_placed(old @entries, @entries, done, now) }

    spec before = self
    if @entries[address].lease is none and not hostless.has(@entries[address].subnet) {
      @place(address, now, edit decisions)
      if @entries[address].lease is none { _ = hostless.add(@entries[address].subnet) }
    }

    // The loads that `place` compared are the ones at this address's turn.
    prove before.entries == @entries[..address] + (old @entries)[address..]
    prove every host: Int {
      load_at_turn(old @entries, @entries, address, host)
        == load_of(before.entries, host, before.entries[address].subnet)
    }

    prove (old self).is_placed(old @entries, @entries, address, now)
  }
}

// Leases the address, if it's free. Of hosts that tie, the first gets it.
fn Coordinator.place(edit self, address: AddressId, now: Time, edit decisions: List<Decision>) {
  claim keeps_leases(old @entries, @entries, now)
  claim @knows_the_same(old self)
  claim every other, entry in old @entries {
    @entries[other].subnet == entry.subnet
      and if other != address or entry.lease is not none { @entries[other] == entry }
  }

  // A free address goes to an eligible host with the fewest on its subnet, if there's any such
  // host.
  spec before = old self
  spec subnet = before.entries[address].subnet
  claim if before.entries[address].lease is none {
    every other in 0..before.members.size {
      if before.may_take(other, subnet, now) {
        @entries[address].lease is some(lease)
          and load_of(before.entries, lease.host, subnet) <= load_of(before.entries, other, subnet)
      }
    }
  }

  claim if before.entries[address].lease is none and @entries[address].lease is some(lease) {
    before.may_take(lease.host, subnet, now)
  }

  if @entries[address].lease is not none { return }
  loads = @loads(@entries[address].subnet, now)
  Load { host, .. } = loads.min_by(load => load.count) else return

  // The orders that the host is now owed will set the holding time.
  @entries[address].lease = Lease { host, granted: now, until: now }
  @members[host].is_owed_orders = true
  decisions.push(:placed(host, address, loads))
}

fn Coordinator.recall_from_withdrawn_hosts(edit self, edit decisions: List<Decision>) {
  claim every now: Time { keeps_leases(old @entries, @entries, now) }
  claim only_recalls(old @entries, @entries) and @knows_the_same(old self)
  claim every entry in @entries { @spares_withdrawn_host(entry) }
  claim every now: Time { @recalls_for_cause(old @entries, now) }

  for address in 0..@entries.size {
    lease = @entries[address].lease else continue
    if lease.is_recalled { continue }
    if @members[lease.host].withdrawal(@entries[address].subnet) is some(reason) {
      @recall(address, reason, edit decisions)
    }
  }
}

fn Coordinator.even_out_subnets(edit self, now: Time, edit decisions: List<Decision>) {
  claim keeps_leases(old @entries, @entries, now)
  claim only_recalls(old @entries, @entries) and @knows_the_same(old self)
  claim every entry in @entries { @is_even_or_moving(entry.subnet, now) }
  claim @recalls_for_cause(old @entries, now)

  subnets = Set.of(@entries.map(entry => entry.subnet))
  for subnet in subnets {
    invariant only_recalls(old @entries, @entries) and @knows_the_same(old self)
    invariant every done in subnets { _rest.has(done) or @is_even_or_moving(done, now) }

    spec before = self
    @even_out(subnet, now, edit decisions)
    prove every other: SubnetId {
      if before.is_even_or_moving(other, now) { @is_even_or_moving(other, now) }
    } by {
      stays_even(before, self, other, now)
    }
  }
}

// Moves one address at a time, so that each choice is made on loads that have settled.
fn Coordinator.even_out(edit self, subnet: SubnetId, now: Time, edit decisions: List<Decision>) {
  claim keeps_leases(old @entries, @entries, now)
  claim only_recalls(old @entries, @entries) and @knows_the_same(old self)
  claim @is_even_or_moving(subnet, now)
  claim @recalls_for_cause(old @entries, now)

  if @entries.any(entry => entry.subnet == subnet and (entry.lease?.is_recalled else false)) {
    return
  }

  loads = @loads(subnet, now)
  most = loads.max_by(load => load.count) else return
  fewest = loads.min_by(load => load.count) else return
  if most.count - fewest.count < 2 { return }

  address = @entries.find_last_where(
    entry => entry.subnet == subnet and entry.is_leased_to(most.host)
  ) else panic("the most loaded host has an address")
  @recall(address, :uneven(most, fewest), edit decisions)
}

fn Entry.is_leased_to(self, host: HostId) -> Bool { @lease is some(lease) and lease.host == host }

// The lease stands until the host confirms the release, or it runs out.
fn Coordinator.recall(
  edit self,
  address: AddressId,
  reason: Recall,
  edit decisions: List<Decision>,
) {
  lease = @entries[address].lease else panic("only a leased address is recalled")
  @entries[address].lease = Lease { ..lease, is_recalled: true }
  @members[lease.host].is_owed_orders = true
  decisions.push(:recalled(lease.host, address, reason))
}
