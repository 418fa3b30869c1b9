// The terms that the coordinator's claims are written in. They read its fields, and call none of
// its code. Eligibility and load are stated afresh, so that the claims don't share the code's
// slips. Where a term compares two states, `before` is as it was when the call began.
part of coordinator

// ---- Hosts, and what the coordinator knows of them ----

// Whether the host is eligible on the subnet.
spec fn Coordinator.may_take(self, host: Int, subnet: SubnetId, now: Time) -> Bool {
  0 <= host < @members.size
    and @members[host].subnets.has(subnet)
    and @members[host].heartbeat is some(last)
    and not last.is_draining
    and not last.unplugged.has(subnet)
    and now < last.sent + @timing.timeout
    and now < last.sent + @members[host].hold
}

// Whether each host is eligible just when it was before, for that long after its newest heartbeat.
spec fn Coordinator.keeps_eligible(self, before: Coordinator, hold: Duration) -> Bool {
  every id, member in @members {
    every subnet: SubnetId {
      every now: Time {
        if member.heartbeat is some(last) and now < last.sent + hold {
          @may_take(id, subnet, now) == before.may_take(id, subnet, now)
        }
      }
    }
  }
}

// Whether the host's newest heartbeat says that it's draining, or unplugged from the subnet.
spec fn Coordinator.is_withdrawn(self, host: Int, subnet: SubnetId) -> Bool {
  @members.get(host)?.heartbeat is some(last) and (last.is_draining or last.unplugged.has(subnet))
}

// Whether the two have the same timing, and know the same of every host.
spec fn Coordinator.knows_the_same(self, other: Coordinator) -> Bool {
  @timing == other.timing
    and @members.size == other.members.size
    and every host, member in @members {
      member.subnets == other.members[host].subnets
        and member.heartbeat == other.members[host].heartbeat
        and member.hold == other.members[host].hold
    }
}

// It's running, and has either heard from every host or waited long enough.
spec fn Coordinator.is_past_wait(self, now: Time) -> Bool {
  @is_up and (now >= @started + @wait or every member in @members { member.heartbeat is not none })
}

// ---- How long a lease lasts ----

// Whether the lease is still with its host, and for at least as long, unless it has run out.
pub spec fn keeps_lease(before: Lease?, after: Lease?, now: Time) -> Bool {
  if before is some(was) and now < was.until {
    after is some(kept)
      and kept.host == was.host
      and kept.until >= was.until
      and kept.granted >= min(was.granted, now)
  } else {
    true
  }
}

// Whether that holds for every address.
pub spec fn keeps_leases(before: [Entry], after: [Entry], now: Time) -> Bool {
  after.size == before.size and every address in 0..before.size {
    keeps_lease(before[address].lease, after[address].lease, now)
  }
}

// Whether each lease ends within its host's holding time of the newest heartbeat, or else no later
// than that host's lease on that address did before.
spec fn Coordinator.promises_no_more(self, before: [Entry]) -> Bool {
  @entries.size == before.size and every address, entry in @entries {
    if entry.lease is some(lease) {
      (before[address].lease is some(was) and was.host == lease.host and lease.until <= was.until)
        or (@members.get(lease.host) is some(member)
          and member.heartbeat is some(last)
          and lease.until <= last.sent + member.hold)
    }
  }
}

// The entries, with every lease that has run out ended.
spec fn without_expired(entries: [Entry], now: Time) -> [Entry] {
  entries.map(entry => if entry.lease is some(lease) and now < lease.until {
    entry
  } else {
    Entry { subnet: entry.subnet }
  })
}

// ---- Which host gets an address ----

// Whether a review at this time may leave these entries.
pub spec fn Coordinator.is_fair_review(self, after: [Entry], now: Time) -> Bool {
  if not @is_past_wait(now) { return assigns_nothing(@entries, after) }
  after.size == @entries.size and every address in 0..after.size {
    @is_placed(without_expired(@entries, now), after, address, now)
  }
}

// A leased address stays with its host. A free one goes to an eligible host with the fewest on its
// subnet, and stays free only if no host is eligible.
spec fn Coordinator.is_placed(
  self,
  before: [Entry],
  after: [Entry],
  address: Int,
  now: Time,
) -> Bool {
  if not (0 <= address < before.size and after.size == before.size) { return false }
  subnet = before[address].subnet
  if after[address].subnet != subnet { return false }
  if before[address].lease is some(was) { return after[address].lease?.host == was.host }
  lease = after[address].lease
    else return every host in 0..@members.size { not @may_take(host, subnet, now) }

  @may_take(lease.host, subnet, now) and every other in 0..@members.size {
    if @may_take(other, subnet, now) {
      load_at_turn(before, after, address, lease.host)
        <= load_at_turn(before, after, address, other)
    }
  }
}

// Addresses are placed in order, so a host's load at an address's turn counts the earlier addresses
// as they are afterwards, and the rest as they were before.
spec fn load_at_turn(before: [Entry], after: [Entry], address: Int, host: Int) -> Int {
  if not (0 <= address < before.size and after.size == before.size) { return 0 }
  subnet = before[address].subnet
  load_of(after[..address], host, subnet) + load_of(before[address..], host, subnet)
}

// How many of the subnet's addresses are leased to the host.
spec fn load_of(entries: [Entry], host: Int, subnet: SubnetId) -> Int {
  entries.count(
    entry => entry.subnet == subnet and entry.lease is some(lease) and lease.host == host
  )
}

// Whether no host that gained an address is left with two more than a host that could have had it.
spec fn Coordinator.overloads_nobody(self, before: [Entry], after: [Entry], now: Time) -> Bool {
  after.size == before.size and every address, entry in after {
    if entry.lease is some(lease) and before[address].lease?.host != lease.host {
      every other in 0..@members.size {
        if @may_take(other, entry.subnet, now) {
          load_of(after, lease.host, entry.subnet) <= load_of(after, other, entry.subnet) + 1
        }
      }
    }
  }
}

// Whether a host that says it's unplugged has only leases on that subnet that it had before, and
// that hadn't run out. While the coordinator is down, those that have run out stay too.
spec fn Coordinator.gives_unplugged_hosts_nothing(self, before: [Entry], now: Time) -> Bool {
  @entries.size == before.size and every address, entry in @entries {
    if entry.lease is some(lease)
        and @members.get(lease.host)?.heartbeat is some(last)
        and last.unplugged.has(entry.subnet) {
      before[address].lease is some(kept)
        and kept.host == lease.host
        and (now < kept.until or not @is_up)
    }
  }
}

// Whether every address that's leased was leased to the same host before.
pub spec fn assigns_nothing(before: [Entry], after: [Entry]) -> Bool {
  after.size == before.size and every address, entry in after {
    entry.subnet == before[address].subnet
      and (entry.lease is none or entry.lease?.host == before[address].lease?.host)
  }
}

// Whether every address is leased to the same host as before, or is still free.
spec fn has_same_hosts(before: [Entry], after: [Entry]) -> Bool {
  after.size == before.size and every address, entry in after {
    entry.subnet == before[address].subnet and entry.lease?.host == before[address].lease?.host
  }
}

// ---- Which addresses are asked back ----

// Whether the host is draining, is unplugged from this very subnet, or has two more there than an
// eligible host.
spec fn Coordinator.may_recall(self, host: Int, subnet: SubnetId, now: Time) -> Bool {
  @is_withdrawn(host, subnet) or any other in 0..@members.size {
    @may_take(other, subnet, now)
      and load_of(@entries, host, subnet) >= load_of(@entries, other, subnet) + 2
  }
}

// Whether every lease that has been recalled since is that of such a host.
spec fn Coordinator.recalls_for_cause(self, before: [Entry], now: Time) -> Bool {
  @entries.size == before.size and every address, entry in @entries {
    if is_newly_recalled(before[address], entry) and entry.lease is some(lease) {
      @may_recall(lease.host, entry.subnet, now)
    }
  }
}

// Whether every lease that's recalled already was.
spec fn recalls_nothing(before: [Entry], after: [Entry]) -> Bool {
  after.size == before.size
    and every address, entry in after { not is_newly_recalled(before[address], entry) }
}

spec fn is_newly_recalled(before: Entry, after: Entry) -> Bool {
  after.lease?.is_recalled == true and before.lease?.is_recalled != true
}

// Whether the only change is that more leases are recalled.
spec fn only_recalls(before: [Entry], after: [Entry]) -> Bool {
  has_same_hosts(before, after) and every address, entry in before {
    if entry.lease?.is_recalled == true { after[address].lease?.is_recalled == true }
  }
}

// Whether the address is recalled, if its host is draining or unplugged from its subnet.
spec fn Coordinator.spares_withdrawn_host(self, entry: Entry) -> Bool {
  lease = entry.lease else return true
  lease.is_recalled or not @is_withdrawn(lease.host, entry.subnet)
}

// Whether the subnet's eligible hosts differ by at most one, or one of its addresses is recalled.
spec fn Coordinator.is_even_or_moving(self, subnet: SubnetId, now: Time) -> Bool {
  (any entry in @entries {
    entry.subnet == subnet and entry.lease is some(lease) and lease.is_recalled
  })
    or every a in 0..@members.size {
      every b in 0..@members.size {
        if @may_take(a, subnet, now) and @may_take(b, subnet, now) {
          load_of(@entries, a, subnet) <= load_of(@entries, b, subnet) + 1
        }
      }
    }
}

// ---- What orders say ----

// Whether a lease accounts for the holding, in orders that were issued to the host at that time.
pub spec fn covers(entries: [Entry], host: HostId, issued: Time, holding: Holding) -> Bool {
  holding.address < entries.size
    and entries[holding.address].lease is some(lease)
    and lease.host == host
    and holding.until <= lease.until
    and issued <= lease.granted
}

// Whether they list the addresses in rising order, and so each only once.
spec fn is_in_order(orders: Orders) -> Bool {
  every at in 1..orders.holdings.size {
    orders.holdings[at - 1].address < orders.holdings[at].address
  }
}

// Whether they list every address that's leased to the host, and isn't recalled.
spec fn lists_all(orders: Orders, host: HostId, entries: [Entry]) -> Bool {
  every address, entry in entries {
    if entry.lease is some(lease) and lease.host == host and not lease.is_recalled {
      any holding in orders.holdings { holding.address == address }
    }
  }
}

// Whether each address ends one holding time after the host's newest heartbeat, or when its lease
// did before, whichever is later.
spec fn has_due_ends(orders: Orders, member: Member, before: [Entry]) -> Bool {
  member.heartbeat is some(last) and every holding in orders.holdings {
    before.get(holding.address)?.lease is some(was)
      and holding.until == max(last.sent + member.hold, was.until)
  }
}
