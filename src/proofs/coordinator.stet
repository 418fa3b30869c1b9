// Lemmas for the coordinator's claims.
part of coordinator

proof fn same_loads(a: [Entry], b: [Entry], subnet: SubnetId) {
  require has_same_hosts(a, b)
  claim every host: Int { load_of(a, host, subnet) == load_of(b, host, subnet) }
}

// A placement stays fair as long as no address up to that one changes hosts.
proof fn stays_placed(
  first: Coordinator,
  second: Coordinator,
  before: [Entry],
  after: [Entry],
  later: [Entry],
  address: Int,
  now: Time,
) {
  require first.knows_the_same(second), first.is_placed(before, after, address, now)
  require later.size == after.size, has_same_hosts(after[..address + 1], later[..address + 1])
  claim second.is_placed(before, later, address, now)
}

proof fn stays_even(before: Coordinator, after: Coordinator, subnet: SubnetId, now: Time) {
  require after.knows_the_same(before), only_recalls(before.entries, after.entries)
  require before.is_even_or_moving(subnet, now)
  claim after.is_even_or_moving(subnet, now)

  same_loads(before.entries, after.entries, subnet)
}
