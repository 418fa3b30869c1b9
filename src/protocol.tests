// Orders that give all their addresses the same end, as most do.
pub fn orders_to_hold(addresses: [AddressId], issued: Time, until: Time) -> Orders {
  Orders { issued, holdings: addresses.map(address => Holding { address, until }), alarm: until }
}

test "orders set one alarm for each end, and their own even if nothing ends then" {
  expect orders_to_hold([], issued: 1s, until: 6s).alarms().keys() == [6s]
  expect orders_to_hold([0, 1], issued: 1s, until: 6s).alarms().keys() == [6s]
  promised_for_longer = Orders { ..orders_to_hold([0, 1], issued: 1s, until: 9s), alarm: 6s }
  expect promised_for_longer.alarms().keys() == [6s, 9s]
}
