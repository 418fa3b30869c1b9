// How the report writes times, counts, names and lists.
import ./protocol { AddressId, HostId, SubnetId, Time }
import ./scenario { Scenario }

// Always with three places, so that a column of times lines up.
pub fn seconds(time: Time) -> Text { "{time.ms() / 1000}.{(time.ms() % 1000).zero_pad(3)}s" }

// In plain digits, like the report's other counts. `Int.with_noun` would put commas in.
pub fn counted(count: Int, singular: Str, plural: Str) -> Text {
  "{count} {if count == 1 { singular } else { plural }}"
}

pub fn host_name(plan: Scenario, host: HostId) -> Text { plan.hosts[host].name }

pub fn subnet_name(plan: Scenario, subnet: SubnetId) -> Text { plan.subnets[subnet].name }

pub fn ip(plan: Scenario, address: AddressId) -> Text { "{plan.addresses[address].ip}" }

pub fn ips(plan: Scenario, addresses: [AddressId]) -> Text {
  addresses.map(address => ip(plan, address)).join(", ")
}

pub fn indented(text: Str) -> Text { text.lines().map(line => "  {line.trim_end()}\n").join("") }

test seconds {
  0s      => "0.000s"
  14010ms => "14.010s"
  1h      => "3600.000s"
}
