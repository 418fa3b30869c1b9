// What a student describes: the network, its settings, and what goes wrong when.
import addr
import ./protocol { AddressId, ClientId, HostId, SubnetId, Time }

pub type Period = Duration where it > 0s
pub type Count = Int where it >= 0
pub type Percent = Int where 0 <= it <= 100

pub data Subnet { name: Text, network: addr.Net }
pub data DeclaredHost { name: Text, subnets: List<SubnetId> }
pub data Address { ip: addr.Addr, subnet: SubnetId }

pub data DeclaredClient {
  name: Text,
  address: AddressId,
  interval: Period = 1s,  // Between its requests, and before its first.
  remember: Duration = 30s,
  is_deaf: Bool = false,
}

pub data Settings {
  run: Period = 60s,
  heartbeat: Period = 1s,
  timeout: Period = 3s,
  hold: Period = 5s,         // At the start.
  detection: Duration = 2s,  // How long a cable has to stay out, or in, for its host to notice.
  latency: Period = 10ms,
  jitter: Duration = 0s,     // Each message takes up to this much longer than the latency.
  loss: Percent = 0,         // Of heartbeats and orders.
  announcements: Count = 3,  // For each claim.
  announcement_gap: Period = 1s,
  announcement_loss: Percent = 0,
}

pub type Fault =
  | crash(HostId)
  | restart(HostId)
  | cut(HostId)  // From the coordinator. Its clients can still reach it.
  | heal(HostId)
  | drain(HostId)
  | resume(HostId)
  | unplug(HostId, SubnetId)  // Its link to the coordinator still works.
  | plug(HostId, SubnetId)
  | crash_coordinator
  | restart_coordinator
  | set_hold(Period)
  | lose_announcements(ClientId)
  | deliver_announcements(ClientId)

pub data ScheduledFault { at: Time, fault: Fault, line_number: Int }

pub data Scenario {
  subnets: List<Subnet> = [],
  hosts: List<DeclaredHost> = [],
  addresses: List<Address> = [],
  clients: List<DeclaredClient> = [],
  faults: List<ScheduledFault> = [],
  settings: Settings = Settings {},
}

pub fn Scenario.subnet_of(self, address: AddressId) -> SubnetId { @addresses[address].subnet }
