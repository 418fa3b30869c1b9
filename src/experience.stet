// What each client went through, as the chart and the outages read it. observer.stet writes it.
import ./client { Memory }
import ./cluster { Impairment }
import ./history { Ending }
import ./protocol { AddressId, HostId, Time }

pub data Experience {
  address: AddressId,
  requests: Int = 0,
  outages: List<Outage> = [],
  situations: List<Situation> = [],  // Only those during its outages.
}

// From a failed request to the next that's served.
pub data Outage {
  start: Time,
  trigger: Trigger?,  // None if no host had ever held the address.
  phases: List<Phase> = [],
  recovery: Recovery? = none,
}

pub fn Outage.failures(self) -> Int { @phases.sum(phase => phase.failures) }

pub data Stop { host: HostId, at: Time, ending: Ending }

// What an outage is put down to. If a host was unplugged when it stopped, that's the cable.
pub type Trigger = stopped(Stop) | unplugged(HostId, at: Time)

// Requests that failed one after another for one cause, which is as it stood at the last of them.
pub data Phase { start: Time, failures: Int, cause: Cause }

// Why a request failed. In every case but the first two, the address is active on no host.
pub type Cause =
  | stale(Stale)
  | holder_unplugged(HostId, Progress)
  | holder_down(HostId, until: Time, is_old_promise: Bool)
  | release_unconfirmed(HostId)
  | awaiting_orders(HostId, Missing)
  | assignee_cut_off(HostId)  // It would be waiting for orders, if any could reach it.
  | coordinator_down
  | coordinator_waiting
  | no_eligible_host(List<Unavailable>)  // Every host that reaches the subnet.

// The address is active, but the client sends its requests to an earlier holder.
pub data Stale {
  remembered: HostId,
  holder: HostId,
  claimed: Time,
  // The holder's announcements since then, and how many of those to this client were lost.
  announced: Int,
  lost: Int,
}

// What went missing between the coordinator and the host that an address is assigned to, since it
// was assigned, claimed or renewed. Orders count only if they list the address.
pub data Missing { heartbeats_lost: Int = 0, orders_lost: Int = 0, orders_late: Int = 0 }

// Why the coordinator can't use a host. It's the first of these that's true.
pub type Condition =
  | impaired(Impairment)
  | back  // It counts as healthy, but its newest heartbeat is out of date.
  | unheard

pub data Unavailable { host: HostId, condition: Condition }

// How far the nodes have got with moving an address off its unplugged holder.
pub type Progress = unnoticed | noticed | recalled

// How the client came to be served again.
pub type Cure =
  | corrected  // By an announcement.
  | forgot     // Its memory expired, and it asked.
  | asked      // It had been asking all along.
  | returned   // The host that it remembered has the address again.
  | replugged  // That host has had it all along, and is plugged in again.

pub data Recovery { at: Time, host: HostId, cure: Cure }

// How things stand for a client until the next change, whether or not it sends a request.
pub data Situation {
  since: Time = 0s,
  holder: HostId? = none,
  is_holder_unplugged: Bool = false,
  memory: Memory? = none,
}
