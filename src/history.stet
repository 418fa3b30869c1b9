// What happened in a run.
import ./cluster { Message }
import ./coordinator { Decision }
import ./protocol { AddressId, HostId, Time }
import ./scenario { Fault }

// How a host stopped holding an address.
pub type Ending = released | expired | crashed | restarted

pub type Event =
  | struck(Fault)
  | decided(Decision)
  | claimed(HostId, AddressId)
  | stopped(HostId, AddressId, Ending)
  | sent(Message)
  | lost(Message)

// There are far more of these than of the rest, so they're only kept on request.
pub fn Event.is_routine(self) -> Bool { self is :sent(_) | :lost(_) }

pub data Record { at: Time, event: Event }
