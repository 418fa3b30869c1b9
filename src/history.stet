// What happened in a run.
import ./client { Response }
import ./cluster { Message }
import ./coordinator { Decision }
import ./protocol { AddressId, Announcement, ClientId, HostId, SubnetId, Time }
import ./scenario { Fault }

// How a host stopped holding an address.
pub type Ending = released | expired | crashed | restarted

// A request goes nowhere if the client asked who has the address, and nobody answered.
pub data Request { destination: HostId?, did_ask: Bool, is_served: Bool }

pub type Event =
  | struck(Fault)
  | noticed(HostId, SubnetId, is_unplugged: Bool)
  | decided(Decision)
  | claimed(HostId, AddressId)
  | stopped(HostId, AddressId, Ending)
  | sent(Message)
  | lost(Message)
  | arrived(Message)
  | announced(HostId, AddressId, number: Int)
  | missed(ClientId, announcer: HostId)
  | heard(ClientId, Announcement, Response)
  | requested(ClientId, Request)

// There are far more of these than of the rest, so they're only kept on request.
pub fn Event.is_routine(self) -> Bool {
  self is :sent(_)
    | :lost(_)
    | :arrived(_)
    | :announced(_, _, _)
    | :heard(_, _, :no_news)
    | :requested(_, _)
}

pub data Record { at: Time, event: Event }
