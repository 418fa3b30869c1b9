// What the simulation has yet to do, in the order in which it will happen.
import ./cluster { MessageId }
import ./protocol { AddressId, Announcement, ClientId, HostId, SubnetId, Time }
import ./scenario { Fault }

// A host's announcement of the claim that it made at `claimed`. The first has the number 1.
pub data Broadcast { host: HostId, address: AddressId, claimed: Time, number: Int }

pub type Task =
  | expire(HostId)
  | strike(Fault)
  | notice(HostId, SubnetId)
  | arrive(MessageId)
  | beat(HostId)
  | review
  | announce(Broadcast)
  | hear(ClientId, Announcement)
  | request(ClientId)

// Orders the tasks of one millisecond. The review follows every arrival, so that the coordinator
// issues a host at most one set of orders with any one time on it.
fn Task.rank(self) -> Int {
  match self {
    :expire(_) => 0
    :strike(_) => 1
    :notice(_, _) => 2
    :arrive(_) => 3
    :beat(_) => 4
    :review => 5
    :announce(_) => 6
    :hear(_, _) => 7
    :request(_) => 8
  }
}

// Tasks of the same time and rank are done in the order that they were added.
pub data Appointment { at: Time, rank: Int, number: Int, task: Task }

fn is_before(a: Appointment, b: Appointment) -> Bool {
  (a.at, a.rank, a.number) < (b.at, b.rank, b.number)
}

pub type Agenda { queue: Heap<Appointment>, added: Int }

pub fn Agenda.new() -> Agenda { Agenda { queue: Heap(), added: 0 } }

pub fn Agenda.add(edit self, at: Time, take task: Task) {
  @queue.push(Appointment { at, rank: task.rank(), number: @added, task }, is_before)
  @added += 1
}

pub fn Agenda.next(edit self) -> Appointment? { @queue.pop(is_before) }

test "tasks come by time, then by rank, then as they were added" {
  var agenda = Agenda()
  agenda.add(2s, :expire(0))
  agenda.add(1s, :review)
  agenda.add(1s, :beat(1))
  agenda.add(1s, :beat(0))

  var tasks = List<Task>()
  while agenda.next() is some(appointment) { tasks.push(appointment.task) }
  expect tasks == [:beat(1), :beat(0), :review, :expire(0)]
}
