import ./parser
import ./protocol { Announcement, Heartbeat, Holding, orders_to_hold }

const network = """
  subnet x 10.0.0.0/24
  subnet y 10.0.1.0/24
  host a x y
  host b x y
  address 10.0.0.1 10.0.1.1
  client ana 10.0.0.1
  client ben 10.0.1.1
  """

// The event's line without its time, and with single spaces.
fn line(event: Event) -> Text {
  shown = section(parser.parse(network), [Record { at: 1s, event }])
  shown.words().list()[2..].join(" ")
}

fn fault_line(fault: Fault) -> Text { line(:struck(fault)) }

test fault_line {
  :crash(1)                 => "b CRASHES"
  :restart(1)               => "b RESTARTS"
  :cut(1)                   => "b IS CUT OFF from the coordinator"
  :heal(1)                  => "b IS RECONNECTED to the coordinator"
  :drain(1)                 => "b STARTS DRAINING"
  :resume(1)                => "b STOPS DRAINING"
  :unplug(1, 0)             => "b IS UNPLUGGED from x"
  :plug(0, 1)               => "a IS PLUGGED INTO y"
  :crash_coordinator        => "coordinator CRASHES"
  :restart_coordinator      => "coordinator RESTARTS"
  :set_hold(2s)             => "coordinator IS SET to a holding time of 2.000s"
  :lose_announcements(1)    => "(network) STARTS LOSING announcements to ben"
  :deliver_announcements(1) => "(network) STOPS LOSING announcements to ben"
}

const busy = Load { host: 0, count: 3 }
const idle = Load { host: 1, count: 1 }

fn decision_line(decision: Decision) -> Text { line(:decided(decision)) }

test decision_line {
  :found_healthy(1)                    => "coordinator hears from b, and counts it as healthy"
  :found_silent(1)                     => "coordinator misses b's heartbeats, and counts it as unhealthy"
  :saw_release(0, 1)                   => "coordinator frees 10.0.1.1: a confirms that it doesn't hold it"
  :saw_expiry(0, 1)                    => "coordinator frees 10.0.1.1: a's holding time is over"
  :placed(1, 0, [busy, idle])          => "coordinator gives 10.0.0.1 to b (on x, a has 3, b has 1)"
  :recalled(0, 1, :draining)           => "coordinator asks a to release 10.0.1.1 (it's draining)"
  :recalled(0, 1, :unplugged)          => "coordinator asks a to release 10.0.1.1 (it's unplugged from y)"
  :recalled(0, 1, :uneven(busy, idle)) => "coordinator asks a to release 10.0.1.1 (on y, a has 3, b has 1)"
}

test line {
  :noticed(0, 1, true)       => "a notices that it's unplugged from y"
  :noticed(1, 0, false)      => "b notices that it's plugged into x"
  :claimed(0, 1)             => "a claims 10.0.1.1"
  :stopped(0, 1, :released)  => "a releases 10.0.1.1"
  :stopped(0, 1, :expired)   => "a drops 10.0.1.1, as its holding time is over"
  :stopped(0, 1, :crashed)   => "a no longer answers for 10.0.1.1"
  :stopped(0, 1, :restarted) => "a no longer answers for 10.0.1.1"
  :announced(0, 1, 2)        => "a announces 10.0.1.1 (2 of 3)"
  :missed(0, 1)              => "(network) loses b's announcement to ana"
}

fn response_line(response: Response) -> Text {
  line(:heard(0, Announcement { host: 1, sent: 0s }, response))
}

test response_line {
  :corrected(0) => "ana hears b's announcement, and forgets a"
  :ignored      => "ana ignores b's announcement"
  :outdated     => "ana discards b's announcement, which is older than what it knows"
  :no_news      => "ana hears b's announcement, and has nothing to correct"
}

fn request_line(destination: HostId?, did_ask: Bool, is_served: Bool) -> Text {
  line(:requested(1, Request { destination, did_ask, is_served }))
}

test request_line {
  0, false, true    => "ben is served by a"
  0, false, false   => "ben tries a, and fails"
  0, true, true     => "ben asks who has its address, and is served by a"
  none, true, false => "ben asks who has its address, and nobody answers"
}

test "a heartbeat is described when it's sent or lost" {
  heartbeat = Heartbeat { sent: 3s, obeyed: 2s, is_draining: true }
  message = Message { host: 1, payload: :heartbeat(heartbeat) }
  expect line(:sent(message))
    == "b sends a heartbeat: refuses orders from before 2.000s, and is draining"
  expect line(:lost(message)) == "(network) loses b's heartbeat of 3.000s"
}

test "a heartbeat names the subnets that its host knows itself to be unplugged from" {
  heartbeat = Heartbeat { sent: 3s, obeyed: 2s, is_draining: false, unplugged: [0, 1] }
  expect line(:sent(Message { host: 1, payload: :heartbeat(heartbeat) }))
    == "b sends a heartbeat: refuses orders from before 2.000s, and is unplugged from x, y"
}

fn orders_for(addresses: [AddressId]) -> Message {
  Message { host: 1, payload: :orders(orders_to_hold(addresses, issued: 2s, until: 6s)) }
}

test "orders are described when they're sent or lost" {
  expect line(:sent(orders_for([0, 1])))
    == "coordinator orders b to hold 10.0.0.1, 10.0.1.1 until 6.000s"
  expect line(:sent(orders_for([]))) == "coordinator orders b to hold nothing"
  expect line(:lost(orders_for([0]))) == "(network) loses b's orders of 2.000s"
}

test "orders are grouped by end, soonest first, whichever address was declared first" {
  promised = [Holding { address: 0, until: 10s }, Holding { address: 1, until: 9s }]
  orders = Orders { issued: 2s, holdings: promised, alarm: 6s }
  expect line(:sent(Message { host: 1, payload: :orders(orders) }))
    == "coordinator orders b to hold 10.0.1.1 until 9.000s; 10.0.0.1 until 10.000s"
}
