// Checks each event of a run against a plain ledger of the events before it. The ledger calls none
// of the nodes' rules.
import ./client { Response }
import ./cluster { Message }
import ./coordinator { Decision, Load, Recall }
import ./experience { Cure, Missing, Outage, Phase, Recovery, Stop, Trigger, Unavailable }
import ./history { Ending, Record, Request }
import ./protocol { Announcement, Heartbeat, Holding, HostId, Orders }
import ./scenario { Fault, Scenario }
import ./simulation { Outcome }

pub data ModelAddress {
  active_on: HostId? = none,
  claimed: Duration = 0s,
  announced: Int = 0,
  leased_to: Int? = none,
  promised_until: Duration = 0s,
  last_listed: Duration = 0s,  // When the newest orders that list it were sent.
  is_recalled: Bool = false,
  needs_coordinator: Bool = false,  // The report has blamed it, and it hasn't restarted since.
  // How many mishaps there had been when it was last assigned, claimed or renewed.
  earlier_mishaps: Int = 0,
}

// A message that was lost, or orders that came too late for one address.
pub type Mishap = lost(Message) | late(HostId, address: Int)

pub data ModelHost {
  refuses_until: Duration = 0s,  // It won't obey orders that were issued by then.
  orders: Orders? = none,
  orders_arrived: Duration? = none,
  restarted: Duration? = none,
}

pub data ModelCable {
  is_unplugged: Bool = false,
  changed: Duration = 0s,
  seems_unplugged: Bool = false,
}

// The cable is the host's to the address's subnet, as it was then.
pub data ModelStop { address: Int, stop: Stop, cable: ModelCable }

pub data ModelClient {
  host: HostId? = none,
  as_of: Duration = 0s,
  forgets: Duration = 0s,
  loses_announcements: Bool = false,
  is_owed_a_loss: Bool = false,
  on_the_way: List<Announcement> = [],
  missed: Int = 0,  // Since the last claim of its address.
  requests: Int = 0,
  failures: Int = 0,
  last_failure: Request? = none,  // Its last request, if that failed.
  was_corrected: Bool = false,    // Since its last request.
}

pub fn ModelClient.remembered(self, now: Duration) -> HostId? {
  if now < @forgets { @host } else { none }
}

pub data Ledger {
  plan: Scenario,
  addresses: List<ModelAddress>,
  hosts: List<ModelHost>,
  clients: List<ModelClient>,
  now: Duration = 0s,
  crashed: Set<Int> = Set(),
  cut: Set<Int> = Set(),
  draining: Set<Int> = Set(),
  cables: Map<(Int, Int), ModelCable> = Map(),  // By host and subnet.
  last_notice: Duration? = none,
  in_flight: List<(Message, Duration)> = [],  // With the times at which they were sent.
  is_coordinator_up: Bool = true,
  coordinator_started: Duration = 0s,
  heard: Map<Int, Heartbeat> = Map(),      // Each host's newest that has reached the coordinator.
  ever_heard: List<(Int, Duration)> = [],  // The host and sending time of all that ever have.
  called_healthy: Set<Int> = Set(),        // By the timeline. This is checked, and never relied on.
  holds: List<Duration>,                   // Every holding time so far, in order.
  // Which of those was in force when the coordinator started, and when it heard each heartbeat.
  hold_at_start: Int = 0,
  hold_when_heard: Map<Int, Int> = Map(),
  stops: List<ModelStop> = [],
  mishaps: List<Mishap> = [],
}

pub fn Ledger.new(plan: Scenario) -> Ledger {
  Ledger {
    plan,
    addresses: List.filled(plan.addresses.size, ModelAddress {}),
    hosts: List.filled(plan.hosts.size, ModelHost {}),
    clients: List.filled(plan.clients.size, ModelClient {}),
    holds: [plan.settings.hold],
  }
}

pub fn audit(plan: Scenario, outcome: Outcome) -> Ledger {
  var ledger = Ledger(plan)
  for record in outcome.timeline {
    ledger.advance(record.at)
    ledger.check(record, outcome)
  }

  ledger.advance(plan.settings.run)
  ledger.check_nothing_is_overdue()

  for id, client in outcome.clients {
    expect client.requests == ledger.clients[id].requests
    expect client.outages.sum(outage => outage.failures()) == ledger.clients[id].failures
  }

  for id, address in ledger.addresses { expect outcome.cluster.holder(id) == address.active_on }

  ledger
}

// Nothing happens between two events, so it's enough to look at both ends of the gap.
pub fn Ledger.advance(edit self, to: Duration) {
  expect to >= @now
  if to == @now { return }
  @check_nothing_is_overdue()
  @now = to - 1ms
  @check_nothing_is_overdue()
  @now = to
}

fn Ledger.check_nothing_is_overdue(self) {
  @check_cables_are_noticed()
  settings = @plan.settings
  longest_transit = settings.latency + settings.jitter
  expect @in_flight.all(((_, sent)) => @now < sent + longest_transit)
  for id, client in @clients {
    expect client.on_the_way.all(each => @now < each.sent + longest_transit)
    expect not client.is_owed_a_loss and @now < @plan.clients[id].interval * (client.requests + 1)
  }

  for id, address in @addresses {
    for host in 0..@hosts.size { expect @may_hold(host, id) == (address.active_on == host) }
    if address.active_on is not none {
      due = 1 + (@now - address.claimed).ms() / settings.announcement_gap.ms()
      expect address.announced == min(due, settings.announcements)
    }
  }

  if not @is_coordinator_up { return }

  for host in 0..@plan.hosts.size { expect @called_healthy.has(host) == @is_healthy(host) }
  for id, address in @addresses {
    if address.leased_to is some(host) {
      expect @now < address.promised_until
      expect @is_waiting_for_hosts() or address.is_recalled or not @is_shunned(host, id)
    } else {
      expect @is_waiting_for_hosts() or @candidates(id).is_empty()
    }
  }
}

fn Ledger.check_cables_are_noticed(self) {
  for (host, _), cable in @cables {
    if not @crashed.has(host) and @now - cable.changed >= @plan.settings.detection {
      expect cable.seems_unplugged == cable.is_unplugged
    }
  }
}

pub fn Ledger.check(edit self, record: Record, outcome: Outcome) {
  match record.event {
    :struck(fault) => @note_fault(fault)
    :noticed(host, subnet, is_unplugged) => {
      edit cable = @cables[(host, subnet)]
      expect not @crashed.has(host) and @now == cable.changed + @plan.settings.detection
      expect is_unplugged == cable.is_unplugged and is_unplugged != cable.seems_unplugged
      cable.seems_unplugged = is_unplugged
      @last_notice = @now
    }
    :decided(decision) => @check_decision(decision)
    :claimed(host, id) => {
      expect @addresses[id].active_on is none and @addresses[id].leased_to == host
      expect not @crashed.has(host) and @can_reach(host, id) and @may_hold(host, id)
      expect not @addresses[id].needs_coordinator
      @addresses[id] = ModelAddress {
        ..@addresses[id],
        active_on: host,
        claimed: record.at,
        announced: 0,
        earlier_mishaps: @mishaps.size,
      }

      for at, edit client in @clients {
        if @plan.clients[at].address == id { client.missed = 0 }
      }
    }
    :stopped(host, id, ending) => {
      cable = @cable(host, @plan.addresses[id].subnet)
      @stops.push(ModelStop { address: id, stop: Stop { host, at: record.at, ending }, cable })
      expect @addresses[id].active_on == host and not @may_hold(host, id)
      expect @is_true_ending(host, id, ending)
      @addresses[id].active_on = none
    }
    :sent(message) => @check_sending(message)
    :lost(message) => {
      transit = @land(message)
      expect @cut.has(message.host) or (transit == 0s and @plan.settings.loss > 0)
      @mishaps.push(:lost(message))
    }
    :arrived(message) => @check_arrival(message)
    :announced(host, id, number) => {
      @addresses[id].announced += 1
      expect @addresses[id].active_on == host and number == @addresses[id].announced
      is_unplugged = @is_unplugged(host, id)
      for at, edit client in @clients {
        if @plan.clients[at].address == id {
          client.on_the_way.push(Announcement { host, sent: @now })
          client.is_owed_a_loss = client.loses_announcements or is_unplugged
        }
      }
    }
    :missed(id, host) => {
      edit client = @clients[id]
      expect client.is_owed_a_loss or @plan.settings.announcement_loss > 0
      lost = client.on_the_way.pop()
      expect lost == Announcement { host, sent: @now }
      client.missed += 1
      client.is_owed_a_loss = false
    }
    :heard(id, announcement, response) => @check_hearing(id, announcement, response)
    :requested(id, request) => @check_request(id, request, outcome.clients[id].outages)
  }
}

// When the orders say that the address ends, or none if they don't list it.
fn end_in(orders: Orders, id: Int) -> Duration? {
  orders.holdings.first_where(each => each.address == id)?.until
}

// By the host's newest orders.
fn Ledger.end(self, host: Int, id: Int) -> Duration? { end_in(try @hosts[host].orders, id) }

fn Ledger.may_hold(self, host: Int, id: Int) -> Bool { @end(host, id) is some(end) and @now < end }

fn Ledger.is_true_ending(self, host: Int, id: Int, ending: Ending) -> Bool {
  match ending {
    :released => @hosts[host].orders_arrived == @now and @end(host, id) is none
    :expired => @end(host, id) == @now
    :crashed => @crashed.has(host)
    :restarted => @hosts[host].restarted == @now and not @crashed.has(host)
  }
}

fn Ledger.check_sending(edit self, message: Message) {
  @check_cables_are_noticed()
  @in_flight.push((message, @now))
  match message.payload {
    :heartbeat(heartbeat) => {
      expect not @crashed.has(message.host) and heartbeat.sent == @now
      expect heartbeat.is_draining == @draining.has(message.host)
      expect heartbeat.unplugged
        == @plan.hosts[message.host].subnets
          .filter(subnet => @cable(message.host, subnet).seems_unplugged)
          .sorted()
      expect heartbeat.obeyed == @hosts[message.host].refuses_until
    }
    :orders(orders) => {
      heartbeat = @heard.get(message.host) else panic("orders go only to a host that was heard")
      allowed = heartbeat.sent + @shortest_hold(@hold_when_heard[message.host])
      expect orders.issued == @now and orders.alarm == allowed
      for id, edit address in @addresses {
        is_owed = address.leased_to == message.host and not address.is_recalled
        expect orders.holdings.count(each => each.address == id) == if is_owed { 1 } else { 0 }
        if is_owed {
          address.promised_until = max(address.promised_until, allowed)
          expect end_in(orders, id) == address.promised_until
          address.last_listed = @now
        }
      }
    }
  }
}

// Takes the message off the network, and returns how long it was on its way.
fn Ledger.land(edit self, message: Message) -> Duration {
  at = @in_flight.find_where(((each, _)) => each == message) else panic("it was never sent")
  @now - @in_flight.remove(at).1
}

fn Ledger.check_arrival(edit self, message: Message) {
  @check_cables_are_noticed()
  transit = @land(message)
  expect transit >= @plan.settings.latency and not @cut.has(message.host)
  match message.payload {
    :heartbeat(heartbeat) => {
      if @is_coordinator_up { @ever_heard.push((message.host, heartbeat.sent)) }
      is_overtaken = @heard.get(message.host) is some(newest) and newest.sent > heartbeat.sent
      if @is_coordinator_up and not is_overtaken {
        @heard[message.host] = heartbeat
        @hold_when_heard[message.host] = @holds.size - 1
      }
    }
    :orders(orders) => {
      for holding in orders.holdings {
        if @now >= holding.until { @mishaps.push(:late(message.host, holding.address)) }
      }

      edit host = @hosts[message.host]
      if not @crashed.has(message.host) and orders.issued > host.refuses_until {
        for Holding { address: id, until } in orders.holdings {
          if @addresses[id].active_on != message.host { continue }

          // A renewal never leaves an address with less time than it had.
          earlier = host.orders else panic("a holder has orders")
          expect end_in(earlier, id) is some(was) and until >= was
          @addresses[id].earlier_mishaps = @mishaps.size
        }

        host = ModelHost { ..host, refuses_until: orders.issued, orders, orders_arrived: @now }
      }
    }
  }
}

// Of the holding time at that position and those set since, a shorter one counts and a longer
// doesn't.
fn Ledger.shortest_hold(self, first: Int) -> Duration {
  @holds[first..].min() else panic("some holding time is in force")
}

fn Ledger.is_recent(self, time: Duration, first_hold: Int) -> Bool {
  @now - time < @plan.settings.timeout and @now - time < @shortest_hold(first_hold)
}

pub fn Ledger.is_healthy(self, host: Int) -> Bool {
  @heard.get(host) is some(heartbeat) and @is_recent(heartbeat.sent, @hold_when_heard[host])
}

// Whether the holding time that's set now accounts for the end, from any heartbeat of the host's.
pub fn Ledger.hold_explains(self, host: Int, end: Duration) -> Bool {
  hold = @holds[@holds.size - 1]
  @ever_heard.any(((sender, sent)) => sender == host and end - sent <= hold)
}

fn Ledger.is_known_to_drain(self, host: Int) -> Bool { @heard.get(host)?.is_draining else false }

fn Ledger.is_known_unplugged(self, host: Int, id: Int) -> Bool {
  @heard.get(host) is some(heartbeat) and heartbeat.unplugged.has(@plan.addresses[id].subnet)
}

// Whether the coordinator treats the host as draining on the address's subnet.
fn Ledger.is_shunned(self, host: Int, id: Int) -> Bool {
  @is_known_to_drain(host) or @is_known_unplugged(host, id)
}

pub fn Ledger.is_waiting_for_hosts(self) -> Bool {
  @heard.size < @plan.hosts.size and @is_recent(@coordinator_started, @hold_at_start)
}

// The hosts that are eligible for the address, with how many of its subnet's each is assigned.
fn Ledger.candidates(self, id: Int) -> List<Load> {
  var found = List<Load>()
  for host in 0..@plan.hosts.size {
    if @is_healthy(host) and not @is_shunned(host, id) and @can_reach(host, id) {
      found.push(Load { host, count: @neighbors(id).count(address => address.leased_to == host) })
    }
  }

  found
}

pub fn Ledger.can_reach(self, host: Int, id: Int) -> Bool {
  @plan.hosts[host].subnets.any(subnet => subnet == @plan.addresses[id].subnet)
}

pub fn Ledger.cable(self, host: Int, subnet: Int) -> ModelCable {
  @cables.get((host, subnet)) else ModelCable {}
}

// From the address's subnet.
pub fn Ledger.is_unplugged(self, host: Int, id: Int) -> Bool {
  @cable(host, @plan.addresses[id].subnet).is_unplugged
}

pub fn Ledger.unplugged_holder(self, id: Int) -> HostId? {
  if @addresses[id].active_on is some(host) and @is_unplugged(host, id) { host } else { none }
}

pub fn Ledger.neighbors(self, id: Int) -> List<ModelAddress> {
  var found = List<ModelAddress>()
  for other, address in @addresses {
    if @plan.addresses[other].subnet == @plan.addresses[id].subnet { found.push(address) }
  }

  found
}

fn Ledger.note_fault(edit self, fault: Fault) {
  expect @last_notice != @now
  match fault {
    :crash(host) => {
      _ = @crashed.add(host)
      @hosts[host].orders = none
    }
    :restart(host) => {
      _ = @crashed.swap_remove(host)
      @hosts[host] = ModelHost { refuses_until: @now, restarted: @now }
      for (owner, _), edit cable in @cables {
        if owner == host { cable.seems_unplugged = cable.is_unplugged }
      }
    }
    :cut(host) => _ = @cut.add(host)
    :heal(host) => _ = @cut.swap_remove(host)
    :drain(host) => _ = @draining.add(host)
    :resume(host) => _ = @draining.swap_remove(host)
    :unplug(host, subnet) | :plug(host, subnet) => {
      edit cable = @cables.get_or_insert((host, subnet), ModelCable {})
      if cable.is_unplugged != (fault is :unplug(_, _)) {
        cable.is_unplugged = not cable.is_unplugged
        cable.changed = @now
      }
    }
    :crash_coordinator | :restart_coordinator => {
      @is_coordinator_up = fault is :restart_coordinator
      @coordinator_started = @now
      @hold_at_start = @holds.size - 1
      @heard = Map()
      @called_healthy = Set()
      if @is_coordinator_up {
        for edit address in @addresses { address.needs_coordinator = false }
      }
    }
    :set_hold(hold) => @holds.push(hold)
    :lose_announcements(id) => @clients[id].loses_announcements = true
    :deliver_announcements(id) => @clients[id].loses_announcements = false
  }
}

fn Ledger.check_decision(edit self, decision: Decision) {
  expect @is_coordinator_up
  match decision {
    :found_healthy(host) => _ = @called_healthy.add(host)
    :found_silent(host) => _ = @called_healthy.swap_remove(host)
    :recalled(host, id, reason) => {
      @check_recall(host, id, reason)
      @addresses[id].is_recalled = true
    }
    :saw_release(host, id) | :saw_expiry(host, id) => {
      expect @addresses[id].leased_to == host and @addresses[id].active_on is none
      if decision is :saw_expiry(_, _) {
        expect @now >= @addresses[id].promised_until
      } else {
        expect @heard.get(host) is some(last) and last.obeyed > @addresses[id].last_listed
      }

      @addresses[id] = ModelAddress {
        ..@addresses[id],
        leased_to: none,
        promised_until: 0s,
        is_recalled: false,
      }
    }
    :placed(host, id, among) => {
      expect @addresses[id].leased_to is none and not @is_waiting_for_hosts()
      expect among == @candidates(id)
      expect among.sorted_by(load => (load.count, load.host)).first()?.host == host
      @addresses[id].leased_to = host
      @addresses[id].earlier_mishaps = @mishaps.size
    }
  }
}

fn Ledger.check_recall(self, host: Int, id: Int, reason: Recall) {
  expect @addresses[id].leased_to == host and not @addresses[id].is_recalled
  match reason {
    :draining => expect @is_known_to_drain(host)
    :unplugged => expect @is_known_unplugged(host, id) and not @is_known_to_drain(host)
    :uneven(most, fewest) => {
      loads = @candidates(id)
      expect most.host == host and loads.has(most) and loads.has(fewest)
      expect loads.all(load => fewest.count <= load.count <= most.count)
      expect most.count - fewest.count >= 2
      expect @neighbors(id).all(address => not address.is_recalled)
    }
  }
}

// The ledger stamped the announcement when it was sent, so one with any other time isn't found.
fn Ledger.check_hearing(edit self, id: Int, announcement: Announcement, response: Response) {
  declared = @plan.clients[id]
  edit client = @clients[id]
  at = client.on_the_way.find(announcement) else panic("no such announcement is on its way")
  client.on_the_way.remove(at)
  expect @now >= announcement.sent + @plan.settings.latency

  var expected = Response.no_news
  if client.remembered(@now) is some(host) {
    is_newer = announcement.sent > client.as_of
    if host != announcement.host {
      expected = if declared.is_deaf {
        :ignored
      } else if is_newer {
        :corrected(host)
      } else {
        :outdated
      }
    }

    if is_newer and not declared.is_deaf {
      client.host = announcement.host
      client.as_of = announcement.sent
      client.forgets = @now + declared.remember
      if host != announcement.host { client.was_corrected = true }
    }
  }

  expect response == expected
}

fn Ledger.check_request(edit self, id: Int, request: Request, outages: [Outage]) {
  declared = @plan.clients[id]
  expect @now == declared.interval * (@clients[id].requests + 1)

  answer = if @unplugged_holder(declared.address) is none {
    @addresses[declared.address].active_on
  } else {
    none
  }

  remembered = @clients[id].remembered(@now)
  destination = remembered else answer
  is_served = answer is not none and destination == answer
  expect request == Request { destination, did_ask: remembered is none, is_served }

  outage = outages.last_where(each => each.start <= @now and @now < (each.recovery?.at else 24h))
  expect (outage is none) == is_served
  if outage is some(found) {
    phase = found.phases.last_where(each => each.start <= @now) else panic("an outage has a phase")
    @check_cause(id, request, phase)
    if phase.cause is :coordinator_down { @addresses[declared.address].needs_coordinator = true }
    expect (found.start == @now) == (@clients[id].last_failure is none)
    if found.start == @now { expect found.trigger == @trigger(id, request) }
  }

  recovery = outages.first_where(each => each.recovery?.at == @now)?.recovery
  expect recovery == @recovery(id, request)

  edit client = @clients[id]
  client.requests += 1
  if not is_served { client.failures += 1 }
  client.last_failure = if is_served { none } else { request }
  client.was_corrected = false
  if request.did_ask {
    client.host = answer
    client.as_of = @now
    client.forgets = @now + declared.remember
  }
}

// It's about the host that the client tried, or else the latest holder.
pub fn Ledger.trigger(self, id: Int, request: Request) -> Trigger? {
  address = @plan.clients[id].address
  if @unplugged_holder(address) is some(host)
      and (request.destination is none or request.destination == host) {
    return :unplugged(host, @cable(host, @plan.addresses[address].subnet).changed)
  }

  last = try @stops.last_where(
    each => each.address == address
      and (request.destination is none or request.destination == each.stop.host)
  )
  if last.cable.is_unplugged {
    :unplugged(last.stop.host, last.cable.changed)
  } else {
    :stopped(last.stop)
  }
}

// A host only waits for orders if the coordinator still means it to have the address, and its next
// heartbeat won't give the address up. While the coordinator is down, they must be on their way.
pub fn Ledger.is_waiting_for_orders(self, host: Int, id: Int) -> Bool {
  if not @is_coordinator_up {
    return @in_flight.any(
      ((message, sent)) => message.host == host
        and sent > @hosts[host].refuses_until
        and message.payload is :orders(orders)
        and end_in(orders, id) is some(end)
        and @now < end
    )
  }

  not @addresses[id].is_recalled and @hosts[host].refuses_until <= @addresses[id].last_listed
}

pub fn Ledger.missing(self, host: Int, id: Int) -> Missing {
  var found = Missing {}
  for mishap in @mishaps[@addresses[id].earlier_mishaps..] {
    match mishap {
      :late(receiver, address) => if receiver == host and address == id { found.orders_late += 1 }
      :lost(message) => if message.host == host {
        match message.payload {
          :heartbeat(_) => found.heartbeats_lost += 1
          :orders(orders) => if end_in(orders, id) is not none { found.orders_lost += 1 }
        }
      }
    }
  }

  found
}

// How the request ends an outage, if it does.
pub fn Ledger.recovery(self, id: Int, request: Request) -> Recovery? {
  if not request.is_served { return none }
  failed = try @clients[id].last_failure
  declared = @plan.clients[id]
  has_held_it_since = @addresses[declared.address].claimed <= @now - declared.interval
  cure: Cure = if request.did_ask {
    if failed.did_ask { :asked } else { :forgot }
  } else if @clients[id].was_corrected {
    :corrected
  } else {
    if has_held_it_since { :replugged } else { :returned }
  }

  Recovery { at: @now, host: try request.destination, cure }
}

fn Ledger.check_cause(self, id: Int, request: Request, phase: Phase) {
  declared = @plan.clients[id]
  client = @clients[id]
  address = @addresses[declared.address]
  is_last_of_phase = @now == phase.start + declared.interval * (phase.failures - 1)
  unplugged_holder = @unplugged_holder(declared.address)
  expect (phase.cause is :stale(_)) == (address.active_on is not none and unplugged_holder is none)
  expect (phase.cause is :holder_unplugged(_, _)) == (unplugged_holder is not none)
  match phase.cause {
    :holder_unplugged(host, progress) => {
      expect unplugged_holder == host and (progress is :recalled) == address.is_recalled
      cable = @cable(host, @plan.addresses[declared.address].subnet)
      expect address.is_recalled or (progress is :noticed) == cable.seems_unplugged
    }
    :stale(stale) => {
      expect request.destination == stale.remembered and address.active_on == stale.holder
      expect stale.claimed == address.claimed
      if is_last_of_phase {
        expect stale.announced == address.announced and stale.lost == client.missed
      }

      // The report says that those which weren't lost are still on the way.
      on_the_way = client.on_the_way.count(each => each.sent >= address.claimed)
      expect declared.is_deaf or on_the_way == address.announced - client.missed
    }
    :holder_down(host, until, _) => expect @crashed.has(host)
      and address.leased_to == host
      and @now < until
      and until == address.promised_until
    :release_unconfirmed(host) => {
      expect not @crashed.has(host) and address.leased_to == host
      expect @is_coordinator_up and not @is_waiting_for_orders(host, declared.address)
    }
    :awaiting_orders(host, _) | :assignee_cut_off(host) => {
      expect not @crashed.has(host) and address.leased_to == host
      expect @is_waiting_for_orders(host, declared.address)
      expect (phase.cause is :assignee_cut_off(_)) == @cut.has(host)
      if is_last_of_phase and phase.cause is :awaiting_orders(_, missing) {
        expect missing == @missing(host, declared.address)
      }
    }
    :coordinator_down => expect not @is_coordinator_up
    :coordinator_waiting =>
      expect @is_coordinator_up and @is_waiting_for_hosts() and address.leased_to is none
    :no_eligible_host(hosts) => {
      expect @is_coordinator_up and not @is_waiting_for_hosts() and address.leased_to is none
      expect @candidates(declared.address).is_empty()

      // A host is only said to be back if the coordinator has a recent heartbeat that's now wrong.
      for Unavailable { host, condition } in hosts {
        if condition is :unheard { expect not @is_healthy(host) }
        if condition is :back {
          expect @is_healthy(host) and @is_shunned(host, declared.address)
          expect not @draining.has(host) and not @is_unplugged(host, declared.address)
        }
      }
    }
  }
}
