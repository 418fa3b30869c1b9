// Plays a scenario: keeps the time, strikes with its faults, and delays or loses each message.
// What the nodes do about that is up to their own modules.
import random
import ./agenda { Agenda, Broadcast, Task }
import ./client { Client }
import ./cluster { Cluster, MessageId }
import ./coordinator { Timing }
import ./experience { Experience }
import ./history { Ending, Event, Record, Request }
import ./host { Change }
import ./observer { Observer }
import ./protocol { AddressId, Announcement, ClientId, HostId, SubnetId, Time }
import ./scenario { Fault, Percent, Scenario, Settings }

pub data Outcome {
  timeline: List<Record>,
  clients: List<Experience>,
  cluster: Cluster,  // As it was at the end.
}

// A client, and the part of the network that brings it announcements.
type Station {
  client: Client,
  // Each has its own, so that adding a client doesn't change what happens to the other nodes.
  rng: random.Rng,
  loses_announcements: Bool = false,
}

type Simulation {
  plan: Scenario,
  keeps_routine: Bool,
  cluster: Cluster,
  claimed_at: Map<AddressId, Time> = Map(),
  stations: List<Station>,  // By client.
  rng: random.Rng,
  agenda: Agenda,
  observer: Observer,
  next_review: Time? = none,  // A review that's on the agenda for any other time is out of date.
  timeline: List<Record> = [],
}

pub fn run(plan: Scenario, seed: Int, keeps_routine: Bool = false) -> Outcome {
  var world = Simulation(plan, seed, keeps_routine)
  while world.agenda.next() is some(next) and next.at <= plan.settings.run {
    world.cluster.advance(next.at)
    world.perform(next.task)
  }

  world.cluster.advance(plan.settings.run)
  Outcome { timeline: world.timeline, clients: world.observer.clients, cluster: world.cluster }
}

fn Simulation.new(plan: Scenario, seed: Int, keeps_routine: Bool) -> Simulation {
  var agenda = Agenda()
  for scheduled in plan.faults { agenda.add(scheduled.at, :strike(scheduled.fault)) }
  for host in 0..plan.hosts.size { agenda.add(0s, :beat(host)) }

  var stations = List<Station>()
  for id, declared in plan.clients {
    agenda.add(declared.interval, :request(id))
    stations.push(Station {
      client: Client(declared.remember, declared.is_deaf),
      rng: random.stream(seed, id + 1),
    })
  }

  timing = Timing { timeout: plan.settings.timeout, hold: plan.settings.hold }
  reach = plan.hosts.map(host => host.subnets)
  Simulation {
    plan,
    keeps_routine,
    cluster: Cluster(timing, reach, plan.addresses.map(address => address.subnet)),
    stations,
    rng: random.stream(seed, 0),
    agenda,
    observer: Observer(plan),
  }
}

fn Simulation.now(self) -> Time { @cluster.now }

fn Simulation.record(edit self, take event: Event) {
  @observer.see(event, @cluster)
  if @keeps_routine or not event.is_routine() { @timeline.push(Record { at: @now(), event }) }
}

fn Simulation.perform(edit self, task: Task) {
  match task {
    :expire(host) => @record_stops(host, @cluster.expire(host), :expired)
    :strike(fault) => @strike(fault)
    :notice(host, subnet) => if @cluster.notice(host, subnet, @plan.settings.detection) {
      @record(:noticed(host, subnet, @cluster.hosts[host].is_unplugged(subnet)))
    }
    :arrive(id) => @arrive(id)
    :beat(host) => {
      @send_heartbeat(host)
      @agenda.add(@now() + @plan.settings.heartbeat, :beat(host))
    }
    :review => if @next_review == @now() { @review() }
    :announce(broadcast) => @announce(broadcast)
    :hear(id, announcement) => {
      response = @stations[id].client.hear(announcement, @now())
      @observer.see_memory(id, @stations[id].client.memory, @now())
      @record(:heard(id, announcement, response))
    }
    :request(id) => {
      @request(id)
      @agenda.add(@now() + @plan.clients[id].interval, :request(id))
    }
  }
}

fn Simulation.strike(edit self, fault: Fault) {
  @record(:struck(fault))
  match fault {
    :crash(host) => {
      @record_stops(host, @cluster.hosts[host].active_addresses(@now()), :crashed)
      @cluster.crash(host)
    }
    :restart(host) => {
      @record_stops(host, @cluster.hosts[host].active_addresses(@now()), :restarted)
      @cluster.restart(host)
    }
    :cut(host) => @cluster.set_cut(host, true)
    :heal(host) => @cluster.set_cut(host, false)
    :drain(host) => @cluster.set_draining(host, true)
    :resume(host) => @cluster.set_draining(host, false)
    :unplug(host, subnet) => @move_cable(host, subnet, is_unplugged: true)
    :plug(host, subnet) => @move_cable(host, subnet, is_unplugged: false)
    :lose_announcements(id) => @stations[id].loses_announcements = true
    :deliver_announcements(id) => @stations[id].loses_announcements = false
    :crash_coordinator => @cluster.crash_coordinator()
    :restart_coordinator => {
      @cluster.restart_coordinator()
      @plan_review(@now())
    }
    :set_hold(hold) => {
      @cluster.set_hold(hold)
      @plan_review(@now())
    }
  }
}

fn Simulation.move_cable(edit self, host: HostId, subnet: SubnetId, is_unplugged: Bool) {
  @cluster.set_unplugged(host, subnet, is_unplugged)
  @agenda.add(@now() + @plan.settings.detection, :notice(host, subnet))
}

fn Simulation.record_stops(edit self, host: HostId, addresses: [AddressId], ending: Ending) {
  for address in addresses { @record(:stopped(host, address, ending)) }
}

fn Simulation.plan_review(edit self, at: Time) {
  @next_review = at
  @agenda.add(at, :review)
}

fn Simulation.review(edit self) {
  for decision in @cluster.review() { @record(:decided(decision)) }
  for host in 0..@plan.hosts.size {
    if @cluster.send_orders(host) is some(id) { @transmit(id) }
  }

  @next_review = none
  if @cluster.coordinator.next_deadline(@now()) is some(deadline) { @plan_review(deadline) }
}

fn Simulation.send_heartbeat(edit self, host: HostId) {
  if @cluster.send_heartbeat(host) is some(id) { @transmit(id) }
}

// Every seeded report depends on just which of these two draws are made, and in what order. One
// more or fewer changes what happens to each later message.
fn draw_is_lost(edit rng: random.Rng, loss: Percent) -> Bool { rng.below(100) < loss }

fn draw_delay(edit rng: random.Rng, settings: Settings) -> Duration {
  settings.latency + 1ms * rng.between(0, settings.jitter.ms())
}

fn Simulation.transmit(edit self, id: MessageId) {
  @record(:sent(@cluster.in_flight[id]))
  if draw_is_lost(edit @rng, @plan.settings.loss) { return @lose(id) }

  // A message that a cut loses still draws its delay. Seeded reports depend on that.
  delay = draw_delay(edit @rng, @plan.settings)
  if @cluster.is_cut[@cluster.in_flight[id].host] { return @lose(id) }
  @agenda.add(@now() + delay, :arrive(id))
}

fn Simulation.lose(edit self, id: MessageId) {
  @record(:lost(@cluster.in_flight[id]))
  @cluster.lose(id)
}

fn Simulation.arrive(edit self, id: MessageId) {
  host = @cluster.in_flight[id].host
  if @cluster.is_cut[host] { return @lose(id) }
  @record(:arrived(@cluster.in_flight[id]))
  match @cluster.deliver(id) {
    :heard(decisions) => {
      for decision in decisions { @record(:decided(decision)) }
      @plan_review(@now())
    }
    :obeyed(change) => @follow_up(host, change)
  }
}

// What a host does once it has obeyed its orders.
fn Simulation.follow_up(edit self, host: HostId, change: Change) {
  @record_stops(host, change.released, :released)
  for address in change.claimed {
    @record(:claimed(host, address))
    @claimed_at[address] = @now()
    @agenda.add(@now(), :announce(Broadcast { host, address, claimed: @now(), number: 1 }))
  }

  // The address is unheld until the coordinator hears this, so it doesn't wait for the next beat.
  if not change.released.is_empty() { @send_heartbeat(host) }

  for alarm in @cluster.hosts[host].orders.alarms() {
    if alarm > @now() { @agenda.add(alarm, :expire(host)) }
  }
}

// A host repeats its announcement, for as long as the claim that it announces still stands.
fn Simulation.announce(edit self, broadcast: Broadcast) {
  Broadcast { host, address, claimed, number } = broadcast
  if number > @plan.settings.announcements { return }
  if not @cluster.hosts[host].is_active(address, @now()) or @claimed_at[address] != claimed {
    return
  }

  @record(:announced(host, address, number))
  for id in 0..@stations.size {
    if @plan.clients[id].address == address { @send_announcement(id, host) }
  }

  next = Broadcast { ..broadcast, number: number + 1 }
  @agenda.add(@now() + @plan.settings.announcement_gap, :announce(next))
}

fn Simulation.send_announcement(edit self, id: ClientId, host: HostId) {
  subnet = @plan.subnet_of(@plan.clients[id].address)
  is_blocked = @stations[id].loses_announcements or @cluster.hosts[host].is_unplugged(subnet)

  // A blocked announcement still draws for its loss, but not for a delay. Seeded reports depend on
  // that.
  is_lost = draw_is_lost(edit @stations[id].rng, @plan.settings.announcement_loss)
  if is_lost or is_blocked { return @record(:missed(id, host)) }

  delay = draw_delay(edit @stations[id].rng, @plan.settings)
  @agenda.add(@now() + delay, :hear(id, Announcement { host, sent: @now() }))
}

// The address's holder, unless it's unplugged from the clients.
fn Simulation.answerer(self, address: AddressId) -> HostId? {
  holder = try @cluster.holder(address)
  if @cluster.hosts[holder].is_unplugged(@plan.subnet_of(address)) { none } else { holder }
}

// Asking and requesting take no time and are never lost, so every failure is the takeover's doing.
fn Simulation.request(edit self, id: ClientId) {
  answerer = @answerer(@plan.clients[id].address)
  remembered = @stations[id].client.destination(@now())
  did_ask = remembered is none
  if did_ask {
    @stations[id].client.learn(answerer, @now())
    @observer.see_memory(id, @stations[id].client.memory, @now())
  }

  destination = remembered else answerer
  is_served = answerer is not none and destination == answerer
  @record(:requested(id, Request { destination, did_ask, is_served }))
}
