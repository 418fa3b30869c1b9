// Plays a scenario: keeps the time, strikes with its faults, and delays or loses each message.
// What the nodes do about that is up to their own modules.
import random
import ./agenda { Agenda, Task }
import ./cluster { Cluster, MessageId }
import ./coordinator { Timing }
import ./history { Ending, Event, Record }
import ./host { Change }
import ./protocol { AddressId, HostId, Time }
import ./scenario { Fault, Percent, Scenario, Settings }

pub data Outcome {
  timeline: List<Record>,
  // As they were at the end.
  cluster: Cluster,
  is_cut: List<Bool>,
}

type Simulation {
  plan: Scenario,
  keeps_routine: Bool,
  cluster: Cluster,
  is_cut: List<Bool>,  // By host.
  rng: random.Rng,
  agenda: Agenda,
  next_review: Time? = none,  // A review that's on the agenda for any other time is out of date.
  timeline: List<Record> = [],
}

pub fn run(plan: Scenario, seed: Int, keeps_routine: Bool = false) -> Outcome {
  var world = Simulation(plan, seed, keeps_routine)
  while world.agenda.next() is some(next) and next.at <= plan.settings.run {
    world.cluster.advance(next.at)
    world.perform(next.task)
  }

  world.cluster.advance(plan.settings.run)
  Outcome { timeline: world.timeline, cluster: world.cluster, is_cut: world.is_cut }
}

fn Simulation.new(plan: Scenario, seed: Int, keeps_routine: Bool) -> Simulation {
  var agenda = Agenda()
  for scheduled in plan.faults { agenda.add(scheduled.at, :strike(scheduled.fault)) }
  for host in 0..plan.hosts.size { agenda.add(0s, :beat(host)) }

  timing = Timing { timeout: plan.settings.timeout, hold: plan.settings.hold }
  reach = plan.hosts.map(host => host.subnets)
  Simulation {
    plan,
    keeps_routine,
    cluster: Cluster(timing, reach, plan.addresses.map(address => address.subnet)),
    is_cut: List.filled(plan.hosts.size, false),
    rng: random.new(seed),
    agenda,
  }
}

fn Simulation.now(self) -> Time { @cluster.now }

fn Simulation.record(edit self, take event: Event) {
  if @keeps_routine or not event.is_routine() { @timeline.push(Record { at: @now(), event }) }
}

fn Simulation.perform(edit self, task: Task) {
  match task {
    :expire(host) => @record_stops(host, @cluster.expire(host), :expired)
    :strike(fault) => @strike(fault)
    :arrive(id) => @arrive(id)
    :beat(host) => {
      @send_heartbeat(host)
      @agenda.add(@now() + @plan.settings.heartbeat, :beat(host))
    }
    :review => if @next_review == @now() { @review() }
  }
}

fn Simulation.strike(edit self, fault: Fault) {
  @record(:struck(fault))
  match fault {
    :crash(host) => {
      @record_stops(host, @cluster.hosts[host].active_addresses(@now()), :crashed)
      @cluster.crash(host)
    }
    :restart(host) => {
      @record_stops(host, @cluster.hosts[host].active_addresses(@now()), :restarted)
      @cluster.restart(host)
    }
    :cut(host) => @is_cut[host] = true
    :heal(host) => @is_cut[host] = false
    :drain(host) => @cluster.set_draining(host, true)
    :resume(host) => @cluster.set_draining(host, false)
    :crash_coordinator => @cluster.crash_coordinator()
    :restart_coordinator => {
      @cluster.restart_coordinator()
      @plan_review(@now())
    }
  }
}

fn Simulation.record_stops(edit self, host: HostId, addresses: [AddressId], ending: Ending) {
  for address in addresses { @record(:stopped(host, address, ending)) }
}

fn Simulation.plan_review(edit self, at: Time) {
  @next_review = at
  @agenda.add(at, :review)
}

fn Simulation.review(edit self) {
  for decision in @cluster.review() { @record(:decided(decision)) }
  for host in 0..@plan.hosts.size {
    if @cluster.send_orders(host) is some(id) { @transmit(id) }
  }

  @next_review = none
  if @cluster.coordinator.next_deadline(@now()) is some(deadline) { @plan_review(deadline) }
}

fn Simulation.send_heartbeat(edit self, host: HostId) {
  if @cluster.send_heartbeat(host) is some(id) { @transmit(id) }
}

// Returns how long a message takes to arrive, or none if it's lost.
fn transit_time(edit rng: random.Rng, settings: Settings, loss: Percent) -> Duration? {
  if rng.below(100) < loss { return none }
  settings.latency + 1ms * rng.between(0, settings.jitter.ms())
}

fn Simulation.transmit(edit self, id: MessageId) {
  @record(:sent(@cluster.in_flight[id]))
  delay = transit_time(edit @rng, @plan.settings, @plan.settings.loss) else return @lose(id)
  if @is_cut[@cluster.in_flight[id].host] { return @lose(id) }
  @agenda.add(@now() + delay, :arrive(id))
}

fn Simulation.lose(edit self, id: MessageId) {
  @record(:lost(@cluster.in_flight[id]))
  @cluster.lose(id)
}

fn Simulation.arrive(edit self, id: MessageId) {
  host = @cluster.in_flight[id].host
  if @is_cut[host] { return @lose(id) }
  match @cluster.deliver(id) {
    :heard(decisions) => {
      for decision in decisions { @record(:decided(decision)) }
      @plan_review(@now())
    }
    :obeyed(change) => @follow_up(host, change)
  }
}

// What a host does once it has obeyed its orders.
fn Simulation.follow_up(edit self, host: HostId, change: Change) {
  @record_stops(host, change.released, :released)
  for address in change.claimed { @record(:claimed(host, address)) }

  // The address is unheld until the coordinator hears this, so it doesn't wait for the next beat.
  if not change.released.is_empty() { @send_heartbeat(host) }

  until = @cluster.hosts[host].orders.until
  if until > @now() { @agenda.add(until, :expire(host)) }
}
