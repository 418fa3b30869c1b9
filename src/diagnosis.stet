// Works out why a request failed, what began its outage, and what ended it. Unlike the nodes, it
// can see everything. It changes nothing.
import ./cluster { Cluster }
import ./experience { Cause, Condition, Cure, Missing, Progress, Stale, Trigger, Unavailable }
import ./facts { ClientFacts, Facts, StopFacts }
import ./history { Request }
import ./protocol { AddressId, ClientId, HostId, SubnetId }

// Takes a failed request.
pub fn cause(id: ClientId, request: Request, facts: Facts, cluster: Cluster) -> Cause {
  client = facts.clients[id]
  holder = cluster.holder(client.address) else return why_unheld(client.address, facts, cluster)
  address = facts.addresses[client.address]
  if cluster.hosts[holder].is_unplugged(address.subnet) {
    return :holder_unplugged(holder, progress(holder, client.address, cluster))
  }

  :stale(Stale {
    remembered: request.destination else panic("a client that asks finds the holder"),
    holder,
    claimed: address.claimed,
    announced: address.announced,
    lost: client.announcements_lost,
  })
}

fn progress(holder: HostId, address: AddressId, cluster: Cluster) -> Progress {
  entry = cluster.coordinator.entries[address]
  if entry.lease is some(lease) and lease.is_recalled { return :recalled }
  if cluster.hosts[holder].known_unplugged.has(entry.subnet) { :noticed } else { :unnoticed }
}

fn why_unheld(address: AddressId, facts: Facts, cluster: Cluster) -> Cause {
  coordinator = cluster.coordinator
  lease = coordinator.entries[address].lease else {
    if not coordinator.is_up { return :coordinator_down }
    if coordinator.is_waiting(cluster.now) { return :coordinator_waiting }
    return :no_eligible_host(unavailable_hosts(coordinator.entries[address].subnet, cluster))
  }

  // Until the lease is released or runs out, even a working coordinator could only wait.
  host = cluster.hosts[lease.host]
  if not host.is_up and cluster.now < lease.until {
    is_old_promise = lease.until > facts.hosts[lease.host].newest_heard + coordinator.timing.hold
    return :holder_down(lease.host, lease.until, is_old_promise)
  }

  if not coordinator.is_up {
    if not has_orders_coming(lease.host, address, cluster) { return :coordinator_down }
  } else if lease.is_recalled or host.orders.issued > lease.granted {
    return :release_unconfirmed(lease.host)
  }

  if cluster.is_cut[lease.host] { return :assignee_cut_off(lease.host) }

  tally = facts.addresses[address].tally
  :awaiting_orders(lease.host, Missing {
    heartbeats_lost: facts.hosts[lease.host].heartbeats_lost - tally.heartbeats_lost_before,
    orders_lost: tally.orders_lost,
    orders_late: tally.orders_late,
  })
}

// Takes a subnet on which the coordinator finds no host. It goes by how each host really is, since
// the coordinator can't tell a crash from a cut, and hears late of a drain or a cable.
fn unavailable_hosts(subnet: SubnetId, cluster: Cluster) -> List<Unavailable> {
  var found = List<Unavailable>()
  for id, member in cluster.coordinator.members {
    if member.subnets.has(subnet) {
      found.push(Unavailable { host: id, condition: condition(id, subnet, cluster) })
    }
  }

  found
}

fn condition(id: HostId, subnet: SubnetId, cluster: Cluster) -> Condition {
  if cluster.impairment(id, subnet) is some(impairment) { return :impaired(impairment) }

  coordinator = cluster.coordinator
  if coordinator.members[id].is_healthy(coordinator.timing, cluster.now) { :back } else { :unheard }
}

// Whether orders are on their way that the host would claim the address on, if they arrived now.
fn has_orders_coming(host: HostId, address: AddressId, cluster: Cluster) -> Bool {
  cluster.in_flight.any(
    (_, message) => message.host == host
      and message.payload is :orders(orders)
      and orders.allows(address, cluster.now)
      and cluster.hosts[host].would_obey(orders)
  )
}

// Takes an outage's first request. It's about the host that the client tried, or else the latest
// holder.
pub fn trigger(address: AddressId, request: Request, facts: Facts, cluster: Cluster) -> Trigger? {
  known = facts.addresses[address]
  holder = cluster.holder(address)
  host = (request.destination else holder) else return known.last_stop.map(blame)
  if host != holder { return known.last_stop_by_host.get(host).map(blame) }
  :unplugged(host, try cluster.hosts[host].unplugged_since(known.subnet))
}

fn blame(stopped: StopFacts) -> Trigger {
  since = stopped.unplugged_since else return :stopped(stopped.stop)
  :unplugged(stopped.stop.host, since)
}

// Takes the request that ends an outage.
pub fn cure(client: ClientFacts, served: Request) -> Cure {
  if client.last_destination is none { return :asked }
  if served.did_ask { return :forgot }

  // Announcements can point it to another host and then back to the one that it last tried.
  if client.was_corrected { return :corrected }
  if client.was_claimed { :returned } else { :replugged }
}
