// The report's account of each client's outages.
import unicode
import ./experience {
  Cause, Condition, Experience, Missing, Outage, Recovery, Stale, Stop, Trigger, Unavailable,
}
import ./scenario { DeclaredClient, Scenario }
import ./wording { counted, host_name, indented, ip, seconds, subnet_name }

pub fn section(plan: Scenario, experiences: [Experience]) -> Text {
  var text = "Outages\n"
  for id, experience in experiences {
    client = plan.clients[id]
    failures = experience.outages.sum(outage => outage.failures())
    requests = counted(experience.requests, "request", "requests")
    text.add("  {client.name}, using {ip(plan, client.address)}: {failures} of {requests} failed\n")
    for outage in experience.outages { text.add(indented(indented(explain(plan, client, outage)))) }
  }

  text
}

fn explain(plan: Scenario, client: DeclaredClient, outage: Outage) -> Text {
  var rows = List<List<Text>>()
  for phase in outage.phases {
    rows.push([
      seconds(phase.start),
      "{phase.failures} failed",
      describe_cause(plan, client, phase.cause),
    ])
  }

  var span = "From {seconds(outage.start)} to the end"
  if outage.recovery is some(recovery) {
    span = "For {seconds(recovery.at - outage.start)} from {seconds(outage.start)}"
    rows.push([seconds(recovery.at), "served", describe_recovery(plan, client, recovery)])
  }

  details = indented(unicode.format_table(rows, [:right, :right]))
  "{span}, {describe_trigger(plan, client, outage.trigger)}\n{details}"
}

fn describe_trigger(plan: Scenario, client: DeclaredClient, trigger: Trigger?) -> Text {
  match trigger {
    none => "before any host had claimed the address"
    some(:stopped(stop)) => describe_stop(plan, stop)
    some(:unplugged(host, at)) => {
      subnet = subnet_name(plan, plan.subnet_of(client.address))
      "after {host_name(plan, host)} was unplugged from {subnet} at {seconds(at)}"
    }
  }
}

fn describe_stop(plan: Scenario, stop: Stop) -> Text {
  what = match stop.ending {
    :released => " released the address"
    :expired => "'s holding time ran out"
    :crashed => " crashed"
    :restarted => " restarted"
  }

  "after {host_name(plan, stop.host)}{what} at {seconds(stop.at)}"
}

fn describe_cause(plan: Scenario, client: DeclaredClient, cause: Cause) -> Text {
  subnet = plan.subnet_of(client.address)
  match cause {
    :stale(stale) => {
      holding = "{host_name(plan, stale.holder)} has held it since {seconds(stale.claimed)}"
      memory = "{client.name} remembers {host_name(plan, stale.remembered)}"
      "{holding}, but {memory}: {why_uncorrected(client, stale)}"
    }
    :holder_unplugged(host, progress) => {
      name = host_name(plan, host)
      why = match progress {
        :recalled => "the coordinator has asked for a release"
        :unnoticed => "{name} hasn't noticed yet"
        :noticed => "{name} has noticed, but the coordinator hasn't acted yet"
      }

      "{name} holds the address, but is unplugged from {subnet_name(plan, subnet)}: {why}"
    }
    :holder_down(host, until, is_old_promise) => {
      name = host_name(plan, host)
      wait = "{name} confirms a release or its holding time ends at {seconds(until)}"
      why = if is_old_promise { ", as promised before the holding time was shortened" } else { "" }
      "{name} is down, so the address can't move until {wait}{why}"
    }
    :release_unconfirmed(host) =>
      "{host_name(plan, host)} doesn't hold the address, but the coordinator hasn't heard that yet"
    :awaiting_orders(host, missing) => {
      wait = "which is waiting for orders to hold it{why_no_orders(missing)}"
      "the address is assigned to {host_name(plan, host)}, {wait}"
    }
    :assignee_cut_off(host) =>
      "the address is assigned to {host_name(plan, host)}, which is cut off from the coordinator"
    :coordinator_down => "the coordinator is down, so it can't renew or move the address"
    :coordinator_waiting =>
      "the coordinator has just started, and is waiting to hear from every host"
    :no_eligible_host(hosts) =>
      "the coordinator finds no host for {subnet_name(plan, subnet)}: {why_no_host(plan, hosts)}"
  }
}

// Returns what to add to the sentence, which is nothing if no message went missing.
fn why_no_orders(missing: Missing) -> Text {
  counts: List<(Int, Str, Str)> = [
    (missing.heartbeats_lost, "heartbeat was lost", "heartbeats were lost"),
    (missing.orders_lost, "set of orders was lost", "sets of orders were lost"),
    (missing.orders_late, "set of orders came too late", "sets of orders came too late"),
  ]
  var parts = List<Text>()
  for (count, singular, plural) in counts {
    if count > 0 { parts.push(counted(count, singular, plural)) }
  }

  if parts.is_empty() { "" } else { ": {parts.join(", ")}" }
}

fn why_no_host(plan: Scenario, hosts: [Unavailable]) -> Text {
  if hosts.is_empty() { return "none reaches it" }
  hosts.map(each => "{host_name(plan, each.host)} {describe_condition(each.condition)}").join(", ")
}

table describe_condition(condition: Condition) -> Str {
  :impaired(:down)      => "is down"
  :impaired(:cut_off)   => "is cut off"
  :impaired(:draining)  => "is draining"
  :impaired(:unplugged) => "is unplugged"
  :back                 => "is back but the coordinator doesn't know yet"
  :unheard              => "hasn't been heard from in time"
}

fn why_uncorrected(client: DeclaredClient, stale: Stale) -> Text {
  if client.is_deaf { return "it ignores announcements" }
  if stale.announced == 0 { return "announcements are turned off" }

  // One that had arrived would have corrected the client.
  on_the_way = stale.announced - stale.lost
  lost = "{counted(stale.lost, "announcement was", "announcements were")} lost"
  if on_the_way == 0 { return lost }
  if stale.lost == 0 {
    return "{counted(on_the_way, "announcement is", "announcements are")} on the way"
  }

  "{lost}, and {counted(on_the_way, "is", "are")} on the way"
}

fn describe_recovery(plan: Scenario, client: DeclaredClient, recovery: Recovery) -> Text {
  host = host_name(plan, recovery.host)
  match recovery.cure {
    :corrected => "an announcement has pointed {client.name} to {host}"
    :forgot => "{client.name}'s memory has expired, so it asks, and {host} answers"
    :asked => "{client.name} asks again who has the address, and {host} answers"
    :returned => "{host}, which {client.name} still remembers, has the address again"
    :replugged => "{host}, which {client.name} still remembers, is plugged in again"
  }
}
