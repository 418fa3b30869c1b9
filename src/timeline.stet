// The report's timeline: who did what, and when.
import unicode
import ./client { Response }
import ./cluster { Message }
import ./coordinator { Decision, Load }
import ./history { Event, Record, Request }
import ./protocol { AddressId, ClientId, HostId, Orders }
import ./scenario { Fault, Scenario }
import ./wording { host_name, indented, ip, ips, seconds, subnet_name }

data Line { who: Text, what: Text }

pub fn section(plan: Scenario, records: [Record]) -> Text {
  var rows = List<List<Text>>()
  for record in records {
    line = describe(plan, record.event) else continue
    rows.push([seconds(record.at), line.who, line.what])
  }

  "Timeline\n" + indented(unicode.format_table(rows, [:right]))
}

fn by_coordinator(take what: Text) -> Line { Line { who: "coordinator", what } }

fn by_host(plan: Scenario, host: HostId, take what: Text) -> Line {
  Line { who: host_name(plan, host), what }
}

fn by_client(plan: Scenario, client: ClientId, take what: Text) -> Line {
  Line { who: plan.clients[client].name, what }
}

fn by_network(take what: Text) -> Line { Line { who: "(network)", what } }

fn describe(plan: Scenario, event: Event) -> Line? {
  match event {
    :struck(fault) => describe_fault(plan, fault)
    :noticed(host, subnet, is_unplugged) => {
      state = if is_unplugged { "unplugged from" } else { "plugged into" }
      by_host(plan, host, "notices that it's {state} {subnet_name(plan, subnet)}")
    }
    :decided(decision) => by_coordinator(describe_decision(plan, decision))
    :claimed(host, address) => by_host(plan, host, "claims {ip(plan, address)}")
    :announced(host, address, number) => by_host(
      plan,
      host,
      "announces {ip(plan, address)} ({number} of {plan.settings.announcements})",
    )
    :missed(client, host) =>
      by_network("loses {host_name(plan, host)}'s announcement to {plan.clients[client].name}")
    :heard(client, announcement, response) =>
      by_client(plan, client, describe_response(plan, announcement.host, response))
    :requested(client, request) => by_client(plan, client, describe_request(plan, request))
    :stopped(host, address, ending) => by_host(plan, host, match ending {
      :released => "releases {ip(plan, address)}"
      :expired => "drops {ip(plan, address)}, as its holding time is over"
      :crashed | :restarted => "no longer answers for {ip(plan, address)}"
    })
    :sent(message) => describe_sending(plan, message)
    :arrived(_) => none  // What the receiver does about it has its own lines.
    :lost(message) => by_network(match message.payload {
      :heartbeat(heartbeat) =>
        "loses {host_name(plan, message.host)}'s heartbeat of {seconds(heartbeat.sent)}"
      :orders(orders) =>
        "loses {host_name(plan, message.host)}'s orders of {seconds(orders.issued)}"
    })
  }
}

fn describe_fault(plan: Scenario, fault: Fault) -> Line {
  match fault {
    :crash(host) => by_host(plan, host, "CRASHES")
    :restart(host) => by_host(plan, host, "RESTARTS")
    :cut(host) => by_host(plan, host, "IS CUT OFF from the coordinator")
    :heal(host) => by_host(plan, host, "IS RECONNECTED to the coordinator")
    :drain(host) => by_host(plan, host, "STARTS DRAINING")
    :resume(host) => by_host(plan, host, "STOPS DRAINING")
    :unplug(host, subnet) => by_host(plan, host, "IS UNPLUGGED from {subnet_name(plan, subnet)}")
    :plug(host, subnet) => by_host(plan, host, "IS PLUGGED INTO {subnet_name(plan, subnet)}")
    :crash_coordinator => by_coordinator("CRASHES")
    :restart_coordinator => by_coordinator("RESTARTS")
    :set_hold(hold) => by_coordinator("IS SET to a holding time of {seconds(hold)}")
    :lose_announcements(client) =>
      by_network("STARTS LOSING announcements to {plan.clients[client].name}")
    :deliver_announcements(client) =>
      by_network("STOPS LOSING announcements to {plan.clients[client].name}")
  }
}

fn describe_decision(plan: Scenario, decision: Decision) -> Text {
  match decision {
    :found_healthy(host) => "hears from {host_name(plan, host)}, and counts it as healthy"
    :found_silent(host) => "misses {host_name(plan, host)}'s heartbeats, and counts it as unhealthy"
    :saw_release(host, address) =>
      "frees {ip(plan, address)}: {host_name(plan, host)} confirms that it doesn't hold it"
    :saw_expiry(host, address) =>
      "frees {ip(plan, address)}: {host_name(plan, host)}'s holding time is over"
    :placed(host, address, among) =>
      "gives {ip(plan, address)} to {host_name(plan, host)} {loads(plan, address, among)}"
    :recalled(host, address, reason) => {
      why = match reason {
        :draining => "(it's draining)"
        :unplugged => "(it's unplugged from {subnet_name(plan, plan.subnet_of(address))})"
        :uneven(most, fewest) => loads(plan, address, [most, fewest])
      }

      "asks {host_name(plan, host)} to release {ip(plan, address)} {why}"
    }
  }
}

fn loads(plan: Scenario, address: AddressId, compared: [Load]) -> Text {
  counts = compared.map(load => "{host_name(plan, load.host)} has {load.count}")
  "(on {subnet_name(plan, plan.subnet_of(address))}, {counts.join(", ")})"
}

fn describe_sending(plan: Scenario, message: Message) -> Line {
  match message.payload {
    :heartbeat(heartbeat) => {
      var news = "refuses orders from before {seconds(heartbeat.obeyed)}"
      if heartbeat.is_draining { news.add(", and is draining") }
      if not heartbeat.unplugged.is_empty() {
        names = heartbeat.unplugged.map(subnet => subnet_name(plan, subnet))
        news.add(", and is unplugged from {names.join(", ")}")
      }

      by_host(plan, message.host, "sends a heartbeat: {news}")
    }
    :orders(orders) =>
      by_coordinator("orders {host_name(plan, message.host)} to hold {holdings(plan, orders)}")
  }
}

// Groups the addresses by their ends, soonest first.
fn holdings(plan: Scenario, orders: Orders) -> Text {
  if orders.holdings.is_empty() { return "nothing" }
  by_end = orders.holdings.group_by(holding => holding.until)
  groups = by_end.keys()
    .sorted()
    .map(end => "{ips(plan, by_end[end].map(holding => holding.address))} until {seconds(end)}")
  groups.join("; ")
}

fn describe_response(plan: Scenario, announcer: HostId, response: Response) -> Text {
  announcement = "{host_name(plan, announcer)}'s announcement"
  match response {
    :corrected(from) => "hears {announcement}, and forgets {host_name(plan, from)}"
    :ignored => "ignores {announcement}"
    :outdated => "discards {announcement}, which is older than what it knows"
    :no_news => "hears {announcement}, and has nothing to correct"
  }
}

fn describe_request(plan: Scenario, request: Request) -> Text {
  host = request.destination else return "asks who has its address, and nobody answers"
  name = host_name(plan, host)
  if request.did_ask { return "asks who has its address, and is served by {name}" }
  if request.is_served { "is served by {name}" } else { "tries {name}, and fails" }
}
