// Writes the chart, the outages and the final spread from the ledger alone, and compares them with
// what a student reads. It shares no wording and no diagnosis with the report.
import ./chart
import ./history { Request }
import ./ledger { Ledger }
import ./outages
import ./scenario { Scenario }
import ./simulation { Outcome }
import ./spread

// The detail is as it stood at the last of the failures.
data Row { start: Duration, failures: Int, reason: Text, detail: Text }

// What the report should say of one client.
data Account {
  strip: List<Text> = [],
  lines: List<Text> = [],
  // These are of the outage that's going on, if there is one.
  trigger: Text = "",
  rows: List<Row> = [],
}

pub fn check_report(plan: Scenario, outcome: Outcome) {
  var ledger = Ledger(plan), accounts = List.filled(plan.clients.size, Account {})
  for record in outcome.timeline {
    begin_columns(edit ledger, edit accounts, record.at)
    ledger.advance(record.at)
    if record.event is :requested(id, request) { accounts[id].note(ledger, id, request) }
    ledger.check(record, outcome)
  }

  begin_columns(edit ledger, edit accounts, plan.settings.run)
  ledger.advance(plan.settings.run)

  strips = lines_of(chart.section(plan, outcome.clients))[2..]
  var expected: List<Text> = ["Outages"]
  for id, edit account in accounts {
    declared = plan.clients[id]
    expect strips[id] == "{declared.name} {account.strip.join("")}"

    if account.rows.first() is some(first) {
      account.end_outage("From {time(first.start)} to the end")
    }

    client = ledger.clients[id]
    tally = "{client.failures} of {client.requests} requests failed"
    expected.push("{declared.name}, using {plan.addresses[declared.address].ip}: {tally}")
    expected.extend(account.lines)
  }

  has_u = accounts.any(account => account.strip.has("u"))
  expect (strips.last() == "(u the host that has the address is unplugged)") == has_u
  expect lines_of(outages.section(plan, outcome.clients)) == expected
  expect lines_of(spread.section(plan, outcome)) == final_spread(ledger)
}

// The examples check the layout, so here only the words matter.
fn lines_of(text: Str) -> List<Text> { text.lines().map(line => line.words().list().join(" ")) }

fn time(at: Duration) -> Text { "{at.float_seconds().to_fixed(3)}s" }

fn name(ledger: Ledger, host: Int) -> Text { ledger.plan.hosts[host].name }

fn subnet_of(ledger: Ledger, address: Int) -> Text {
  ledger.plan.subnets[ledger.plan.addresses[address].subnet].name
}

// Adds the chart's columns that start before the time.
fn begin_columns(edit ledger: Ledger, edit accounts: [Account], before: Duration) {
  while accounts.first() is some(first) {
    start = ledger.plan.settings.run * first.strip.size / 60
    if start >= before { return }
    ledger.advance(start)
    for id, edit account in accounts {
      account.strip.push(if account.rows.is_empty() { "." } else { mark(ledger, id) })
    }
  }
}

fn mark(ledger: Ledger, id: Int) -> Text {
  holder = ledger.addresses[ledger.plan.clients[id].address].active_on else return "x"
  if ledger.is_unplugged(holder, ledger.plan.clients[id].address) { return "u" }
  if ledger.clients[id].remembered(ledger.now) is some(host) and host != holder { "!" } else { "-" }
}

// Takes a request that the ledger has yet to see.
fn Account.note(edit self, ledger: Ledger, id: Int, request: Request) {
  now = ledger.now
  if request.is_served {
    start = @rows.first()?.start else return
    @end_outage("For {time(now - start)} from {time(start)}")
    @lines.push("{time(now)} served {recovery(ledger, id, request)}")
    return
  }

  // A column that starts at this very moment will get the same mark when it's added.
  column = min(now.ms() * 60 / ledger.plan.settings.run.ms(), 59)
  if column < @strip.size { @strip[column] = mark(ledger, id) }

  if @rows.is_empty() { @trigger = trigger(ledger, id, request) }
  row = failure(ledger, id, request)
  if edit @rows.last() is some(last) and last.reason == row.reason {
    last.failures += 1
    last.detail = row.detail
  } else {
    @rows.push(row)
  }
}

fn Account.end_outage(edit self, span: Str) {
  @lines.push("{span}, {@trigger}")
  for row in replace(edit @rows, []) {
    @lines.push("{time(row.start)} {row.failures} failed {row.reason}{row.detail}")
  }
}

fn trigger(ledger: Ledger, id: Int, request: Request) -> Text {
  found = ledger.trigger(id, request) else return "before any host had claimed the address"
  match found {
    :unplugged(host, at) => {
      subnet = subnet_of(ledger, ledger.plan.clients[id].address)
      "after {name(ledger, host)} was unplugged from {subnet} at {time(at)}"
    }
    :stopped(stop) => {
      host = name(ledger, stop.host)
      match stop.ending {
        :released => "after {host} released the address at {time(stop.at)}"
        :expired => "after {host}'s holding time ran out at {time(stop.at)}"
        :crashed => "after {host} crashed at {time(stop.at)}"
        :restarted => "after {host} restarted at {time(stop.at)}"
      }
    }
  }
}

fn failure(ledger: Ledger, id: Int, request: Request) -> Row {
  declared = ledger.plan.clients[id]
  address = ledger.addresses[declared.address]
  var row = Row { start: ledger.now, failures: 1, reason: "", detail: "" }
  if ledger.unplugged_holder(declared.address) is some(holder) {
    row.reason = why_still_held(ledger, holder, declared.address)
  } else if address.active_on is some(holder) and request.destination is some(tried) {
    holding = "{name(ledger, holder)} has held it since {time(address.claimed)}"
    row.reason = "{holding}, but {declared.name} remembers {name(ledger, tried)}: "
    row.detail = why_uncorrected(ledger, id)
  } else {
    row.reason = why_unheld(ledger, declared.address)
    if address.leased_to is some(host) and row.reason.ends_with("waiting for orders to hold it") {
      row.detail = what_went_missing(ledger, host, declared.address)
    }
  }

  row
}

fn why_still_held(ledger: Ledger, host: Int, id: Int) -> Text {
  holder = name(ledger, host)
  start = "{holder} holds the address, but is unplugged from {subnet_of(ledger, id)}"
  if ledger.addresses[id].is_recalled { return "{start}: the coordinator has asked for a release" }
  if not ledger.cable(host, ledger.plan.addresses[id].subnet).seems_unplugged {
    return "{start}: {holder} hasn't noticed yet"
  }

  "{start}: {holder} has noticed, but the coordinator hasn't acted yet"
}

fn why_uncorrected(ledger: Ledger, id: Int) -> Text {
  declared = ledger.plan.clients[id]
  if declared.is_deaf { return "it ignores announcements" }
  if ledger.plan.settings.announcements == 0 { return "announcements are turned off" }

  claimed = ledger.addresses[declared.address].claimed
  coming = ledger.clients[id].on_the_way.count(each => each.sent >= claimed)
  are = if coming == 1 { "is" } else { "are" }
  missed = ledger.clients[id].missed
  lost = if missed == 1 { "1 announcement was lost" } else { "{missed} announcements were lost" }
  match (missed, coming) {
    (_, 0) => lost
    (0, 1) => "1 announcement is on the way"
    (0, _) => "{coming} announcements are on the way"
    else => "{lost}, and {coming} {are} on the way"
  }
}

fn why_unheld(ledger: Ledger, id: Int) -> Text {
  address = ledger.addresses[id]
  if address.leased_to is some(host)
      and ledger.crashed.has(host)
      and ledger.now < address.promised_until {
    holder = name(ledger, host)
    wait = "{holder} confirms a release or its holding time ends at {time(address.promised_until)}"
    reason = "{holder} is down, so the address can't move until {wait}"
    if ledger.hold_explains(host, address.promised_until) { return reason }

    // A student is never told of a shortening that didn't happen.
    expect not ledger.holds.is_sorted()
    return "{reason}, as promised before the holding time was shortened"
  }

  if address.leased_to is some(host) and ledger.is_waiting_for_orders(host, id) {
    assigned = "the address is assigned to {name(ledger, host)}"
    if ledger.cut.has(host) { return "{assigned}, which is cut off from the coordinator" }
    return "{assigned}, which is waiting for orders to hold it"
  }

  if not ledger.is_coordinator_up {
    return "the coordinator is down, so it can't renew or move the address"
  }

  if address.leased_to is some(host) {
    return "{name(ledger, host)} doesn't hold the address, but the coordinator hasn't heard that yet"
  }

  if ledger.is_waiting_for_hosts() {
    return "the coordinator has just started, and is waiting to hear from every host"
  }

  var hosts = List<Text>()
  for host in 0..ledger.plan.hosts.size {
    if ledger.can_reach(host, id) {
      hosts.push("{name(ledger, host)} {why_unused(ledger, host, id)}")
    }
  }

  list = if hosts.is_empty() { "none reaches it" } else { hosts.join(", ") }
  "the coordinator finds no host for {subnet_of(ledger, id)}: {list}"
}

fn what_went_missing(ledger: Ledger, host: Int, id: Int) -> Text {
  missing = ledger.missing(host, id)
  var text = ""
  if missing.heartbeats_lost == 1 { text.add(", 1 heartbeat was lost") }
  if missing.heartbeats_lost > 1 { text.add(", {missing.heartbeats_lost} heartbeats were lost") }
  if missing.orders_lost == 1 { text.add(", 1 set of orders was lost") }
  if missing.orders_lost > 1 { text.add(", {missing.orders_lost} sets of orders were lost") }
  if missing.orders_late == 1 { text.add(", 1 set of orders came too late") }
  if missing.orders_late > 1 {
    text.add(", {missing.orders_late} sets of orders came too late")
  }

  if text.is_empty() { "" } else { ":{text[1..]}" }
}

fn why_unused(ledger: Ledger, host: Int, id: Int) -> Text {
  if ledger.crashed.has(host) { return "is down" }
  if ledger.cut.has(host) { return "is cut off" }
  if ledger.draining.has(host) { return "is draining" }
  if ledger.is_unplugged(host, id) { return "is unplugged" }
  if ledger.is_healthy(host) { return "is back but the coordinator doesn't know yet" }
  "hasn't been heard from in time"
}

fn recovery(ledger: Ledger, id: Int, request: Request) -> Text {
  found = ledger.recovery(id, request) else panic("the request ends an outage")
  client = ledger.plan.clients[id].name
  host = name(ledger, found.host)
  match found.cure {
    :corrected => "an announcement has pointed {client} to {host}"
    :forgot => "{client}'s memory has expired, so it asks, and {host} answers"
    :asked => "{client} asks again who has the address, and {host} answers"
    :returned => "{host}, which {client} still remembers, has the address again"
    :replugged => "{host}, which {client} still remembers, is plugged in again"
  }
}

fn final_spread(ledger: Ledger) -> List<Text> {
  plan = ledger.plan
  var lines: List<Text> = ["Final spread at {time(plan.settings.run)}"]
  for id, subnet in plan.subnets {
    lines.push("{subnet.name} {subnet.network}")
    for host, declared in plan.hosts {
      if declared.subnets.has(id) {
        lines.push("{declared.name}{condition(ledger, host, id)} {holdings(ledger, id, host)}")
      }
    }

    unheld = holdings(ledger, id, none)
    if unheld != "0" { lines.push("(no host) {unheld}") }
  }

  lines
}

fn condition(ledger: Ledger, host: Int, subnet: Int) -> Text {
  if ledger.crashed.has(host) { return " (crashed)" }
  if ledger.cut.has(host) { return " (cut off)" }
  if ledger.draining.has(host) { return " (draining)" }
  if ledger.cable(host, subnet).is_unplugged { " (unplugged)" } else { "" }
}

fn holdings(ledger: Ledger, subnet: Int, holder: Size?) -> Text {
  var ips = List<Text>()
  for id, address in ledger.plan.addresses {
    if address.subnet == subnet and ledger.addresses[id].active_on == holder {
      ips.push("{address.ip}")
    }
  }

  if ips.is_empty() { "0" } else { "{ips.size} {ips.join(", ")}" }
}
