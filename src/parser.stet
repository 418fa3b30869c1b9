// Reads a scenario from its text. README.md describes the format.
import addr
import time
import unicode
import ./protocol { ClientId, HostId, SubnetId }
import ./scenario {
  Address, Count, DeclaredClient, DeclaredHost, Fault, Percent, Period, Scenario, ScheduledFault,
  Settings, Subnet,
}

pub data Mistake { line_number: Int, message: Text }

// A mistake whose line isn't known yet.
data Problem { message: Text }

fn problem(take message: Text) -> Problem { Problem { message } }

pub fn parse(text: Str) -> Scenario uses nothing {
  var plan = Scenario {}
  for index, line in text.trim_prefix("\u{feff}").lines() {
    (content, _) = line.cut('#')
    line_number = index + 1
    read_line(edit plan, content.words().list(), line_number) catch e {
      fail Mistake { line_number, message: e.message }
    }
  }

  plan
}

fn read_line(edit plan: Scenario, words: [Str], line_number: Int) {
  match words {
    [] => {}
    ["subnet", name, network] => add_subnet(edit plan, name, network)
    ["host", name, _, ..] => add_host(edit plan, name, words[2..])
    ["address", _, ..] => for word in words[1..] { add_address(edit plan, word) }
    ["client", name, address, ..] => add_client(edit plan, name, address, words[3..])
    ["set", name, value] => change_setting(edit plan.settings, name, value)
    ["at", at, _, ..] => {
      scheduled = ScheduledFault {
        at: read_time(at),
        fault: read_fault(plan, words[2..]),
        line_number,
      }

      plan.faults.push(scheduled)
    }
    [keyword, ..] => fail problem("expected {usage(keyword)}")
  }
}

table usage(keyword: Str) -> Str {
  "subnet"  => "subnet NAME NETWORK"
  "host"    => "host NAME SUBNET..."
  "address" => "address IP..."
  "client"  => "client NAME IP [every TIME] [remember TIME] [deaf]"
  "set"     => "set SETTING VALUE"
  "at"      => "at TIME FAULT"
  else      => "a line that starts with subnet, host, address, client, set or at"
}

fn add_subnet(edit plan: Scenario, name: Str, word: Str) {
  check_spelling(name)
  if plan.subnets.any(subnet => subnet.name == name) { fail problem("the name {name} is taken") }
  network = read_network(word)
  if plan.subnets.first_where(subnet => subnet.network.overlaps(network)) is some(other) {
    fail problem("{word} overlaps the subnet {other.name}")
  }

  plan.subnets.push(Subnet { name, network })
}

fn add_host(edit plan: Scenario, name: Str, subnet_names: [Str]) {
  check_node_name(plan, name)
  var subnets = List<SubnetId>()
  for subnet_name in subnet_names { subnets.push_unique(find_subnet(plan, subnet_name)) }

  plan.hosts.push(DeclaredHost { name, subnets })
}

fn add_address(edit plan: Scenario, word: Str) {
  ip = read_ip(word)
  if plan.addresses.any(address => address.ip == ip) { fail problem("{word} is declared twice") }
  subnet = plan.subnets.find_where(each => each.network.contains(ip))
    else fail problem("{word} isn't in any subnet declared above")
  check_not_reserved(ip, plan.subnets[subnet])
  plan.addresses.push(Address { ip, subnet })
}

// A /31, a /32 and an IPv6 subnet set no address aside.
fn check_not_reserved(ip: addr.Addr, subnet: Subnet) {
  network = subnet.network
  if network.first is :v6(_, _) or network.prefix_length > 30 { return }
  if ip == network.first { fail problem("{ip} is the network address of {subnet.name}") }
  if ip == network.last() {
    fail problem("{ip} is the broadcast address of {subnet.name}")
  }
}

fn add_client(edit plan: Scenario, name: Str, word: Str, options: [Str]) {
  check_node_name(plan, name)
  ip = read_ip(word)
  address = plan.addresses.find_where(each => each.ip == ip)
    else fail problem("no address {word} is declared above")

  var client = DeclaredClient { name, address }, at = 0
  while at < options.size { at += read_option(edit client, options[at..]) }

  plan.clients.push(client)
}

// Reads the option that the words begin with, and returns how many of them it took.
fn read_option(edit client: DeclaredClient, words: [Str]) -> Int {
  match words {
    ["every", value, ..] => {
      client.interval = read_period(value)
      2
    }
    ["remember", value, ..] => {
      client.remember = read_time(value)
      2
    }
    ["deaf", ..] => {
      client.is_deaf = true
      1
    }
    else => fail problem("expected {usage("client")}")
  }
}

fn change_setting(edit settings: Settings, name: Str, value: Str) {
  match name {
    "run" => settings.run = read_period(value)
    "heartbeat" => settings.heartbeat = read_period(value)
    "timeout" => settings.timeout = read_period(value)
    "hold" => settings.hold = read_period(value)
    "detection" => settings.detection = read_time(value)
    "latency" => settings.latency = read_period(value)
    "jitter" => settings.jitter = read_time(value)
    "loss" => settings.loss = read_percent(value)
    "announcements" => settings.announcements = read_count(value)
    "announcement-gap" => settings.announcement_gap = read_period(value)
    "announcement-loss" => settings.announcement_loss = read_percent(value)
    else => fail problem("there's no setting named {name}")
  }
}

fn read_fault(plan: Scenario, words: [Str]) -> Fault {
  match words {
    ["crash", "coordinator"] => :crash_coordinator
    ["restart", "coordinator"] => :restart_coordinator
    ["set", "hold", value] => :set_hold(read_period(value))
    ["set", name, ..] if name != "hold" =>
      fail problem("only hold can be set during a run, not {name}")
    ["set", ..] => fail problem("expected set hold TIME")
    ["crash", name] => :crash(find_host(plan, name))
    ["restart", name] => :restart(find_host(plan, name))
    ["cut", name] => :cut(find_host(plan, name))
    ["heal", name] => :heal(find_host(plan, name))
    ["drain", name] => :drain(find_host(plan, name))
    ["resume", name] => :resume(find_host(plan, name))
    ["crash" | "restart" | "cut" | "heal" | "drain" | "resume", ..] =>
      fail problem("expected {words[0]} HOST")
    ["unplug" | "plug", name, subnet_name] => {
      host = find_host(plan, name)
      subnet = find_subnet(plan, subnet_name)
      if not plan.hosts[host].subnets.has(subnet) {
        fail problem("{name} wasn't declared with the subnet {subnet_name}")
      }

      if words[0] == "unplug" { :unplug(host, subnet) } else { :plug(host, subnet) }
    }
    ["unplug" | "plug", ..] => fail problem("expected {words[0]} HOST SUBNET")
    ["lose", "announcements", "to", name] => :lose_announcements(find_client(plan, name))
    ["deliver", "announcements", "to", name] => :deliver_announcements(find_client(plan, name))
    ["lose" | "deliver", ..] => fail problem("expected {words[0]} announcements to CLIENT")
    else => fail problem(
      "expected crash, restart, cut, heal, drain, resume, unplug, plug, lose, deliver or set hold"
    )
  }
}

fn find_subnet(plan: Scenario, name: Str) -> SubnetId {
  plan.subnets.find_where(subnet => subnet.name == name)
    else fail problem("no subnet named {name} is declared above")
}

fn find_host(plan: Scenario, name: Str) -> HostId {
  plan.hosts.find_where(host => host.name == name)
    else fail problem("no host named {name} is declared above")
}

fn find_client(plan: Scenario, name: Str) -> ClientId {
  plan.clients.find_where(client => client.name == name)
    else fail problem("no client named {name} is declared above")
}

fn check_node_name(plan: Scenario, name: Str) {
  check_spelling(name)
  is_taken =
    plan.hosts.any(host => host.name == name) or plan.clients.any(client => client.name == name)
  if is_taken or name == "coordinator" { fail problem("the name {name} is taken") }
}

// Names go into the report as they are, so this keeps control characters out of it.
fn check_spelling(name: Str) {
  for c in name.chars {
    if not (unicode.is_letter(c) or c.is_digit() or c is '-' | '_' | '.') {
      fail problem("a name can have only letters, digits, dots, - and _")
    }
  }
}

// An IPv4 address is the same address when it's spelled as IPv6.
fn read_ip(word: Str) -> addr.Addr {
  ip = addr.parse(word) else fail problem("{word} isn't an IP address")
  ip.unmapped()
}

// So is an IPv4 network, whose prefix is then 96 bits longer.
fn read_network(word: Str) -> addr.Net {
  network = addr.parse_net(word) else fail problem("{word} isn't a network, such as 203.0.113.0/24")
  first = network.first.unmapped()
  if first == network.first { return network }
  addr.Net(first, network.prefix_length - 96) else panic("a mapped network's prefix covers ::ffff")
}

fn read_time(word: Str) -> Duration {
  length =
    time.parse_duration(word) else fail problem("{word} isn't a time, such as 250ms, 5s or 2m")
  if length < 0s { fail problem("{word} is negative") }
  if length.round_down(1ms) != length {
    fail problem("{word} isn't a whole number of milliseconds")
  }

  length
}

fn read_period(word: Str) -> Period {
  Period.of(read_time(word)) else fail problem("this time has to be at least 1ms")
}

fn read_count(word: Str) -> Count {
  if word.to_int() is some(number) and Count.of(number) is some(count) { return count }
  fail problem("{word} isn't a count, such as 0 or 3")
}

fn read_percent(word: Str) -> Percent {
  if word.strip_suffix("%") is some(digits) and digits.to_int() is some(number) {
    if Percent.of(number) is some(percent) { return percent }
  }

  fail problem("{word} isn't a whole percentage from 0% to 100%")
}
