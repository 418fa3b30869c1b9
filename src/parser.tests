const sample = """
  # Two subnets, one of them IPv6.
  subnet office 203.0.113.0/24
  subnet lab 2001:db8::/64
  host web1 office lab   # It reaches both.
  host niño lab

  address 203.0.113.10 2001:db8::10
  client ana 203.0.113.10
  client ben 2001:db8::10 remember 0s deaf every 250ms
  set hold 1.5s
  set detection 0s
  set loss 20%
  set announcements 0
  set announcement-gap 2s
  set announcement-loss 5%
  at 1m crash niño
  at 0s restart coordinator
  at 5s lose announcements to ben
  at 6s unplug web1 lab
  at 7s plug niño lab
  at 8s set hold 250ms
  """

test "a scenario is read, with defaults for what it leaves out" {
  plan = parse(sample)
  expect plan.hosts
    == [DeclaredHost { name: "web1", subnets: [0, 1] }, DeclaredHost { name: "niño", subnets: [1] }]
  expect plan.addresses.map(address => "{address.ip} {address.subnet}")
    == ["203.0.113.10 0", "2001:db8::10 1"]
  expect plan.clients == [
    DeclaredClient { name: "ana", address: 0, interval: 1s, remember: 30s, is_deaf: false },
    DeclaredClient { name: "ben", address: 1, interval: 250ms, remember: 0s, is_deaf: true },
  ]
  expect plan.settings == Settings {
    hold: 1500ms,
    detection: 0s,
    loss: 20,
    announcements: 0,
    announcement_gap: 2s,
    announcement_loss: 5,
  }

  expect plan.faults == [
    ScheduledFault { at: 60s, fault: :crash(1), line_number: 16 },
    ScheduledFault { at: 0s, fault: :restart_coordinator, line_number: 17 },
    ScheduledFault { at: 5s, fault: :lose_announcements(1), line_number: 18 },
    ScheduledFault { at: 6s, fault: :unplug(0, 1), line_number: 19 },
    ScheduledFault { at: 7s, fault: :plug(1, 1), line_number: 20 },
    ScheduledFault { at: 8s, fault: :set_hold(250ms), line_number: 21 },
  ]
}

test "a file that was saved on Windows reads the same" {
  expect parse("\u{feff}" + sample.replace("\n", "\r\n")) == parse(sample)
}

// What's wrong with a line that's added to the sample.
fn mistake_in(line: Str) -> Text {
  _ = parse("{sample}\n{line}") catch e {
    expect e.line_number == sample.lines().size + 1
    return e.message
  }

  "nothing"
}

test mistake_in {
  "hots web2 office"                    => "expected a line that starts with subnet, host, address, client, set or at"
  "host web2"                           => "expected host NAME SUBNET..."
  "host web1 office"                    => "the name web1 is taken"
  "host coordinator office"             => "the name coordinator is taken"
  "host web\u{1b}2 office"              => "a name can have only letters, digits, dots, - and _"
  "host web2 attic"                     => "no subnet named attic is declared above"
  "subnet lab 10.0.0.0/8"               => "the name lab is taken"
  "subnet attic 10.0.0.1/8"             => "10.0.0.1/8 isn't a network, such as 203.0.113.0/24"
  "subnet attic 203.0.113.128/25"       => "203.0.113.128/25 overlaps the subnet office"
  "subnet attic ::ffff:203.0.113.0/120" => "::ffff:203.0.113.0/120 overlaps the subnet office"
  "address 203.0.113"                   => "203.0.113 isn't an IP address"
  "address 10.0.0.1"                    => "10.0.0.1 isn't in any subnet declared above"
  "address ::ffff:203.0.113.10"         => "::ffff:203.0.113.10 is declared twice"
  "client web1 203.0.113.10"            => "the name web1 is taken"
  "host ana office"                     => "the name ana is taken"
  "client cy 203.0.113.11"              => "no address 203.0.113.11 is declared above"
  "client cy 203.0.113.10 every"        => "expected client NAME IP [every TIME] [remember TIME] [deaf]"
  "set announcements -1"                => "-1 isn't a count, such as 0 or 3"
  "at 1s lose ana"                      => "expected lose announcements to CLIENT"
  "at 1s deliver announcements to web1" => "no client named web1 is declared above"
  "set speed 5s"                        => "there's no setting named speed"
  "set hold 5"                          => "5 isn't a time, such as 250ms, 5s or 2m"
  "set hold 0s"                         => "this time has to be at least 1ms"
  "set jitter 0s"                       => "nothing"
  "set latency 1500us"                  => "1500us isn't a whole number of milliseconds"
  "set loss 101%"                       => "101% isn't a whole percentage from 0% to 100%"
  "at -1s crash web1"                   => "-1s is negative"
  "at 1s crash web9"                    => "no host named web9 is declared above"
  "at 1s unplug niño office"            => "niño wasn't declared with the subnet office"
  "at 1s plug niño office"              => "niño wasn't declared with the subnet office"
  "at 1s unplug web1 attic"             => "no subnet named attic is declared above"
  "at 1s unplug coordinator lab"        => "no host named coordinator is declared above"
  "at 1s plug web1"                     => "expected plug HOST SUBNET"
  "at 1s unplug web1 office lab"        => "expected unplug HOST SUBNET"
  "at 1s set hold 0s"                   => "this time has to be at least 1ms"
  "at 1s set hold 1500us"               => "1500us isn't a whole number of milliseconds"
  "at 1s set hold"                      => "expected set hold TIME"
  "at 1s set hold 2s 3s"                => "expected set hold TIME"
  "at 1s set"                           => "expected set hold TIME"
  "at 1s set timeout 2s"                => "only hold can be set during a run, not timeout"
  "at 1s set loss"                      => "only hold can be set during a run, not loss"
  "at 1s set speed 5s"                  => "only hold can be set during a run, not speed"
  "at 1s explode web1"                  => "expected crash, restart, cut, heal, drain, resume, unplug, plug, lose, deliver or set hold"
  "at 1s crash"                         => "expected crash HOST"
  "at 1s drain web1 office"             => "expected drain HOST"
}

// A kind of fault's name and the rest of its form. A new kind won't compile until it's added here.
fn form_of(fault: Fault) -> (Str, Str) {
  match fault {
    :crash(_) | :crash_coordinator => ("crash", "HOST")
    :restart(_) | :restart_coordinator => ("restart", "HOST")
    :cut(_) => ("cut", "HOST")
    :heal(_) => ("heal", "HOST")
    :drain(_) => ("drain", "HOST")
    :resume(_) => ("resume", "HOST")
    :unplug(_, _) => ("unplug", "HOST SUBNET")
    :plug(_, _) => ("plug", "HOST SUBNET")
    :lose_announcements(_) => ("lose", "announcements to CLIENT")
    :deliver_announcements(_) => ("deliver", "announcements to CLIENT")
    :set_hold(_) => ("set hold", "TIME")
  }
}

test "a mistake in any kind of fault gets a message that leads to the right line" (fault: Fault) {
  (name, rest) = form_of(fault)
  host = if fault is :crash_coordinator | :restart_coordinator { "coordinator" } else { "web1" }
  operands = rest
    .replace("HOST", host)
    .replace("SUBNET", "lab")
    .replace("CLIENT", "ana")
    .replace("TIME", "2s")
  expect mistake_in("at 1s {name} {operands}") == "nothing"

  choices = mistake_in("at 1s x{name} {operands}").trim_prefix("expected ").replace(" or ", ", ")
  expect choices.split_text(", ").has(name)

  words = operands.words().list()
  for count in 0..words.size {
    expect mistake_in("at 1s {name} {words[..count].join(" ")}") == "expected {name} {rest}"
  }

  expect mistake_in("at 1s {name} {operands} now") == "expected {name} {rest}"
}

// The network of 2^bits addresses that has 10.0.0.member in it.
data Block { member: u8, bits: Int where 0 <= it <= 8, is_spelled_as_ipv6: Bool }

fn Block.has(self, member: Int) -> Bool { (member >> @bits) == (Int(@member) >> @bits) }

fn Block.is_member_reserved(self) -> Bool {
  @bits >= 2 and not (@has(Int(@member) - 1) and @has(Int(@member) + 1))
}

fn Block.spelling(self) -> Text {
  first = "10.0.0.{(Int(@member) >> @bits) << @bits}"
  if @is_spelled_as_ipv6 { "::ffff:{first}/{128 - @bits}" } else { "{first}/{32 - @bits}" }
}

test "two subnets are refused just if they share an address, however they're spelled" (
  a: Block,
  b: Block,
) {
  text = "subnet a {a.spelling()}\nsubnet b {b.spelling()}"
  if a.has(b.member) or b.has(a.member) {
    expect parse(text) fails Mistake { line_number: 2, .. }
  } else {
    expect parse(text).subnets.size == 2
    with_addresses = "{text}\naddress 10.0.0.{a.member} ::ffff:10.0.0.{b.member}"
    if a.is_member_reserved() or b.is_member_reserved() {
      expect parse(with_addresses) fails Mistake { line_number: 3, .. }
    } else {
      expect parse(with_addresses).addresses.map(address => address.subnet) == [0, 1]
    }
  }
}

type PrefixLength = Int where 0 <= it <= 32

fn dotted(number: Int) -> Text {
  [24, 16, 8, 0].map(shift => "{(number >> shift) % 256}").join(".")
}

// As IPv4, and in two ways as IPv6.
fn spellings(number: Int) -> List<Text> {
  hex = "{(number / 65536).hex(4)}:{(number % 65536).hex(4)}"
  [dotted(number), "::ffff:{dotted(number)}", "0:0:0:0:0:FFFF:{hex}"]
}

test "an IPv4 address can float just if a host could have it, however it's spelled" (
  member: u32,
  prefix: PrefixLength,
) {
  size = 1 << (32 - prefix)
  first = Int(member) / size * size
  for network in ["{dotted(first)}/{prefix}", "::ffff:{dotted(first)}/{prefix + 96}"] {
    for offset in [0, 1 % size, Int(member) - first, (size - 2).floor_mod(size), size - 1] {
      for spelling in spellings(first + offset) {
        text = "subnet other 2001:db8::/32\nsubnet net {network}\naddress {spelling}"
        if size <= 2 or 0 < offset < size - 1 {
          expect parse(text).addresses.map(address => "{address.ip}") == [dotted(first + offset)]
        } else {
          role = if offset == 0 { "network" } else { "broadcast" }
          _ = parse(text) catch e {
            message = "{dotted(first + offset)} is the {role} address of net"
            expect e == Mistake { line_number: 3, message }
            continue
          }

          panic("{spelling} is accepted in {network}")
        }
      }
    }
  }
}

test "the first and last addresses of any IPv6 subnet can float" {
  network = addr.parse_net("8000::/{each(1..128)}") else panic("it's a network")
  plan = parse("subnet net {network}\naddress {network.first} {network.last()}")
  expect plan.addresses.size == 2
}

test "damaged text is read or refused, without a panic" (position: u16, new_byte: u8?) {
  var damaged = copy sample.bytes
  index = Int(position) % damaged.size
  if new_byte is some(byte) { damaged[index] = byte } else { damaged.truncate(index) }
  text = damaged.utf8_lossy()
  _ = parse(text) catch e { expect 1 <= e.line_number <= text.lines().size }
}
