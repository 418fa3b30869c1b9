import ./fixtures { play, two_hosts }

// With a second address, so that a and b each claim one at 20ms.
fn outcome_of(extra_lines: Str, seed: Int = 1, keeps_routine: Bool = false) -> Outcome {
  play("{two_hosts}\naddress 10.0.0.2\nset run 30s\n{extra_lines}", seed, keeps_routine).outcome
}

// Each time that an address started or stopped on a host, after the first second.
fn moves(extra_lines: Str) -> List<Text> {
  names = ["a", "b"]
  outcome_of(extra_lines).timeline
    .filter(record => record.at > 1s)
    .filter_map(record => match record.event {
      :claimed(host, address) => "{record.at} {names[host]} claimed {address}"
      :stopped(host, address, ending) => "{record.at} {names[host]} {ending.name} {address}"
      else => none
    })
}

test "nothing moves while nothing goes wrong" { expect moves("") == [] }

test "after a crash, the address moves one holding time after the last heartbeat" {
  expect moves("at 10s crash a") == ["10s a crashed 0", "14.01s b claimed 0"]
}

test "a host that's cut off serves until its holding time ends, and then gets its share back" {
  expect moves("at 10s cut a\nat 20s heal a")
    == ["14s a expired 0", "14.01s b claimed 0", "20.02s b released 1", "20.04s a claimed 1"]
}

test "a cut loses the messages that are on their way" {
  expect moves("at 9005ms cut a") == ["13s a expired 0", "13.01s b claimed 0"]
}

test "a cut that heals within the holding time moves nothing" {
  expect moves("at 10s cut a\nat 13s heal a") == []
}

test "a drained host hands over in two messages" {
  expect moves("at 10s drain a\nat 20s resume a")
    == ["10.02s a released 0", "10.04s b claimed 0", "20.02s b released 1", "20.04s a claimed 1"]
}

test "an unplugged host hands over once it has noticed, and later gets its share back" {
  expect moves("at 10s unplug a net\nat 20s plug a net")
    == ["12.02s a released 0", "12.04s b claimed 0", "22.02s b released 1", "22.04s a claimed 1"]
}

test "a restarted coordinator asks an unplugged host only once its wait is over" {
  faults = "at 9s crash b\nat 9s unplug a net\nat 10s restart coordinator"
  expect moves(faults) == ["9s b crashed 1", "13.01s a released 0"]
}

test "a host that restarts at once gets its address back without waiting" {
  expect moves("at 10s restart a") == ["10s a restarted 0", "10.02s a claimed 0"]
}

test "without the coordinator every address stops, until it's back" {
  expect moves("at 10s crash coordinator\nat 20s restart coordinator")
    == ["14s a expired 0", "14s b expired 1", "20.02s a claimed 0", "20.02s b claimed 1"]
}

test "a coordinator that has lived through every kind of host fault still evens things out" {
  faults =
    "at 2s crash a\nat 3s cut b\nat 9s drain a\nat 10s restart a\nat 12s heal b\nat 20s resume a"
  expect moves(faults) == [
    "2s a crashed 0",
    "7s b expired 1",
    "12.02s b claimed 0",
    "12.02s b claimed 1",
    "20.02s b released 1",
    "20.04s a claimed 1",
  ]
}

// Host a answers until 14s whatever the coordinator is set to, since it can't be told.
test "a shorter holding time moves an address only when the time that was promised is over" {
  expect moves("at 10s cut a\nat 11s set hold 2s") == ["14s a expired 0", "14.01s b claimed 0"]
  expect moves("at 10s set hold 2s\nat 12s crash a") == ["12s a crashed 0", "14.01s b claimed 0"]
  expect moves("at 10s set hold 2s\nat 14s crash a") == ["14s a crashed 0", "15.01s b claimed 0"]
}

// At 20.03s, b's address goes to a, whose crash the coordinator has yet to notice.
test "an address that's assigned after the holding time was shortened gets the new time" {
  faults = "set hold 60s\nat 10s set hold 2s\nat 20s crash a\nat 20s drain b\nat 25s resume b"
  expect moves(faults) == ["20s a crashed 0", "20.02s b released 1", "25.02s b claimed 1"]
}

// At 10.02s, a is told to hold nothing until 15s, just before b is renewed. It then gains c's
// address.
test "hosts whose times end together drop their addresses in the order that they got that time" {
  faults = "at 0s drain a\nat 10s resume a\nat 10s drain c\nat 10500ms crash coordinator"
  outcome = play("{two_hosts}\nhost c net\naddress 10.0.0.2\n{faults}").outcome
  expect outcome.timeline.filter(record => record.at == 15s).map(record => record.event)
    == [:stopped(0, 1, :expired), :stopped(1, 0, :expired)]
}

test "a longer holding time counts from a heartbeat that was already on its way" {
  expect moves("at 9005ms set hold 8s\nat 10s crash a") == ["10s a crashed 0", "17.01s b claimed 0"]
  expect moves("at 9011ms set hold 8s\nat 10s crash a") == ["10s a crashed 0", "14.01s b claimed 0"]
}

test "a holding time can be longer than any run, and stays promised" {
  faults = "at 5s set hold 2000000h\nat 7s set hold 2s\nat 10s crash a\nat 25s restart a"
  expect moves(faults) == ["10s a crashed 0", "25.02s a claimed 0"]
}

// Orders come back within 210ms of a heartbeat, so they're never more than 1.21s old.
test "hosts that are heard in time lose nothing, however the holding time changes" (seed: u32) {
  var rng = random.new(seed), lines = "set latency 5ms\nset jitter 100ms\nset timeout 9s\n"
  for _ in 0..rng.between(1, 20) {
    lines.add("at {rng.below(3000) * 10}ms set hold {rng.between(5, 40) * 250}ms\n")
  }

  outcome = outcome_of(lines, seed)
  expect outcome.timeline.count(record => record.event is :claimed(_, _)) == 2
  expect not outcome.timeline.any(
    record => record.event is :stopped(_, _, _) | :decided(:found_silent(_))
  )
}

test "setting the holding time that's already in force changes nothing" (seed: u32, at: u8) {
  lossy = "set loss 50%\nset jitter 500ms\nat 9s restart coordinator"
  shown =
    outcome_of("{lossy}\nat {Int(at) * 100}ms set hold 5s", seed, keeps_routine: true).timeline
  expect shown.filter(record => record.event is not :struck(:set_hold(_)))
    == outcome_of(lossy, seed, keeps_routine: true).timeline
}

test "the seed decides which messages are lost" (seed: u32) {
  lossy = "set loss 50%\nset jitter 500ms"
  expect outcome_of(lossy, seed).timeline == outcome_of(lossy, seed).timeline
  expect outcome_of(lossy, seed).timeline != outcome_of(lossy, Int(seed) + 1).timeline
}

// A mark for each of a client's requests, from 1s to 30s: the host that served it, or a dash.
fn served(client_options: Str, extra_lines: Str) -> Text {
  outcome = outcome_of("client ana 10.0.0.1 {client_options}\n{extra_lines}", keeps_routine: true)
  var marks = ""
  for record in outcome.timeline {
    if record.event is :requested(_, request) {
      marks.add(
        if not request.is_served { "-" } else if request.destination == 0 { "a" } else { "b" }
      )
    }
  }

  marks
}

test "a client recovers when an announcement reaches it, or else when it forgets" {
  crash = "at 10s crash a"
  lost = "{crash}\nat 0s lose announcements to ana"
  expect served("", crash) == "aaaaaaaaa-----bbbbbbbbbbbbbbbb"
  expect served("", "{lost}\nat 16s deliver announcements to ana")
    == "aaaaaaaaa-------bbbbbbbbbbbbbb"
  expect served("", "{lost}\nat 17s deliver announcements to ana")
    == "aaaaaaaaa---------------------"
  expect served("remember 20s", lost) == "aaaaaaaaa-----------bbbbbbbbbb"
  expect served("remember 20s deaf", crash) == "aaaaaaaaa-----------bbbbbbbbbb"
  expect served("remember 20s", "{crash}\nset announcements 0") == "aaaaaaaaa-----------bbbbbbbbbb"
  expect served("remember 0s deaf", crash) == "aaaaaaaaa-----bbbbbbbbbbbbbbbb"
}

test "a host stops announcing an address that it has lost, and starts afresh on a new claim" {
  outcome = outcome_of(
    "set announcement-gap 5s\nat 2s restart a\nat 9s crash a\nat 9s crash b",
    keeps_routine: true,
  )
  times =
    outcome.timeline.filter(record => record.event is :announced(_, 0, _)).map(record => record.at)
  expect times == [20ms, 2020ms, 7020ms]
}

// They're sent at 20ms, 1.02s and 2.02s, and the first is on its way when the cable is pulled.
test "an unplugged host's announcements are lost as they're sent" {
  outcome =
    outcome_of("client ana 10.0.0.1\nat 25ms unplug a net\nat 2s plug a net", keeps_routine: true)
  fates = outcome.timeline.filter_map(record => match record.event {
    :heard(_, _, _) => "{record.at} heard"
    :missed(_, _) => "{record.at} lost"
    else => none
  })

  expect fates == ["30ms heard", "1.02s lost", "2.03s heard"]
}

test "clients don't change what the hosts do" (seed: u32) {
  lossy = "set loss 50%\nset jitter 500ms"
  watched = outcome_of("{lossy}\nclient ana 10.0.0.1\nset announcement-loss 50%", seed).timeline
  expect watched.filter(record => record.event is :decided(_) | :claimed(_, _) | :stopped(_, _, _))
    == outcome_of(lossy, seed).timeline
}

// With this much jitter, a's last announcements can arrive after b's first.
test "an announcement that was overtaken doesn't send a client back to the old holder" {
  network =
    "set jitter 3s\nset timeout 20s\nset hold 20s\nset announcements 99\nset announcement-gap 100ms"
  var discarded = 0
  for seed in 0..50 {
    outcome = outcome_of("client ana 10.0.0.1\n{network}\nat 8s drain a", seed)
    responses = outcome.timeline.filter_map(record => match record.event {
      :heard(_, _, response) => response
      else => none
    })

    expect not responses.has(:corrected(1))
    discarded += responses.count(response => response is :outdated)
  }

  expect discarded > 0
}

// With this seed, the first heartbeat that arrives after the restart had been overtaken before it.
test "a host that nobody asked for its address doesn't release it" {
  network = "subnet net 10.0.0.0/24\nhost a net\naddress 10.0.0.1\nset jitter 4s"
  outcome = play("{network}\nat 10s restart coordinator", seed: 3).outcome
  expect outcome.timeline.filter(record => record.event is :stopped(_, _, :released)) == []
}

// When a host noticed that its cable was out or in.
fn notices(faults: Str) -> Text {
  found = outcome_of(faults).timeline.filter_map(record => match record.event {
    :noticed(_, _, is_unplugged) => "{record.at} {if is_unplugged { "out" } else { "in" }}"
    else => none
  })

  found.join(", ")
}

test notices {
  "at 4s unplug a net\nat 9s plug a net"                     => "6s out, 11s in"
  "at 0s unplug a net"                                       => "2s out"
  "at 4s plug a net"                                         => ""
  "at 4s unplug a net\nat 5s unplug a net"                   => "6s out"

  // A change has to outlast the faults of the millisecond in which it would be noticed.
  "at 4s unplug a net\nat 6s plug a net"                     => ""
  "at 4s unplug a net\nat 6001ms plug a net"                 => "6s out, 8.001s in"
  "at 4s unplug a net\nat 5s plug a net\nat 5s unplug a net" => "7s out"
  "at 4s unplug a net\nat 7s plug a net\nat 8s unplug a net" => "6s out"
  "set detection 0s\nat 4s unplug a net"                     => "4s out"
  "set detection 0s\nat 4s unplug a net\nat 4s plug a net"   => ""
  "set detection 2000000h\nat 4s unplug a net"               => ""

  // A host that's down notices nothing, and one that has restarted knows already.
  "at 4s unplug a net\nat 6s crash a"                        => ""
  "at 4s unplug a net\nat 4s restart a\nat 9s plug a net"    => "11s in"
  "at 4s restart a\nat 4s unplug a net"                      => "6s out"
}
