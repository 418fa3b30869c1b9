import ./parser

// Hosts a and b share two addresses, which they claim at 20ms.
fn play(extra_lines: Str, seed: Int = 1) -> Outcome {
  base = "subnet net 10.0.0.0/24\nhost a net\nhost b net\naddress 10.0.0.1 10.0.0.2\nset run 30s"
  run(parser.parse("{base}\n{extra_lines}"), seed)
}

// Each time that an address started or stopped on a host, after the first second.
fn moves(extra_lines: Str) -> List<Text> {
  names = ["a", "b"]
  play(extra_lines).timeline
    .filter(record => record.at > 1s)
    .filter_map(record => match record.event {
      :claimed(host, address) => "{record.at} {names[host]} claimed {address}"
      :stopped(host, address, ending) => "{record.at} {names[host]} {ending.name} {address}"
      else => none
    })
}

test "nothing moves while nothing goes wrong" { expect moves("") == [] }

test "after a crash, the address moves one holding time after the last heartbeat" {
  expect moves("at 10s crash a") == ["10s a crashed 0", "14.01s b claimed 0"]
}

test "a host that's cut off serves until its holding time ends, and then gets its share back" {
  expect moves("at 10s cut a\nat 20s heal a")
    == ["14s a expired 0", "14.01s b claimed 0", "20.02s b released 1", "20.04s a claimed 1"]
}

test "a cut loses the messages that are on their way" {
  expect moves("at 9005ms cut a") == ["13s a expired 0", "13.01s b claimed 0"]
}

test "a cut that heals within the holding time moves nothing" {
  expect moves("at 10s cut a\nat 13s heal a") == []
}

test "a drained host hands over in two messages" {
  expect moves("at 10s drain a\nat 20s resume a")
    == ["10.02s a released 0", "10.04s b claimed 0", "20.02s b released 1", "20.04s a claimed 1"]
}

test "a host that restarts at once gets its address back without waiting" {
  expect moves("at 10s restart a") == ["10s a restarted 0", "10.02s a claimed 0"]
}

test "without the coordinator every address stops, until it's back" {
  expect moves("at 10s crash coordinator\nat 20s restart coordinator")
    == ["14s a expired 0", "14s b expired 1", "20.02s a claimed 0", "20.02s b claimed 1"]
}

test "the seed decides which messages are lost" (seed: u32) {
  lossy = "set loss 50%\nset jitter 500ms"
  expect play(lossy, seed).timeline == play(lossy, seed).timeline
  expect play(lossy, seed).timeline != play(lossy, Int(seed) + 1).timeline
}
