// Writes random scenarios as text, so that the command can run any that fails a test.
import random

// What a scenario is drawn from. Choices are separated by spaces.
pub data Ranges {
  // Faults and requests fall on whole ticks, so that many coincide with other events.
  tick: Duration,
  later_holds: Text,  // The choices for `at TIME set hold`.
  settings: Text,     // Each line has a setting's name, and then its choices.
}

const host_count = 4
const client_count = 3
const last_tick = 119  // Of any fault.

data DrawnFault { tick: Int, words: Text }

pub fn random_scenario(seed: Int, ranges: Ranges) -> Text {
  var rng = random.new(seed), text = "subnet x 10.0.0.0/24\nsubnet y 10.0.1.0/24\n"
  var reach = List<List<Text>>()
  for host in 0..host_count {
    var subnets: List<Text> = [pick(edit rng, "x y"), pick(edit rng, "x y")]
    text.add("host h{host} {subnets.join(" ")}\n")
    subnets.dedup()
    reach.push(subnets)
  }

  for number in 0..rng.between(client_count, 9) {
    ip = "10.0.{rng.below(2)}.{number + 1}"
    text.add("address {ip}\n")
    if number < client_count {
      text.add("client c{number} {ip} {habits(edit rng, ranges)}\n")
    }
  }

  var faults = List<DrawnFault>()
  for _ in 0..rng.below(25) { faults.push(random_fault(edit rng)) }

  for line in ranges.settings.lines() {
    (name, some(choices)) = line.cut(' ') else panic("a setting needs choices")
    text.add("set {name} {pick(edit rng, choices)}\n")
  }

  if rng.chance(0.7) { pull_cables(edit faults, edit rng, reach) }
  if rng.chance(0.6) { change_holds(edit faults, edit rng, ranges.later_holds) }
  for fault in faults { text.add("at {ranges.time(fault.tick)} {fault.words}\n") }
  text
}

fn Ranges.time(self, ticks: Int) -> Text { "{@tick.ms() * ticks}ms" }

fn pick(edit rng: random.Rng, choices: Str) -> Text {
  words = choices.words().list()
  words[rng.below(words.size)]
}

fn habits(edit rng: random.Rng, ranges: Ranges) -> Text {
  interval = ranges.time([1, 4, 28][rng.below(3)])
  memory = ranges.time([0, 16, 80][rng.below(3)])
  "every {interval} remember {memory} {if rng.chance(0.2) { "deaf" } else { "" }}"
}

fn random_fault(edit rng: random.Rng) -> DrawnFault {
  words = match rng.below(8) {
    0 => "{pick(edit rng, "crash restart restart")} coordinator"
    1 => "{pick(edit rng, "lose deliver")} announcements to c{rng.below(client_count)}"
    else =>
      "{pick(edit rng, "crash restart restart cut heal drain resume")} h{rng.below(host_count)}"
  }

  DrawnFault { tick: rng.below(last_tick + 1), words }
}

// Most cables are plugged in again, and some so soon that the host never notices.
fn pull_cables(edit faults: List<DrawnFault>, edit rng: random.Rng, reach: [List<Text>]) {
  for _ in 0..rng.between(1, 8) {
    host = rng.below(host_count)
    subnet = rng.choice(reach[host]) else panic("a host has a subnet")
    start = rng.below(last_tick + 1)
    end = min(start + rng.below(if rng.chance(0.5) { 10 } else { 60 }), last_tick)
    schedule(edit faults, edit rng, start, "unplug h{host} {subnet}")
    if rng.chance(0.8) {
      schedule(edit faults, edit rng, end, "plug h{host} {subnet}")
    }
  }
}

// Half of the changes come just after another fault, while it may still be playing out.
fn change_holds(edit faults: List<DrawnFault>, edit rng: random.Rng, choices: Str) {
  for _ in 0..rng.between(1, 8) {
    var tick = rng.below(last_tick + 1)
    if rng.chance(0.5) and rng.choice(faults) is some(other) {
      tick = min(other.tick + rng.below(6), last_tick)
    }

    hold = pick(edit rng, choices)
    schedule(edit faults, edit rng, tick, "set hold {hold}")
  }
}

// The fault may come before or after any other of the same tick.
fn schedule(edit faults: List<DrawnFault>, edit rng: random.Rng, tick: Int, words: Str) {
  faults.insert(rng.below(faults.size + 1), DrawnFault { tick, words })
}
