import ./fixtures { play, two_hosts_and_ana }

fn chart(extra_lines: Str) -> Text {
  run = play("{two_hosts_and_ana}\n{extra_lines}")
  section(run.plan, run.outcome.clients)
}

test "each second of a minute has a column" {
  expect chart("client ben 10.0.0.1 deaf\nat 10s crash a\nat 60s crash b") == """
    Clients at a glance
           0s                                                   60.000s
      ana  ..........xxxxx............................................x
      ben  ..........xxxxx!!!!!!!!!!!!!!!!............................x
      (. no outage   x no host has the address   ! the client remembers the wrong host)

    """
}

test "a short outage in a long run still shows" {
  expect chart("set run 1h\nat 30m crash a").contains("ana  {".".repeat(30)}x{".".repeat(29)}\n")
}

test "between two requests, the chart doesn't say that no host has an address that one has" {
  expect chart("client ben 10.0.0.1 every 20s\nat 19s crash a") == """
    Clients at a glance
           0s                                                   60.000s
      ana  ...................xxxxx....................................
      ben  ....................xxxx----------------....................
      (. no outage   x no host has the address   ! the client remembers the wrong host)
      (- a request would be served, but the client hasn't tried again yet)

    """
}

// The strip of a client that's served by a at 20s, and next tries at 40s and 60s.
fn slow_strip(habits: Str, faults: Str) -> Text {
  shown = chart("client ben 10.0.0.1 every 20s {habits}\n{faults}")
  line = shown.lines().first_where(each => each.starts_with("  ben")) else panic("ben has a strip")
  line.last_bytes(20)
}

test slow_strip {
  // b claims the address at 43.01s, and ben's memory lasts until it's corrected, or until 50s.
  "", "at 39s crash a"                                       => "xxxx----------------"
  "deaf", "at 39s crash a"                                   => "xxxx!!!!!!----------"

  // The request at 40s fails for a stale memory, but then the address loses its host.
  "deaf", "at 30s crash a\nat 45s crash b"                   => "!!!!!xxxxxxxxxxxxxxx"

  // The host that ben remembers gets the address back at 45.04s.
  "deaf", "at 30s crash a\nat 42s restart a\nat 45s drain b" => "!!!!!!--------------"

  // The cable is back before a notices. Or a claims again at 40.02s, and b takes over at 44.04s.
  "", "at 40s unplug a net\nat 41500ms plug a net"           => "uu------------------"
  "deaf", "at 42s unplug a net\nat 40s restart a"            => "x-uuu!!!!!----------"

  // The holder is unplugged for a while, and it isn't the host that ben remembers.
  "deaf", "at 30s crash a\nat 43s unplug b net\nat 45s plug b net" => "!!!uu!!!!!----------"
}
