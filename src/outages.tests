import ./fixtures { play, two_hosts }

fn account(extra_lines: Str) -> Text {
  run = play("{two_hosts}\n{extra_lines}")
  section(run.plan, run.outcome.clients)
}

test "one crash gives two clients different outages" {
  clients = "client ana 10.0.0.1\nclient ben 10.0.0.1"
  expect account("{clients}\nat 10s crash a\nat 10s lose announcements to ben") == """
    Outages
      ana, using 10.0.0.1: 5 of 60 requests failed
        For 5.000s from 10.000s, after a crashed at 10.000s
          10.000s  4 failed  a is down, so the address can't move until a confirms a release or its holding time ends at 14.000s
          14.000s  1 failed  the address is assigned to b, which is waiting for orders to hold it
          15.000s    served  an announcement has pointed ana to b
      ben, using 10.0.0.1: 23 of 60 requests failed
        For 23.000s from 10.000s, after a crashed at 10.000s
          10.000s   4 failed  a is down, so the address can't move until a confirms a release or its holding time ends at 14.000s
          14.000s   1 failed  the address is assigned to b, which is waiting for orders to hold it
          15.000s  18 failed  b has held it since 14.010s, but ben remembers a: 3 announcements were lost
          33.000s     served  ben's memory has expired, so it asks, and b answers

    """
}

test "an outage that never ends, of an address that nobody ever held" {
  expect account("client ana 10.0.0.1\nat 0s crash a\nat 0s drain b") == """
    Outages
      ana, using 10.0.0.1: 60 of 60 requests failed
        From 1.000s to the end, before any host had claimed the address
          1.000s   2 failed  the coordinator has just started, and is waiting to hear from every host
          3.000s  58 failed  the coordinator finds no host for net: a is down, b is draining

    """
}

// The heartbeat that says that b has resumed arrives at 14.010s.
test "each host is listed as it really is, and a change starts a new row" {
  hosts = "subnet other 10.0.1.0/24\nhost c other"
  faults = """
    at 5s drain a
    at 5s drain b
    at 8s cut a
    at 10s crash a
    at 11s crash c
    at 12s heal a
    at 13500ms resume b
    """
  expect account("{hosts}\nclient ana 10.0.0.1\n{faults}") == """
    Outages
      ana, using 10.0.0.1: 9 of 60 requests failed
        For 9.000s from 6.000s, after a released the address at 5.020s
           6.000s  2 failed  the coordinator finds no host for net: a is draining, b is draining
           8.000s  2 failed  the coordinator finds no host for net: a is cut off, b is draining
          10.000s  4 failed  the coordinator finds no host for net: a is down, b is draining
          14.000s  1 failed  the coordinator finds no host for net: a is down, b is back but the coordinator doesn't know yet
          15.000s    served  an announcement has pointed ana to b

    """
}

test "a host that restarts can free its address before its holding time ends" {
  faults = "set hold 30s\nat 10s crash a\nat 15s restart a\nat 15s drain a"
  expect account("client ana 10.0.0.1\n{faults}") == """
    Outages
      ana, using 10.0.0.1: 6 of 60 requests failed
        For 6.000s from 10.000s, after a crashed at 10.000s
          10.000s  5 failed  a is down, so the address can't move until a confirms a release or its holding time ends at 39.000s
          15.000s  1 failed  a doesn't hold the address, but the coordinator hasn't heard that yet
          16.000s    served  an announcement has pointed ana to b

    """
}

// It releases the address at 14s, and the heartbeat that says so is on its way when it crashes.
test "so can a host that stays down" {
  faults = "set hold 30s\nset timeout 9s\nset latency 2s\nat 10s drain a\nat 15s crash a"
  expect account("client ana 10.0.0.1 every 5s\n{faults}") == """
    Outages
      ana, using 10.0.0.1: 1 of 12 requests failed
        For 5.000s from 15.000s, after a released the address at 14.000s
          15.000s  1 failed  a is down, so the address can't move until a confirms a release or its holding time ends at 39.000s
          20.000s    served  an announcement has pointed ana to b

    """
}

test "a host that gets its address back serves the clients that still remember it" {
  expect account("client ana 10.0.0.1\nat 10s restart a") == """
    Outages
      ana, using 10.0.0.1: 1 of 60 requests failed
        For 1.000s from 10.000s, after a restarted at 10.000s
          10.000s  1 failed  a doesn't hold the address, but the coordinator hasn't heard that yet
          11.000s    served  a, which ana still remembers, has the address again

    """
}

test "a client that was pointed away and back between two requests doesn't still remember" {
  faults = "at 39s crash a\nat 45s restart a\nat 50s drain b"
  expect account("client ana 10.0.0.1 every 20s\n{faults}")
    .ends_with("60.000s    served  an announcement has pointed ana to a\n")
}

test "a client that has forgotten its host goes on asking" {
  faults = "at 10s crash coordinator\nat 20s restart coordinator"
  expect account("client ana 10.0.0.1 remember 4s\n{faults}") == """
    Outages
      ana, using 10.0.0.1: 7 of 60 requests failed
        For 7.000s from 14.000s, after a's holding time ran out at 14.000s
          14.000s  6 failed  the coordinator is down, so it can't renew or move the address
          20.000s  1 failed  the coordinator has just started, and is waiting to hear from every host
          21.000s    served  ana asks again who has the address, and a answers

    """
}

// It sends b its orders at 17s, so its crash makes no difference to this outage.
test "a coordinator that crashes after it has moved the address isn't blamed" {
  faults = "set latency 2s\nset hold 10s\nat 8s crash a\nat 17500ms crash coordinator\nset run 21s"
  expect account("client ana 10.0.0.1 every 3s\n{faults}").ends_with("""
          18.000s  1 failed  the address is assigned to b, which is waiting for orders to hold it
          21.000s    served  an announcement has pointed ana to b

    """)
}

// It sends b its orders at 17s, and the cut heals before they arrive at 19s.
test "a host is said to be cut off just while it is, even with the coordinator down" {
  network = "set latency 2s\nset hold 10s\nset run 19s"
  faults = "at 8s crash a\nat 17200ms crash coordinator\nat 17500ms cut b\nat 18500ms heal b"
  expect account("client ana 10.0.0.1 every 500ms\n{network}\n{faults}").contains("""
          17.000s   1 failed  the address is assigned to b, which is waiting for orders to hold it
          17.500s   2 failed  the address is assigned to b, which is cut off from the coordinator
          18.500s   1 failed  the address is assigned to b, which is waiting for orders to hold it
    """)
}

test "thousands of requests are counted in plain digits" {
  expect account("client ana 10.0.0.1\nset run 100m\nat 0s crash a\nat 0s crash b")
    .contains("ana, using 10.0.0.1: 6000 of 6000 requests failed\n")
}

fn reason(is_deaf: Bool, announced: Int, lost: Int) -> Text {
  client = DeclaredClient { name: "ana", address: 0, is_deaf }
  why_uncorrected(client, Stale { remembered: 0, holder: 1, claimed: 1s, announced, lost })
}

test reason {
  true, 3, 1  => "it ignores announcements"
  false, 0, 0 => "announcements are turned off"
  false, 1, 1 => "1 announcement was lost"
  false, 1, 0 => "1 announcement is on the way"
  false, 3, 2 => "2 announcements were lost, and 1 is on the way"
}

// What the one outage of a client that tries at 20s is put down to.
fn heading(faults: Str) -> Text {
  shown = account("client ana 10.0.0.1 every 10s deaf\nset run 20s\n{faults}")
  (_, some(trigger)) = shown.lines()[2].cut_text(", ") else panic("the client has an outage")
  trigger
}

test heading {
  "at 11s unplug a net"                                         => "after a was unplugged from net at 11.000s"
  "at 11s unplug a net\nat 12s unplug a net"                    => "after a was unplugged from net at 11.000s"
  "at 11s unplug a net\nat 12s crash a"                         => "after a was unplugged from net at 11.000s"
  "at 11s crash a\nat 11s unplug a net"                         => "after a crashed at 11.000s"

  // It's asked for the address at 13.01s, and releases it at 13.02s.
  "at 11s unplug a net\nat 13020ms plug a net\nat 13020ms drain a" => "after a released the address at 13.020s"
  "at 11s unplug a net\nat 14s plug a net\nat 15s unplug a net" => "after a was unplugged from net at 11.000s"
}

// It's asked at 11s, because it drains, and the orders take a second to arrive.
test "a release that was asked for counts whatever its reason, noticed or not" {
  faults = "set latency 1s\nat 10s drain a\nat 10s unplug a net"
  expect account("client ana 10.0.0.1 every 500ms\n{faults}").contains("""
          10.000s  2 failed  a holds the address, but is unplugged from net: a hasn't noticed yet
          11.000s  2 failed  a holds the address, but is unplugged from net: the coordinator has asked for a release
    """)
}

test "the heading is about the host that was tried, and the reason about the holder" {
  clients = "client ana 10.0.0.1 every 20s deaf\nclient ben 10.0.0.1 every 40s"
  expect account("{clients}\nset run 40s\nat 30s crash a\nat 39s unplug b net") == """
    Outages
      ana, using 10.0.0.1: 1 of 2 requests failed
        From 40.000s to the end, after a crashed at 30.000s
          40.000s  1 failed  b holds the address, but is unplugged from net: b hasn't noticed yet
      ben, using 10.0.0.1: 1 of 1 request failed
        From 40.000s to the end, after b was unplugged from net at 39.000s
          40.000s  1 failed  b holds the address, but is unplugged from net: b hasn't noticed yet

    """
}

// How the outage ends for a client that fails at 10s, and is served at 15s.
fn ending(faults: Str) -> Text {
  shown = account("client ana 10.0.0.1 every 5s\nset run 20s\n{faults}")
  (_, some(cure)) = shown.cut_text("served  ") else panic("the outage ends")
  cure.trim_end()
}

test ending {
  "at 10s unplug a net\nat 11s plug a net"                   => "a, which ana still remembers, is plugged in again"
  "at 10s unplug a net\nat 11s plug a net\nat 12s restart a" => "a, which ana still remembers, has the address again"

  // It claims the address again in the very millisecond of the failed request.
  "set heartbeat 20ms\nat 9980ms restart a\nat 10s unplug a net\nat 11s plug a net" => "a, which ana still remembers, is plugged in again"
}
