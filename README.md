# Floating Address Takeover

Simulates hosts that share floating addresses under a coordinator, to show why an address can move in
seconds while some clients go on failing. It prints a timeline, explains each client's outages, and
shows the final spread.

    stet build
    tmp/main examples/crash.txt
    tmp/main examples/maintenance.txt --seed 7    # other messages are lost and delayed
    tmp/main examples/partition.txt --messages    # every heartbeat, order and request

In examples/crash.txt, a host crashes at 10s and its address is active again at 14s. But ben's
announcements are lost, and carlo ignores his. Here is part of the report:

    Clients at a glance
             0s                                                   60.000s
      ana    ..........xxxxx.............................................
      ben    ..........xxxxx!!!!!!!!!!!!!!!!!!...........................
      carlo  ..........xxxxx!!!!!!!!!!!!!!!!!!!!!!!!!!!!!!!..............
      (. no outage   x no host has the address   ! the client remembers the wrong host)

      ben, using 203.0.113.10: 23 of 60 requests failed
        For 23.000s from 10.000s, after makati crashed at 10.000s
          10.000s   4 failed  makati is down, so the address can't move until makati confirms a release or its holding time ends at 14.000s
          14.000s   1 failed  the address is assigned to pasig, which is waiting for orders to hold it
          15.000s  18 failed  pasig has held it since 14.010s, but ben remembers makati: 3 announcements were lost
          33.000s     served  ben's memory has expired, so it asks, and pasig answers

The chart has another mark, `-`, for when a request would be served but the client hasn't tried again
yet. A client that seldom sends a request can spend most of an outage that way.

When messages go missing, or no host can take the address, an outage says so:

    the address is assigned to makati, which is waiting for orders to hold it: 4 heartbeats were lost, 2 sets of orders were lost
    the address is assigned to pasig, which is cut off from the coordinator
    the coordinator finds no host for campus: makati is down, pasig is draining

The counts run from when the address was assigned to that host, or from when the host last claimed it or
had it renewed. `--messages` shows each loss. It has no line for orders that come too late, only for
their sending.

In examples/cable.txt, makati is unplugged from campus twice. Its heartbeats go on, so it looks healthy,
and it goes on holding ana's address. But on campus it answers nobody, and its announcements are lost:

    Clients at a glance
           0s                                                   60.000s
      ana  ..........uuu............uuuuu..............................
      ben  ............................................................
      (. no outage   x no host has the address   ! the client remembers the wrong host)
      (u the host that has the address is unplugged)

      ana, using 203.0.113.10: 8 of 60 requests failed
        For 3.000s from 10.000s, after makati was unplugged from campus at 10.000s
          10.000s  3 failed  makati holds the address, but is unplugged from campus: makati hasn't noticed yet
          13.000s    served  makati, which ana still remembers, is plugged in again
        For 5.000s from 25.000s, after makati was unplugged from campus at 25.000s
          25.000s  4 failed  makati holds the address, but is unplugged from campus: makati hasn't noticed yet
          29.000s  1 failed  makati holds the address, but is unplugged from campus: makati has noticed, but the coordinator hasn't acted yet
          30.000s    served  an announcement has pointed ana to pasig

The first time is shorter than the scenario's detection time of 4s, so nothing moves. The second time,
makati notices and says so in its next heartbeat, which `--messages` shows. The coordinator asks for the
campus address back, and leaves the library's alone, so ben never fails. Once makati has noticed that
the cable is back, it gets its share of campus again.

With no file, it reads standard input. It exits with 0 after a report, 1 for a mistake in the
scenario, 2 for a wrong option or a file that it can't read, and 3 if it can't write the whole report.

A fault after the end of the run never happens, though one at exactly the end does. After the report, each
such fault gets a warning on standard error, in the scenario's order, and the exit code is still 0:

    takeover: line 6: the run ends at 60.000s, so this never happens

## Writing a scenario
Declare each thing before you use it. `#` starts a comment, and times look like `250ms`, `5s` or `2m`.

| Line | Meaning |
|-|-|
| `subnet NAME NETWORK` | A subnet, such as `203.0.113.0/24` or `2001:db8::/64` |
| `host NAME SUBNET...` | A host, and the subnets that it can reach |
| `address IP...` | Floating addresses. Each belongs to the subnet that contains it. In an IPv4 subnet of /30 or larger, the first and last are the network and broadcast addresses, and can't be used |
| `client NAME IP [every TIME] [remember TIME] [deaf]` | A client. By default it sends a request every 1s, and remembers the holder for 30s. A deaf one ignores announcements |
| `at TIME crash HOST`, `at TIME restart HOST` | The host stops, or starts afresh. Both work on `coordinator` too |
| `at TIME cut HOST`, `at TIME heal HOST` | The host loses or regains its link to the coordinator. Clients still reach it |
| `at TIME drain HOST`, `at TIME resume HOST` | The host hands its addresses over, or takes addresses again |
| `at TIME unplug HOST SUBNET`, `at TIME plug HOST SUBNET` | The host loses or regains its cable to one of its subnets. The coordinator still hears it |
| `at TIME lose announcements to CLIENT`, `at TIME deliver announcements to CLIENT` | The network starts or stops losing all that are sent to the client |
| `at TIME set hold TIME` | The coordinator is set to a new holding time. No other setting can change during a run |
| `set SETTING VALUE` | One of the settings below |

| Setting | Default | Meaning |
|-|-|-|
| `run` | 60s | How long to simulate |
| `heartbeat` | 1s | How often a host reports to the coordinator |
| `timeout` | 3s | After this much silence, a host is unhealthy and gets no more addresses |
| `hold` | 5s | The holding time at the start: after this much silence, a host loses its addresses |
| `detection` | 2s | How long a cable has to stay out, or in, before its host notices. It can be 0s |
| `latency`, `jitter` | 10ms, 0s | A message takes the latency, plus up to the jitter |
| `loss` | 0% | The chance of losing each heartbeat and each set of orders |
| `announcements`, `announcement-gap` | 3, 1s | How many times a host announces a claim, and how far apart |
| `announcement-loss` | 0% | The chance of losing each announcement to each client |

To compare two holding times in one report, put a change between two crashes. After
`at 25s set hold 2s`, the timeline has:

    25.000s  coordinator  IS SET to a holding time of 2.000s

- A shorter time counts at once: a host that has been silent for that long is unhealthy, and a
  coordinator that has just started waits no longer than that for the hosts. But time that was already
  promised for an address isn't taken back, since its host may go on answering until then. So that
  address's takeover is only as quick as the new time once its old promise has run out.
- An address that's assigned after the change gets the new time, so a host's addresses can have different
  ends. `--messages` groups them by end, soonest first, and within a group as declared:
  `orders makati to hold 203.0.113.11 until 3.000s; 203.0.113.10, 203.0.113.12 until 60.000s`.
- An outage that waits for an old promise says so: `its holding time ends at 69.000s, as promised before
  the holding time was shortened`.
- A longer time counts for a host from the next new heartbeat that the coordinator hears from it. It
  doesn't lengthen the wait of a coordinator that has already started.
- Either can be set while the coordinator is down, and outlasts its restart. The timeout still applies.

## The rules that the nodes follow
- **The coordinator** (src/coordinator.stet) answers each heartbeat with orders: "hold these addresses,
  each until its end". That end is the host's holding time from its newest heartbeat, or what the address
  was already promised under this assignment, whichever is later. It frees an address when its holder
  confirms a release or its holding time ends, and gives it to an eligible host with the fewest on that
  subnet. A host is eligible if it's healthy, reaches the subnet, and hasn't said that it's draining or
  unplugged from that subnet. If it has, the coordinator asks for those addresses back. It also asks for
  one when an eligible host has two more than another.
- **A host** (src/host.stet) holds just what its newest orders list, and drops each address by itself at
  that address's end. It announces each address that it claims, and its heartbeats say which cables it
  has noticed to be out.
- **A client** (src/client.stet) asks who has its address, and then keeps using that host, even while
  requests fail, until an announcement corrects it or its memory expires.

## What's proved, and what's tested
The proofs are about the nodes' rules, for any number of hosts and addresses, given that their clocks
agree. They don't cover the simulation that drives the nodes, or the report. Nor do they rule out a panic:
indexes, sums and the simulation's own assumptions are checked as it runs.

### Proved
Who holds an address:
- No address is ever active on two hosts, however nodes crash, the holding time changes, and messages are
  lost, delayed or reordered. An unplugged holder counts as one.
- An address is active only on the host that the coordinator has assigned it to. That assignment lasts
  until its holding time is over, unless the host confirms a release.

The holding time:
- The time that counts for a host is the shortest since the coordinator heard its newest heartbeat. Orders
  give each address that long from when the heartbeat was sent, or what that address was already promised,
  whichever is later. So a renewal never takes time back.
- No address is promised for longer than that holding time allows, unless that same address already was,
  to the same host.
- Setting a new time ends or shortens no assignment. An eligible host stays eligible if its newest
  heartbeat is within the new time. The new time outlasts the coordinator's restart.
- A host that the coordinator counts as unhealthy becomes healthy only through a heartbeat from it.

The coordinator's wait for the hosts, after it starts:
- While it waits, it assigns nothing and asks for nothing back.
- The wait is over once it has heard every host, or once the timeout or the shortest holding time since it
  started has passed. Only a restart reopens it.

Each time that the coordinator decides after that wait, going by the newest heartbeat that it has heard
from each host since it started:
- It gives every free address to an eligible host with the fewest assigned on that subnet. An address
  stays free only if no host is eligible, and nothing else assigns one.
- It gives no host an address that leaves it with two more on that subnet than another eligible host.
- It gives no address to a host that says it's unplugged from that address's subnet. The host's cables
  to other subnets make no difference.
- It marks an address for release if its host says it's draining, or unplugged from that subnet.
- If a subnet's eligible hosts differ by two or more addresses, it leaves at least one address there
  marked. To even a subnet out, it marks only an address whose host has at least two more than an
  eligible host.
- It marks an address for no other reason, and a host's orders list all of its addresses that aren't marked.

Clients:
- An announcement never replaces what a client knows with older news, and a newer one corrects any
  client that remembers a host and isn't deaf. That goes by the time that the announcement carries.

The compiler also checks that reading a scenario and writing its report use no clock, file or random
source other than the seed.

### Only tested
On examples, and on random scenarios that src/ledger.tests checks event by event:
- The coordinator runs again after a restart, and answers heartbeats with orders. It acts as soon as its
  wait is over or a host turns unhealthy.
- Orders leave out the addresses that are marked for release. An address that's assigned afresh to the
  same host keeps nothing of its earlier promise.
- The timeline says truly when the coordinator counts a host as healthy or unhealthy, and why it asks for
  an address.
- A host notices its cables on time, and its heartbeats say just what it knows. While it's unplugged
  from a subnet, it answers no client there, and its announcements there are lost.
- A host does claim what its orders list, and holds each address until its end. A client sends its
  requests to the host that it remembers, and forgets it on time.
- The simulation gives the nodes the scenario's subnets, settings, faults and new holding times. It has
  the coordinator decide whenever something is due, and sends its orders.
- Once faults stop, the spread becomes even, and every client whose address is held is served again,
  whether or not the coordinator was restarted.
- An announcement carries the time at which it was sent, and messages are lost and delayed only as the
  scenario allows.
- Every failed request is in an outage, with a true reason, true counts and each host's true condition.
  Each line of the outages, each column of the chart and the final spread are compared with what the
  ledger saw.

On random changes of the holding time, in runs with no other fault: hosts whose messages arrive well
within each time lose no address.

On random faults around the end of the run: each either happens or gets a warning.

On random subnets of every size and spelling: which of their addresses can float.

On examples alone: that a confirmed release frees the address at once, reading scenarios, the timeline's
wording, the report's layout, and that a seed repeats its report.
