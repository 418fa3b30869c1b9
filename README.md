# Floating Address Takeover

This program is for students in a networking class. It shows why a service's address can move to another
server in seconds, while some of its clients go on failing for much longer.

A *floating address* is an IP address that any of several hosts can answer for, though only one does at a
time. You describe some hosts, addresses and clients in a text file, called a *scenario*, and say what goes
wrong and when. The program simulates that network, and prints a report that explains each client's
outages. It sends nothing on a real network.

## Your first scenario
Save these lines as `first.txt`, in the project's folder. They describe two hosts, one floating address,
and two clients that use it. After 5 seconds the network starts to lose the news that's meant for ben, and
after 10 seconds a host crashes.

```text
subnet campus 203.0.113.0/24
host makati campus
host pasig campus
address 203.0.113.10

client ana 203.0.113.10
client ben 203.0.113.10

at 5s lose announcements to ben
at 10s crash makati
```

Then build the program and run it:

```sh
stet build
tmp/main first.txt
```

It prints this report:

```text
Timeline
   0.010s  coordinator  hears from makati, and counts it as healthy
   0.010s  coordinator  hears from pasig, and counts it as healthy
   0.010s  coordinator  gives 203.0.113.10 to makati (on campus, makati has 0, pasig has 0)
   0.020s  makati       claims 203.0.113.10
   5.000s  (network)    STARTS LOSING announcements to ben
  10.000s  makati       CRASHES
  10.000s  makati       no longer answers for 203.0.113.10
  12.000s  coordinator  misses makati's heartbeats, and counts it as unhealthy
  14.000s  coordinator  frees 203.0.113.10: makati's holding time is over
  14.000s  coordinator  gives 203.0.113.10 to pasig (on campus, pasig has 0)
  14.010s  pasig        claims 203.0.113.10
  14.010s  (network)    loses pasig's announcement to ben
  14.020s  ana          hears pasig's announcement, and forgets makati
  15.010s  (network)    loses pasig's announcement to ben
  16.010s  (network)    loses pasig's announcement to ben

Clients at a glance
       0s                                                   60.000s
  ana  ..........xxxxx.............................................
  ben  ..........xxxxx!!!!!!!!!!!!!!!!!!...........................
  (. no outage   x no host has the address   ! the client remembers the wrong host)

Outages
  ana, using 203.0.113.10: 5 of 60 requests failed
    For 5.000s from 10.000s, after makati crashed at 10.000s
      10.000s  4 failed  makati is down, so the address can't move until makati confirms a release or its holding time ends at 14.000s
      14.000s  1 failed  the address is assigned to pasig, which is waiting for orders to hold it
      15.000s    served  an announcement has pointed ana to pasig
  ben, using 203.0.113.10: 23 of 60 requests failed
    For 23.000s from 10.000s, after makati crashed at 10.000s
      10.000s   4 failed  makati is down, so the address can't move until makati confirms a release or its holding time ends at 14.000s
      14.000s   1 failed  the address is assigned to pasig, which is waiting for orders to hold it
      15.000s  18 failed  pasig has held it since 14.010s, but ben remembers makati: 3 announcements were lost
      33.000s     served  ben's memory has expired, so it asks, and pasig answers

Final spread at 60.000s
  campus 203.0.113.0/24
    makati (crashed)  0
    pasig             1  203.0.113.10
```

The timeline shows that the address is working again on pasig about four seconds after the crash. The chart
and the outages show that ana recovers at her next request. But ben never hears of the move, so he goes on
trying makati until 33s. To experiment, add `set hold 2s`, or put `remember 5s` at the end of ben's line.

## How an address moves
There are three kinds of node, and they all read the same clock.

**A host** (src/host.stet) sends a *heartbeat* to the coordinator every second, to say that it's alive. The
heartbeat also says whether the host is *draining*, which means that it wants to hand its addresses over,
and which of its cables it has noticed to be unplugged.

**The coordinator** (src/coordinator.stet) decides which host has each address. It answers a heartbeat with
*orders*, which say "hold these addresses and no others, each until its end". An address's *end* is one
*holding time* after the host sent its newest heartbeat, and the holding time is 5s unless you set it. So
each heartbeat renews the host's addresses. If the host was already promised a later end for an address,
and has been assigned it ever since, that end stands.

A host holds just what its newest orders list. It *claims* an address that's new in them, and *releases* one
that they leave out, which it confirms in a heartbeat. If no orders come, it drops each address by itself at
that address's end. That's why a takeover takes seconds: the coordinator can't tell whether a silent host
has crashed or is still answering, so it frees an address only when the release is confirmed or the end
has come.

The coordinator gives a free address to an *eligible* host with the fewest addresses on that subnet. A host
is eligible if it reaches the subnet, is *healthy* (it has been heard from lately), and hasn't said that
it's draining or unplugged from that subnet. If it has said so, the coordinator asks for those addresses
back. It also asks for one when an eligible host has two more than another. When the coordinator starts, it
waits a short while to hear from every host, so that the first doesn't get everything.

**A client** (src/client.stet) asks who has its address, and remembers the answer, as an ARP cache does. It
keeps using that host, even while its requests fail, until its memory expires or an *announcement* corrects
it. A host sends a few announcements whenever it claims an address, but they can be lost.

## Writing a scenario
Declare each thing before you use it. `#` starts a comment, and times look like `250ms`, `5s` or `2m`.

| Line | Meaning |
|-|-|
| `subnet NAME NETWORK` | A subnet, such as `203.0.113.0/24` or `2001:db8::/64` |
| `host NAME SUBNET...` | A host, and the subnets that it can reach |
| `address IP...` | Floating addresses. Each belongs to the subnet that contains it. In an IPv4 subnet of /30 or larger, the first and last are the network and broadcast addresses, and can't be used |
| `client NAME IP [every TIME] [remember TIME] [deaf]` | A client. By default it sends a request every 1s, and remembers the holder for 30s. A deaf one ignores announcements |
| `at TIME crash HOST`, `at TIME restart HOST` | The host stops, or starts afresh. Both work on `coordinator` too |
| `at TIME cut HOST`, `at TIME heal HOST` | The host loses or regains its link to the coordinator. Clients still reach it |
| `at TIME drain HOST`, `at TIME resume HOST` | The host hands its addresses over, or takes addresses again |
| `at TIME unplug HOST SUBNET`, `at TIME plug HOST SUBNET` | The host loses or regains its cable to one of its subnets. The coordinator still hears it |
| `at TIME lose announcements to CLIENT`, `at TIME deliver announcements to CLIENT` | The network starts or stops losing all that are sent to the client |
| `at TIME set hold TIME` | The coordinator is set to a new holding time. No other setting can change during a run |
| `set SETTING VALUE` | One of the settings below |

| Setting | Default | Meaning |
|-|-|-|
| `run` | 60s | How long to simulate |
| `heartbeat` | 1s | How often a host reports to the coordinator |
| `timeout` | 3s | After this much silence, a host is unhealthy and gets no more addresses |
| `hold` | 5s | The holding time at the start: after this much silence, a host loses its addresses |
| `detection` | 2s | How long a cable has to stay out, or in, before its host notices. It can be 0s |
| `latency`, `jitter` | 10ms, 0s | A message takes the latency, plus up to the jitter |
| `loss` | 0% | The chance of losing each heartbeat and each set of orders |
| `announcements`, `announcement-gap` | 3, 1s | How many times a host announces a claim, and how far apart |
| `announcement-loss` | 0% | The chance of losing each announcement to each client |

A fault after the end of the run never happens, though one at exactly the end does. After the report, each
such fault gets a warning on standard error, in the scenario's order, and the exit code is still 0:

    takeover: line 6: the run ends at 60.000s, so this never happens

### Changing the holding time
To compare two holding times in one report, put a line such as `at 25s set hold 2s` between two crashes.

- A shorter time counts at once, so a host that has been silent for that long is unhealthy. But time that
  was already promised for an address isn't taken back, since its host may go on answering until then. An
  outage that waits for such a promise says so: `its holding time ends at 69.000s, as promised before the
  holding time was shortened`.
- An address that's assigned after the change gets the new time, so a host's addresses can have different
  ends.
- A longer time counts for a host from the next new heartbeat that the coordinator hears from it.
- Either can be set while the coordinator is down, and outlasts its restart. The timeout still applies.

## Running it
The folder examples/ has four more scenarios, and each begins with what to look for.

    tmp/main examples/crash.txt                   # two ways for a client to miss the news
    tmp/main examples/maintenance.txt --seed 7    # a planned handover, on a network that loses messages
    tmp/main examples/partition.txt --messages    # a host that's cut off from the coordinator
    tmp/main examples/cable.txt                   # a host that looks healthy, but is unplugged

`--seed` chooses which messages are lost or delayed, and the same seed always gives the same report.
`--messages` adds every heartbeat, set of orders, announcement and request to the timeline.

With no file, the program reads standard input. It exits with 0 after a report, 1 for a mistake in the
scenario, 2 for a wrong option or a file that it can't read, and 3 if it can't write the whole report.

## Reading a report
The chart has a strip for each client, with these marks:

| Mark | Meaning |
|-|-|
| `.` | The client has no outage. |
| `x` | No host has the address. |
| `!` | The client remembers the wrong host. |
| `u` | The host that has the address is unplugged. It goes on holding the address, but answers nobody on that subnet, and its announcements there are lost. |
| `-` | A request would be served, but the client hasn't tried again yet. A client that seldom sends one can spend most of an outage this way. |

Each outage has a row for each reason that its requests failed. Here are some that the first scenario
doesn't show:

    the address is assigned to makati, which is waiting for orders to hold it: 4 heartbeats were lost, 2 sets of orders were lost
    the address is assigned to pasig, which is cut off from the coordinator
    the coordinator finds no host for campus: makati is down, pasig is draining
    makati holds the address, but is unplugged from campus: makati hasn't noticed yet

`--messages` shows each of the losses that such a row counts. For orders that come too late, it shows only
their sending. It groups the addresses in a set of orders by their ends, soonest first, and within a group
as they were declared:

    orders makati to hold 203.0.113.11 until 3.000s; 203.0.113.10, 203.0.113.12 until 60.000s

NOTES.md has the finer rules, such as what happens in a tie.

## What's proved
A proof covers every case, where a test covers only those that it tries. These proofs are about the rules
that the nodes follow, for any number of hosts and addresses, given that their clocks agree. They don't
cover the simulation that drives the nodes, or the report. Nor do they rule out that the program stops with
an internal error, since indexes, sums and its own assumptions are checked as it runs.

**No address is ever active on two hosts.** That holds however nodes crash, the holding time changes, and
messages are lost, delayed or reordered. An unplugged holder counts as one. An address is active only on
the host that the coordinator has assigned it to, and that assignment lasts until the address's end, unless
the host confirms a release.

**Addresses are spread fairly.** Each time that the coordinator decides after its wait, it goes by the
newest heartbeat that it has heard from each host since it started, and does the following.
- It gives every free address to an eligible host with the fewest on that subnet, and leaves no host that
  gains one with two more than another eligible host. An address stays free only if no host is eligible,
  and nothing else assigns one.
- It marks an address to be asked back if its host says that it's draining, or unplugged from that subnet.
  A cable to another subnet makes no difference.
- If a subnet's eligible hosts differ by two or more, it leaves at least one address there marked. For
  that, it picks only a host that has at least two more than an eligible host.
- It marks an address for no other reason, and orders list all of a host's addresses that aren't marked.

**A renewal never takes time back, and never promises too much.**
- Orders give each address one holding time from the host's newest heartbeat, or what that host was
  already promised for that address, whichever is later. Nothing promises more.
- The holding time that counts for a host is the shortest since the coordinator heard that heartbeat.
- Setting a new time ends or shortens no assignment, and outlasts a restart. An eligible host stays
  eligible if its newest heartbeat is within the new time, and only a heartbeat makes an unhealthy host
  healthy.

**The coordinator's wait ends.** While it waits for the hosts, it assigns nothing and asks for nothing back.
The wait is over once it has heard every host, or once the timeout or the shortest holding time since it
started has passed. Only a restart reopens it.

**An announcement never takes a client back to older news.** A newer one corrects any client that remembers
a host and isn't deaf. Both go by the time that the announcement carries.

The compiler also checks that reading a scenario and writing its report use no clock, file or random
source other than the seed.

## What's only tested
Most of the rest is tested on examples and on random scenarios. A separate, simple model of the rules
(src/ledger.tests) checks each event of a random run.

- **The nodes do act, and on time.** The coordinator answers heartbeats, runs again after a restart, and
  acts as soon as its wait is over or a host turns unhealthy. Its orders leave out what it has marked, and
  an address that's assigned afresh keeps nothing of an earlier promise. A host claims what its orders
  list, holds each address until its end, notices its cables, and says just what it knows. A client uses
  the host that it remembers, until it forgets.
- **The simulation follows the scenario.** The nodes get its subnets, settings and faults, and the
  coordinator decides whenever something is due. Messages are lost and delayed only as the scenario allows,
  and an announcement carries the time at which it was sent. An unplugged host reaches no client on that
  subnet. Each fault either happens or gets a warning.
- **The network recovers.** Once the faults stop, the spread becomes even, and every client whose address
  is held is served again. In runs with no other fault, a change of the holding time costs no address to a
  host whose messages arrive well within both times.
- **The report is true.** Every failed request is in an outage, with a true reason and true counts. The
  outages, the chart and the final spread are compared with the model's. So is what the timeline says of
  a host's health, and of why an address is asked back.

Which addresses can float is tested on random subnets. A few things are tested on examples alone: the rest
of reading a scenario, that a confirmed release frees its address at once, the timeline's wording, the
report's layout, and that a seed repeats its report.

## For the next programmer
`stet prove` checks the proofs, and `stet test --scripts` runs the tests. Everything below is in src/.

| Job | Files |
|-|-|
| Reading a scenario | parser, scenario |
| The nodes and their messages | coordinator, host, client, protocol, cluster |
| The terms and lemmas of the coordinator's claims | specs/, proofs/ |
| Playing a run | simulation, agenda, history |
| Explaining it | observer, facts, diagnosis, experience |
| Writing the report | timeline, chart, outages, spread, wording |

A module's tests are beside it, and main.tests has those of the command itself. The folder cases/ has whole
runs by subject, with the reports that they expect in cases/reports/. audit.tests checks random scenarios
against two models, ledger.tests and model_report.tests, which must share no rule with the program.
