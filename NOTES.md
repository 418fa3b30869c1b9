# Notes

## Rules that must always hold
Addresses:

1. No address is ever active on two hosts, and an unplugged holder counts as one.
2. A host claims an address only after the previous holder has released it, or that holder's holding
   time has run out.
3. An address goes to an eligible host with the fewest addresses on that subnet.
4. The coordinator never gives an address to a host that it knows to be unplugged from that address's
   subnet. That host stays eligible on its other subnets, and isn't asked for their addresses on that account.
5. Once the faults stop, every address that some host can take is active, and the eligible hosts of a
   subnet differ by at most one address.

Health and the holding time:

6. A host that the coordinator counts as unhealthy becomes healthy only through a heartbeat.
7. No address is promised for longer than the holding time allows, unless that same address already was.
8. A host whose heartbeats and orders all arrive well within both the old holding time and the new
   loses no address through the change. Evening out may still take one from it, whatever set that off.

Clients and the report:

9. A late announcement never makes a client swap what it knows for older news.
10. Every failed request is part of an outage in the report. Every reason, count and host's condition
    given there is true, and agrees with what `--messages` shows. Each mark in the chart is true too.
11. The same scenario and seed always give the same report.
12. Every fault in a scenario either happens or gets a warning.

The nodes' clocks agree, and rules 1 and 2 depend on that. Rule 5 needs a network that delivers heartbeats
and orders well within the timeout and holding time.

## Other rules that a user would notice

### Scenarios
- Times are whole milliseconds. Subnets can't overlap, hosts and clients can't share a name, and a
  scenario needs at least one address. If a setting is set twice, the later line wins.
- Settings that can't work, such as a holding time shorter than the heartbeat, are allowed, so that
  students can see what happens. `set run` has no upper limit.
- A name can have only letters, digits, dots, `-` and `_`, and no combining marks. So `niño` is refused
  if its tilde is a separate character, and so are most names in Baybayin.
- An IPv4 address or network that's spelled as IPv6, such as `::ffff:10.0.0.1`, is read and shown as IPv4,
  even in the message that refuses it as a network or broadcast address.
- There are no warnings if the report can't be written to its end.

### Faults and their timing
- Within one millisecond, the order is: holding times end, faults strike, hosts notice their cables,
  messages arrive, heartbeats go out, the coordinator decides, announcements go out and arrive, and
  clients send requests. Hosts that drop addresses together do so in the order in which they first got
  orders with that time, even orders to hold nothing.
- `restart` of a running node reboots it. Any other fault that's already in effect changes nothing.
  Draining, cuts and unplugging outlast a restart.
- The coordinator has no standby. Through a crash it keeps its record of who holds what, as if on disk.
- A cut loses the messages that are sent, or would arrive, while it lasts. An announcement is lost or
  not when it's sent, so one that's on its way when its host is unplugged still arrives.
- A host notices a cable's change once it has lasted for the detection time, if it's running then and
  doesn't already know. Unplugging it again doesn't start that time afresh, but plugging it in and out
  does, even within a millisecond. A restarted host knows its cables at once, with no line in the timeline.
- Draining, restarting and noticing a cable send no heartbeat of their own, and noticing sends no
  announcement. The coordinator learns of them from any heartbeat, including one that confirms a release.
  A heartbeat lists its host's unplugged subnets in the order that they were declared.

### The holding time
- The timeout and the holding time count from when the host's newest heartbeat that arrived was sent, and
  the host is unhealthy once either is over. Its holding time is the shortest that has been in force since
  the coordinator last heard a new heartbeat from it, even if only within a millisecond. A heartbeat is new
  unless the coordinator has heard one that was sent later, since it last started. So it may have been
  sent before a change.
- A promise stands through a shorter holding time even if its host is in touch, and through a restarted
  coordinator that first hears an old heartbeat. It ends with its assignment, even if the address goes
  straight back to the same host.

### Placing addresses
- The coordinator's wait for the hosts can be cut short by a new holding time, but not lengthened, even by
  `at 0s set hold`, since its first start comes before any fault. During the wait it asks for nothing back
  even from an unplugged or draining host, since it couldn't place the addresses sooner. Its orders still
  list what a host was assigned before, and the host may claim an address on them.
- "Fewest" counts what the coordinator has assigned, including addresses not yet claimed or still being
  released. In a tie, the host that was declared first wins.
- Evening out moves one address of a subnet at a time: the busiest host's last declared. It waits for
  the address that it asked for, even from a crashed host. A host that comes back gets its share again,
  though each move interrupts the address's clients.
- A draining or unplugged host is asked for its addresses even if no other host can take them. If it's
  both, the reason that's given is the draining.

### Clients
- A client's first request comes after one interval. Requests, and asking who has an address, take no
  time and are never lost.
- An announcement renews a client's memory, but a served request doesn't. A client that remembers no
  host takes nothing from an announcement.

### An outage's span, heading and ending
- An outage runs from a failed request to the next that's served, so a gap that falls between two of a
  client's requests isn't one.
- Its heading is about the host that the client tried or, if nobody answered, the latest holder. It blames
  the cable if that host holds the address while unplugged, or was unplugged when it stopped, and gives the
  time at which that unplugging began.
- It ends with "is plugged in again" in place of "has the address again" if the host has held the address
  ever since the last failed request.

### An outage's rows
- A row gives the reason as it stood at the last of its failed requests. A change in its counts starts no
  new row, but any change in the words below does.
- While the holder is unplugged, that's the reason, whichever host the client remembers. It adds the
  first that's true: the coordinator has asked for a release, for any reason; the host hasn't noticed; or
  it has, but the coordinator hasn't acted.
- While the holder is down, the row names it as the one that has to confirm a release. It adds "as promised
  before the holding time was shortened" just when the address's end is later than the holding time that's
  set at that request would give. That counts from the sending of the newest heartbeat that the coordinator
  has ever heard from the host, even before a restart.
- If a host that's waiting for orders is cut off at a request, the row says that instead. Otherwise it
  counts the host's lost heartbeats, and then those of its orders that list the address and were lost, or
  came too late. It leaves out a count of zero.
  - The counts are of what was lost or arrived since the address was assigned to the host, or since the
    host last claimed it or had it renewed, if that's later. A renewal is any set of orders that lists the
    address and that its holder obeys in time, even if it adds no time.
  - A message lost to a cut counts as lost, but one that reaches a crashed node doesn't. Orders come too
    late for an address if they arrive at or after its own end, whether or not the host would obey them.
- A row doesn't blame a coordinator that's down while orders that would let the host claim the address are
  on their way.
- When the coordinator finds no host, the row lists every host that reaches the subnet, in the order
  declared, with its condition at that request, or says that none does.

### The rest of the report
- A host's condition is the first that's true: it's down, cut off, draining, or unplugged from that subnet,
  noticed or not. The final spread notes only those, and says "crashed" for down. Failing those, an outage
  says that the host is back but the coordinator, which counts it as healthy, doesn't know yet, or else
  that it hasn't been heard from in time.
- A column of the chart shows why the last request that failed in it did. If none failed, it shows how
  things stood at the column's start. During an outage, the mark is `u` whenever the holder is unplugged.
  The key explains `-` and `u` only when the chart has one.
- Every count is in plain digits, as in `6000`.
