# Notes

## Open questions about the spec
- **Do the nodes' clocks agree?** We take it that they do. A real system would have to leave a
  margin for drift before it reuses an address.
- **Does a host that comes back get addresses again?** We take "spreading" to mean that it does, even
  though each move interrupts the address's clients for a moment.
- **Can the coordinator crash?** We let it, and it keeps its record of who holds what, as if on disk.
  No other node takes its place.
- **Should an outage say why orders don't come?** It says only that the host "is waiting for orders",
  whether they're on their way, lost or too late. With `set latency 2500ms`, all orders arrive after their
  holding time, and that one reason lasts the whole run. It could name the cut, the loss or the delay.
- **Should the only hosts left be allowed to drain?** We let them, and their clients fail until one
  resumes. A host could instead keep an address until another can take it.
- **Should a name be able to have combining marks?** It can have only letters, digits, dots, `-` and `_`.
  So `niño` is refused if its tilde is a separate character, and so are most names in Baybayin.

## Rules that must always hold
1. No address is ever active on two hosts.
2. A host claims an address only after the previous holder has released it, or that holder's holding
   time has run out.
3. An address goes to an eligible host with the fewest addresses on that subnet.
4. Once the faults stop, every address that some host can take is active, and the eligible hosts of a
   subnet differ by at most one address.
5. A late announcement never makes a client swap what it knows for older news.
6. Every failed request is part of an outage in the report, and the reason given is true. So is each mark
   in the chart.
7. The same scenario and seed always give the same report.

Rule 4 needs a network that delivers heartbeats and orders well within the timeout and holding time.

## Other rules that a user would notice
- The timeout and the holding time count from when the last heartbeat that arrived was sent. A host
  is unhealthy once either is over. Settings that can't work, such as a holding time shorter than the
  heartbeat, are allowed, so that students can see what happens.
- A renewal never shortens a holding time, even if a restarted coordinator first hears an old heartbeat.
- "Fewest" counts what the coordinator has assigned, including addresses not yet claimed or still being
  released. In a tie, the host that was declared first wins.
- Evening out moves one address of a subnet at a time: the busiest host's last declared.
- When the coordinator starts or restarts, it places nothing until it has heard every host, or until
  the timeout or the holding time, whichever is shorter, has passed.
- A draining host gives up its addresses even if no other can take them. Draining and cuts outlast a
  restart. The coordinator learns of a drain or a restart from the next regular heartbeat.
- `restart` of a running node reboots it. Any other fault that's already in effect changes nothing,
  and a fault after the end of the run never happens.
- A cut loses the messages that are sent, or would arrive, while it lasts. An announcement is lost or
  not when it's sent.
- A client's first request comes after one interval. Requests, and asking who has an address, take no
  time and are never lost.
- An announcement renews a client's memory, but a served request doesn't. A client that remembers no
  host takes nothing from an announcement.
- An outage runs from a failed request to the next that's served, so a gap that falls between two of a
  client's requests isn't one.
- A column of the chart shows why the last request that failed in it did. If none failed, it shows how
  things stood at the column's start. The key explains `-` only when the chart has one.
- An outage's row gives the reason as it stood at the last of its failed requests.
- An outage doesn't blame a coordinator that's down while orders that would let the host claim the
  address are on their way.
- The final spread notes one condition for a host: crashed, or else cut off, or else draining.
- Within one millisecond, the order is: holding times end, faults strike, messages arrive, heartbeats
  go out, the coordinator decides, announcements go out and arrive, and clients send requests.
- Times are whole milliseconds. Subnets can't overlap, hosts and clients can't share a name, and a
  scenario needs at least one address. If a setting is set twice, the later line wins.
- An IPv4 address or network that's spelled as IPv6, such as `::ffff:10.0.0.1`, is read and shown as IPv4.
