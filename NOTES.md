# Notes

## Open questions about the spec
- **Do the nodes' clocks agree?** We take it that they do. A real system would have to leave a
  margin for drift before it reuses an address.
- **Does a host that comes back get addresses again?** We take "spreading" to mean that it does, even
  though each move interrupts the address's clients for a moment.
- **Can the coordinator crash?** We let it, and it keeps its record of who holds what, as if on disk.
  No other node takes its place.

## Rules that must always hold
1. No address is ever active on two hosts.
2. A host claims an address only after the previous holder has released it, or that holder's holding
   time has run out.
3. An address goes to an eligible host with the fewest addresses on that subnet.
4. Once the faults stop, every address that some host can take is active, and the eligible hosts of a
   subnet differ by at most one address.
5. A late announcement never makes a client swap what it knows for older news.
6. Every failed request is part of an outage in the report, and the reason given is true.
7. The same scenario and seed always give the same report.
