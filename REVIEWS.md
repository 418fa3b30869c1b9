# Reviews

## 2027-01-09, at 9495147: no bug found

### What was tried
- 20,000 random scenarios that mix `at TIME set hold` with crashes, cuts, drains, cables, loss and jitter,
  checked from the printed `--messages` report by a separate script. No address had two holders, went to
  a busier host, or expired before or after its promised time. The failure counts and final spreads
  matched the timeline. On a good network the spread ended even, and a host with no fault of its own never
  turned unhealthy or ran out of time.
- 2,000 scenarios without that line, against the program from before the ticket: the same reports.
- Odd times (`1.5s`, `1us`, centuries), networks, names, seeds and `set` lines. A file that's empty, doubled,
  linked, in UTF-16, with CRLF and a BOM, or cut short at each byte. A report piped back in, and a full disk.
  Nothing panicked.
- 1,000 hosts, 1,000 subnets, 20,000 addresses, a 1ms heartbeat and a 24h run, one at a time. The slowest took 3s.
- Six slips, each put into a copy of the code. All six left every claim proved, and the tests caught each.
  README.md now says that these are only tested: that the recorded promises are no longer than they should
  be, that a heartbeat gets an answer, that a confirmed release frees the address, that a restart brings the
  coordinator back, that the scenario's new holding time reaches it, and what the timeline says of health.

### For the owner to decide
README.md or NOTES.md names each of these, so none is counted as a bug. The scenarios begin with:

    subnet campus 203.0.113.0/24
    host makati campus
    host pasig campus
    address 203.0.113.10

1. **Should an address that's assigned after the holding time was shortened still get the old time?**

       address 203.0.113.11
       client ben 203.0.113.11
       set run 90s
       set hold 60s
       at 10s set hold 2s
       at 20s crash makati
       at 20s drain pasig
       at 25s resume pasig

   At 20.030s the coordinator gives 203.0.113.11 to makati, whose crash it hasn't noticed, and promises it
   until 69s, like makati's other address. ben fails for 49s, though pasig is back at 25s. The ticket says
   that a shorter time counts from the moment that it's set, which would free this address at 21s. That
   would be safe, as nothing had been promised for it before the change. The open question in NOTES.md
   doesn't cover this case.
2. **Should the report explain an old promise?** With only the first address, `client ana 203.0.113.10`,
   and that scenario's `set run`, two holding times and crash, ana fails for 50s. That's the open question in
   NOTES.md. Whatever the answer, the report says only that makati's "holding time ends at 69.000s", after
   it has said that the time is 2s. A student can't tell from it that the 60s still applies.
3. **Should the timeline show orders that come too late?** With `client ana 203.0.113.10` and
   `set latency 2500ms`, the outage counts them, but `--messages` shows makati being ordered to hold the
   address every second, and never says why it doesn't claim it.
4. **Should `niño` be refused when its tilde is a separate character?** It looks the same on the screen,
   and the message is "a name can have only letters, digits, dots, - and _".
5. **Should `set run` have a limit?** The whole report is kept in memory. Three hosts, six addresses and five
   clients, with `set run 24h` and `at 5s set hold 500ms`, took 0.9 GB and printed 170 MB.

## 2027-01-09, at 6399905: no bug found

This review looked where the one above didn't. That one's five questions are still open.

### What was tried
- 10,000 random scenarios with every kind of fault, most on a coarse grid of times so that many things
  happen in the same millisecond. A separate script checked each outage's heading, rows and ending, and
  the chart's marks for failed requests, against the `--messages` timeline. It didn't check the counts
  of missing heartbeats and orders.
- The same scenarios, changed in ways that shouldn't matter: without `--messages`, with the faults sorted
  or each written twice, the holding time set to what it already is, one more client, a shorter run, and
  IPv6. Those with no jitter were also run with every time multiplied, by up to 100,000,000. All agreed.
- Wrong and repeated options, a folder, a named pipe, closed input and output, lines that end in CR alone,
  names in wide characters, and several times of 36,000 years at once. Nothing panicked.
- The reports that README.md quotes from examples/crash.txt and examples/cable.txt. They match.
- Large sizes together, with jitter: hosts and subnets, thousands of clients with `--messages`, and tens
  of thousands of messages on their way. Only the run in question 5 and its smaller versions took over 3s.

### For the owner to decide
None is counted as a bug, as each follows a rule in NOTES.md or is far beyond a classroom. The scenarios
begin with:

    subnet campus 203.0.113.0/24
    host makati campus
    host pasig campus
    address 203.0.113.10

1. **May a shorter holding time cost a well-connected host an address, by way of another host's fault?**

       host taguig campus
       address 203.0.113.11 203.0.113.12 203.0.113.13 203.0.113.14
       client ana 203.0.113.13 every 100ms deaf
       set hold 10s
       at 0s drain taguig
       at 10s set hold 2s
       at 20s cut makati
       at 21s resume taguig
       at 23s heal makati

   All of pasig's messages arrive in 10ms. Without `at 10s set hold 2s`, it keeps 203.0.113.13 and ana
   never fails. With it, makati's addresses go to pasig at 21s, and evening out then takes 203.0.113.13,
   which pasig has had from the start. ana fails for 9s. The ticket says that such a host "loses no address
   through the change". I read this loss as evening out's doing. README.md says that the rule is tested
   only in runs with no other fault.
2. **Should evening out wait for a host that has crashed?** Take the first two lines of that scenario, and
   `set hold 60s`, `at 0s drain taguig`, `at 20s crash makati` and `at 20s resume taguig`. The coordinator
   asks makati for an address at 20.010s, and evens out nothing else on campus until that one is free, at
   79s. So the final spread at 60s has pasig with 2 and taguig with 0, though both have been eligible for
   40s, and the report doesn't say why.
3. **Should a fault after the end of the run get a warning?** With `at 90s crash makati` and the default
   run of 60s, the report shows a run with no fault, and says nothing of that line.
4. **Should the report say when the holding time is shorter than the heartbeat?** With
   `client ana 203.0.113.10` and `set hold 500ms`, the timeline says every second that the coordinator
   "misses makati's heartbeats", though none is lost. makati holds the address for 480ms of each second,
   but ana's requests all fall in the gaps, so her chart shows that no host has it from 1s to the end.
5. **Do networks with hundreds of subnets matter?** 1,000 hosts, each on two of 1,000 subnets, with 2,000
   addresses, take 0.5s. With `set jitter 500ms` they take 86s. Half as many of each take 25s, and a
   quarter as many take 4s.

### A line of NOTES.md that says too much
It says that the coordinator learns of a drain "from the next regular heartbeat". It can learn sooner,
from the extra heartbeat that confirms a release, which does no harm. With `address 203.0.113.11`,
`set heartbeat 10s`, `set timeout 30s`, `set hold 50s`, `at 5s drain pasig`, `at 15s resume pasig` and
`at 20015ms drain makati`, it acts on makati's drain at 20.030s, and not at 30.010s.
