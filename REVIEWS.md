# Reviews

## 2027-01-09, at 9495147: no bug found

### What was tried
- 20,000 random scenarios that mix `at TIME set hold` with crashes, cuts, drains, cables, loss and jitter,
  checked from the printed `--messages` report by a separate script. No address had two holders, went to
  a busier host, or expired before or after its promised time. The failure counts and final spreads
  matched the timeline. On a good network the spread ended even, and a host with no fault of its own never
  turned unhealthy or ran out of time.
- 2,000 scenarios without that line, against the program from before the ticket: the same reports.
- Odd times (`1.5s`, `1us`, centuries), networks, names, seeds and `set` lines. A file that's empty, doubled,
  linked, in UTF-16, with CRLF and a BOM, or cut short at each byte. A report piped back in, and a full disk.
  Nothing panicked.
- 1,000 hosts, 1,000 subnets, 20,000 addresses, a 1ms heartbeat and a 24h run, one at a time. The slowest took 3s.
- Six slips, each put into a copy of the code. All six left every claim proved, and the tests caught each.
  README.md now says that these are only tested: that the recorded promises are no longer than they should
  be, that a heartbeat gets an answer, that a confirmed release frees the address, that a restart brings the
  coordinator back, that the scenario's new holding time reaches it, and what the timeline says of health.

### For the owner to decide
README.md or NOTES.md names each of these, so none is counted as a bug. The scenarios begin with:

    subnet campus 203.0.113.0/24
    host makati campus
    host pasig campus
    address 203.0.113.10

1. **Should an address that's assigned after the holding time was shortened still get the old time?**

       address 203.0.113.11
       client ben 203.0.113.11
       set run 90s
       set hold 60s
       at 10s set hold 2s
       at 20s crash makati
       at 20s drain pasig
       at 25s resume pasig

   At 20.030s the coordinator gives 203.0.113.11 to makati, whose crash it hasn't noticed, and promises it
   until 69s, like makati's other address. ben fails for 49s, though pasig is back at 25s. The ticket says
   that a shorter time counts from the moment that it's set, which would free this address at 21s. That
   would be safe, as nothing had been promised for it before the change. The open question in NOTES.md
   doesn't cover this case.
2. **Should the report explain an old promise?** With only the first address, `client ana 203.0.113.10`,
   and that scenario's `set run`, two holding times and crash, ana fails for 50s. That's the open question in
   NOTES.md. Whatever the answer, the report says only that makati's "holding time ends at 69.000s", after
   it has said that the time is 2s. A student can't tell from it that the 60s still applies.
3. **Should the timeline show orders that come too late?** With `client ana 203.0.113.10` and
   `set latency 2500ms`, the outage counts them, but `--messages` shows makati being ordered to hold the
   address every second, and never says why it doesn't claim it.
4. **Should `niño` be refused when its tilde is a separate character?** It looks the same on the screen,
   and the message is "a name can have only letters, digits, dots, - and _".
5. **Should `set run` have a limit?** The whole report is kept in memory. Three hosts, six addresses and five
   clients, with `set run 24h` and `at 5s set hold 500ms`, took 0.9 GB and printed 170 MB.
