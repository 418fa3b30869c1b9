Timeline
   0.000s  makati       STARTS DRAINING
   0.010s  coordinator  hears from makati, and counts it as healthy
   0.010s  coordinator  hears from pasig, and counts it as healthy
   0.010s  coordinator  hears from taguig, and counts it as healthy
   0.010s  coordinator  gives 203.0.113.10 to pasig (on campus, pasig has 0, taguig has 0)
   0.010s  coordinator  gives 203.0.113.11 to taguig (on campus, pasig has 1, taguig has 0)
   0.020s  pasig        claims 203.0.113.10
   0.020s  taguig       claims 203.0.113.11
  10.000s  makati       STOPS DRAINING
  10.000s  taguig       STARTS DRAINING
  10.010s  coordinator  asks taguig to release 203.0.113.11 (it's draining)
  10.020s  taguig       releases 203.0.113.11
  10.030s  coordinator  frees 203.0.113.11: taguig confirms that it doesn't hold it
  10.030s  coordinator  gives 203.0.113.11 to makati (on campus, makati has 0, pasig has 1)
  10.040s  makati       claims 203.0.113.11
  10.050s  ana          hears makati's announcement, and forgets taguig
  10.500s  coordinator  CRASHES
  15.000s  makati       drops 203.0.113.11, as its holding time is over
  15.000s  pasig        drops 203.0.113.10, as its holding time is over

Clients at a glance
       0s                                                   20.000s
  ana  .............................................xxxxxxxxxxxxxxx
  (. no outage   x no host has the address   ! the client remembers the wrong host)

Outages
  ana, using 203.0.113.11: 6 of 20 requests failed
    From 15.000s to the end, after makati's holding time ran out at 15.000s
      15.000s  6 failed  the coordinator is down, so it can't renew or move the address

Final spread at 20.000s
  campus 203.0.113.0/24
    makati             0
    pasig              0
    taguig (draining)  0
    (no host)          2  203.0.113.10, 203.0.113.11
