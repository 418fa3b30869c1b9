Timeline
   0.010s  coordinator  hears from makati, and counts it as healthy
   0.010s  coordinator  hears from pasig, and counts it as healthy
   0.010s  coordinator  gives 203.0.113.10 to makati (on campus, makati has 0, pasig has 0)
   0.010s  coordinator  gives 203.0.113.11 to pasig (on campus, makati has 1, pasig has 0)
   0.020s  makati       claims 203.0.113.10
   0.020s  pasig        claims 203.0.113.11
  10.000s  coordinator  IS SET to a holding time of 2.000s
  20.000s  makati       CRASHES
  20.000s  makati       no longer answers for 203.0.113.10
  20.000s  pasig        STARTS DRAINING
  20.010s  coordinator  asks pasig to release 203.0.113.11 (it's draining)
  20.020s  pasig        releases 203.0.113.11
  20.030s  coordinator  frees 203.0.113.11: pasig confirms that it doesn't hold it
  20.030s  coordinator  gives 203.0.113.11 to makati (on campus, makati has 1)
  21.000s  coordinator  misses makati's heartbeats, and counts it as unhealthy
  21.000s  coordinator  frees 203.0.113.11: makati's holding time is over
  25.000s  pasig        STOPS DRAINING
  25.010s  coordinator  gives 203.0.113.11 to pasig (on campus, pasig has 0)
  25.020s  pasig        claims 203.0.113.11
  69.000s  coordinator  frees 203.0.113.10: makati's holding time is over
  69.000s  coordinator  gives 203.0.113.10 to pasig (on campus, pasig has 1)
  69.010s  pasig        claims 203.0.113.10

Clients at a glance
       0s                                                   90.000s
  ana  .............xxxxxxxxxxxxxxxxxxxxxxxxxxxxxxxxxx.............
  ben  ..............xxx-..........................................
  (. no outage   x no host has the address   ! the client remembers the wrong host)
  (- a request would be served, but the client hasn't tried again yet)

Outages
  ana, using 203.0.113.10: 50 of 90 requests failed
    For 50.000s from 20.000s, after makati crashed at 20.000s
      20.000s  49 failed  makati is down, so the address can't move until makati confirms a release or its holding time ends at 69.000s, as promised before the holding time was shortened
      69.000s   1 failed  the address is assigned to pasig, which is waiting for orders to hold it
      70.000s     served  ana asks again who has the address, and pasig answers
  ben, using 203.0.113.11: 5 of 90 requests failed
    For 5.000s from 21.000s, after pasig released the address at 20.020s
      21.000s  4 failed  the coordinator finds no host for campus: makati is down, pasig is draining
      25.000s  1 failed  the coordinator finds no host for campus: makati is down, pasig is back but the coordinator doesn't know yet
      26.000s    served  pasig, which ben still remembers, has the address again

Final spread at 90.000s
  campus 203.0.113.0/24
    makati (crashed)  0
    pasig             2  203.0.113.10, 203.0.113.11
