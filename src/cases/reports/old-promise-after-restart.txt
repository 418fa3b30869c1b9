Timeline
   0.010s  coordinator  hears from makati, and counts it as healthy
   0.010s  coordinator  hears from pasig, and counts it as healthy
   0.010s  coordinator  gives 203.0.113.10 to makati (on campus, makati has 0, pasig has 0)
   0.020s  makati       claims 203.0.113.10
  10.000s  makati       CRASHES
  10.000s  makati       no longer answers for 203.0.113.10
  12.000s  coordinator  misses makati's heartbeats, and counts it as unhealthy
  13.000s  coordinator  IS SET to a holding time of 2.000s
  16.000s  coordinator  RESTARTS
  16.010s  coordinator  hears from pasig, and counts it as healthy
  22.000s  coordinator  IS SET to a holding time of 20.000s
  29.000s  coordinator  frees 203.0.113.10: makati's holding time is over
  29.000s  coordinator  gives 203.0.113.10 to pasig (on campus, pasig has 0)
  29.010s  pasig        claims 203.0.113.10
  29.020s  ana          hears pasig's announcement, and forgets makati

Clients at a glance
       0s                                                   35.000s
  ana  .................xxxxxxxxxxxxxxxxxxxxxxxxxxxxxxxxx--........
  (. no outage   x no host has the address   ! the client remembers the wrong host)
  (- a request would be served, but the client hasn't tried again yet)

Outages
  ana, using 203.0.113.10: 20 of 35 requests failed
    For 20.000s from 10.000s, after makati crashed at 10.000s
      10.000s  3 failed  makati is down, so the address can't move until makati confirms a release or its holding time ends at 29.000s
      13.000s  9 failed  makati is down, so the address can't move until makati confirms a release or its holding time ends at 29.000s, as promised before the holding time was shortened
      22.000s  7 failed  makati is down, so the address can't move until makati confirms a release or its holding time ends at 29.000s
      29.000s  1 failed  the address is assigned to pasig, which is waiting for orders to hold it
      30.000s    served  an announcement has pointed ana to pasig

Final spread at 35.000s
  campus 203.0.113.0/24
    makati (crashed)  0
    pasig             1  203.0.113.10
