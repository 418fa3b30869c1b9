Timeline
   0.010s  coordinator  hears from makati, and counts it as healthy
   0.010s  coordinator  hears from pasig, and counts it as healthy
   0.010s  coordinator  gives 203.0.113.10 to makati (on campus, makati has 0, pasig has 0)
   0.020s  makati       claims 203.0.113.10
  10.000s  coordinator  IS SET to a holding time of 2.000s
  12.500s  makati       CRASHES
  12.500s  makati       no longer answers for 203.0.113.10
  14.000s  coordinator  misses makati's heartbeats, and counts it as unhealthy
  14.000s  coordinator  frees 203.0.113.10: makati's holding time is over
  14.000s  coordinator  gives 203.0.113.10 to pasig (on campus, pasig has 0)
  14.010s  pasig        claims 203.0.113.10
  14.020s  ana          hears pasig's announcement, and forgets makati
  16.000s  pasig        STARTS DRAINING

Clients at a glance
       0s                                                   16.000s
  ana  ................................................xxxxx----...
  (. no outage   x no host has the address   ! the client remembers the wrong host)
  (- a request would be served, but the client hasn't tried again yet)

Outages
  ana, using 203.0.113.10: 2 of 16 requests failed
    For 2.000s from 13.000s, after makati crashed at 12.500s
      13.000s  1 failed  makati is down, so the address can't move until makati confirms a release or its holding time ends at 14.000s
      14.000s  1 failed  the address is assigned to pasig, which is waiting for orders to hold it
      15.000s    served  an announcement has pointed ana to pasig

Final spread at 16.000s
  campus 203.0.113.0/24
    makati (crashed)  0
    pasig (draining)  1  203.0.113.10
