Timeline
   0.010s  coordinator  hears from makati, and counts it as healthy
   0.010s  coordinator  hears from pasig, and counts it as healthy
   0.010s  coordinator  gives 203.0.113.10 to makati (on campus, makati has 0, pasig has 0)
   0.020s  makati       claims 203.0.113.10
  10.000s  makati       CRASHES
  10.000s  makati       no longer answers for 203.0.113.10
  12.000s  coordinator  misses makati's heartbeats, and counts it as unhealthy
  18.000s  pasig        IS CUT OFF from the coordinator
  19.000s  coordinator  frees 203.0.113.10: makati's holding time is over
  19.000s  coordinator  gives 203.0.113.10 to pasig (on campus, pasig has 0)
  20.000s  coordinator  misses pasig's heartbeats, and counts it as unhealthy
  22.000s  pasig        IS RECONNECTED to the coordinator
  22.010s  coordinator  hears from pasig, and counts it as healthy
  22.020s  pasig        claims 203.0.113.10
  22.030s  ana          hears pasig's announcement, and forgets makati

Clients at a glance
       0s                                                   25.000s
  ana  ........................xxxxxxxxxxxxxxxxxxxxxxxxxxxxx---....
  (. no outage   x no host has the address   ! the client remembers the wrong host)
  (- a request would be served, but the client hasn't tried again yet)

Outages
  ana, using 203.0.113.10: 13 of 25 requests failed
    For 13.000s from 10.000s, after makati crashed at 10.000s
      10.000s  9 failed  makati is down, so the address can't move until makati confirms a release or its holding time ends at 19.000s
      19.000s  3 failed  the address is assigned to pasig, which is cut off from the coordinator
      22.000s  1 failed  the address is assigned to pasig, which is waiting for orders to hold it: 2 heartbeats were lost, 1 set of orders was lost
      23.000s    served  an announcement has pointed ana to pasig

Final spread at 25.000s
  campus 203.0.113.0/24
    makati (crashed)  0
    pasig             1  203.0.113.10
