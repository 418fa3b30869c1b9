Timeline
  0.010s  coordinator  hears from makati, and counts it as healthy
  0.010s  coordinator  hears from pasig, and counts it as healthy
  0.010s  coordinator  gives 203.0.113.10 to makati (on campus, makati has 0, pasig has 0)
  0.020s  makati       claims 203.0.113.10
  5.000s  makati       drops 203.0.113.10, as its holding time is over
  5.000s  coordinator  misses makati's heartbeats, and counts it as unhealthy
  5.000s  coordinator  misses pasig's heartbeats, and counts it as unhealthy
  5.010s  coordinator  hears from makati, and counts it as healthy
  6.010s  coordinator  hears from pasig, and counts it as healthy
  7.020s  makati       claims 203.0.113.10

Clients at a glance
       0s                                                    8.000s
  ana  .....................................xxxxxxxxxxxxxxxx-------
  (. no outage   x no host has the address   ! the client remembers the wrong host)
  (- a request would be served, but the client hasn't tried again yet)

Outages
  ana, using 203.0.113.10: 3 of 8 requests failed
    For 3.000s from 5.000s, after makati's holding time ran out at 5.000s
      5.000s  3 failed  the address is assigned to makati, which is waiting for orders to hold it: 4 heartbeats were lost, 2 sets of orders were lost
      8.000s    served  makati, which ana still remembers, has the address again

Final spread at 8.000s
  campus 203.0.113.0/24
    makati  1  203.0.113.10
    pasig   0
