Timeline
   0.010s  coordinator  hears from makati, and counts it as healthy
   0.010s  coordinator  hears from pasig, and counts it as healthy
   0.010s  coordinator  gives 203.0.113.10 to makati (on campus, makati has 0, pasig has 0)
   0.020s  makati       claims 203.0.113.10
  10.000s  pasig        CRASHES
  11.500s  coordinator  IS SET to a holding time of 2.000s
  11.500s  coordinator  misses pasig's heartbeats, and counts it as unhealthy
  12.000s  coordinator  IS SET to a holding time of 6.000s
  14.000s  pasig        RESTARTS
  14.010s  coordinator  hears from pasig, and counts it as healthy

Clients at a glance
       0s                                                   30.000s
  ana  ............................................................
  (. no outage   x no host has the address   ! the client remembers the wrong host)

Outages
  ana, using 203.0.113.10: 0 of 30 requests failed

Final spread at 30.000s
  campus 203.0.113.0/24
    makati  1  203.0.113.10
    pasig   0
