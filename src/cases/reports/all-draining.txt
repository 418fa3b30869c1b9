Timeline
   0.010s  coordinator  hears from makati, and counts it as healthy
   0.010s  coordinator  hears from pasig, and counts it as healthy
   0.010s  coordinator  gives 203.0.113.10 to makati (on campus, makati has 0, pasig has 0)
   0.020s  makati       claims 203.0.113.10
   5.000s  makati       STARTS DRAINING
   5.000s  pasig        STARTS DRAINING
   5.010s  coordinator  asks makati to release 203.0.113.10 (it's draining)
   5.020s  makati       releases 203.0.113.10
   5.030s  coordinator  frees 203.0.113.10: makati confirms that it doesn't hold it
   9.000s  makati       CRASHES
  11.000s  coordinator  misses makati's heartbeats, and counts it as unhealthy
  12.000s  pasig        IS CUT OFF from the coordinator
  14.000s  coordinator  misses pasig's heartbeats, and counts it as unhealthy

Clients at a glance
       0s                                                   15.000s
  ana  ........................xxxxxxxxxxxxxxxxxxxxxxxxxxxxxxxxxxxx
  (. no outage   x no host has the address   ! the client remembers the wrong host)

Outages
  ana, using 203.0.113.10: 10 of 15 requests failed
    From 6.000s to the end, after makati released the address at 5.020s
       6.000s  3 failed  the coordinator finds no host for campus: makati is draining, pasig is draining
       9.000s  3 failed  the coordinator finds no host for campus: makati is down, pasig is draining
      12.000s  4 failed  the coordinator finds no host for campus: makati is down, pasig is cut off

Final spread at 15.000s
  campus 203.0.113.0/24
    makati (crashed)  0
    pasig (cut off)   0
    (no host)         1  203.0.113.10
