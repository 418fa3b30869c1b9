Timeline
  0.010s  coordinator  hears from makati, and counts it as healthy
  0.010s  coordinator  hears from pasig, and counts it as healthy
  0.010s  coordinator  gives 203.0.113.10 to makati (on campus, makati has 0, pasig has 0)
  0.020s  makati       claims 203.0.113.10
  3.000s  makati       IS CUT OFF from the coordinator
  4.000s  makati       IS UNPLUGGED from campus
  5.000s  coordinator  misses makati's heartbeats, and counts it as unhealthy
  6.000s  makati       notices that it's unplugged from campus
  7.000s  makati       drops 203.0.113.10, as its holding time is over
  7.000s  coordinator  frees 203.0.113.10: makati's holding time is over
  7.000s  coordinator  gives 203.0.113.10 to pasig (on campus, pasig has 0)
  7.010s  pasig        claims 203.0.113.10
  7.020s  ana          hears pasig's announcement, and forgets makati

Clients at a glance
       0s                                                   12.000s
  ana  ....................uuuuuuuuuuuuuuux--......................
  (. no outage   x no host has the address   ! the client remembers the wrong host)
  (- a request would be served, but the client hasn't tried again yet)
  (u the host that has the address is unplugged)

Outages
  ana, using 203.0.113.10: 7 of 24 requests failed
    For 3.500s from 4.000s, after makati was unplugged from campus at 4.000s
      4.000s  4 failed  makati holds the address, but is unplugged from campus: makati hasn't noticed yet
      6.000s  2 failed  makati holds the address, but is unplugged from campus: makati has noticed, but the coordinator hasn't acted yet
      7.000s  1 failed  the address is assigned to pasig, which is waiting for orders to hold it
      7.500s    served  an announcement has pointed ana to pasig

Final spread at 12.000s
  campus 203.0.113.0/24
    makati (cut off)  0
    pasig             1  203.0.113.10
