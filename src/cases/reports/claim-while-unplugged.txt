Timeline
  0.010s  coordinator  hears from makati, and counts it as healthy
  0.010s  coordinator  hears from pasig, and counts it as healthy
  0.010s  coordinator  gives 203.0.113.10 to makati (on campus, makati has 0, pasig has 0)
  0.020s  makati       claims 203.0.113.10
  3.000s  makati       CRASHES
  3.000s  makati       no longer answers for 203.0.113.10
  5.000s  coordinator  misses makati's heartbeats, and counts it as unhealthy
  6.500s  pasig        IS UNPLUGGED from campus
  7.000s  coordinator  frees 203.0.113.10: makati's holding time is over
  7.000s  coordinator  gives 203.0.113.10 to pasig (on campus, pasig has 0)
  7.010s  pasig        claims 203.0.113.10
  7.010s  (network)    loses pasig's announcement to ana
  8.010s  (network)    loses pasig's announcement to ana
  8.250s  pasig        IS PLUGGED INTO campus

Clients at a glance
       0s                                                   12.000s
  ana  ...............xxxxxxxxxxxxxxxxxxxxxuuuuuu!!!!!!!!!!!!!!!!!!
  (. no outage   x no host has the address   ! the client remembers the wrong host)
  (u the host that has the address is unplugged)

Outages
  ana, using 203.0.113.10: 10 of 12 requests failed
    From 3.000s to the end, after makati crashed at 3.000s
      3.000s  4 failed  makati is down, so the address can't move until makati confirms a release or its holding time ends at 7.000s
      7.000s  1 failed  the address is assigned to pasig, which is waiting for orders to hold it
      8.000s  1 failed  pasig holds the address, but is unplugged from campus: pasig hasn't noticed yet
      9.000s  4 failed  pasig has held it since 7.010s, but ana remembers makati: 2 announcements were lost

Final spread at 12.000s
  campus 203.0.113.0/24
    makati (crashed)  0
    pasig             1  203.0.113.10
