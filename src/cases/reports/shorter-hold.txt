Timeline
   0.010s  coordinator  hears from makati, and counts it as healthy
   0.010s  coordinator  hears from pasig, and counts it as healthy
   0.010s  coordinator  gives 203.0.113.10 to makati (on campus, makati has 0, pasig has 0)
   0.020s  makati       claims 203.0.113.10
  10.000s  makati       CRASHES
  10.000s  makati       no longer answers for 203.0.113.10
  12.000s  coordinator  misses makati's heartbeats, and counts it as unhealthy
  14.000s  coordinator  frees 203.0.113.10: makati's holding time is over
  14.000s  coordinator  gives 203.0.113.10 to pasig (on campus, pasig has 0)
  14.010s  pasig        claims 203.0.113.10
  14.020s  ana          hears pasig's announcement, and forgets makati
  20.000s  makati       RESTARTS
  20.010s  coordinator  hears from makati, and counts it as healthy
  25.000s  coordinator  IS SET to a holding time of 2.000s
  40.000s  pasig        CRASHES
  40.000s  pasig        no longer answers for 203.0.113.10
  41.000s  coordinator  misses pasig's heartbeats, and counts it as unhealthy
  41.000s  coordinator  frees 203.0.113.10: pasig's holding time is over
  41.000s  coordinator  gives 203.0.113.10 to makati (on campus, makati has 0)
  41.010s  makati       claims 203.0.113.10
  41.020s  ana          hears makati's announcement, and forgets pasig

Clients at a glance
       0s                                                   60.000s
  ana  ..........xxxxx.........................xx..................
  (. no outage   x no host has the address   ! the client remembers the wrong host)

Outages
  ana, using 203.0.113.10: 7 of 60 requests failed
    For 5.000s from 10.000s, after makati crashed at 10.000s
      10.000s  4 failed  makati is down, so the address can't move until makati confirms a release or its holding time ends at 14.000s
      14.000s  1 failed  the address is assigned to pasig, which is waiting for orders to hold it
      15.000s    served  an announcement has pointed ana to pasig
    For 2.000s from 40.000s, after pasig crashed at 40.000s
      40.000s  1 failed  pasig is down, so the address can't move until pasig confirms a release or its holding time ends at 41.000s
      41.000s  1 failed  the address is assigned to makati, which is waiting for orders to hold it
      42.000s    served  an announcement has pointed ana to makati

Final spread at 60.000s
  campus 203.0.113.0/24
    makati           1  203.0.113.10
    pasig (crashed)  0
