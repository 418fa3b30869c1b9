Timeline
   0.010s  coordinator  hears from makati, and counts it as healthy
   0.010s  coordinator  hears from pasig, and counts it as healthy
   0.010s  coordinator  gives 203.0.113.10 to makati (on campus, makati has 0, pasig has 0)
   0.020s  makati       claims 203.0.113.10
   5.000s  (network)    STARTS LOSING announcements to ana
   5.000s  (network)    STARTS LOSING announcements to ben
  10.000s  makati       CRASHES
  10.000s  makati       no longer answers for 203.0.113.10
  12.000s  coordinator  misses makati's heartbeats, and counts it as unhealthy
  14.000s  coordinator  frees 203.0.113.10: makati's holding time is over
  14.000s  coordinator  gives 203.0.113.10 to pasig (on campus, pasig has 0)
  14.010s  pasig        claims 203.0.113.10
  14.010s  (network)    loses pasig's announcement to ana
  14.010s  (network)    loses pasig's announcement to ben
  15.010s  (network)    loses pasig's announcement to ana
  15.010s  (network)    loses pasig's announcement to ben
  16.000s  (network)    STOPS LOSING announcements to ana
  16.010s  (network)    loses pasig's announcement to ben
  16.020s  ana          hears pasig's announcement, and forgets makati

Clients at a glance
       0s                                                   30.000s
  ana  ....................xxxxxxxxx!!!!-..........................
  ben  ....................xxxxxxxxx!!!!!!!!!!!!!!!!-..............
  (. no outage   x no host has the address   ! the client remembers the wrong host)
  (- a request would be served, but the client hasn't tried again yet)

Outages
  ana, using 203.0.113.10: 7 of 30 requests failed
    For 7.000s from 10.000s, after makati crashed at 10.000s
      10.000s  4 failed  makati is down, so the address can't move until makati confirms a release or its holding time ends at 14.000s
      14.000s  1 failed  the address is assigned to pasig, which is waiting for orders to hold it
      15.000s  2 failed  pasig has held it since 14.010s, but ana remembers makati: 2 announcements were lost
      17.000s    served  an announcement has pointed ana to pasig
  ben, using 203.0.113.10: 13 of 30 requests failed
    For 13.000s from 10.000s, after makati crashed at 10.000s
      10.000s  4 failed  makati is down, so the address can't move until makati confirms a release or its holding time ends at 14.000s
      14.000s  1 failed  the address is assigned to pasig, which is waiting for orders to hold it
      15.000s  8 failed  pasig has held it since 14.010s, but ben remembers makati: 3 announcements were lost
      23.000s    served  ben's memory has expired, so it asks, and pasig answers

Final spread at 30.000s
  campus 203.0.113.0/24
    makati (crashed)  0
    pasig             1  203.0.113.10
