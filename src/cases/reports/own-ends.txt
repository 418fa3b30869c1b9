Timeline
   0.010s  coordinator  hears from makati, and counts it as healthy
   0.010s  coordinator  hears from pasig, and counts it as healthy
   0.010s  coordinator  gives 203.0.113.10 to makati (on campus, makati has 0, pasig has 0)
   0.010s  coordinator  gives 203.0.113.11 to pasig (on campus, makati has 1, pasig has 0)
   0.020s  makati       claims 203.0.113.10
   0.020s  pasig        claims 203.0.113.11
   5.000s  coordinator  IS SET to a holding time of 2.000s
   7.000s  pasig        STARTS DRAINING
   7.010s  coordinator  asks pasig to release 203.0.113.11 (it's draining)
   7.020s  pasig        releases 203.0.113.11
   7.030s  coordinator  frees 203.0.113.11: pasig confirms that it doesn't hold it
   7.030s  coordinator  gives 203.0.113.11 to makati (on campus, makati has 1)
   7.040s  makati       claims 203.0.113.11
   7.050s  ben          hears makati's announcement, and forgets pasig
  10.000s  makati       IS CUT OFF from the coordinator
  10.000s  pasig        STOPS DRAINING
  10.010s  coordinator  asks makati to release 203.0.113.11 (on campus, makati has 2, pasig has 0)
  11.000s  makati       drops 203.0.113.11, as its holding time is over
  11.000s  coordinator  misses makati's heartbeats, and counts it as unhealthy
  11.000s  coordinator  frees 203.0.113.11: makati's holding time is over
  11.000s  coordinator  gives 203.0.113.11 to pasig (on campus, pasig has 0)
  11.010s  pasig        claims 203.0.113.11
  11.020s  ben          hears pasig's announcement, and forgets makati
  24.000s  makati       drops 203.0.113.10, as its holding time is over
  24.000s  coordinator  frees 203.0.113.10: makati's holding time is over
  24.000s  coordinator  gives 203.0.113.10 to pasig (on campus, pasig has 1)
  24.010s  pasig        claims 203.0.113.10
  24.020s  ana          hears pasig's announcement, and forgets makati

Clients at a glance
       0s                                                   30.000s
  ana  ................................................x-..........
  ben  ......................x-....................................
  (. no outage   x no host has the address   ! the client remembers the wrong host)
  (- a request would be served, but the client hasn't tried again yet)

Outages
  ana, using 203.0.113.10: 1 of 30 requests failed
    For 1.000s from 24.000s, after makati's holding time ran out at 24.000s
      24.000s  1 failed  the address is assigned to pasig, which is waiting for orders to hold it
      25.000s    served  an announcement has pointed ana to pasig
  ben, using 203.0.113.11: 1 of 30 requests failed
    For 1.000s from 11.000s, after makati's holding time ran out at 11.000s
      11.000s  1 failed  the address is assigned to pasig, which is waiting for orders to hold it
      12.000s    served  an announcement has pointed ben to pasig

Final spread at 30.000s
  campus 203.0.113.0/24
    makati (cut off)  0
    pasig             2  203.0.113.10, 203.0.113.11
