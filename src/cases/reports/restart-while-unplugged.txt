Timeline
  0.010s  coordinator  hears from makati, and counts it as healthy
  0.010s  coordinator  hears from pasig, and counts it as healthy
  0.010s  coordinator  gives 203.0.113.10 to makati (on campus, makati has 0, pasig has 0)
  0.020s  makati       claims 203.0.113.10
  2.000s  makati       IS UNPLUGGED from campus
  2.020s  (network)    loses makati's announcement to ana
  6.000s  makati       RESTARTS
  6.000s  makati       no longer answers for 203.0.113.10
  6.010s  coordinator  frees 203.0.113.10: makati confirms that it doesn't hold it
  6.010s  coordinator  gives 203.0.113.10 to pasig (on campus, pasig has 0)
  6.020s  pasig        claims 203.0.113.10
  6.030s  ana          hears pasig's announcement, and forgets makati

Clients at a glance
       0s                                                   12.000s
  ana  ..........uuuuuuuuuuuuuuuuuuuux----.........................
  (. no outage   x no host has the address   ! the client remembers the wrong host)
  (- a request would be served, but the client hasn't tried again yet)
  (u the host that has the address is unplugged)

Outages
  ana, using 203.0.113.10: 5 of 12 requests failed
    For 5.000s from 2.000s, after makati was unplugged from campus at 2.000s
      2.000s  4 failed  makati holds the address, but is unplugged from campus: makati hasn't noticed yet
      6.000s  1 failed  makati doesn't hold the address, but the coordinator hasn't heard that yet
      7.000s    served  an announcement has pointed ana to pasig

Final spread at 12.000s
  campus 203.0.113.0/24
    makati (unplugged)  0
    pasig               1  203.0.113.10
