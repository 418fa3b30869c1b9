Timeline
   0.000s  pasig        STARTS DRAINING
   0.010s  coordinator  hears from makati, and counts it as healthy
   0.010s  coordinator  hears from pasig, and counts it as healthy
   0.010s  coordinator  gives 203.0.113.10 to makati (on campus, makati has 0)
   0.010s  coordinator  gives 198.51.100.11 to makati (on library, makati has 0)
   0.020s  makati       claims 203.0.113.10
   0.020s  makati       claims 198.51.100.11
   3.000s  makati       IS UNPLUGGED from campus
   5.000s  makati       notices that it's unplugged from campus
   5.010s  coordinator  asks makati to release 203.0.113.10 (it's unplugged from campus)
   5.020s  makati       releases 203.0.113.10
   5.030s  coordinator  frees 203.0.113.10: makati confirms that it doesn't hold it
   8.000s  makati       IS PLUGGED INTO campus
  10.000s  makati       notices that it's plugged into campus
  10.010s  coordinator  gives 203.0.113.10 to makati (on campus, makati has 0)
  10.020s  makati       claims 203.0.113.10
  13.000s  makati       IS UNPLUGGED from library
  15.000s  makati       notices that it's unplugged from library

Clients at a glance
       0s                                                   15.000s
  ana  ............uuuuuuuuuxxxxxxxxxxxxxxxxxxxx---................
  ben  ....................................................uuuuuuuu
  (. no outage   x no host has the address   ! the client remembers the wrong host)
  (- a request would be served, but the client hasn't tried again yet)
  (u the host that has the address is unplugged)

Outages
  ana, using 203.0.113.10: 8 of 15 requests failed
    For 8.000s from 3.000s, after makati was unplugged from campus at 3.000s
       3.000s  2 failed  makati holds the address, but is unplugged from campus: makati hasn't noticed yet
       5.000s  1 failed  makati holds the address, but is unplugged from campus: makati has noticed, but the coordinator hasn't acted yet
       6.000s  2 failed  the coordinator finds no host for campus: makati is unplugged, pasig is draining
       8.000s  3 failed  the coordinator finds no host for campus: makati is back but the coordinator doesn't know yet, pasig is draining
      11.000s    served  makati, which ana still remembers, has the address again
  ben, using 198.51.100.11: 3 of 15 requests failed
    From 13.000s to the end, after makati was unplugged from library at 13.000s
      13.000s  2 failed  makati holds the address, but is unplugged from library: makati hasn't noticed yet
      15.000s  1 failed  makati holds the address, but is unplugged from library: makati has noticed, but the coordinator hasn't acted yet

Final spread at 15.000s
  campus 203.0.113.0/24
    makati            1  203.0.113.10
    pasig (draining)  0
  library 198.51.100.0/24
    makati (unplugged)  1  198.51.100.11
