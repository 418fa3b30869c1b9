Timeline
  0.000s  pasig        STARTS DRAINING
  0.200s  coordinator  hears from makati, and counts it as healthy
  0.200s  coordinator  hears from pasig, and counts it as healthy
  0.200s  coordinator  gives 203.0.113.10 to makati (on campus, makati has 0)
  0.400s  makati       claims 203.0.113.10
  2.250s  makati       IS UNPLUGGED from campus
  2.250s  makati       notices that it's unplugged from campus
  2.400s  (network)    loses makati's announcement to ana
  3.200s  coordinator  asks makati to release 203.0.113.10 (it's unplugged from campus)
  3.400s  makati       releases 203.0.113.10
  3.600s  coordinator  frees 203.0.113.10: makati confirms that it doesn't hold it
  4.250s  pasig        STOPS DRAINING
  5.200s  coordinator  gives 203.0.113.10 to pasig (on campus, pasig has 0)
  5.400s  pasig        claims 203.0.113.10
  5.600s  ana          hears pasig's announcement, and forgets makati

Clients at a glance
       0s                                                    6.000s
  ana  ..xx-.................uuuuuuuuuuuuxxxxxxxxxxxxxxxxxxxx!!--..
  (. no outage   x no host has the address   ! the client remembers the wrong host)
  (- a request would be served, but the client hasn't tried again yet)
  (u the host that has the address is unplugged)

Outages
  ana, using 203.0.113.10: 15 of 24 requests failed
    For 0.250s from 0.250s, before any host had claimed the address
      0.250s  1 failed  the address is assigned to makati, which is waiting for orders to hold it
      0.500s    served  ana asks again who has the address, and makati answers
    For 3.500s from 2.250s, after makati was unplugged from campus at 2.250s
      2.250s  4 failed  makati holds the address, but is unplugged from campus: makati has noticed, but the coordinator hasn't acted yet
      3.250s  1 failed  makati holds the address, but is unplugged from campus: the coordinator has asked for a release
      3.500s  1 failed  makati doesn't hold the address, but the coordinator hasn't heard that yet
      3.750s  2 failed  the coordinator finds no host for campus: makati is unplugged, pasig is draining
      4.250s  4 failed  the coordinator finds no host for campus: makati is unplugged, pasig is back but the coordinator doesn't know yet
      5.250s  1 failed  the address is assigned to pasig, which is waiting for orders to hold it
      5.500s  1 failed  pasig has held it since 5.400s, but ana remembers makati: 1 announcement is on the way
      5.750s    served  an announcement has pointed ana to pasig

Final spread at 6.000s
  campus 203.0.113.0/24
    makati (unplugged)  0
    pasig               1  203.0.113.10
