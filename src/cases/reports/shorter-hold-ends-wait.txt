Timeline
  0.000s  pasig        CRASHES
  0.010s  coordinator  hears from makati, and counts it as healthy
  2.500s  coordinator  IS SET to a holding time of 2.000s
  2.500s  coordinator  gives 203.0.113.10 to makati (on campus, makati has 0)
  2.510s  makati       claims 203.0.113.10
  2.750s  coordinator  IS SET to a holding time of 9.000s

Clients at a glance
       0s                                                   30.000s
  ana  ..xxxx......................................................
  (. no outage   x no host has the address   ! the client remembers the wrong host)

Outages
  ana, using 203.0.113.10: 2 of 30 requests failed
    For 2.000s from 1.000s, before any host had claimed the address
      1.000s  2 failed  the coordinator has just started, and is waiting to hear from every host
      3.000s    served  ana asks again who has the address, and makati answers

Final spread at 30.000s
  campus 203.0.113.0/24
    makati           1  203.0.113.10
    pasig (crashed)  0
