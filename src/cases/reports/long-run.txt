Timeline
  0.000s  makati  CRASHES
  0.000s  pasig   CRASHES

Clients at a glance
       0s                                                 6000.000s
  ana  xxxxxxxxxxxxxxxxxxxxxxxxxxxxxxxxxxxxxxxxxxxxxxxxxxxxxxxxxxxx
  (. no outage   x no host has the address   ! the client remembers the wrong host)

Outages
  ana, using 203.0.113.10: 6000 of 6000 requests failed
    From 1.000s to the end, before any host had claimed the address
      1.000s     2 failed  the coordinator has just started, and is waiting to hear from every host
      3.000s  5998 failed  the coordinator finds no host for campus: makati is down, pasig is down

Final spread at 6000.000s
  campus 203.0.113.0/24
    makati (crashed)  0
    pasig (crashed)   0
    (no host)         1  203.0.113.10
