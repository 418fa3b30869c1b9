Timeline

Clients at a glance
       0s                                                   10.000s
  ana  ......xxxxxxxxxxxxxxxxxxxxxxxxxxxxxxxxxxxxxxxxxxxxxxxxxxxxxx
  ben  ......xxxxxxxxxxxxxxxxxxxxxxxxxxxxxxxxxxxxxxxxxxxxxxxxxxxxxx
  (. no outage   x no host has the address   ! the client remembers the wrong host)

Outages
  ana, using 203.0.113.10: 10 of 10 requests failed
    From 1.000s to the end, before any host had claimed the address
      1.000s  2 failed  the coordinator has just started, and is waiting to hear from every host
      3.000s  8 failed  the coordinator finds no host for campus: makati hasn't been heard from in time
  ben, using 198.51.100.20: 10 of 10 requests failed
    From 1.000s to the end, before any host had claimed the address
      1.000s  2 failed  the coordinator has just started, and is waiting to hear from every host
      3.000s  8 failed  the coordinator finds no host for library: none reaches it

Final spread at 10.000s
  campus 203.0.113.0/24
    makati     0
    (no host)  1  203.0.113.10
  library 198.51.100.0/24
    (no host)  1  198.51.100.20
