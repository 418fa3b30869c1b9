Timeline
  2.500s  coordinator  hears from makati, and counts it as healthy
  2.500s  coordinator  gives 203.0.113.10 to makati (on campus, makati has 0)
  3.000s  coordinator  misses makati's heartbeats, and counts it as unhealthy
  3.500s  coordinator  hears from makati, and counts it as healthy
  4.000s  coordinator  misses makati's heartbeats, and counts it as unhealthy
  4.500s  coordinator  hears from makati, and counts it as healthy
  5.000s  coordinator  misses makati's heartbeats, and counts it as unhealthy
  5.500s  coordinator  hears from makati, and counts it as healthy
  6.000s  coordinator  misses makati's heartbeats, and counts it as unhealthy

Clients at a glance
       0s                                                    6.000s
  ana  ..........xxxxxxxxxxxxxxxxxxxxxxxxxxxxxxxxxxxxxxxxxxxxxxxxxx
  (. no outage   x no host has the address   ! the client remembers the wrong host)

Outages
  ana, using 203.0.113.10: 6 of 6 requests failed
    From 1.000s to the end, before any host had claimed the address
      1.000s  2 failed  the coordinator has just started, and is waiting to hear from every host
      3.000s  4 failed  the address is assigned to makati, which is waiting for orders to hold it: 2 sets of orders came too late

Final spread at 6.000s
  campus 203.0.113.0/24
    makati     0
    (no host)  1  203.0.113.10
