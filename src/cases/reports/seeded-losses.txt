Timeline
   0.286s  coordinator  hears from pasig, and counts it as healthy
   1.981s  coordinator  hears from makati, and counts it as healthy
   1.981s  coordinator  gives 203.0.113.10 to makati (on campus, makati has 0, pasig has 0)
   3.012s  makati       claims 203.0.113.10
   3.012s  (network)    loses makati's announcement to ben
   3.512s  (network)    loses makati's announcement to ben
   4.000s  (network)    STARTS LOSING announcements to ben
   4.012s  (network)    loses makati's announcement to ben
   4.512s  (network)    loses makati's announcement to ben
   5.000s  makati       STARTS DRAINING
   5.012s  (network)    loses makati's announcement to ana
   5.012s  (network)    loses makati's announcement to ben
   5.465s  coordinator  asks makati to release 203.0.113.10 (it's draining)
   5.512s  (network)    loses makati's announcement to ana
   5.512s  (network)    loses makati's announcement to ben
   5.527s  makati       releases 203.0.113.10
   6.000s  makati       IS CUT OFF from the coordinator
   8.000s  makati       IS RECONNECTED to the coordinator
   9.000s  (network)    STOPS LOSING announcements to ben
   9.600s  coordinator  frees 203.0.113.10: makati confirms that it doesn't hold it
   9.600s  coordinator  gives 203.0.113.10 to pasig (on campus, pasig has 0)
  10.477s  pasig        claims 203.0.113.10
  10.477s  (network)    loses pasig's announcement to ana
  10.477s  (network)    loses pasig's announcement to ben
  10.977s  (network)    loses pasig's announcement to ben
  11.472s  ana          hears pasig's announcement, and forgets makati
  11.477s  (network)    loses pasig's announcement to ana
  11.902s  ben          hears pasig's announcement, and forgets makati
  11.977s  (network)    loses pasig's announcement to ben
  12.477s  (network)    loses pasig's announcement to ana
  12.977s  (network)    loses pasig's announcement to ben
  14.977s  (network)    loses pasig's announcement to ana
  15.477s  (network)    loses pasig's announcement to ana
  15.477s  (network)    loses pasig's announcement to ben
  15.977s  (network)    loses pasig's announcement to ana
  15.977s  (network)    loses pasig's announcement to ben

Clients at a glance
       0s                                                   16.000s
  ana  .xxxxxxxxxxx--........xxxxxxxxxxxxxxxxx!!!!!................
  ben  .xxxxxxxxxxx--........xxxxxxxxxxxxxxxxx!!!!!!...............
  (. no outage   x no host has the address   ! the client remembers the wrong host)
  (- a request would be served, but the client hasn't tried again yet)

Outages
  ana, using 203.0.113.10: 17 of 32 requests failed
    For 3.000s from 0.500s, before any host had claimed the address
      0.500s  3 failed  the coordinator has just started, and is waiting to hear from every host
      2.000s  3 failed  the address is assigned to makati, which is waiting for orders to hold it
      3.500s    served  ana asks again who has the address, and makati answers
    For 5.500s from 6.000s, after makati released the address at 5.527s
       6.000s  8 failed  makati doesn't hold the address, but the coordinator hasn't heard that yet
      10.000s  1 failed  the address is assigned to pasig, which is waiting for orders to hold it
      10.500s  2 failed  pasig has held it since 10.477s, but ana remembers makati: 1 announcement was lost, and 1 is on the way
      11.500s    served  an announcement has pointed ana to pasig
  ben, using 203.0.113.10: 18 of 32 requests failed
    For 3.000s from 0.500s, before any host had claimed the address
      0.500s  3 failed  the coordinator has just started, and is waiting to hear from every host
      2.000s  3 failed  the address is assigned to makati, which is waiting for orders to hold it
      3.500s    served  ben asks again who has the address, and makati answers
    For 6.000s from 6.000s, after makati released the address at 5.527s
       6.000s  8 failed  makati doesn't hold the address, but the coordinator hasn't heard that yet
      10.000s  1 failed  the address is assigned to pasig, which is waiting for orders to hold it
      10.500s  3 failed  pasig has held it since 10.477s, but ben remembers makati: 2 announcements were lost, and 1 is on the way
      12.000s    served  an announcement has pointed ben to pasig

Final spread at 16.000s
  campus 203.0.113.0/24
    makati (draining)  0
    pasig              1  203.0.113.10
