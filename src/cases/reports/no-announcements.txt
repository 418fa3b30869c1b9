Timeline
  0.010s  coordinator  hears from makati, and counts it as healthy
  0.010s  coordinator  hears from pasig, and counts it as healthy
  0.010s  coordinator  gives 203.0.113.10 to makati (on campus, makati has 0, pasig has 0)
  0.020s  makati       claims 203.0.113.10
  5.000s  makati       STARTS DRAINING
  5.000s  makati       RESTARTS
  5.000s  makati       no longer answers for 203.0.113.10
  5.010s  coordinator  frees 203.0.113.10: makati confirms that it doesn't hold it
  5.010s  coordinator  gives 203.0.113.10 to pasig (on campus, pasig has 0)
  5.020s  pasig        claims 203.0.113.10

Clients at a glance
       0s                                                   15.000s
  ana  ....................x!!!!!!!!!!!!!!!!!!!!!!!!!!!!!!!........
  (. no outage   x no host has the address   ! the client remembers the wrong host)

Outages
  ana, using 203.0.113.10: 8 of 15 requests failed
    For 8.000s from 5.000s, after makati restarted at 5.000s
       5.000s  1 failed  makati doesn't hold the address, but the coordinator hasn't heard that yet
       6.000s  7 failed  pasig has held it since 5.020s, but ana remembers makati: announcements are turned off
      13.000s    served  ana's memory has expired, so it asks, and pasig answers

Final spread at 15.000s
  campus 203.0.113.0/24
    makati (draining)  0
    pasig              1  203.0.113.10
