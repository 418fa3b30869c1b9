Timeline
  0.010s  coordinator  hears from makati, and counts it as healthy
  0.010s  coordinator  hears from pasig, and counts it as healthy
  0.010s  coordinator  gives 203.0.113.10 to makati (on campus, makati has 0, pasig has 0)
  0.020s  makati       claims 203.0.113.10
  4.000s  makati       IS UNPLUGGED from campus
  6.000s  makati       IS PLUGGED INTO campus
  7.000s  makati       IS UNPLUGGED from campus
  8.000s  makati       IS UNPLUGGED from campus
  9.000s  makati       notices that it's unplugged from campus
  9.010s  coordinator  asks makati to release 203.0.113.10 (it's unplugged from campus)
  9.020s  makati       releases 203.0.113.10
  9.030s  coordinator  frees 203.0.113.10: makati confirms that it doesn't hold it
  9.030s  coordinator  gives 203.0.113.10 to pasig (on campus, pasig has 0)
  9.040s  pasig        claims 203.0.113.10
  9.050s  ana          hears pasig's announcement, and forgets makati

Clients at a glance
       0s                                                   12.000s
  ana  ....................uuuuuuuuuu.....uuuuuuuuuuu----..........
  ben  ....................uuuuuuuuuu.....uuuuuuuuuuu----..........
  (. no outage   x no host has the address   ! the client remembers the wrong host)
  (- a request would be served, but the client hasn't tried again yet)
  (u the host that has the address is unplugged)

Outages
  ana, using 203.0.113.10: 5 of 12 requests failed
    For 2.000s from 4.000s, after makati was unplugged from campus at 4.000s
      4.000s  2 failed  makati holds the address, but is unplugged from campus: makati hasn't noticed yet
      6.000s    served  makati, which ana still remembers, is plugged in again
    For 3.000s from 7.000s, after makati was unplugged from campus at 7.000s
       7.000s  2 failed  makati holds the address, but is unplugged from campus: makati hasn't noticed yet
       9.000s  1 failed  makati holds the address, but is unplugged from campus: makati has noticed, but the coordinator hasn't acted yet
      10.000s    served  an announcement has pointed ana to pasig
  ben, using 203.0.113.10: 5 of 12 requests failed
    For 2.000s from 4.000s, after makati was unplugged from campus at 4.000s
      4.000s  2 failed  makati holds the address, but is unplugged from campus: makati hasn't noticed yet
      6.000s    served  ben asks again who has the address, and makati answers
    For 3.000s from 7.000s, after makati was unplugged from campus at 7.000s
       7.000s  2 failed  makati holds the address, but is unplugged from campus: makati hasn't noticed yet
       9.000s  1 failed  makati holds the address, but is unplugged from campus: makati has noticed, but the coordinator hasn't acted yet
      10.000s    served  ben asks again who has the address, and pasig answers

Final spread at 12.000s
  campus 203.0.113.0/24
    makati (unplugged)  0
    pasig               1  203.0.113.10
