Timeline
   0.010s  coordinator  hears from makati, and counts it as healthy
   0.010s  coordinator  hears from pasig, and counts it as healthy
   0.010s  coordinator  gives 203.0.113.10 to makati (on campus, makati has 0, pasig has 0)
   0.010s  coordinator  gives 203.0.113.11 to pasig (on campus, makati has 1, pasig has 0)
   0.010s  coordinator  gives 198.51.100.12 to makati (on library, makati has 0, pasig has 0)
   0.020s  makati       claims 203.0.113.10
   0.020s  makati       claims 198.51.100.12
   0.020s  pasig        claims 203.0.113.11
  10.000s  makati       IS UNPLUGGED from campus
  12.000s  makati       notices that it's unplugged from campus
  12.010s  coordinator  asks makati to release 203.0.113.10 (it's unplugged from campus)
  12.020s  makati       releases 203.0.113.10
  12.030s  coordinator  frees 203.0.113.10: makati confirms that it doesn't hold it
  12.030s  coordinator  gives 203.0.113.10 to pasig (on campus, pasig has 1)
  12.040s  pasig        claims 203.0.113.10
  12.050s  ana          hears pasig's announcement, and forgets makati
  12.050s  carlo        ignores pasig's announcement
  13.050s  carlo        ignores pasig's announcement
  14.050s  carlo        ignores pasig's announcement
  20.000s  makati       IS PLUGGED INTO campus
  22.000s  makati       notices that it's plugged into campus
  22.010s  coordinator  asks pasig to release 203.0.113.11 (on campus, pasig has 2, makati has 0)
  22.020s  pasig        releases 203.0.113.11
  22.030s  coordinator  frees 203.0.113.11: pasig confirms that it doesn't hold it
  22.030s  coordinator  gives 203.0.113.11 to makati (on campus, makati has 0, pasig has 1)
  22.040s  makati       claims 203.0.113.11

Clients at a glance
         0s                                                   30.000s
  ana    ....................uuuuu-..................................
  ben    ............................................................
  carlo  ............................!!!!!!!!!!!!!!!!!!!!!!!!!!!!!!!!
  (. no outage   x no host has the address   ! the client remembers the wrong host)
  (- a request would be served, but the client hasn't tried again yet)
  (u the host that has the address is unplugged)

Outages
  ana, using 203.0.113.10: 3 of 30 requests failed
    For 3.000s from 10.000s, after makati was unplugged from campus at 10.000s
      10.000s  2 failed  makati holds the address, but is unplugged from campus: makati hasn't noticed yet
      12.000s  1 failed  makati holds the address, but is unplugged from campus: makati has noticed, but the coordinator hasn't acted yet
      13.000s    served  an announcement has pointed ana to pasig
  ben, using 198.51.100.12: 0 of 30 requests failed
  carlo, using 203.0.113.10: 3 of 4 requests failed
    From 14.000s to the end, after makati was unplugged from campus at 10.000s
      14.000s  3 failed  pasig has held it since 12.040s, but carlo remembers makati: it ignores announcements

Final spread at 30.000s
  campus 203.0.113.0/24
    makati  1  203.0.113.11
    pasig   1  203.0.113.10
  library 198.51.100.0/24
    makati  1  198.51.100.12
    pasig   0
