Timeline
  0.010s  coordinator  hears from makati, and counts it as healthy
  0.010s  coordinator  gives 203.0.113.4 to makati (on link, makati has 0)
  0.010s  coordinator  gives 203.0.113.5 to makati (on link, makati has 1)
  0.010s  coordinator  gives 10.0.0.255 to makati (on campus, makati has 0)
  0.010s  coordinator  gives 10.0.1.0 to makati (on campus, makati has 1)
  0.010s  coordinator  gives 2001:db8:: to makati (on lab, makati has 0)
  0.020s  makati       claims 203.0.113.4
  0.020s  makati       claims 203.0.113.5
  0.020s  makati       claims 10.0.0.255
  0.020s  makati       claims 10.0.1.0
  0.020s  makati       claims 2001:db8::

Final spread at 1.000s
  link 203.0.113.4/31
    makati  2  203.0.113.4, 203.0.113.5
  campus 10.0.0.0/23
    makati  2  10.0.0.255, 10.0.1.0
  lab 2001:db8::/64
    makati  1  2001:db8::
