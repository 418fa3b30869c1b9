Timeline
  0.000s  makati       sends a heartbeat: refuses orders from before 0.000s
  0.000s  pasig        sends a heartbeat: refuses orders from before 0.000s
  0.010s  coordinator  hears from makati, and counts it as healthy
  0.010s  coordinator  hears from pasig, and counts it as healthy
  0.010s  coordinator  gives 203.0.113.10 to makati (on campus, makati has 0, pasig has 0)
  0.010s  coordinator  gives 203.0.113.11 to pasig (on campus, makati has 1, pasig has 0)
  0.010s  coordinator  gives 203.0.113.12 to makati (on campus, makati has 1, pasig has 1)
  0.010s  coordinator  orders makati to hold 203.0.113.10, 203.0.113.12 until 60.000s
  0.010s  coordinator  orders pasig to hold 203.0.113.11 until 60.000s
  0.020s  makati       claims 203.0.113.10
  0.020s  makati       claims 203.0.113.12
  0.020s  pasig        claims 203.0.113.11
  0.020s  makati       announces 203.0.113.10 (1 of 3)
  0.020s  makati       announces 203.0.113.12 (1 of 3)
  0.020s  pasig        announces 203.0.113.11 (1 of 3)
  0.500s  coordinator  IS SET to a holding time of 2.000s
  0.500s  pasig        STARTS DRAINING
  1.000s  makati       sends a heartbeat: refuses orders from before 0.010s
  1.000s  pasig        sends a heartbeat: refuses orders from before 0.010s, and is draining
  1.010s  coordinator  asks pasig to release 203.0.113.11 (it's draining)
  1.010s  coordinator  orders makati to hold 203.0.113.10, 203.0.113.12 until 60.000s
  1.010s  coordinator  orders pasig to hold nothing
  1.020s  pasig        releases 203.0.113.11
  1.020s  pasig        sends a heartbeat: refuses orders from before 1.010s, and is draining
  1.020s  makati       announces 203.0.113.10 (2 of 3)
  1.020s  makati       announces 203.0.113.12 (2 of 3)
  1.030s  coordinator  frees 203.0.113.11: pasig confirms that it doesn't hold it
  1.030s  coordinator  gives 203.0.113.11 to makati (on campus, makati has 2)
  1.030s  coordinator  orders makati to hold 203.0.113.11 until 3.000s; 203.0.113.10, 203.0.113.12 until 60.000s
  1.030s  coordinator  orders pasig to hold nothing
  1.040s  makati       claims 203.0.113.11
  1.040s  makati       announces 203.0.113.11 (1 of 3)
  2.000s  makati       sends a heartbeat: refuses orders from before 1.030s
  2.000s  pasig        sends a heartbeat: refuses orders from before 1.030s, and is draining
  2.010s  coordinator  orders makati to hold 203.0.113.11 until 4.000s; 203.0.113.10, 203.0.113.12 until 60.000s
  2.010s  coordinator  orders pasig to hold nothing
  2.020s  makati       announces 203.0.113.10 (3 of 3)
  2.020s  makati       announces 203.0.113.12 (3 of 3)
  2.040s  makati       announces 203.0.113.11 (2 of 3)

Final spread at 2.500s
  campus 203.0.113.0/24
    makati            3  203.0.113.10, 203.0.113.11, 203.0.113.12
    pasig (draining)  0
