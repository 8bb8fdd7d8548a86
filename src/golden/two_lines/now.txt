Now
  time  source kW  loads kW  losses kW       A amps  B amps  C amps  neutral amps
  noon      0.392   -43.000     43.392  9.7 @ -89.7     0.0     0.0   9.7 @ -89.7

  customer  pole  phase       noon V
  Farm      east  A       LOW 6501.8
  Dairy     east  A       LOW 6501.8
  Solar     west  A      HIGH 7758.2
