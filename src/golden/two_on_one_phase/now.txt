Now
  time  source kW  loads kW  losses kW      A amps  B amps  C amps  neutral amps
  dawn      4.600     4.200      0.400  20.0 @ 0.0     0.0     0.0    20.0 @ 0.0
  noon      0.000     0.000      0.000         0.0     0.0     0.0           0.0

  customer  pole  phase     dawn V  noon V
  farm      end   A      LOW 210.0   230.0
  barn      end   A      LOW 210.0   230.0
