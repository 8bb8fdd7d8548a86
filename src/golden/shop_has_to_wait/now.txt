Now
  time     source kW  loads kW  losses kW        A amps  B amps        C amps  neutral amps
  milking     29.412    27.000      2.412  81.9 @ -23.2     0.0  49.4 @ 102.9   66.3 @ 13.9

  customer  pole  phase  milking V
  Hall      p1    C          234.5
  Shop      p2    C          234.0
  Barn      p3    A      LOW 214.2
  Farm      p4    A      LOW 201.8
  Dairy     p4    A      LOW 201.8
