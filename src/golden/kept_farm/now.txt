Now
  time     source kW  loads kW  losses kW        A amps  B amps        C amps  neutral amps
  milking     20.267    19.000      1.267  82.0 @ -28.8     0.0  12.8 @ 107.9  73.2 @ -21.9
  evening      8.123     8.000      0.123  24.1 @ -28.1     0.0  13.0 @ 106.3    17.6 @ 3.6

  customer  pole  phase  milking V  evening V
  Farm      p2    A      LOW 214.2      232.6
  Piggery   p1    A          222.7      235.9
  Tanaka    p1    C          240.7      238.2
