Now
  time     source kW  loads kW  losses kW         A amps  B amps        C amps  neutral amps
  milking     30.946    29.000      1.946  112.3 @ -23.5     0.0  26.4 @ 108.7  96.6 @ -11.8
  evening     13.302    13.000      0.302   49.7 @ -19.2     0.0   8.7 @ 107.0  45.2 @ -10.3

  customer  pole  phase  milking V  evening V
  Farm      p4    A      LOW 213.3      230.5
  Hall      p1    A          229.0      235.1
  Piggery   p3    A      LOW 214.2      230.6
  Okafor    p2    A          221.1      232.2
  Tanaka    p4    C          234.2      237.6
  Moreau    p3    A      LOW 214.2      230.6
