Now
  time     source kW  loads kW  losses kW        A amps         B amps  C amps  neutral amps
  milking     26.184    25.000      1.184  95.5 @ -21.7  21.3 @ -137.2     0.0  88.5 @ -34.3
  evening     13.293    13.000      0.293  49.7 @ -18.6   8.6 @ -135.3     0.0  46.5 @ -28.1

  customer   pole  phase  milking V  evening V
  Orchard    lane  A          228.0      232.8
  Lindqvist  lane  A          228.0      232.8
  Farm       p3    A          217.9      231.5
  Hall       p1    A          229.7      234.7
  Tanaka     p2    A          222.5      232.2
  Moreau     p3    B          241.5      240.8
