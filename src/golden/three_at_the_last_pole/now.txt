Now
  time     source kW  loads kW  losses kW        A amps  B amps        C amps  neutral amps
  milking     24.150    23.000      1.150  85.1 @ -21.3     0.0  21.9 @ 107.8   73.3 @ -7.9
  evening     20.274    19.000      1.274  82.2 @ -22.3     0.0   8.6 @ 108.5  76.9 @ -17.4

  customer  pole  phase  milking V  evening V
  Cottage   p4    A          217.8  LOW 214.2
  Farm      p4    A          217.8  LOW 214.2
  Hall      p1    A          231.9      231.4
  Okafor    p2    A          226.3      224.9
  Shed      p4    A          217.8  LOW 214.2
  Tanaka    p3    C          235.9      240.3
