After move 1: Piggery at pole p3 from A to B
  time     source kW  loads kW  losses kW        A amps         B amps        C amps  neutral amps
  milking     29.848    29.000      0.848  83.5 @ -20.4  23.0 @ -147.0  26.3 @ 106.8  53.9 @ -17.7
  evening     13.212    13.000      0.212  44.7 @ -18.1   4.6 @ -146.3   8.7 @ 106.6  37.1 @ -12.7

  customer  pole  phase  milking V  evening V
  Farm      p4    A          224.2      232.5
  Hall      p1    A          232.8      235.8
  Piggery   p3    B          241.6      242.9
  Okafor    p2    A          228.5      233.5
  Tanaka    p4    C          234.8      237.9
  Moreau    p3    A          225.1      232.5

After move 2: Hall at pole p1 from A to C
  time     source kW  loads kW  losses kW        A amps         B amps        C amps  neutral amps
  milking     29.671    29.000      0.671  55.2 @ -20.9  23.1 @ -146.3  53.5 @ 103.8   27.5 @ 44.8
  evening     13.142    13.000      0.142  26.5 @ -17.6   4.6 @ -145.9  26.5 @ 103.2   21.6 @ 44.5

  customer  pole  phase  milking V  evening V
  Farm      p4    A          228.9      235.4
  Hall      p1    C          236.0      237.6
  Piggery   p3    B          240.3      242.1
  Okafor    p2    A          233.0      236.4
  Tanaka    p4    C          231.4      235.7
  Moreau    p3    A          229.7      235.5

After move 3: Okafor at pole p2 from A to B
  time     source kW  loads kW  losses kW        A amps         B amps        C amps  neutral amps
  milking     29.589    29.000      0.589  46.0 @ -21.4  31.9 @ -143.2  53.3 @ 103.5   16.6 @ 73.2
  evening     13.093    13.000      0.093  13.3 @ -19.4  17.6 @ -137.3  26.4 @ 102.8  11.2 @ 123.7

  customer  pole  phase  milking V  evening V
  Farm      p4    A          230.9      238.2
  Hall      p1    C          236.4      238.2
  Piggery   p3    B          237.5      238.0
  Okafor    p2    B          237.8      237.8
  Tanaka    p4    C          232.2      237.0
  Moreau    p3    A          231.8      238.3

Checks
  Every sweep settled to within 1e-9 of the source voltage.
  Source power equals loads plus losses to within 0.000001 of (total load + 1 VA).
  The largest difference was 0.000006 VA.
