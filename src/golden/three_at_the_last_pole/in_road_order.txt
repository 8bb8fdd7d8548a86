After move 1: Okafor at pole p2 from A to B
  time     source kW  loads kW  losses kW        A amps         B amps        C amps  neutral amps
  milking     23.721    23.000      0.721  65.9 @ -21.8  17.1 @ -135.0  21.7 @ 107.0  45.6 @ -20.2
  evening     19.916    19.000      0.916  67.7 @ -22.8  12.7 @ -135.3   8.5 @ 107.8  57.5 @ -28.1

  customer  pole  phase  milking V  evening V
  Cottage   p4    A          222.1      217.5
  Farm      p4    A          222.1      217.5
  Hall      p1    A          234.0      233.0
  Okafor    p2    B          241.8      243.0
  Shed      p4    A          222.1      217.5
  Tanaka    p3    C          237.1      241.2

After move 2: Shed at pole p4 from A to B
  time     source kW  loads kW  losses kW        A amps         B amps        C amps  neutral amps
  milking     23.353    23.000      0.353  44.7 @ -17.9  36.3 @ -141.2  21.6 @ 105.5  17.8 @ -61.6
  evening     19.435    19.000      0.435  50.9 @ -20.3  26.8 @ -141.7   8.5 @ 106.6  35.7 @ -47.0

  customer  pole  phase  milking V  evening V
  Cottage   p4    A          233.0      226.1
  Farm      p4    A          233.0      226.1
  Hall      p1    A          236.8      235.2
  Okafor    p2    B          235.7      238.3
  Shed      p4    B          233.8      238.5
  Tanaka    p3    C          238.3      241.9

After move 3: Farm at pole p4 from A to C
  time     source kW  loads kW  losses kW        A amps         B amps        C amps  neutral amps
  milking     23.329    23.000      0.329  39.6 @ -16.7  36.4 @ -140.8  26.5 @ 102.6   9.4 @ -64.9
  evening     19.233    19.000      0.233  35.2 @ -16.7  27.0 @ -140.6   23.1 @ 96.7  11.1 @ -23.0

  customer  pole  phase  milking V  evening V
  Cottage   p4    A          236.1      235.8
  Farm      p4    C          236.7      235.0
  Hall      p1    A          237.6      237.7
  Okafor    p2    B          235.4      237.5
  Shed      p4    B          233.2      236.8
  Tanaka    p3    C          236.4      236.0

Checks
  Every sweep settled to within 1e-9 of the source voltage.
  Source power equals loads plus losses to within 0.000001 of (total load + 1 VA).
  The largest difference was 0.000008 VA.
