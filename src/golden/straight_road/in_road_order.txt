After move 1: Hall at pole p1 from A to C
  time     source kW  loads kW  losses kW        A amps  B amps        C amps  neutral amps
  milking     30.521    29.000      1.521  82.9 @ -24.6     0.0  53.6 @ 105.1   63.8 @ 15.7
  evening     13.208    13.000      0.208  31.4 @ -19.3     0.0  26.5 @ 103.4   28.1 @ 33.2

  customer  pole  phase  milking V  evening V
  Farm      p4    A          218.4      233.5
  Hall      p1    C          235.7      237.5
  Piggery   p3    A          219.2      233.6
  Okafor    p2    A          225.9      235.1
  Tanaka    p4    C          230.6      235.4
  Moreau    p3    A          219.2      233.6

After move 2: Okafor at pole p2 from A to B
  time     source kW  loads kW  losses kW        A amps         B amps        C amps  neutral amps
  milking     30.244    29.000      1.244  73.2 @ -25.1   8.4 @ -134.6  53.5 @ 104.8   49.0 @ 17.5
  evening     13.106    13.000      0.106  18.1 @ -21.5  12.9 @ -134.3  26.4 @ 103.0   10.0 @ 79.2

  customer  pole  phase  milking V  evening V
  Farm      p4    A          220.6      236.4
  Hall      p1    C          236.0      238.1
  Piggery   p3    A          221.4      236.4
  Okafor    p2    B          245.3      239.3
  Tanaka    p4    C          231.1      236.6
  Moreau    p3    A          221.4      236.4

After move 3: Piggery at pole p3 from A to B
  time     source kW  loads kW  losses kW        A amps         B amps        C amps  neutral amps
  milking     29.589    29.000      0.589  46.0 @ -21.4  31.9 @ -143.2  53.3 @ 103.5   16.6 @ 73.2
  evening     13.093    13.000      0.093  13.3 @ -19.4  17.6 @ -137.3  26.4 @ 102.8  11.2 @ 123.7

  customer  pole  phase  milking V  evening V
  Farm      p4    A          230.9      238.2
  Hall      p1    C          236.4      238.2
  Piggery   p3    B          237.5      238.0
  Okafor    p2    B          237.8      237.8
  Tanaka    p4    C          232.2      237.0
  Moreau    p3    A          231.8      238.3

Checks
  Every sweep settled to within 1e-9 of the source voltage.
  Source power equals loads plus losses to within 0.000001 of (total load + 1 VA).
  The largest difference was 0.000006 VA.
