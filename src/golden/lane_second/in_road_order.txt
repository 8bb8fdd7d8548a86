After move 1: Hall at pole p1 from A to C
  time     source kW  loads kW  losses kW        A amps         B amps        C amps  neutral amps
  milking     25.785    25.000      0.785  71.4 @ -22.5  21.5 @ -136.6  22.0 @ 102.4  50.1 @ -24.3
  evening     13.247    13.000      0.247  45.1 @ -18.6   8.6 @ -135.1   4.4 @ 102.4  39.2 @ -24.3

  customer   pole  phase  milking V  evening V
  Orchard    lane  A          231.8      233.5
  Lindqvist  lane  A          231.8      233.5
  Farm       p3    A          221.8      232.2
  Hall       p1    C          239.7      240.4
  Tanaka     p2    A          226.3      232.9
  Moreau     p3    B          240.3      240.6

After move 2: Tanaka at pole p2 from A to B
  time     source kW  loads kW  losses kW        A amps         B amps        C amps  neutral amps
  milking     25.623    25.000      0.623  52.5 @ -24.1  39.6 @ -136.5  21.9 @ 102.0  31.0 @ -61.8
  evening     13.196    13.000      0.196  31.6 @ -19.8  21.8 @ -135.2   4.4 @ 102.0  25.6 @ -58.5

  customer   pole  phase  milking V  evening V
  Orchard    lane  A          233.9      235.0
  Lindqvist  lane  A          233.9      235.0
  Farm       p3    A          226.8      235.6
  Hall       p1    C          240.5      241.0
  Tanaka     p2    B          234.8      236.6
  Moreau     p3    B          233.5      235.7

After move 3: Moreau at pole p3 from B to C
  time     source kW  loads kW  losses kW        A amps         B amps        C amps  neutral amps
  milking     25.433    25.000      0.433  51.9 @ -25.3  17.2 @ -134.5  44.2 @ 104.0   25.6 @ 19.3
  evening     13.138    13.000      0.138  31.6 @ -20.1  13.0 @ -134.5  13.0 @ 104.5  18.8 @ -23.3

  customer   pole  phase  milking V  evening V
  Orchard    lane  A          235.0      235.4
  Lindqvist  lane  A          235.0      235.4
  Farm       p3    A          230.8      237.1
  Hall       p1    C          237.1      239.6
  Tanaka     p2    B          240.2      238.8
  Moreau     p3    C          233.9      238.4

After move 4: Orchard at pole lane from A to B
  time     source kW  loads kW  losses kW        A amps         B amps        C amps  neutral amps
  milking     25.366    25.000      0.366  42.1 @ -24.9  26.4 @ -138.5  44.2 @ 103.7   11.0 @ 44.1
  evening     13.089    13.000      0.089  22.0 @ -17.2  22.2 @ -139.4  13.0 @ 104.3   8.4 @ -83.6

  customer   pole  phase  milking V  evening V
  Orchard    lane  B          239.0      238.5
  Lindqvist  lane  A          237.1      237.5
  Farm       p3    A          232.1      238.4
  Hall       p1    C          237.3      239.9
  Tanaka     p2    B          238.7      237.3
  Moreau     p3    C          234.1      238.7

Checks
  Every sweep settled to within 1e-9 of the source voltage.
  Source power equals loads plus losses to within 0.000001 of (total load + 1 VA).
  The largest difference was 0.000010 VA.
