After move 1: Orchard at pole lane from A to B
  time     source kW  loads kW  losses kW        A amps         B amps  C amps  neutral amps
  milking     15.373    15.000      0.373  32.3 @ -21.8  36.7 @ -141.7     0.0  34.8 @ -88.0
  evening     11.217    11.000      0.217  37.4 @ -23.6  13.6 @ -143.1     0.0  32.9 @ -44.6

  customer   pole  phase  milking V  evening V
  Piggery    p2    A          234.4      232.9
  Orchard    lane  B          231.0      237.6
  Lindqvist  lane  A          234.6      234.0
  Hall       p1    A          235.8      234.7
  Farm       p3    A          233.1      231.4
  Moreau     p3    B          234.3      240.8

After move 2: Piggery at pole p2 from A to B
  time     source kW  loads kW  losses kW        A amps         B amps  C amps   neutral amps
  milking     15.421    15.000      0.421  22.7 @ -19.9  46.6 @ -142.8     0.0  39.2 @ -113.7
  evening     11.160    11.000      0.160  22.8 @ -21.4  27.9 @ -144.9     0.0   24.4 @ -93.7

  customer   pole  phase  milking V  evening V
  Piggery    p2    B          233.0      236.2
  Orchard    lane  B          228.8      234.5
  Lindqvist  lane  A          236.4      236.6
  Hall       p1    A          237.5      237.2
  Farm       p3    A          235.7      235.2
  Moreau     p3    B          231.1      236.2

After move 3: Moreau at pole p3 from B to C
  time     source kW  loads kW  losses kW        A amps         B amps        C amps   neutral amps
  milking     15.238    15.000      0.238  22.5 @ -20.8  28.6 @ -146.3  17.4 @ 105.4  10.2 @ -136.3
  evening     11.119    11.000      0.119  22.7 @ -21.6  23.5 @ -146.4   4.3 @ 106.0   17.2 @ -88.8

  customer   pole  phase  milking V  evening V
  Piggery    p2    B          236.9      237.2
  Orchard    lane  B          231.5      235.1
  Lindqvist  lane  A          237.4      236.9
  Hall       p1    A          238.6      237.5
  Farm       p3    A          238.4      235.9
  Moreau     p3    C          236.7      241.1

Checks
  Every sweep settled to within 1e-9 of the source voltage.
  Source power equals loads plus losses to within 0.000001 of (total load + 1 VA).
  The largest difference was 0.000006 VA.
