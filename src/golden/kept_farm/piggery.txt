After move 1: Piggery at pole p1 from A to B
  time     source kW  loads kW  losses kW        A amps         B amps        C amps   neutral amps
  milking     19.533    19.000      0.533  35.1 @ -28.4  42.8 @ -147.0  12.8 @ 105.7  29.0 @ -107.0
  evening      8.071     8.000      0.071  14.5 @ -28.7   9.3 @ -145.9  13.0 @ 105.8     1.5 @ 11.0

  customer  pole  phase  milking V  evening V
  Farm      p2    A          226.8      235.0
  Piggery   p1    B          233.4      239.2
  Tanaka    p1    C          242.5      238.7

Checks
  Every sweep settled to within 1e-9 of the source voltage.
  Source power equals loads plus losses to within 0.000001 of (total load + 1 VA).
  The largest difference was 0.000004 VA.
