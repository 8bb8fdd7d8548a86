After move 1: Shed at pole p2 from B to A
  time     source kW  loads kW  losses kW        A amps         B amps        C amps   neutral amps
  noon        24.759    24.600      0.159  30.8 @ -15.7  51.2 @ -145.4  28.7 @ 101.5  20.5 @ -152.8
  evening     24.697    24.100      0.597  26.3 @ -13.6  84.8 @ -147.3   2.2 @ 101.3  68.0 @ -132.8

  customer  pole  phase  noon V  evening V
  Farm      lane  B       239.6  LOW 228.1
  Hall      p1    A       239.6      239.6
  Shop      p4    C       238.5      242.1
  Dairy     p2    B       237.8      236.2
  Barn      p4    B       237.8  LOW 233.6
  House     p7    A       239.0      239.1
  Shed      p2    A       239.4      239.5

After move 2: spur lane at pole p4 from B to C
  time     source kW  loads kW  losses kW        A amps         B amps        C amps   neutral amps
  noon        24.811    24.600      0.211  30.8 @ -15.6  65.5 @ -145.6  14.9 @ 108.5  42.6 @ -133.1
  evening     24.503    24.100      0.403  26.2 @ -14.1  40.4 @ -148.0   45.5 @ 94.3   21.5 @ 124.8

  customer  pole  phase  noon V  evening V
  Farm      lane  C       242.1  LOW 230.8
  Hall      p1    A       239.5      240.0
  Shop      p4    C       240.4      236.3
  Dairy     p2    B       237.1      238.5
  Barn      p4    B       236.1      239.0
  House     p7    A       238.9      239.5
  Shed      p2    A       239.3      239.9

After move 3: House at pole p7 from A to B
  time     source kW  loads kW  losses kW        A amps         B amps        C amps   neutral amps
  noon        24.859    24.600      0.259  22.9 @ -21.1  73.4 @ -142.9  14.9 @ 108.4  56.8 @ -137.5
  evening     24.522    24.100      0.422  18.2 @ -20.3  48.1 @ -143.4   45.5 @ 94.2   27.0 @ 157.4

  customer  pole  phase  noon V  evening V
  Farm      lane  C       242.4  LOW 231.0
  Hall      p1    A       239.7      240.3
  Shop      p4    C       240.6      236.5
  Dairy     p2    B       236.3      237.7
  Barn      p4    B       235.6      238.6
  House     p7    B       235.9      237.3
  Shed      p2    A       239.6      240.3

Checks
  Every sweep settled to within 1e-9 of the source voltage.
  Source power equals loads plus losses to within 0.000001 of (total load + 1 VA).
  The largest difference was 0.000011 VA.
