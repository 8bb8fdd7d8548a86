After move 1: Dairy at pole p2 from B to A
  time     source kW  loads kW  losses kW        A amps         B amps        C amps  neutral amps
  noon        24.780    24.600      0.180  55.3 @ -24.1  26.7 @ -137.2  28.7 @ 101.8  28.0 @ -26.8
  evening     24.638    24.100      0.538  50.4 @ -23.1  59.8 @ -144.8   2.2 @ 101.5  52.1 @ -93.2

  customer  pole  phase  noon V  evening V
  Farm      lane  B       241.1  LOW 229.7
  Hall      p1    A       238.2      238.2
  Shop      p4    C       238.4      241.9
  Dairy     p2    A       237.3      237.4
  Barn      p4    B       239.4      235.2
  House     p7    A       236.9      237.0
  Shed      p2    B       240.2      238.5

After move 2: Barn at pole p4 from B to A
  time     source kW  loads kW  losses kW        A amps         B amps        C amps  neutral amps
  noon        24.992    24.600      0.392  86.9 @ -22.5     4.0 @ 34.3  28.8 @ 102.4   77.4 @ -2.1
  evening     24.567    24.100      0.467  61.5 @ -22.2  48.3 @ -146.3   2.2 @ 101.8  50.7 @ -71.3

  customer  pole  phase  noon V  evening V
  Farm      lane  B       245.3  LOW 231.3
  Hall      p1    A       236.7      237.6
  Shop      p4    C       237.7      241.7
  Dairy     p2    A       235.8      236.8
  Barn      p4    A       235.3      237.7
  House     p7    A       235.4      236.4
  Shed      p2    B       242.1      239.2

Checks
  Every sweep settled to within 1e-9 of the source voltage.
  Source power equals loads plus losses to within 0.000001 of (total load + 1 VA).
  The largest difference was 0.000011 VA.
