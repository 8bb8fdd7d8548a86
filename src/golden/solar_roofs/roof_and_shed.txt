After move 1: Roof at pole p2 from A to B
  time     source kW  loads kW  losses kW         A amps         B amps        C amps  neutral amps
  noon       -10.667   -11.000      0.333  36.3 @ -179.0    15.1 @ 95.0   4.3 @ 104.6  42.9 @ 154.4
  evening      7.618     7.500      0.118      2.1 @ 0.2  18.3 @ -140.4  12.9 @ 105.3  15.5 @ 177.0

  customer  pole  phase  noon V  evening V
  Roof      p2    B       237.2      232.4
  Shed      p1    A       248.0      241.4
  Farm      p2    B       237.2      232.4
  House     p1    C       238.3      239.1

After move 2: Shed at pole p1 from A to C
  time     source kW  loads kW  losses kW  A amps         B amps        C amps  neutral amps
  noon       -10.822   -11.000      0.178     0.0    14.7 @ 93.5  32.9 @ -57.0  21.3 @ -37.1
  evening      7.633     7.500      0.133     0.0  18.3 @ -140.4  15.0 @ 107.1  18.7 @ 171.9

  customer  pole  phase  noon V  evening V
  Roof      p2    B       242.6      232.1
  Shed      p1    C       243.6      238.8
  Farm      p2    B       242.6      232.1
  House     p1    C       243.6      238.8

Checks
  Every sweep settled to within 1e-9 of the source voltage.
  Source power equals loads plus losses to within 0.000001 of (total load + 1 VA).
  The largest difference was 0.000002 VA.
