Now
  time     source kW  loads kW  losses kW         A amps         B amps        C amps   neutral amps
  noon        -9.745   -11.000      1.255  63.0 @ -176.3  20.2 @ -145.7   4.2 @ 103.6  81.4 @ -172.0
  evening      7.568     7.500      0.068      6.2 @ 0.1  14.2 @ -146.0  13.0 @ 105.4   10.1 @ 152.9

  customer  pole  phase      noon V  evening V
  Roof      p2    A      HIGH 256.9      240.5
  Shed      p1    A           251.5      240.8
  Farm      p2    B           219.8      234.9
  House     p1    C           243.2      238.5
