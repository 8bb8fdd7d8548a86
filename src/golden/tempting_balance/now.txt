Now
  time     source kW  loads kW  losses kW        A amps         B amps        C amps   neutral amps
  noon        24.798    24.600      0.198  21.2 @ -11.0  61.3 @ -145.5  28.7 @ 101.4  36.9 @ -163.2
  evening     24.732    24.100      0.632  21.3 @ -10.8  90.1 @ -147.2   2.2 @ 101.2  74.9 @ -137.5

  customer  pole  phase  noon V  evening V
  Farm      lane  B       238.9  LOW 227.7
  Hall      p1    A       240.1      239.8
  Shop      p4    C       238.6      242.2
  Dairy     p2    B       236.9      235.7
  Barn      p4    B       237.2  LOW 233.3
  House     p7    A       239.8      239.5
  Shed      p2    B       236.9      235.7
