After move 1: Farm at pole p4 from A to B
  time     source kW  loads kW  losses kW        A amps         B amps        C amps  neutral amps
  milking     27.794    27.000      0.794  46.6 @ -19.3  26.8 @ -140.6  49.2 @ 101.6   20.6 @ 49.8

  customer  pole  phase  milking V
  Hall      p1    C          235.3
  Shop      p2    C          235.2
  Barn      p3    A          228.2
  Farm      p4    B          235.4
  Dairy     p4    A          223.6

After move 2: Dairy at pole p4 from A to C
  time     source kW  loads kW  losses kW        A amps         B amps        C amps  neutral amps
  milking     27.807    27.000      0.807  21.9 @ -19.2  27.4 @ -137.6  73.4 @ 100.2  48.2 @ 105.1

  customer  pole  phase  milking V
  Hall      p1    C          231.6
  Shop      p2    C          229.6
  Barn      p3    A          240.6
  Farm      p4    B          230.1
  Dairy     p4    C          226.3

After move 3: Shop at pole p2 from C to A
  time     source kW  loads kW  losses kW        A amps         B amps        C amps  neutral amps
  milking     27.624    27.000      0.624  40.2 @ -19.2  27.3 @ -138.6  54.2 @ 100.9   23.1 @ 71.6

  customer  pole  phase  milking V
  Hall      p1    C          234.5
  Shop      p2    A          236.2
  Barn      p3    A          234.8
  Farm      p4    B          231.4
  Dairy     p4    C          230.8

Checks
  Every sweep settled to within 1e-9 of the source voltage.
  Source power equals loads plus losses to within 0.000001 of (total load + 1 VA).
  The largest difference was 0.000015 VA.
