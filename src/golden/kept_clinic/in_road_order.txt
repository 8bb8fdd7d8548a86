After move 1: spur creek at pole p1 from A to B
  time     source kW  loads kW  losses kW        A amps         B amps        C amps  neutral amps
  milking     14.543    14.000      0.543  37.5 @ -20.6  23.8 @ -146.6   4.3 @ 107.0  26.3 @ -57.8
  evening     17.585    17.000      0.585  48.4 @ -25.0  13.8 @ -144.5  17.3 @ 107.1  30.0 @ -23.3

  customer  pole   phase  milking V  evening V
  Farm      p3     A          225.6      223.8
  Piggery   p2     A          229.1      226.9
  Dairy     ford   B          232.5      237.9
  Cottage   creek  B          235.3      239.3
  Tanaka    p2     C          241.7      238.0
  Clinic    p3     A          225.6      223.8

After move 2: Farm at pole p3 from A to B
  time     source kW  loads kW  losses kW        A amps         B amps        C amps  neutral amps
  milking     14.380    14.000      0.380  27.0 @ -16.4  33.7 @ -147.4   4.3 @ 106.2  22.0 @ -99.7
  evening     17.288    17.000      0.288  32.2 @ -21.5  28.4 @ -146.9  17.3 @ 105.9  10.8 @ -82.4

  customer  pole   phase  milking V  evening V
  Farm      p3     B          236.5      236.4
  Piggery   p2     A          233.4      233.4
  Dairy     ford   B          229.8      234.0
  Cottage   creek  B          232.6      235.4
  Tanaka    p2     C          242.2      238.7
  Clinic    p3     A          231.3      232.3

Checks
  Every sweep settled to within 1e-9 of the source voltage.
  Source power equals loads plus losses to within 0.000001 of (total load + 1 VA).
  The largest difference was 0.000007 VA.
