After move 1: spur ridge at pole p2 from A to B
  time     source kW  loads kW  losses kW        A amps         B amps        C amps   neutral amps
  milking     19.876    19.000      0.876  34.5 @ -26.7  40.1 @ -147.7  17.5 @ 100.0  20.6 @ -107.3
  evening     13.339    13.000      0.339  25.1 @ -23.7  20.9 @ -146.7  14.5 @ 103.2    7.8 @ -73.4

  customer  pole   phase  milking V  evening V
  Dairy     ford   A          225.9      230.2
  Mill      p1     A          235.4      236.6
  Mill      p1     B          234.3      237.8
  Mill      p1     C          240.9      239.5
  Quarry    ridge  B          221.5      230.8
  Tanaka    p2     C          241.4      238.6
  Cottage   creek  A          231.2      233.3
  Shed      bend   A          231.2      233.3

Checks
  Every sweep settled to within 1e-9 of the source voltage.
  Source power equals loads plus losses to within 0.000001 of (total load + 1 VA).
  The largest difference was 0.000007 VA.
