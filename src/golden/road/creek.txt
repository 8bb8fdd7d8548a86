After move 1: spur creek at pole p1 from A to B
  time     source kW  loads kW  losses kW        A amps         B amps        C amps   neutral amps
  milking     19.835    19.000      0.835  40.0 @ -27.3  34.4 @ -147.9  17.6 @ 101.5   19.5 @ -81.5
  evening     13.328    13.000      0.328  20.8 @ -26.7  25.1 @ -144.1  14.6 @ 103.9  11.2 @ -117.9

  customer  pole   phase  milking V  evening V
  Dairy     ford   B          226.5      230.0
  Mill      p1     A          234.0      237.5
  Mill      p1     B          236.0      236.4
  Mill      p1     C          240.6      240.0
  Quarry    ridge  A          222.5      231.9
  Tanaka    p2     C          239.2      238.0
  Cottage   creek  B          231.8      233.1
  Shed      bend   B          231.8      233.1

Checks
  Every sweep settled to within 1e-9 of the source voltage.
  Source power equals loads plus losses to within 0.000001 of (total load + 1 VA).
  The largest difference was 0.000007 VA.
