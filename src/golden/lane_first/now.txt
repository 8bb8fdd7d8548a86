Now
  time     source kW  loads kW  losses kW        A amps         B amps  C amps  neutral amps
  milking     15.656    15.000      0.656  53.2 @ -24.0  17.3 @ -135.9     0.0  49.4 @ -42.9
  evening     11.359    11.000      0.359  47.5 @ -24.4   4.2 @ -135.2     0.0  46.1 @ -29.3

  customer   pole  phase  milking V  evening V
  Piggery    p2    A          230.8      231.1
  Orchard    lane  A          221.9      227.9
  Lindqvist  lane  A          221.9      227.9
  Hall       p1    A          232.2      233.0
  Farm       p3    A          229.4      229.6
  Moreau     p3    B          238.5      242.8
