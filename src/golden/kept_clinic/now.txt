Now
  time     source kW  loads kW  losses kW        A amps  B amps        C amps  neutral amps
  milking     14.933    14.000      0.933  63.4 @ -23.7     0.0   4.3 @ 108.1  60.6 @ -20.6
  evening     17.846    17.000      0.846  63.6 @ -25.5     0.0  17.4 @ 107.7  53.2 @ -11.7

  customer  pole   phase  milking V  evening V
  Farm      p3     A          219.8      220.5
  Piggery   p2     A          223.4      223.7
  Dairy     ford   A          222.3      226.2
  Cottage   creek  A          225.1      227.6
  Tanaka    p2     C          240.9      237.6
  Clinic    p3     A          219.8      220.5
