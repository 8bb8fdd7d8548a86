Now
  time     source kW  loads kW  losses kW        A amps        B amps        C amps  neutral amps
  milking     20.367    19.000      1.367  72.5 @ -28.2  4.8 @ -152.9  17.7 @ 103.1  58.8 @ -19.1
  evening     13.525    13.000      0.525  45.4 @ -25.9  1.6 @ -152.3  14.6 @ 105.1  36.2 @ -10.2

  customer  pole   phase  milking V  evening V
  Dairy     ford   A      LOW 215.6      224.8
  Mill      p1     A          225.5      231.4
  Mill      p1     B          245.5      243.9
  Mill      p1     C          239.4      238.6
  Quarry    ridge  A      LOW 213.6      225.6
  Tanaka    p2     C          238.3      236.6
  Cottage   creek  A          221.2      228.0
  Shed      bend   A          221.2      228.0
