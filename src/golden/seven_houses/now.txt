Now
  time     source kW  loads kW  losses kW        A amps  B amps      C amps  neutral amps
  milking     13.732    12.720      1.012  59.9 @ -22.0     0.0  1.9 @ 91.1  59.2 @ -20.3

  customer  pole   phase  milking V
  Farm      track  A          218.0
  Shed      track  A          218.0
  Hut       track  A          218.0
  h1        p1     A          218.5
  h2        p1     A          218.5
  h3        p1     A          218.5
  h4        p1     A          218.5
  h5        p1     A          218.5
  h6        p1     A          218.5
  h7        p1     A          218.5
  Pump      p1     C          242.0
