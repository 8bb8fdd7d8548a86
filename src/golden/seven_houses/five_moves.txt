After move 1: h1 at pole p1 from A to C
  time     source kW  loads kW  losses kW        A amps  B amps       C amps  neutral amps
  milking     13.394    12.720      0.674  50.6 @ -22.1     0.0  9.5 @ 101.2  46.1 @ -12.2

  customer  pole   phase  milking V
  Farm      track  A          222.8
  Shed      track  A          222.8
  Hut       track  A          222.8
  h1        p1     C          238.8
  h2        p1     A          223.2
  h3        p1     A          223.2
  h4        p1     A          223.2
  h5        p1     A          223.2
  h6        p1     A          223.2
  h7        p1     A          223.2
  Pump      p1     C          238.8

After move 2: h2 at pole p1 from A to B
  time     source kW  loads kW  losses kW        A amps        B amps       C amps  neutral amps
  milking     13.150    12.720      0.430  42.3 @ -21.7  7.0 @ -139.4  9.4 @ 100.5  34.1 @ -18.7

  customer  pole   phase  milking V
  Farm      track  A          226.0
  Shed      track  A          226.0
  Hut       track  A          226.0
  h1        p1     C          239.5
  h2        p1     B          244.7
  h3        p1     A          226.4
  h4        p1     A          226.4
  h5        p1     A          226.4
  h6        p1     A          226.4
  h7        p1     A          226.4
  Pump      p1     C          239.5

After move 3: h3 at pole p1 from A to C
  time     source kW  loads kW  losses kW        A amps        B amps        C amps  neutral amps
  milking     13.001    12.720      0.281  34.5 @ -22.0  7.0 @ -138.8  16.5 @ 101.0   23.6 @ -3.3

  customer  pole   phase  milking V
  Farm      track  A          230.0
  Shed      track  A          230.0
  Hut       track  A          230.0
  h1        p1     C          236.7
  h2        p1     B          243.5
  h3        p1     C          236.7
  h4        p1     A          230.4
  h5        p1     A          230.4
  h6        p1     A          230.4
  h7        p1     A          230.4
  Pump      p1     C          236.7

After move 4: h4 at pole p1 from A to B
  time     source kW  loads kW  losses kW        A amps         B amps        C amps  neutral amps
  milking     12.901    12.720      0.181  27.6 @ -22.0  13.4 @ -138.8  16.4 @ 100.5  12.9 @ -13.3

  customer  pole   phase  milking V
  Farm      track  A          232.6
  Shed      track  A          232.6
  Hut       track  A          232.6
  h1        p1     C          237.4
  h2        p1     B          240.2
  h3        p1     C          237.4
  h4        p1     B          240.2
  h5        p1     A          233.0
  h6        p1     A          233.0
  h7        p1     A          233.0
  Pump      p1     C          237.4

After move 5: h5 at pole p1 from A to B
  time     source kW  loads kW  losses kW        A amps         B amps        C amps  neutral amps
  milking     12.865    12.720      0.145  21.2 @ -22.2  19.7 @ -138.9  16.4 @ 100.0   5.2 @ -68.3

  customer  pole   phase  milking V
  Farm      track  A          235.1
  Shed      track  A          235.1
  Hut       track  A          235.1
  h1        p1     C          238.3
  h2        p1     B          236.9
  h3        p1     C          238.3
  h4        p1     B          236.9
  h5        p1     B          236.9
  h6        p1     A          235.5
  h7        p1     A          235.5
  Pump      p1     C          238.3

Checks
  Every sweep settled to within 1e-9 of the source voltage.
  Source power equals loads plus losses to within 0.000001 of (total load + 1 VA).
  The largest difference was 0.000005 VA.
