After move 1: h18 at pole p6 from A to C
  time     source kW  loads kW  losses kW         A amps  B amps      C amps  neutral amps
  milking     25.046    24.050      0.996  101.5 @ -19.8     0.0  9.5 @ 99.2  97.3 @ -14.9

  customer  pole  phase  milking V
  h1        p1    A          234.4
  h2        p2    A          230.1
  h3        p3    A          226.9
  h4        p4    A          224.7
  h5        p5    A          223.4
  h6        p6    A          223.0
  h7        p1    A          234.4
  h8        p2    A          230.1
  h9        p3    A          226.9
  h10       p4    A          224.7
  h11       p5    A          223.4
  h12       p6    A          223.0
  h13       p1    A          234.4
  h14       p2    A          230.1
  h15       p3    A          226.9
  h16       p4    A          224.7
  h17       p5    A          223.4
  h18       p6    C          238.6
  h19       p1    A          234.4
  h20       p2    A          230.1
  Pump      p6    C          238.6

After move 2: h17 at pole p5 from A to B
  time     source kW  loads kW  losses kW        A amps        B amps      C amps  neutral amps
  milking     24.826    24.050      0.776  94.4 @ -19.5  6.0 @ -139.4  9.5 @ 98.7  87.0 @ -17.4

  customer  pole  phase  milking V
  h1        p1    A          234.8
  h2        p2    A          231.0
  h3        p3    A          228.2
  h4        p4    A          226.4
  h5        p5    A          225.5
  h6        p6    A          225.2
  h7        p1    A          234.8
  h8        p2    A          231.0
  h9        p3    A          228.2
  h10       p4    A          226.4
  h11       p5    A          225.5
  h12       p6    A          225.2
  h13       p1    A          234.8
  h14       p2    A          231.0
  h15       p3    A          228.2
  h16       p4    A          226.4
  h17       p5    B          246.0
  h18       p6    C          239.1
  h19       p1    A          234.8
  h20       p2    A          231.0
  Pump      p6    C          239.1

After move 3: h16 at pole p4 from A to B
  time     source kW  loads kW  losses kW        A amps         B amps      C amps  neutral amps
  milking     24.656    24.050      0.606  87.2 @ -19.2  12.4 @ -139.4  9.4 @ 98.4  76.6 @ -21.0

  customer  pole  phase  milking V
  h1        p1    A          235.3
  h2        p2    A          231.9
  h3        p3    A          229.5
  h4        p4    A          228.1
  h5        p5    A          227.3
  h6        p6    A          226.9
  h7        p1    A          235.3
  h8        p2    A          231.9
  h9        p3    A          229.5
  h10       p4    A          228.1
  h11       p5    A          227.3
  h12       p6    A          226.9
  h13       p1    A          235.3
  h14       p2    A          231.9
  h15       p3    A          229.5
  h16       p4    B          243.5
  h17       p5    B          243.8
  h18       p6    C          239.5
  h19       p1    A          235.3
  h20       p2    A          231.9
  Pump      p6    C          239.5

After move 4: h11 at pole p5 from A to C
  time     source kW  loads kW  losses kW        A amps         B amps       C amps  neutral amps
  milking     24.535    24.050      0.485  81.0 @ -19.2  12.4 @ -139.0  14.9 @ 99.7  67.7 @ -17.2

  customer  pole  phase  milking V
  h1        p1    A          235.8
  h2        p2    A          232.9
  h3        p3    A          231.0
  h4        p4    A          230.1
  h5        p5    A          229.7
  h6        p6    A          229.4
  h7        p1    A          235.8
  h8        p2    A          232.9
  h9        p3    A          231.0
  h10       p4    A          230.1
  h11       p5    C          238.3
  h12       p6    A          229.4
  h13       p1    A          235.8
  h14       p2    A          232.9
  h15       p3    A          231.0
  h16       p4    B          243.0
  h17       p5    B          243.1
  h18       p6    C          237.8
  h19       p1    A          235.8
  h20       p2    A          232.9
  Pump      p6    C          237.8

After move 5: h9 at pole p3 from A to B
  time     source kW  loads kW  losses kW        A amps         B amps       C amps  neutral amps
  milking     24.442    24.050      0.392  74.6 @ -19.0  18.4 @ -139.0  14.9 @ 99.5  58.3 @ -21.7

  customer  pole  phase  milking V
  h1        p1    A          236.2
  h2        p2    A          233.7
  h3        p3    A          232.2
  h4        p4    A          231.3
  h5        p5    A          230.9
  h6        p6    A          230.6
  h7        p1    A          236.2
  h8        p2    A          233.7
  h9        p3    B          241.4
  h10       p4    A          231.3
  h11       p5    C          238.6
  h12       p6    A          230.6
  h13       p1    A          236.2
  h14       p2    A          233.7
  h15       p3    A          232.2
  h16       p4    B          241.4
  h17       p5    B          241.5
  h18       p6    C          238.1
  h19       p1    A          236.2
  h20       p2    A          233.7
  Pump      p6    C          238.1

After move 6: h6 at pole p6 from A to B
  time     source kW  loads kW  losses kW        A amps         B amps       C amps  neutral amps
  milking     24.375    24.050      0.325  69.1 @ -18.7  23.5 @ -139.1  14.8 @ 99.1  50.8 @ -26.9

  customer  pole  phase  milking V
  h1        p1    A          236.5
  h2        p2    A          234.3
  h3        p3    A          233.2
  h4        p4    A          232.6
  h5        p5    A          232.6
  h6        p6    B          239.3
  h7        p1    A          236.5
  h8        p2    A          234.3
  h9        p3    B          240.1
  h10       p4    A          232.6
  h11       p5    C          239.1
  h12       p6    A          232.6
  h13       p1    A          236.5
  h14       p2    A          234.3
  h15       p3    A          233.2
  h16       p4    B          239.7
  h17       p5    B          239.4
  h18       p6    C          238.7
  h19       p1    A          236.5
  h20       p2    A          234.3
  Pump      p6    C          238.7

After move 7: h8 at pole p2 from A to C
  time     source kW  loads kW  losses kW        A amps         B amps       C amps  neutral amps
  milking     24.319    24.050      0.269  62.7 @ -18.7  23.6 @ -138.9  20.9 @ 99.9  40.9 @ -21.5

  customer  pole  phase  milking V
  h1        p1    A          237.1
  h2        p2    A          235.4
  h3        p3    A          234.3
  h4        p4    A          233.7
  h5        p5    A          233.6
  h6        p6    B          239.0
  h7        p1    A          237.1
  h8        p2    C          239.3
  h9        p3    B          239.8
  h10       p4    A          233.7
  h11       p5    C          238.4
  h12       p6    A          233.6
  h13       p1    A          237.1
  h14       p2    A          235.4
  h15       p3    A          234.3
  h16       p4    B          239.4
  h17       p5    B          239.1
  h18       p6    C          238.0
  h19       p1    A          237.1
  h20       p2    A          235.4
  Pump      p6    C          238.0

After move 8: h3 at pole p3 from A to C
  time     source kW  loads kW  losses kW        A amps         B amps        C amps  neutral amps
  milking     24.282    24.050      0.232  57.3 @ -18.7  23.6 @ -138.7  26.1 @ 100.1  33.1 @ -14.5

  customer  pole  phase  milking V
  h1        p1    A          237.5
  h2        p2    A          236.3
  h3        p3    C          238.3
  h4        p4    A          235.0
  h5        p5    A          235.0
  h6        p6    B          238.6
  h7        p1    A          237.5
  h8        p2    C          238.7
  h9        p3    B          239.4
  h10       p4    A          235.0
  h11       p5    C          237.4
  h12       p6    A          235.0
  h13       p1    A          237.5
  h14       p2    A          236.3
  h15       p3    A          235.6
  h16       p4    B          239.0
  h17       p5    B          238.7
  h18       p6    C          237.0
  h19       p1    A          237.5
  h20       p2    A          236.3
  Pump      p6    C          237.0

After move 9: h20 at pole p2 from A to B
  time     source kW  loads kW  losses kW        A amps         B amps        C amps  neutral amps
  milking     24.262    24.050      0.212  52.7 @ -18.6  28.2 @ -138.7  26.0 @ 100.0  26.2 @ -21.9

  customer  pole  phase  milking V
  h1        p1    A          237.8
  h2        p2    A          236.8
  h3        p3    C          238.5
  h4        p4    A          235.6
  h5        p5    A          235.5
  h6        p6    B          237.8
  h7        p1    A          237.8
  h8        p2    C          238.9
  h9        p3    B          238.7
  h10       p4    A          235.6
  h11       p5    C          237.6
  h12       p6    A          235.5
  h13       p1    A          237.8
  h14       p2    A          236.8
  h15       p3    A          236.2
  h16       p4    B          238.2
  h17       p5    B          237.9
  h18       p6    C          237.2
  h19       p1    A          237.8
  h20       p2    B          239.3
  Pump      p6    C          237.2

After move 10: h7 at pole p1 from A to C
  time     source kW  loads kW  losses kW        A amps         B amps        C amps  neutral amps
  milking     24.246    24.050      0.196  46.2 @ -18.6  28.2 @ -138.6  32.5 @ 100.3   16.9 @ -4.8

  customer  pole  phase  milking V
  h1        p1    A          238.3
  h2        p2    A          237.4
  h3        p3    C          238.1
  h4        p4    A          236.2
  h5        p5    A          236.1
  h6        p6    B          237.7
  h7        p1    C          239.1
  h8        p2    C          238.5
  h9        p3    B          238.5
  h10       p4    A          236.2
  h11       p5    C          237.2
  h12       p6    A          236.1
  h13       p1    A          238.3
  h14       p2    A          237.4
  h15       p3    A          236.7
  h16       p4    B          238.1
  h17       p5    B          237.8
  h18       p6    C          236.8
  h19       p1    A          238.3
  h20       p2    B          239.2
  Pump      p6    C          236.8

Checks
  Every sweep settled to within 1e-9 of the source voltage.
  Source power equals loads plus losses to within 0.000001 of (total load + 1 VA).
  The largest difference was 0.000011 VA.
