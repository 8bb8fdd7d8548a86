Now
  time     source kW  loads kW  losses kW         A amps  B amps      C amps   neutral amps
  milking     25.308    24.050      1.258  109.0 @ -20.0     0.0  3.4 @ 91.1  107.8 @ -18.3

  customer  pole  phase  milking V
  h1        p1    A          233.8
  h2        p2    A          228.9
  h3        p3    A          225.1
  h4        p4    A          222.3
  h5        p5    A          220.4
  h6        p6    A          219.5
  h7        p1    A          233.8
  h8        p2    A          228.9
  h9        p3    A          225.1
  h10       p4    A          222.3
  h11       p5    A          220.4
  h12       p6    A          219.5
  h13       p1    A          233.8
  h14       p2    A          228.9
  h15       p3    A          225.1
  h16       p4    A          222.3
  h17       p5    A          220.4
  h18       p6    A          219.5
  h19       p1    A          233.8
  h20       p2    A          228.9
  Pump      p6    C          241.0
