After move 1: farm at pole end from A to B
  time  source kW  loads kW  losses kW     A amps        B amps  C amps  neutral amps
  dawn      4.330     4.200      0.130  9.4 @ 1.0  9.4 @ -121.0     0.0   9.1 @ -60.0
  noon      0.000     0.000      0.000        0.0           0.0     0.0           0.0

  customer  pole  phase  dawn V  noon V
  farm      end   B       223.0   230.0
  barn      end   A       223.0   230.0

Checks
  Every sweep settled to within 1e-9 of the source voltage.
  Source power equals loads plus losses to within 0.000001 of (total load + 1 VA).
  The largest difference was 0.000002 VA.
