After move 1: spur track at pole lane from A to C
  time     source kW  loads kW  losses kW        A amps  B amps       C amps  neutral amps
  milking     15.948    15.000      0.948  34.0 @ -28.2     0.0  40.3 @ 94.7   35.9 @ 42.1
  evening      8.229     8.000      0.229  19.1 @ -27.0     0.0  18.9 @ 96.3   18.0 @ 34.2

  customer  pole   phase  milking V  evening V
  Farm      track  C          219.4      231.0
  Pump      track  C          219.4      231.0
  Quarry    ridge  A          228.6      233.1
  Orchard   p1     C          227.0      234.1

Checks
  Every sweep settled to within 1e-9 of the source voltage.
  Source power equals loads plus losses to within 0.000001 of (total load + 1 VA).
  The largest difference was 0.000011 VA.
