After move 1: Hall at pole p2 from C to B
  time     source kW  loads kW  losses kW        A amps         B amps  C amps  neutral amps
  milking     11.983    11.000      0.983  56.4 @ -27.6            0.0     0.0  56.4 @ -27.6
  evening     17.952    17.000      0.952  50.4 @ -25.5  31.5 @ -141.4     0.0  46.3 @ -63.2

  customer  pole   phase  milking V  evening V
  Farm      track  A      LOW 213.3      216.6
  Pump      track  A      LOW 213.3      216.6
  Quarry    ridge  A          223.7      226.6
  Hall      p2     B          247.8      234.0

After move 2: spur track at pole lane from A to C
  time     source kW  loads kW  losses kW        A amps         B amps       C amps  neutral amps
  milking     11.597    11.000      0.597  23.7 @ -26.9            0.0  30.5 @ 92.8   27.8 @ 45.1
  evening     17.593    17.000      0.593  18.8 @ -25.8  32.0 @ -138.5  29.3 @ 92.6  8.3 @ -178.7

  customer  pole   phase  milking V  evening V
  Farm      track  C          220.5      227.7
  Pump      track  C          220.5      227.7
  Quarry    ridge  A          234.0      236.2
  Hall      p2     B          244.3      230.1

Checks
  Every sweep settled to within 1e-9 of the source voltage.
  Source power equals loads plus losses to within 0.000001 of (total load + 1 VA).
  The largest difference was 0.000007 VA.
