Now
  time     source kW  loads kW  losses kW        A amps  B amps       C amps  neutral amps
  milking     17.050    15.000      2.050  76.1 @ -28.6     0.0  4.3 @ 105.2  73.2 @ -26.1
  evening      8.408     8.000      0.408  34.6 @ -27.0     0.0  4.4 @ 103.3  32.0 @ -21.0

  customer  pole   phase  milking V  evening V
  Farm      track  A      LOW 203.7      224.5
  Pump      track  A      LOW 203.7      224.5
  Quarry    ridge  A      LOW 206.5      224.9
  Orchard   p1     C          243.8      240.5
