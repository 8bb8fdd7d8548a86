Now
  time     source kW  loads kW  losses kW        A amps  B amps        C amps  neutral amps
  milking     11.983    11.000      0.983  56.4 @ -27.6     0.0           0.0  56.4 @ -27.6
  evening     17.826    17.000      0.826  49.4 @ -27.9     0.0  32.1 @ 102.5   37.6 @ 12.7

  customer  pole   phase  milking V  evening V
  Farm      track  A      LOW 213.3      222.3
  Pump      track  A      LOW 213.3      222.3
  Quarry    ridge  A          223.7      229.4
  Hall      p2     C          243.5      229.3
