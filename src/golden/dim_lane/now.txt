Now
  time     source kW  loads kW  losses kW         A amps  B amps  C amps   neutral amps
  night       24.018    20.000      4.018  108.1 @ -22.2     0.0     0.0  108.1 @ -22.2
  milking     34.274    29.000      5.274  154.2 @ -22.2     0.0     0.0  154.2 @ -22.2
  evening     19.505    17.000      2.505   87.0 @ -20.9     0.0     0.0   87.0 @ -20.9

  customer  pole  phase    night V  milking V  evening V
  Farm      east  A          234.7  LOW 211.1      234.9
  Dairy     east  A          234.7  LOW 211.1      234.9
  Hall      lane  A      LOW 189.2  LOW 188.7  LOW 200.2
  Shop      lane  A      LOW 189.2  LOW 188.7  LOW 200.2
  Pump      lane  A      LOW 189.2  LOW 188.7  LOW 200.2
