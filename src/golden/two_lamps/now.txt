Now
  time  source kW  loads kW  losses kW      A amps  B amps  C amps  neutral amps
  dawn     16.122    13.220      2.902  70.1 @ 0.0     0.0     0.0    70.1 @ 0.0

  customer  pole  phase       dawn V
  Farm      end   A      LOW 209.950
  Lamp      gate  A            220.0
  Porch     gate  A            220.0
  Hall      away  A        LOW 180.0
