After move 1: Farm at pole east from A to C
  time     source kW  loads kW  losses kW         A amps  B amps        C amps   neutral amps
  night       23.987    20.000      3.987  103.5 @ -22.3     0.0   4.4 @ 102.0  101.1 @ -20.2
  milking     33.539    29.000      4.539  136.9 @ -22.1     0.0  13.4 @ 103.8  129.5 @ -17.3
  evening     19.477    17.000      2.477   82.4 @ -21.0     0.0   4.4 @ 101.9   80.1 @ -18.4

  customer  pole  phase    night V  milking V  evening V
  Farm      east  C          238.0      235.5      238.0
  Dairy     east  A          238.1      223.3      238.3
  Hall      lane  A      LOW 189.3  LOW 189.0  LOW 200.3
  Shop      lane  A      LOW 189.3  LOW 189.0  LOW 200.3
  Pump      lane  A      LOW 189.3  LOW 189.0  LOW 200.3

Checks
  Every sweep settled to within 1e-9 of the source voltage.
  Source power equals loads plus losses to within 0.000001 of (total load + 1 VA).
  The largest difference was 0.000010 VA.
