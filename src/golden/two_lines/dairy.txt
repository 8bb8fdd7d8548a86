After move 1: Dairy at pole east from A to B
  time  source kW  loads kW  losses kW        A amps         B amps  C amps   neutral amps
  noon    -16.480   -43.000     26.520  22.2 @ 172.6  22.2 @ -147.7     0.0  41.8 @ -167.5

  customer  pole  phase       noon V
  Farm      east  A           6941.9
  Dairy     east  B           6992.5
  Solar     west  A      HIGH 7758.2

Checks
  Every sweep settled to within 1e-9 of the source voltage.
  Source power equals loads plus losses to within 0.000001 of (total load + 1 VA).
  The largest difference was 0.000130 VA.
