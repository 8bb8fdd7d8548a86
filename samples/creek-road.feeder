# Creek Road, an invented 400/230 V feeder. The last farm's lights dim at milking time.
#
#   transformer -- p1 -- p2 -- p3 -- p4 -- p5 -- p6
#                        |           |
#                      lane1       track   (A only)
#                        |
#                      lane2   (A and C)

#      pole         volts, phase to neutral
source transformer  240

#      lowest  highest
limits 216     253

times night milking noon evening

#            ohms per km
#            phase R  phase X  neutral R  neutral X
wire  main   0.25     0.27     0.32       0.28
wire  spur   0.64     0.30     0.64       0.30

#     from         to     phases  wire  km
span  transformer  p1     ABC     main  0.08
span  p1           p2     ABC     main  0.12
span  p2           p3     ABC     main  0.15
span  p3           p4     ABC     main  0.15
span  p4           p5     ABC     main  0.18
span  p5           p6     ABC     main  0.20
span  p2           lane1  AC      spur  0.10
span  lane1        lane2  AC      spur  0.12
span  p4           track  A       spur  0.09

#                                      power   kW at each time
#         name           pole   phase  factor  night  milking  noon  evening
customer  Hall           p1     B      0.95    0.2    0.3      1.5   4.0
customer  Okafor         p1     A      0.97    0.5    1.8      0.9   2.8
customer  Sawmill        p2     ABC    0.85    0.3    1.5      12.0  0.6
customer  Lindqvist      lane1  A      0.97    0.6    2.2      1.0   3.0
customer  Orchard        lane2  C      0.90    1.2    1.5      3.5   1.8
customer  Brennan        p3     B      0.97    0.4    1.5      -3.0  2.6  # rooftop solar
customer  Piggery        p3     A      0.90    1.5    3.8      2.0   2.2
customer  Bore-pump      track  A      0.82    0      2.2      2.2   0
customer  Tanaka         p4     C      0.97    0.5    1.6      0.8   2.9
customer  Cottage        p5     A      0.97    0.4    1.7      0.6   2.4
customer  Moreau         p5     B      0.95    0.6    1.4      1.1   2.5
customer  Last-farm      p6     A      0.88    1.1    6.5      1.6   2.7
