Accepted: 200 frames in 0:00:25, with 139 emergency stops tested.

Controller gains
supply_p  76.3  N per m/s
supply_i   364  N per m
takeup_p  76.3  N per m/s
takeup_i   364  N per m
arm_p     4.77  m/s per m
ramp        16  fps per s

Speed plan
first  last  fps
    1    27  0 to 29
   28    29  29
   30    55  29 to 4
   56   125  4        weak splice at 100
  126   161  4 to 34
  162   163  34
  164   200  34 to 0

Tension
span    running, N  stops and restarts, N  peak, % of limit
   1  1.74 to 1.81           1.73 to 1.87                70
   2  1.78 to 1.80           1.77 to 1.83                70
   3  1.80 to 1.82           1.77 to 1.83                71
   4  1.80 to 1.86           1.75 to 1.88                73
   5  1.78 to 1.90           1.71 to 1.92                74

The spring arm moves up to 0.3 mm from its middle, and has room for 30.
