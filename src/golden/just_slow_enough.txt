Accepted: 120 frames in 0:00:17, with 422 emergency stops tested.
Tested as entered and at 2 extremes of the tolerances.

Controller gains
supply_p   70  N per m/s
supply_i  300  N per m
takeup_p   70  N per m/s
takeup_i  300  N per m
arm_p       4  m/s per m
ramp       16  fps per s

Speed plan
first  last  fps
    1     4  0 to 10
    5    27  10
   28    29  10 to 6
   30    93  6        weak splice at 70
   94    95  6 to 10
   96   116  10
  117   120  10 to 0

Tension
span    running, N  stops and restarts, N  peak, % of limit
   1  1.65 to 1.74           1.64 to 1.74                66
   2  1.68 to 1.71           1.68 to 1.71                66
   3  1.69 to 1.72           1.69 to 1.72                67
   4  1.70 to 1.76           1.71 to 1.76                68
   5  1.70 to 1.80           1.69 to 1.80                70

The spring arm moves up to 0.3 mm from its middle, and has room for 30.
