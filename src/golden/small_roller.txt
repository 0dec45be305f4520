Accepted: 30 frames in 0:00:04, with 93 emergency stops tested.

Controller gains
supply_p   70  N per m/s
supply_i  300  N per m
takeup_p   70  N per m/s
takeup_i  300  N per m
arm_p       4  m/s per m
ramp       16  fps per s

Speed plan
first  last  fps
    1     2  0 to 8
    3    28  8
   29    30  8 to 0

Tension
span    running, N  stops and restarts, N  peak, % of limit
   1  1.72 to 1.80           1.71 to 1.82                53
   2  1.75 to 1.83           1.75 to 1.84                53
   3  1.76 to 1.85           1.76 to 1.86                54
   4  1.78 to 1.91           1.76 to 1.93                65
   5  1.74 to 2.01           1.71 to 2.04                59

The spring arm moves up to 0.4 mm from its middle, and has room for 30.
