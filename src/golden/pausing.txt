Accepted: 30 frames in 0:00:04, with 11 emergency stops tested.

Controller gains
supply_p   70  N per m/s
supply_i  300  N per m
takeup_p   70  N per m/s
takeup_i  300  N per m
arm_p       4  m/s per m
ramp       16  fps per s

Speed plan
first  last  fps
    1     4  0 to 11
    5    11  11
   12    15  11 to 0
   16    19  0 to 11
   20    26  11
   27    30  11 to 0

Tension
span    running, N  stops and restarts, N  peak, % of limit
   1  1.74 to 1.86           1.74 to 1.87                54
   2  1.78 to 1.83           1.78 to 1.83                53
   3  1.77 to 1.82           1.77 to 1.82                53
   4  1.73 to 1.87           1.72 to 1.87                63
   5  1.70 to 1.91           1.69 to 1.91                55

The spring arm moves up to 0.3 mm from its middle, and has room for 30.
