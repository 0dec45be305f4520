Accepted: 30 frames in 0:00:03, with 10 emergency stops tested.

Controller gains
supply_p   70  N per m/s
supply_i  300  N per m
takeup_p   70  N per m/s
takeup_i  300  N per m
arm_p       4  m/s per m
ramp       16  fps per s

Speed plan
first  last  fps
    1     4  0 to 11
    5    26  11
   27    30  11 to 0

Tension
span    running, N  stops and restarts, N  peak, % of limit
   1  1.64 to 1.70           1.64 to 1.72                50
   2  1.68 to 1.70           1.68 to 1.70                49
   3  1.70 to 1.72           1.70 to 1.72                50
   4  1.70 to 1.76           1.71 to 1.76                59
   5  1.69 to 1.80           1.70 to 1.80                52

The spring arm moves up to 0.3 mm from its middle, and has room for 30.
