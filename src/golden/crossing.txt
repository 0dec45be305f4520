Accepted: 30 frames in 0:00:03, with 142 emergency stops tested.
Tested as entered and at 2 extremes of the tolerances.

Controller gains
supply_p   70  N per m/s
supply_i  300  N per m
takeup_p   70  N per m/s
takeup_i  300  N per m
arm_p       4  m/s per m
ramp       16  fps per s

Speed plan
first  last  fps
    1     4  0 to 11
    5    26  11
   27    30  11 to 0

Tension
span    running, N  stops and restarts, N  peak, % of limit
   1  1.62 to 1.70           1.60 to 1.73                50
   2  1.66 to 1.72           1.66 to 1.73                50
   3  1.68 to 1.75           1.67 to 1.75                50
   4  1.69 to 1.80           1.66 to 1.80                60
   5  1.68 to 1.87           1.63 to 1.90                55

The spring arm moves up to 0.4 mm from its middle, and has room for 30.
