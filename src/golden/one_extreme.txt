Accepted: 30 frames in 0:00:03, with 20 emergency stops tested.
Tested as entered and at 1 extreme of the tolerances.

Controller gains
supply_p   70  N per m/s
supply_i  300  N per m
takeup_p   70  N per m/s
takeup_i  300  N per m
arm_p       4  m/s per m
ramp       16  fps per s

Speed plan
first  last  fps
    1     4  0 to 11
    5    26  11
   27    30  11 to 0

Tension
span    running, N  stops and restarts, N  peak, % of limit
   1  1.54 to 1.60           1.54 to 1.62                47
   2  1.58 to 1.60           1.58 to 1.60                46
   3  1.60 to 1.62           1.60 to 1.62                47
   4  1.60 to 1.66           1.61 to 1.66                56
   5  1.59 to 1.70           1.60 to 1.70                49

The spring arm moves up to 0.3 mm from its middle, and has room for 30.
