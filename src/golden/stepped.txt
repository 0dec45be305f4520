Accepted: 30 frames in 0:00:04, with 63 emergency stops tested.

Controller gains
supply_p   70  N per m/s
supply_i  300  N per m
takeup_p   70  N per m/s
takeup_i  300  N per m
arm_p       4  m/s per m
ramp       16  fps per s

Speed plan
first  last  fps
    1     2  0 to 8
    3    28  8
   29    30  8 to 0

Tension
span    running, N  stops and restarts, N  peak, % of limit
   1  1.62 to 1.70           1.60 to 1.72                50
   2  1.65 to 1.73           1.64 to 1.73                50
   3  1.67 to 1.75           1.66 to 1.76                51
   4  1.68 to 1.81           1.66 to 1.82                61
   5  1.70 to 1.84           1.68 to 1.86                54

The spring arm moves up to 0.4 mm from its middle, and has room for 30.
