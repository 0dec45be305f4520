Accepted: 30 frames in 0:00:03, with 5 emergency stops tested.

Controller gains
supply_p  9.76  N per m/s
supply_i  47.1  N per m
takeup_p  9.76  N per m/s
takeup_i  47.1  N per m
arm_p     14.5  m/s per m
ramp        16  fps per s

Speed plan
first  last  fps
    1     8  0 to 16
    9    22  16
   23    30  16 to 0

Tension
span    running, N  stops and restarts, N  peak, % of limit
   1  1.73 to 1.80           1.72 to 1.83                53
   2  1.78 to 1.80           1.77 to 1.81                52
   3  1.80 to 1.82           1.79 to 1.82                53
   4  1.80 to 1.87           1.78 to 1.87                63
   5  1.80 to 1.92           1.76 to 1.92                55

The spring arm moves up to 0.4 mm from its middle, and has room for 30.
