Accepted: 150 frames in 0:00:13, with 6 emergency stops tested.

Controller gains
supply_p   154  N per m/s
supply_i  1490  N per m
takeup_p   154  N per m/s
takeup_i  1490  N per m
arm_p     28.9  m/s per m
ramp        16  fps per s

Speed plan
first  last  fps
    1     5  0 to 12
    6   145  12
  146   150  12 to 0

Tension
span    running, N  stops and restarts, N  peak, % of limit
   1  1.50 to 2.05           1.50 to 2.07                93
   2  1.53 to 2.07           1.53 to 2.08                93
   3  1.55 to 2.09           1.55 to 2.09                94
   4  1.58 to 2.12           1.58 to 2.12                95
   5  1.61 to 2.15           1.61 to 2.15                96

The spring arm moves up to 0.6 mm from its middle, and has room for 30.
