Accepted: 16014 frames in 0:06:55, with 270 emergency stops tested.

Controller gains
supply_p  52.8  N per m/s
supply_i   436  N per m
takeup_p  52.8  N per m/s
takeup_i   436  N per m
arm_p      3.3  m/s per m
ramp         8  fps per s

Speed plan
first   last  fps
    1    100  0 to 40
  101  15850  40
15851  15948  40 to 6
15949  16011  6
16012  16014  6 to 0   weak splice at 16014

Tension
span    running, N  stops and restarts, N  peak, % of limit
   1  1.74 to 1.80           1.62 to 1.93                90
   2  1.78 to 1.80           1.60 to 1.85                88
   3  1.80 to 1.82           1.57 to 1.84                88
   4  1.80 to 1.85           1.53 to 1.86                90
   5  1.79 to 1.89           1.48 to 1.90                55

The spring arm moves up to 14.6 mm from its middle, and has room for 30.
