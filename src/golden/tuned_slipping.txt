Accepted: 20 frames in 0:00:03, with 123 emergency stops tested.
Tested as entered and at 2 extremes of the tolerances.

Controller gains
supply_p  31.8  N per m/s
supply_i  63.4  N per m
takeup_p  31.8  N per m/s
takeup_i  63.4  N per m
arm_p     5.97  m/s per m
ramp        16  fps per s

Speed plan
first  last  fps
    1     2  0 to 8
    3    18  8       weak splice at 12
   19    20  8 to 0

Tension
span    running, N  stops and restarts, N  peak, % of limit
   1  1.74 to 1.80           1.74 to 1.78                52
   2  1.78 to 1.80           1.78 to 1.80                70
   3  1.80 to 1.82           1.80 to 1.82                71
   4  1.80 to 1.86           1.82 to 1.86                72
   5  1.80 to 1.91           1.83 to 1.90                73

The spring arm moves up to 0.2 mm from its middle, and has room for 30.
