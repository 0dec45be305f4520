Accepted: 60 frames in 0:00:06, with 1,015 emergency stops tested.
Tested as entered and at 8 extremes of the tolerances.

Controller gains
supply_p   70  N per m/s
supply_i  300  N per m
takeup_p   70  N per m/s
takeup_i  300  N per m
arm_p       4  m/s per m
ramp       16  fps per s

Speed plan
first  last  fps
    1     4  0 to 11
    5    56  11       weak splice at 40
   57    60  11 to 0

Tension
span    running, N  stops and restarts, N  peak, % of limit
   1  1.63 to 1.70           1.62 to 1.73                67
   2  1.67 to 1.71           1.67 to 1.72                67
   3  1.69 to 1.73           1.68 to 1.74                67
   4  1.70 to 1.77           1.68 to 1.79                69
   5  1.69 to 1.81           1.67 to 1.83                71

The spring arm moves up to 0.3 mm from its middle, and has room for 30.
