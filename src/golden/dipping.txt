Accepted: 60 frames in 0:00:07, with 13 emergency stops tested.

Controller gains
supply_p   70  N per m/s
supply_i  300  N per m
takeup_p   70  N per m/s
takeup_i  300  N per m
arm_p       4  m/s per m
ramp       16  fps per s

Speed plan
first  last  fps
    1     5  0 to 12
    6    20  12
   21    23  12 to 8
   24    37  8
   38    40  8 to 12
   41    55  12
   56    60  12 to 0

Tension
span    running, N  stops and restarts, N  peak, % of limit
   1  1.74 to 1.80           1.74 to 1.80                52
   2  1.78 to 1.80           1.78 to 1.80                52
   3  1.80 to 1.82           1.80 to 1.82                52
   4  1.80 to 1.86           1.80 to 1.86                63
   5  1.79 to 1.90           1.80 to 1.90                55

The spring arm moves up to 0.3 mm from its middle, and has room for 30.
