#!/bin/sh
# Tunes the longest film that a job can have, with 200 splices, and checks the plan. $PROGRAM is the
# built program, and it's best run in an empty folder.
set -eu

splices=$(awk 'BEGIN {
  for (i = 1; i < 197; i++) {
    weak = i % 4 ? "" : ", \"weak\": { \"max_fps\": 6, \"max_tension_n\": 2.6 }"
    printf "{ \"frame\": %d%s }, ", 20000 + i * 4999, weak
  }
}')

# The full reel weighs 130 kg, so it needs larger motors.
sed -e 's/"metres": 300/"frames": 1000000/' \
  -e 's/"max_torque_nm": 0.6/"max_torque_nm": 100/' \
  -e 's/"inertia_kg_m2": 0.004/"inertia_kg_m2": 0.2/' \
  -e "s/\"splices\": \[/&$splices/" \
  "$(dirname "$0")/../examples/newsreel.json" > job.json

"$PROGRAM" tune job.json --out plan.json > tuned
grep -q '^Accepted: 1000000 frames' tuned
"$PROGRAM" check job.json plan.json > checked
diff tuned checked
