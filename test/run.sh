#!/bin/sh
# Tests the output and exit codes of the built program, $PROGRAM. It runs in an empty folder.
set -eu

. "$(dirname "$0")/helpers.sh"

expect_exit 0 "$PROGRAM" tune "$job" --out plan.json
expect_text out 'Accepted: 16014 frames'
mv out tuned
expect_exit 0 "$PROGRAM" check "$job" plan.json
diff tuned out

# README.md shows that report in full.
sed -n '/^    Accepted: /,/^    The spring arm /p' "$(dirname "$0")/../README.md" | sed 's/^    //' | diff - tuned

# The same plan is unsafe on a scanner with weaker motors, but only once it has to stop.
sed 's/"max_torque_nm": 0.6/"max_torque_nm": 0.45/' "$job" > weaker.json
expect_exit 1 "$PROGRAM" check weaker.json plan.json
expect_text err 'in an emergency stop'

# The first plan slows to 4 fps for a weak splice. If that bears 6, a scanner that needs 6 has a plan.
cp "$job" steady.json
set_min_fps steady.json 6
expect_exit 1 "$PROGRAM" check steady.json plan.json
expect_text err 'the segment from frame 5284 ends slower than the scanner can run'
expect_exit 1 "$PROGRAM" tune steady.json
expect_text err 'Even at 6 fps, the weak splice at frame 5400 meets the rollers too fast'
cp steady.json sturdier.json
set_splice sturdier.json 5400 '"weak": { "max_fps": 6, "max_tension_n": 2.4 }'
expect_exit 0 "$PROGRAM" tune sturdier.json --out steady_plan.json
expect_text out '48 to 6'
mv out tuned
expect_exit 0 "$PROGRAM" check sturdier.json steady_plan.json
diff tuned out

# The film ends before this splice gets to the span that it couldn't bear. A plan of 6:55 is known.
cp "$job" last.json
set_only_splice last.json '{ "frame": 16014, "weak": { "max_fps": 8, "max_tension_n": 2.08 } }'
cp last.json steady_last.json
set_min_fps steady_last.json 6
for ending in last.json steady_last.json; do
  expect_exit 0 "$PROGRAM" tune $ending
  grep -Eq '^Accepted: 16014 frames in 0:0[56]:' out || { echo "too slow: $(cat out)"; exit 1; }
done

expect_exit 2 "$PROGRAM" check missing plan
expect_text err 'no such file or folder'

expect_exit 0 "$PROGRAM" --help
expect_text out usage
