#!/bin/sh
# Tests the built program, $PROGRAM, on the sample reel with tolerances. It runs in an empty folder.
set -eu

. "$(dirname "$0")/helpers.sh"

expect_exit 0 "$PROGRAM" tune "$job" --out plan.json

# That plan doesn't allow for numbers that are only roughly known, but one that's tuned for them does.
tolerances='"thickness_percent": 15, "stiffness_percent": 30, "torque_percent": 10, "splice_frames": 32'
cp "$job" inexact.json
set_tolerances inexact.json "$tolerances"
expect_exit 1 "$PROGRAM" check inexact.json plan.json
expect_text err 'the weak splice at frame 5400 meets the rollers too fast'
expect_exit 0 "$PROGRAM" tune inexact.json --out inexact_plan.json
expect_text out 'Tested as entered and at 8 extremes of the tolerances.'
grep -Eq '^Accepted: 16014 frames in 0:0(6:|7:[0-2])' out || { echo "too slow: $(cat out)"; exit 1; }
mv out tuned
expect_exit 0 "$PROGRAM" check inexact.json inexact_plan.json
diff tuned out
