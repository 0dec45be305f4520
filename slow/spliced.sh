#!/bin/sh
# Tunes the sample reel with 100 splices, and checks the plan. $PROGRAM is the built program, and
# it's best run in an empty folder.
set -eu

splices=$(awk 'BEGIN { for (i = 0; i < 96; i++) printf "{ \"frame\": %d }, ", 100 + i * 164 }')
sed "s/\"splices\": \[/&$splices/" "$(dirname "$0")/../examples/newsreel.json" > job.json

"$PROGRAM" tune job.json --out plan.json > tuned
grep -q '^Accepted: 16014 frames' tuned
"$PROGRAM" check job.json plan.json > checked
diff tuned checked
