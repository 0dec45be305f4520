#!/bin/sh
# Tests that the built program, $PROGRAM, soon refuses a job that has no plan. Each limit is in seconds
# of processor time, over all cores, so that a busy machine doesn't matter.
set -eu

sample="$(dirname "$0")/../examples/newsreel.json"

# Takes the limit, the reason, and then the arguments with which sed makes the job from the sample.
expect_refusal() {
  seconds=$1 reason=$2
  shift 2
  sed "$@" "$sample" > job.json
  code=0
  (ulimit -c 0; ulimit -t "$seconds"; exec "$PROGRAM" tune job.json) > out 2> err || code=$?
  if [ "$code" != 1 ] || ! grep -qF -- "no safe plan was found. $reason" err; then
    echo "expected '$reason' within $seconds s, but got exit code $code: $(cat err)"
    exit 1
  fi
}

with_splice() { printf 's/"splices": \\[/&%s/' "$1"; }

# A thick splice beside a weak one. This is 20 s on four cores.
expect_refusal 80 'Even at 1 fps, span 5 comes too near its limit of 2.15 N at frame 5410' \
  -e 's/2\.4 /2.15 /' -e "$(with_splice '{ "frame": 5403, "step_mm": 0.6 },')"

# So it is for whatever the gains' own probes leave out: a thick splice by itself, a weak splice that
# isn't the frailest, and a run of thick ones near the end.
expect_refusal 80 'Even at 1 fps, span 1 comes too near its limit of 2.2 N at frame 9026' \
  -e 's/3\.5,/2.2,/' -e 's/"step_mm": 0\.4/"step_mm": 2/'
expect_refusal 80 'Even at 1 fps, span 1 comes too near its limit of 2.2 N at frame 13096' \
  -e 's/2\.4 /2.19 /' -e 's/2\.6 }/2.2 }, "step_mm": 2/'
thick=$(printf '{ "frame": %d, "step_mm": 1.5 },' 15000 15008 15016)
expect_refusal 80 'Even at 1 fps, span 1 comes too near its limit of 2.3 N at frame 14984' \
  -e 's/3\.5,/2.3,/' -e "$(with_splice "$thick")"

# Takes the limit, the reason, the only splice in 600 m of 16 mm, the lowest speed, and any tolerances.
expect_long_refusal() {
  expect_refusal "$1" "Even at $4 fps, $2" -e 's/35mm/16mm/' -e 's/"metres": 300/"metres": 600/' \
    -e '/"frame"/d' -e "$(with_splice "$3")" \
    -e "s/\"scanner\": {/\"tolerances\": { ${5-} }, & \"min_fps\": $4,/"
}

# The splice can't bear the arm's tension. This is 5 s on four cores.
frail='{ "frame": 75000, "weak": { "max_fps": 8, "max_tension_n": 1.5 } }'
expect_long_refusal 20 'span 1 exceeds its limit of 1.5 N at frame 74906' "$frail" 1

# So it is with tolerances, and with a splice that only fails once it's moving.
expect_long_refusal 40 'span 1 exceeds its limit of 1.5 N at frame 74906' "$frail" 1 '"splice_frames": 30'
jolting='{ "frame": 75000, "step_mm": 2, "weak": { "max_fps": 8, "max_tension_n": 2.2 } }'
expect_long_refusal 20 'span 1 comes too near its limit of 2.2 N at frame 74940' "$jolting" 2
