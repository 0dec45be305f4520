#!/bin/sh
# Tests that the built program, $PROGRAM, soon refuses a job that has no plan. Each limit is in seconds
# of processor time, over all cores, so that a busy machine doesn't matter.
set -eu

sample="$(dirname "$0")/../examples/newsreel.json"

# Takes the limit, the reason, and then the arguments with which sed makes the job from the sample.
expect_refusal() {
  seconds=$1 reason=$2
  shift 2
  sed "$@" "$sample" > job.json
  code=0
  (ulimit -c 0; ulimit -t "$seconds"; exec "$PROGRAM" tune job.json) > out 2> err || code=$?
  if [ "$code" != 1 ] || ! grep -qF -- "no safe plan was found. $reason" err; then
    echo "expected '$reason' within $seconds s, but got exit code $code: $(cat err)"
    exit 1
  fi
}

with_splice() { printf 's/"splices": \\[/&%s/' "$1"; }

# A thick splice beside a weak one. This is 20 s on four cores.
expect_refusal 80 'Even at 1 fps, span 5 comes too near its limit of 2.15 N at frame 5410' \
  -e 's/2\.4 /2.15 /' -e "$(with_splice '{ "frame": 5403, "step_mm": 0.6 },')"
