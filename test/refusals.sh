#!/bin/sh
# Tests that the built program, $PROGRAM, soon refuses a job that has no plan. Each limit is in seconds
# of processor time, summed over all cores, so that a busy machine doesn't matter.
set -eu

. "$(dirname "$0")/helpers.sh"

# Runs a command, which is killed once it has used that many seconds.
limited_to() (
  ulimit -c 0
  ulimit -t "$1"
  shift
  exec "$@"
)

# Takes the job, the limit and the reason.
expect_refusal() {
  expect_exit 1 limited_to "$2" "$PROGRAM" tune "$1"
  expect_text err "no safe plan was found. $3"
}

# The gains' own probes leave out what's wrong with each of these four jobs.

# A thick splice beside a weak one.
cp "$job" pair.json
set_splice pair.json 5400 '"weak": { "max_fps": 4, "max_tension_n": 2.15 }'
add_splice pair.json '{ "frame": 5403, "step_mm": 0.6 }'
expect_refusal pair.json 80 'Even at 1 fps, span 5 comes too near its limit of 2.15 N at frame 5410'

# A thick splice by itself.
cp "$job" thick.json
set_film thick.json max_tension_n 2.2
set_splice thick.json 9050 '"step_mm": 2'
expect_refusal thick.json 80 'Even at 1 fps, span 1 comes too near its limit of 2.2 N at frame 9026'

# A weak splice that isn't the frailest.
cp "$job" weak.json
set_splice weak.json 5400 '"weak": { "max_fps": 4, "max_tension_n": 2.19 }'
set_splice weak.json 13120 '"weak": { "max_fps": 8, "max_tension_n": 2.2 }, "step_mm": 2'
expect_refusal weak.json 80 'Even at 1 fps, span 1 comes too near its limit of 2.2 N at frame 13096'

# A run of thick splices near the end.
cp "$job" run.json
set_film run.json max_tension_n 2.3
for frame in 15000 15008 15016; do add_splice run.json "{ \"frame\": $frame, \"step_mm\": 1.5 }"; done
expect_refusal run.json 80 'Even at 1 fps, span 1 comes too near its limit of 2.3 N at frame 14984'

# These three have one late splice in a long film, which would take minutes to crawl through.
cp "$job" long.json
set_film long.json gauge '"16mm"'
set_film long.json length '{ "metres": 600 }'

# The splice can't bear the arm's tension.
cp long.json frail.json
set_only_splice frail.json '{ "frame": 75000, "weak": { "max_fps": 8, "max_tension_n": 1.5 } }'
set_min_fps frail.json 1
expect_refusal frail.json 20 'Even at 1 fps, span 1 exceeds its limit of 1.5 N at frame 74906'

# The same job has a tolerance.
set_tolerances frail.json '"splice_frames": 30'
expect_refusal frail.json 40 'Even at 1 fps, span 1 exceeds its limit of 1.5 N at frame 74906'

# The splice only fails once it's moving.
cp long.json jolting.json
set_only_splice jolting.json '{ "frame": 75000, "step_mm": 2, "weak": { "max_fps": 8, "max_tension_n": 2.2 } }'
set_min_fps jolting.json 2
expect_refusal jolting.json 20 'Even at 2 fps, span 1 comes too near its limit of 2.2 N at frame 74940'
