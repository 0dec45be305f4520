# What the scripts share.

# Runs a command, saves what it prints in the files out and err, and checks its exit code.
expect_exit() {
  expected_code=$1
  shift
  code=0
  "$@" > out 2> err || code=$?
  if [ "$code" != "$expected_code" ]; then
    echo "$*: expected exit code $expected_code, but got $code: $(cat err)"
    exit 1
  fi
}

expect_text() {
  grep -qF -- "$2" "$1" || { echo "expected '$2' in $1, but got: $(cat "$1")"; exit 1; }
}

job="$(dirname "$0")/../examples/newsreel.json"

# The rest change a copy of that job. Each takes the copy's name first.

# Applies a sed script, which has to change something.
edit_job() {
  sed "$2" "$1" > edited
  if cmp -s "$1" edited; then
    echo "'$2' changes nothing in $1"
    exit 1
  fi
  mv edited "$1"
}

# Takes a field of the film and its new value.
set_film() { edit_job "$1" "/\"film\"/,/\"splices\"/ s/\"$2\": .*,/\"$2\": $3,/"; }

# Takes a logged splice's frame, and all of its other fields.
set_splice() { edit_job "$1" "s/{ \"frame\": $2[ ,].*}/{ \"frame\": $2, $3 }/"; }

add_splice() { edit_job "$1" "s/\"splices\": \[/&$2,/"; }

set_only_splice() { edit_job "$1" "/\"frame\"/d; s/\"splices\": \[/&$2/"; }

set_min_fps() { edit_job "$1" "s/\"scanner\": {/& \"min_fps\": $2,/"; }

set_tolerances() { edit_job "$1" "s/\"scanner\"/\"tolerances\": { $2 }, &/"; }
