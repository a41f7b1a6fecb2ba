#!/bin/sh
# Tests the output and exit codes of the built program, $PROGRAM. It runs in an empty folder.
set -eu

# Runs a command, saves what it prints in the files out and err, and checks its exit code.
expect_exit() {
  expected_code=$1
  shift
  code=0
  "$@" > out 2> err || code=$?
  if [ "$code" != "$expected_code" ]; then
    echo "$*: expected exit code $expected_code, but got $code: $(cat err)"
    exit 1
  fi
}

expect_text() {
  grep -qF -- "$2" "$1" || { echo "expected '$2' in $1, but got: $(cat "$1")"; exit 1; }
}

cat > lot.deed <<'END'
reading customary: natural > artificial > adjoiner > bearing > distance
reading paper: bearing > distance > natural > artificial > adjoiner
landmark oak natural at north 0 east 0
landmark pin artificial at north 110 east 0
parcel Lot
  begin at oak
  thence north 100 feet to pin
  thence east 100 feet
  thence south 100 feet
  thence west 100 feet to beginning
END

expect_exit 0 "$PROGRAM" walk lot.deed --reading paper
expect_text out 'Area: 10,000 sq ft'

expect_exit 1 "$PROGRAM" walk - < lot.deed
expect_text out 'DOES NOT CLOSE'

expect_exit 1 "$PROGRAM" draw lot.deed
expect_text out 'Lot does not close, by 10.00 ft'

expect_exit 2 "$PROGRAM" walk missing
expect_text err 'no such file or folder'

printf '\377' > binary
expect_exit 2 "$PROGRAM" walk binary
expect_text err "isn't UTF-8"

expect_exit 3 sh -c '"$PROGRAM" walk lot.deed --reading paper > /dev/full'
expect_text err 'the output is incomplete'

expect_exit 0 "$PROGRAM" --help
expect_text out usage

# Whatever was to be printed, losing it gives 3.
for command in walk compare draw; do
  for request in "$command lot.deed" "$command --help" "help $command" --help -h help; do
    for loss in '> /dev/full' '>&-'; do
      expect_exit 3 sh -c "\"\$PROGRAM\" $request $loss"
      expect_text err 'the output is incomplete'
    done
  done
done
