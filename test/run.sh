#!/bin/sh
# Tests the output and exit codes of the built program, $PROGRAM. It runs in an empty folder.
set -eu

# Runs a command, saves what it prints in the files out and err, and checks its exit code.
expect_exit() {
  expected_code=$1
  shift
  code=0
  "$@" > out 2> err || code=$?
  if [ "$code" != "$expected_code" ]; then
    echo "$*: expected exit code $expected_code, but got $code: $(cat err)"
    exit 1
  fi
}

expect_text() {
  grep -qF -- "$2" "$1" || { echo "expected '$2' in $1, but got: $(cat "$1")"; exit 1; }
}

cat > map.json <<'END'
{"width": 200, "height": 100, "points": [
  {"name": "Soho", "x": 100, "y": 50, "text_width": 40, "text_height": 10}
]}
END
expect_exit 0 "$PROGRAM" map.json
expect_text out '"position":"top_right","box":{"left":106,"top":34,"right":146,"bottom":44}'

expect_exit 2 "$PROGRAM" missing
expect_text err 'no such file or folder'

expect_exit 0 "$PROGRAM" --help
expect_text out usage

expect_exit 3 sh -c '"$PROGRAM" map.json > /dev/full'
expect_text err 'the output is incomplete'

expect_exit 3 sh -c '"$PROGRAM" --help > /dev/full'
expect_text err 'the output is incomplete'

# A reader that has gone, as after `| head`, ends the command quietly.
expect_exit 141 python3 -c '
import os, subprocess, sys
reader, writer = os.pipe()
os.close(reader)
code = subprocess.run([os.environ["PROGRAM"], "map.json"], stdout=writer).returncode
sys.exit(code if code >= 0 else 128 - code)'
