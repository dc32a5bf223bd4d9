#!/bin/sh
# Tests the output and exit codes of the built program, $PROGRAM. It runs in an empty folder.
set -eu

# Runs a command, saves what it prints in the files out and err, and checks its exit code.
expect_exit() {
  expected_code=$1
  shift
  code=0
  "$@" > out 2> err || code=$?
  if [ "$code" != "$expected_code" ]; then
    echo "$*: expected exit code $expected_code, but got $code: $(cat err)"
    exit 1
  fi
}

expect_text() {
  grep -qF -- "$2" "$1" || { echo "expected '$2' in $1, but got: $(cat "$1")"; exit 1; }
}

printf '1,0 0,1\n' > in
echo 'frame-0001.png: no vortices' > expected
expect_exit 0 "$PROGRAM" in -o pictures
diff expected out

expect_exit 4 sh -c '"$PROGRAM" in -o unprinted > /dev/full'
expect_text err "the lines couldn't be written"
cmp pictures/frame-0001.png unprinted/frame-0001.png

expect_exit 2 "$PROGRAM" missing -o pictures
expect_text err 'no such file or folder'

expect_exit 2 "$PROGRAM" in -o refused --peak 0
expect_text err '--peak'
test ! -e refused

# At this zoom the plot would be over 2^31 pixels high.
yes 0,0 | head -n 2100000 > tall
expect_exit 2 "$PROGRAM" tall -o refused --zoom 1024
expect_text err '512 by 2150398977 pixels'
test ! -e refused

yes 0,0 | head -n 6000000 | tr '\n' ' ' > wide
expect_exit 2 "$PROGRAM" wide -o refused
expect_text err '6000000 by 512 pixels'
test ! -e refused

# This plot is the largest: 512 by 1953125 is exactly a billion pixels.
yes 0,0 | head -n 2357 > largest
expect_exit 0 "$PROGRAM" largest -o pictures --zoom 829
diff expected out

expect_exit 0 "$PROGRAM" --help
expect_text out usage
expect_text out '--peak N'
