#!/bin/sh
# Tests the output and exit codes of the built program, $PROGRAM. It runs in an empty folder.
set -eu

# Runs a command, saves what it prints in the files out and err, and checks its exit code.
expect_exit() {
  expected_code=$1
  shift
  code=0
  "$@" > out 2> err || code=$?
  if [ "$code" != "$expected_code" ]; then
    echo "$*: expected exit code $expected_code, but got $code: $(cat err)"
    exit 1
  fi
}

expect_text() {
  grep -qF -- "$2" "$1" || { echo "expected '$2' in $1, but got: $(cat "$1")"; exit 1; }
}

expect_exit 0 "$PROGRAM" --help
expect_text out usage

expect_exit 0 "$PROGRAM" sample --out demo
expect_exit 0 "$PROGRAM" sample --out again --captures 4
cmp demo/capture-3.tape again/capture-3.tape

# A fourth capture leaves less to capture again.
expect_exit 0 "$PROGRAM" combine demo/capture-*.tape --out three
diff out three/report.txt
expect_exit 0 "$PROGRAM" combine again/capture-*.tape --out four
[ "$(wc -l < four/report.txt)" -lt "$(wc -l < three/report.txt)" ]

# With a perfect capture beside a flawed one, no frame is missing and no block is flagged.
expect_exit 0 "$PROGRAM" combine demo/capture-1.tape demo/original.tape --out perfect
if grep -E 'missing frame|flagged block|unmatched' out; then exit 1; fi

expect_exit 1 "$PROGRAM" combine demo/capture-1.tape --out demo
expect_text err 'already exists'
cmp demo/capture-1.tape again/capture-1.tape

# The exit code says whether the folder was written, even if the report can't be printed.
"$PROGRAM" combine demo/capture-*.tape --out unprinted > /dev/full 2> err
cmp three/report.txt unprinted/report.txt
expect_text err 'report.txt'

# A plan is nothing but what it prints.
expect_exit 1 sh -c '"$PROGRAM" plan demo/capture-*.tape --minutes 1 > /dev/full'
expect_text err 'tapemend: '

ln demo/capture-1.tape link.tape
expect_exit 1 "$PROGRAM" combine demo/capture-1.tape link.tape --out twice
expect_text err 'named twice'
[ ! -e twice ]

# A pipe has no size, and mustn't pass for a capture with no frames.
mkfifo pipe
timeout 20 sh -c 'cat demo/capture-2.tape > pipe' 2> /dev/null &
expect_exit 1 "$PROGRAM" combine demo/capture-1.tape pipe --out piped
expect_text err "isn't a regular file"
wait
