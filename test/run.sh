#!/bin/sh
# Tests the output and exit codes of the built program, $PROGRAM. It runs in an empty folder.
set -e

# Runs a command, saves what it prints in the files out and err, and checks its exit code.
expect_exit() {
  expected_code=$1
  shift
  code=0
  "$@" > out 2> err || code=$?
  if [ "$code" != "$expected_code" ]; then
    echo "$*: expected exit code $expected_code, but got $code: $(cat err)"
    exit 1
  fi
}

expect_text() {
  grep -qF -- "$2" "$1" || { echo "expected '$2' in $1, but got: $(cat "$1")"; exit 1; }
}

printf '1s Moth | first\n9s Moth | second\n' > edits
printf '2s split all at M into a m\n4s merge a m into whole\n' > script
expect_exit 0 "$PROGRAM" edits script --applied
expect_text out 'applies from all: #1 Moth | first'
expect_text out 'applies from whole: #2 Moth | second'

printf '0s hide all\n30s unhide all\n' > script
expect_exit 1 "$PROGRAM" edits script --retention 25s
expect_text out 'gap in all: 1 edit expired unread, from position 0, to Moth'
expect_exit 4 "$PROGRAM" edits script --retention 25s --repair
expect_text out '1 page: 1 up to date, 0 stale'

# The repair that README.md shows.
examples=$(dirname "$0")/../examples
expect_exit 4 "$PROGRAM" "$examples/eclipse.edits" "$examples/repair.script" \
  --retention 10s --batch 2 --repair --applied
expect_text out '25.865s  r1 repairs all up to position 21'
expect_text out '23 edits: 11 applied, 8 skipped, 4 lost in gaps, 0 unread'

# The latest time is allowed in both files, and the run goes on past it.
echo '30d Moth' > last_edit
echo '30d split all at M into a m' > last_step
expect_exit 0 "$PROGRAM" last_edit last_step --readers 1 --applied
expect_text out '2592002.500s  the readers have caught up'
expect_text out '1 edit: 1 applied'

expect_exit 2 "$PROGRAM" edits missing
expect_text err 'no such file or folder'

if [ -w /dev/full ]; then
  expect_exit 3 sh -c '"$PROGRAM" edits script > /dev/full'
  expect_text err 'the output is incomplete'
  expect_exit 101 sh -c '"$PROGRAM" --help > /dev/full'
  expect_text err "couldn't write its standard output"
fi

expect_exit 0 "$PROGRAM" --help
expect_text out usage
