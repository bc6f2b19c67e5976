#!/bin/sh
# Runs the built program, $PROGRAM, with output that can't be written. It runs in an empty folder.
set -eu

# send HOUR ROW...
send() {
  time=2020-01-07T$1:00:00Z
  shift
  printf '%s\n' "#feed,$time" code,name,price "$@" "#end,$#" | tr , '\t' > inbox/mart.tsv
}

once() { "$PROGRAM" once inbox store --settle 100ms --hold-from 1; }

# has FILE LINE...: the file has just these lines.
has() {
  file=$1
  shift
  printf '%s\n' "$@" | diff - "$file"
}

mkdir inbox

# Holds that are made while the log is full are logged when it has room, and only once.
send 09 A,김,5000 B,쌀,30000 && once > out
send 10 B,쌀,30000 && once > out
send 11 && once > out 2> /dev/full
send 12 && once > out 2> /dev/full
once 2> err
once 2>> err
has err '"mart": new hold 2020-01-07T11:00:00.000Z: 1 held until approved' \
  '"mart": new hold 2020-01-07T12:00:00.000Z: 1 held until approved'
