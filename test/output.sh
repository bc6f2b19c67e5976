#!/bin/sh
# Runs the built program, $PROGRAM, with output that can't be written. It runs in an empty folder.
set -eu
. "$(dirname "$0")/helpers.sh"

# send HOUR ROW...
send() {
  time=2020-01-07T$1:00:00Z
  shift
  printf '%s\n' "#feed,$time" code,name,price "$@" "#end,$#" | tr , '\t' > feed
  mv feed inbox/mart.tsv
}

once() { "$PROGRAM" once inbox store --settle 100ms --hold-from 1; }

# has FILE LINE...: the file has just these lines.
has() {
  file=$1
  shift
  printf '%s\n' "$@" | diff - "$file"
}

mkdir inbox

# Holds that are made while the log is full are logged when it has room, and only once.
send 09 A,김,5000 B,쌀,30000 && once > out
send 10 B,쌀,30000 && once > out
send 11 && once > out 2> /dev/full
send 12 && once > out 2> /dev/full
once 2> err
once 2>> err
has err '"mart": new hold 2020-01-07T11:00:00.000Z: 1 held until approved' \
  '"mart": new hold 2020-01-07T12:00:00.000Z: 1 held until approved'

# The watcher's output is at its size limit during one upload, and is then emptied.
rm -r store
head -c 102400 /dev/zero > out
send 09 A,김,5000
(ulimit -f 100; exec "$PROGRAM" watch inbox store --settle 200ms >> out 2> err) &
watcher=$!
trap 'kill $watcher 2> /dev/null || true' EXIT
wait_for grep -q 'list 1' err
: > out
send 10 A,김,5100
wait_for grep -q 'list 2' out
send 11 A,김,5200
wait_for grep -q 'list 3' out
rest='0 renumbered, 0 removed), 1 accepted, 0 in doubt'
has out "\"mart\": list 2 (0 added, 1 changed, $rest" "\"mart\": list 3 (0 added, 1 changed, $rest"
has err "\"mart\": list 1 (1 added, 0 changed, $rest (couldn't write to standard output: it's too large)"
kill $watcher
wait $watcher || true

send 12 A,김,5300
status=0
once > /dev/full 2> err || status=$?
test $status = 2
has err "\"mart\": list 4 (0 added, 1 changed, $rest (couldn't write to standard output: the disk is full)"
