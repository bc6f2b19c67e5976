#!/bin/sh
# Runs the built watcher, $PROGRAM, with real files, inotify and signals. It runs in an empty folder.
set -eu
. "$(dirname "$0")/helpers.sh"

# feed HOUR ROW...: prints a whole feed.
feed() {
  printf '#feed\t2020-01-07T%s:00:00+09:00\ncode\tname\tprice\n' "$1"
  shift
  printf '%s\n' "$@" | tr ' ' '\t'
  printf '#end\t%s\n' $#
}

has_reports() { test "$(grep -c '^"mart".* accepted, ' log)" = "$1"; }

start() {
  "$PROGRAM" watch inbox store --settle 200ms >> log 2>&1 &
  watcher=$!
}

mkdir inbox
: > log
start
trap 'kill $watcher 2> /dev/null || true' EXIT

# An upload that's renamed into place.
feed 09 'A 김 5000' 'B 쌀 30000' 'C 배 9000' > inbox/.mart.part
mv inbox/.mart.part inbox/mart.tsv
wait_for has_reports 1

# A transfer that stalls with its file open is left alone, however long it's quiet.
exec 3> inbox/mart.tsv
feed 10 'A 김 5100' 'Z 배 9000' | head -n 3 >&3
wait_for grep -qx '"mart": waiting, because its file is open for writing' log
sleep 1
has_reports 1
feed 10 'A 김 5100' 'Z 배 9000' | tail -n 2 >&3
exec 3>&-
wait_for has_reports 2
grep -q '^change	C	9000	Z	9000' store/lists/mart/00000002.tsv

# A touch, a restart and a copy are all the same upload, so B stays.
touch inbox/mart.tsv
wait_for has_reports 3
kill -KILL $watcher
wait $watcher || true
start
cp inbox/mart.tsv again
mv again inbox/mart.tsv
wait_for has_reports 4
"$PROGRAM" doubts store mart | grep -q '^missing.*	B	'

feed 11 'A 김 5100' 'Z 배 9000' > inbox/mart.tsv
wait_for has_reports 5
grep -q '^remove	B	30000' store/lists/mart/00000003.tsv

# A merchant can't publish another's file by a link, or hang the watcher with a pipe.
ln -s mart.tsv inbox/link.tsv
mkfifo inbox/pipe.tsv
wait_for grep -q '"link": refused' log
wait_for grep -q '"pipe": refused' log

# While one merchant's lock is taken, as in an approval, its upload waits and the others go on.
exec 3< store/locks/mart
flock 3
feed 12 'A 김 5200' 'Z 배 9000' > inbox/mart.tsv
feed 09 'A 김 5000' > inbox/한빛마트.tsv
wait_for test -e store/lists/한빛마트/00000001.tsv
has_reports 5
exec 3<&-
wait_for has_reports 6

"$PROGRAM" catalog store mart > accepted
"$PROGRAM" replay store/lists/mart | cmp - accepted

# With no inbox to watch, it stops and says so.
mv inbox elsewhere
status=0
wait $watcher || status=$?
test $status = 2
grep -q 'inbox.*no such file or folder' log
