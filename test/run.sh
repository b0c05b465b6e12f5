#!/bin/sh
# Tests the built program, $PROGRAM, against the real kernel. It runs in an empty folder.
set -e
export TZ=UTC

# Waits up to half a minute for a command to succeed.
wait_for() {
  for _ in $(seq 300); do
    if "$@"; then return; fi
    sleep 0.1
  done
  echo "still not true: $*"
  "$PROGRAM" status
  cat log
  exit 1
}

has_updates() { "$PROGRAM" status | grep -q "^$1  *$2  "; }
has_started() { test "$(grep -c watching log)" -ge "$1"; }
at() { date -d "$1 days ago $2" +%FT%TZ; }

mkdir .upnext office
echo old > office/untouched
echo old > office/silent
ln office/silent outside

# On six earlier days, the report followed the extract by a second.
{
  echo "{\"type\":\"watched\",\"from\":\"$(at 9 00:00)\",\"to\":\"$(date +%FT%T.%6NZ)\"}"
  days=8
  for time in 09:10 14:25 10:50 16:05 08:30 12:45; do
    echo "{\"type\":\"updated\",\"at\":\"$(at $days $time:00)\",\"file\":\"enroll_2026-12-0$days.csv\"}"
    echo "{\"type\":\"updated\",\"at\":\"$(at $days $time:01)\",\"file\":\"census.pdf\"}"
    days=$((days - 1))
  done
} > .upnext/journal.jsonl

: > log
"$PROGRAM" watch office --settle 3s --survey-every 500ms > warnings 2>> log &
watcher=$!
trap 'kill -KILL $watcher 2> /dev/null || true' EXIT
wait_for has_started 1

# Each way of saving a file is one update, and a file that's still open isn't one yet.
exec 3> office/slow
echo half >&3
for line in 1 2 3; do echo $line >> office/appended; done
echo new > office/tmpXk2a && mv office/tmpXk2a office/renamed
echo new > source && ln source office/linked
mkdir -p office/2027/01 && echo new > office/2027/01/08.csv
echo new > "$(printf 'office/odd\377\033name')"
chmod 600 office/untouched && : >> office/untouched
echo new >> outside
wait_for has_updates 'odd.*name' 1
for name in appended renamed linked '{date}/{date}/{date}.csv'; do has_updates "$name" 1; done
wait_for has_updates silent 0
if "$PROGRAM" status | grep -E "^(slow|tmp|untouched)|$(printf '\033')"; then exit 1; fi
exec 3>&-
wait_for has_updates slow 1
"$PROGRAM" reject "$(printf 'odd\377\033name')" slow > /dev/null

# A renamed series goes on collecting the updates of both its names.
"$PROGRAM" rename appended slow > /dev/null
echo new > office/appended
wait_for has_updates slow 3

# An extract that no report follows brings a warning, until staff reject the connection.
echo new > office/enroll_2027-01-08.csv
wait_for grep -q 'OVERDUE.*census.pdf' warnings
code=0
"$PROGRAM" check > out || code=$?
test $code = 1
grep -q '6 supporting, 1 contradicting, 0 blind' out

# Confirming it with --within puts the warning off, and the watcher prints it anew on shorter terms.
"$PROGRAM" confirm enroll_2027-01-08.csv census.pdf --within 7d > /dev/null
"$PROGRAM" check > /dev/null
"$PROGRAM" confirm enroll_2027-01-08.csv census.pdf --within 15s > /dev/null
wait_for grep -q 'confirmed by staff' warnings
"$PROGRAM" reject enroll_2027-01-08.csv census.pdf > /dev/null
"$PROGRAM" check > /dev/null

# A path that's longer than Linux allows doesn't keep the watcher from starting again, below.
long=$(printf '%0200d' 0)
(cd office; for _ in $(seq 20); do mkdir "$long"; cd -P "$long"; done; echo new > "$long")

# The kernel's queue overflows while the watcher is suspended, so a refresh goes unseen.
kill -STOP $watcher
exec 3> office/a 4> office/b
for _ in $(seq "$(cat /proc/sys/fs/inotify/max_queued_events)"); do echo >&3; echo >&4; done
exec 3>&- 4>&-
echo new > office/census.pdf
kill -CONT $watcher
wait_for has_started 2
grep -q 'dropped events' log
grep -q 'missed.*census.pdf' .upnext/journal.jsonl
has_updates census.pdf 6

# With its folder gone, the watcher says so and stops.
mv office elsewhere
wait_for grep -q 'no such file or folder' log
code=0
wait $watcher || code=$?
trap - EXIT
test $code = 2
