#!/bin/sh
# Tests the exit codes of the built program, $PROGRAM. It runs in an empty folder.
set -e

"$PROGRAM" --help | grep -q usage

code=0
"$PROGRAM" map 2> err || code=$?
test $code = 2
grep -q 'nothing has been recorded' err
