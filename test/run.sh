#!/bin/sh
# Tests the output and exit codes of the built program, $PROGRAM. It runs in an empty folder.
set -eu

"$PROGRAM" 11 | grep -q 'cost 5'
"$PROGRAM" --help | grep -q usage

code=0
"$PROGRAM" 0 > out 2> err || code=$?
test "$code" = 2
test ! -s out
grep -q 'at least 1' err

# The search runs on all cores, but its answer doesn't vary.
"$PROGRAM" 3^159 --effort 10 > first
"$PROGRAM" 3^159 --effort 10 > second
cmp first second
