#!/bin/sh
# Tests the output and exit codes of the built program, $PROGRAM. It runs in an empty folder.
set -eu

"$PROGRAM" --help | grep -q usage

"$PROGRAM" pages --seed 3 > first
"$PROGRAM" pages --seed 3 > second
cmp first second
test "$(grep -c '^[1-8]\. [A-D] ' first)" = 8

code=0
"$PROGRAM" pages --questions 0 2> errors || code=$?
test "$code" = 2
grep -q 'at least 1' errors
