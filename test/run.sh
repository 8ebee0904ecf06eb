#!/bin/sh
# Tests the output and exit codes of the built program, $PROGRAM. It runs in an empty folder.
set -eu

"$PROGRAM" --help | grep -q usage

"$PROGRAM" pages --seed 3 > first
"$PROGRAM" pages --seed 3 > second
cmp first second
test "$(grep -c '^[1-8]\. [A-D] ' first)" = 8

code=0
"$PROGRAM" pages --questions 0 2> errors || code=$?
test "$code" = 2
grep -q 'at least 1' errors

# A reader that stops after the first line doesn't cut the quiz short.
"$PROGRAM" whole --seed 3 --questions 400 > /dev/null
"$PROGRAM" piped --seed 3 --questions 400 | head -1 > first
test "$(cat first)" = "Quiz 3"
diff -r whole piped

# A named pipe, or a link that leads out of the folder, is in the way like anything else.
"$PROGRAM" mine --seed 3 --questions 4 > /dev/null
for make in mkfifo "ln -s ../whole/key-2.svg" "ln -s ../gone"; do
  $make mine/key-2.svg
  ls -Ali mine > before
  code=0
  "$PROGRAM" mine > answers 2> errors || code=$?
  test "$code" = 1
  test ! -s answers
  grep -q '"mine/key-2.svg" is in the way' errors
  ls -Ali mine | cmp - before
  rm mine/key-2.svg
done

# A save that's paused finishes in the folder that it began in, though that's been renamed or its
# link has been pointed elsewhere, and another quiz has been saved under its name.
"$PROGRAM" long --seed 1 --questions 2000 > expected
"$PROGRAM" short --seed 2 --questions 4 > /dev/null
for kind in folder link; do
  if [ $kind = link ]; then mkdir old && ln -s old w; fi
  "$PROGRAM" w --seed 1 --questions 2000 > answers &
  until [ -e w/key-1.svg ]; do sleep 0.01; kill -0 $!; done
  kill -STOP $! || echo "it had already finished"
  if [ $kind = link ]; then mkdir new && ln -sfn new w; else mv w old; fi
  "$PROGRAM" w --seed 2 --questions 4 > /dev/null || echo "the second run failed"
  kill -CONT $! || true
  wait $!
  diff -rq short w/
  diff -rq long old
  cmp expected answers
  rm -r w old
done
