#!/bin/sh
# Checks that the built program, $PROGRAM, never changes its FILE: with rows or a message, on
# either stream, and by whatever names the two reach the file.
set -eu

printf '0 switch a\n5 enter f\n9 exit f\n' > whole
printf '0 switch a\nnonsense\n' > damaged
: > empty

: > trace
ln trace hard
ln -s trace soft

failures=0
for contents in whole damaged empty; do
  for arguments in trace "soft --format json" "/dev/stdin < trace"; do
    for name in trace hard soft; do
      for streams in ">> $name" "1<> $name" ">> $name 2>&1" "2>> $name"; do
        cat $contents > trace

        # A file that's only standard error is thinned as usual.
        expected_code=0
        sh -c "\"\$PROGRAM\" $arguments" > expected 2> /dev/null || expected_code=$?
        if [ "$streams" != "2>> $name" ]; then
          expected_code=2
          : > expected
        fi

        code=0
        sh -c "\"\$PROGRAM\" $arguments $streams" > out 2> /dev/null || code=$?
        if ! cmp $contents trace || ! cmp expected out || [ $code != $expected_code ]; then
          echo "$contents: $arguments $streams: exit code $code, and expected $expected_code"
          failures=$((failures + 1))
        fi
      done
    done
  done
done

echo "$failures cases failed"
[ $failures = 0 ]
