#!/bin/sh
# Checks the output and exit codes of the built program, $PROGRAM, with real files and pipes.
# It runs in an empty folder.
set -eu

"$PROGRAM" 11 | grep -q 'cost 5'
"$PROGRAM" --help | grep -q usage

code=0
"$PROGRAM" 0 > out 2> err || code=$?
test "$code" = 2
test ! -s out
grep -q 'at least 1' err

# Output that can't be written isn't a success, whichever kind it is.
printf 'square: $to $a\nmultiply: $to $a $b\n' > form
for arguments in '11 --effort 0' '11 --effort 0 --code form' --help -h '11 --help'; do
  code=0
  "$PROGRAM" $arguments > /dev/full 2> err || code=$?
  test "$code" = 3
  grep -q 'the output is incomplete' err

  code=0
  "$PROGRAM" $arguments >&- 2> err || code=$?
  test "$code" = 3
  grep -q 'the output is incomplete' err
done

# A reader that stops early ends it quietly. This report is far more than a pipe holds.
{ "$PROGRAM" 3^41000 --effort 0 --slots 1 2> err || echo $? > code; } | head -n 1 > /dev/null
test "$(cat code)" = 141
test ! -s err

# A template may be anywhere, behind a link or in a pipe, but it has to be readable.
mkdir forms work
printf 'square: $to=$a^2\nmultiply: $to=$a*$b\n' > forms/short
ln -s ../forms/short work/link
cd work
for form in ../forms/short "$PWD/../forms/short" link /dev/stdin; do
  test "$(cat link | "$PROGRAM" 2 --code "$form")" = 't1=x^2'
done
for form in absent absent/form ../forms -; do
  code=0
  "$PROGRAM" 2 --code "$form" > out 2> err || code=$?
  test "$code" = 2
  test ! -s out
done
