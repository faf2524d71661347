#!/bin/sh
# Gives the built program, $PROGRAM, input that no family would type, and output that fails.
set -eu

# Bytes that aren't text, and a line of 20 MB, are only misunderstood.
{ printf '\377\000\n'; head -c 20000000 /dev/zero | tr '\0' x; printf '\nhop a\r\n'; } > in
"$PROGRAM" --play both --width creek --number 1 < in > out
test "$(grep -c "didn't understand" out)" = 2
grep -q 'Kancil hops onto A' out
grep -q 'The count is called off' out

# Input that can't be read is an error, at the first question or during the game. A folder can be
# opened, but not read.
for options in '' '--play both'; do
  code=0
  "$PROGRAM" $options --width creek < . > out 2> err || code=$?
  test "$code" = 2
  grep -q '^crocodiles: .*standard input' err
done

# Output that can't be written is reported.
if [ -w /dev/full ]; then
  code=0
  "$PROGRAM" --play both --width creek < /dev/null > /dev/full 2> err || code=$?
  test "$code" = 101
  grep -q 'standard output' err
fi

# A reader that leaves ends the game quietly. These drawings are more than a pipe can hold.
yes look | head -n 20000 > in
{ "$PROGRAM" --play both --width creek < in 2> err || echo $? > code; } | head -n 1 > out
test "$(cat code)" = 141
test ! -s err
