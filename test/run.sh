#!/bin/sh
# Gives the built program, $PROGRAM, input that no family would type.
set -eu

# Bytes that aren't text, and a line of 20 MB, are only misunderstood.
{ printf '\377\000\n'; head -c 20000000 /dev/zero | tr '\0' x; printf '\nhop a\r\n'; } > in
"$PROGRAM" --play both --width creek --number 1 < in > out
test "$(grep -c "didn't understand" out)" = 2
grep -q 'Kancil hops onto A' out
grep -q 'The count is called off' out
