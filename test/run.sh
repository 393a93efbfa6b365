#!/bin/sh
# Tries the built program, $PROGRAM, in an empty folder.
set -eu

"$PROGRAM" --park 1 < /dev/null > first
"$PROGRAM" --park 1 < /dev/null > second
diff first second
grep -q '#' first

# A very long line, and one that isn't text, are each refused, and the game goes on.
{ head -c 5000000 /dev/zero; printf '\n\377\376\nhint\r\n'; } | "$PROGRAM" --park 6 > out
test "$(grep -c "didn't follow" out)" = 2
grep -q '^Hint: go east' out

# Input that can't be read, such as a folder, is reported, and isn't taken for the end of the input.
status=0
"$PROGRAM" --park 6 < . > out 2> errors || status=$?
test "$status" = 1
grep -q '^cloud: .*standard input' errors

# Friends who only wait never get their hug, however long they keep it up.
yes wait | head -n 20000 | "$PROGRAM" --park 6 --side friends > out
tail -n 1 out | grep -q '^Move 20001, par 13\.'

# Starting over doesn't copy the solved park. This takes a second, and took 100 with a copy.
yes "$(printf 'e\nagain\nscore')" | head -n 60000 | timeout 30 "$PROGRAM" --park 6 --level hard > out
test "$(tail -n 1 out)" = 'At hard: 0 wins and 20,000 losses.'
