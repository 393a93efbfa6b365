#!/bin/sh
# Tries the built program, $PROGRAM, in an empty folder.
set -eu

"$PROGRAM" --park 1 < /dev/null > first
"$PROGRAM" --park 1 < /dev/null > second
diff first second
grep -q '#' first

# A very long line, and one that isn't text, are each refused, and the game goes on.
{ head -c 5000000 /dev/zero; printf '\n\377\376\nhint\r\n'; } | "$PROGRAM" --park 6 > out
test "$(grep -c "didn't follow" out)" = 2
grep -q '^Hint: go east' out

# Input that can't be read, such as a folder, is reported, and isn't taken for the end of the input.
status=0
"$PROGRAM" --park 6 < . > out 2> errors || status=$?
test "$status" = 1
grep -q '^cloud: .*standard input' errors

# Friends who only wait never get their hug, however long they keep it up.
yes wait | head -n 20000 | "$PROGRAM" --park 6 --side friends > out
tail -n 1 out | grep -q '^Move 20001, par 13\.'

# Starting over doesn't copy the solved park. This takes a second, and took 100 with a copy.
yes "$(printf 'e\nagain\nscore')" | head -n 60000 | timeout 30 "$PROGRAM" --park 6 --level hard > out
test "$(tail -n 1 out)" = 'At hard: 0 wins and 20,000 losses.'

# A retry copies only the earlier moves, and doesn't review a long game. In practice, no slip rules
# one out.
{
  yes wait | head -n 50000
  printf '%s\n' ae ae an ae ae bn be be be be be bs bs
  yes "$(printf 'retry 50013\nbs')" | head -n 40000
} | timeout 30 "$PROGRAM" --park 6 --side friends > out
test "$(grep -c '^This is a retry' out)" = 20000
test "$(grep -c '^That took 50,013 moves' out)" = 20001
