#!/bin/sh
# Tries the built program, $PROGRAM, in an empty folder.
set -eu

"$PROGRAM" --park 1 < /dev/null > first
"$PROGRAM" --park 1 < /dev/null > second
diff first second
grep -q '#' first
