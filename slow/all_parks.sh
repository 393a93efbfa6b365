#!/bin/sh
# Holds all 10,000 random parks to their trees and starting squares, by a checksum for each thousand.
# It takes about 40 minutes of processor time: PROGRAM=tmp/main slow/all_parks.sh
set -eu

checksum() {
  sum=$(seq -f 'park %.0f' "$(($1 + 1))" "$(($1 + 999))" | "$PROGRAM" --park "$1" |
    grep -o '^|.*|' | cksum)
  echo "$1 $sum"
}

{
  for first in $(seq 0 1000 9000); do checksum "$first" & done
  wait
} | sort -n | diff "$(dirname "$0")/all_parks.txt" -
