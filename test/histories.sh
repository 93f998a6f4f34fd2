#!/bin/sh
# Reads the printed histories as a player would, and checks them without the program's own audit.
set -eu

# Each row that isn't a freeze names a final action, and each "PIECE vN" in it is consumed by it.
check_histories() {
  awk '
    function fail(why) { print why; failed = 1 }
    /^Pieces/ { in_pieces = 1; next }
    /^$/ { in_pieces = 0 }
    !in_pieces { next }
    /^  [a-z]/ { piece = $1; sub(/:$/, "", piece); next }
    /dealt to/ { version = "v1"; next }
    /frozen, then/ { if ($0 ~ /freed/) freed_in[piece " " version] = $2; next }
    {
      season = $3 + 0
      action = $0
      sub(/^.*(tick [0-9]+|checkpoint) +/, "", action)
      action = season " " action

      # After its first row, a history shows the action that consumed the version above.
      if ($1 != "v1") shown[piece " " version] = action
      version = $1

      for (i = 5; i <= NF; i++) {
        if ($i !~ /^v[0-9]+$/) continue
        input = $(i - 1) " " $i
        if (input in consumer && consumer[input] != action) fail(input " was consumed twice")
        consumer[input] = action
        count++
      }
    }
    END {
      if (count == 0) fail("no action was final")
      for (input in consumer) {
        if (shown[input] != consumer[input]) fail(input " was left out of " consumer[input])
        if (input in freed_in && freed_in[input] + 0 >= consumer[input] + 0) {
          fail(input " was freed though it had been consumed")
        }
      }
      exit failed
    }
  ' out
}

try() {
  "$PROGRAM" "$@" > out && check_histories || { echo "failed with: $*"; exit 1; }
}

for liar in two-faced denier silent; do
  for seed in $(seq 1 20); do
    try --seed "$seed" --liar "$liar" --seasons 12 --cheaters 3 --loss $((seed * 3))
  done
done

# Large runs, in each direction.
try --seasons 2000
try --players 300 --cheaters 100
try --validators 60
"$PROGRAM" --loss 99 > out
