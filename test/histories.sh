#!/bin/sh
# Reads the printed histories as a player would, and checks them without the program's own audit.
set -eu

# Each row that isn't a freeze names a final action, and each "PIECE vN" in it is consumed by it.
check_histories() {
  awk '
    function fail(why) { print why; failed = 1 }
    /^Pieces/ { in_pieces = 1; next }
    /^$/ { in_pieces = 0 }
    !in_pieces { next }
    /^  [a-z]/ { piece = $1; sub(/:$/, "", piece); next }
    /dealt to/ { version = "v1"; next }
    /frozen, then/ { if ($0 ~ /freed/) freed_in[piece " " version] = $2; next }
    {
      season = $3 + 0
      action = $0
      sub(/^.*(tick [0-9]+|checkpoint) +/, "", action)
      action = season " " action

      # After its first row, a history shows the action that consumed the version above.
      if ($1 != "v1") shown[piece " " version] = action
      version = $1

      for (i = 5; i <= NF; i++) {
        if ($i !~ /^v[0-9]+$/) continue
        input = $(i - 1) " " $i
        if (input in consumer && consumer[input] != action) fail(input " was consumed twice")
        consumer[input] = action
        count++
      }
    }
    END {
      if (count == 0) fail("no action was final")
      for (input in consumer) {
        if (shown[input] != consumer[input]) fail(input " was left out of " consumer[input])
        if (input in freed_in && freed_in[input] + 0 >= consumer[input] + 0) {
          fail(input " was freed though it had been consumed")
        }
      }
      exit failed
    }
  ' out
}

# Follows each piece from hand to hand, and works out the owner and strength that its heading shows.
check_owners() {
  awk '
    function fail(why) { print why; failed = 1 }
    /^Pieces/ { in_pieces = 1; next }
    /^$/ { in_pieces = 0 }
    !in_pieces || /frozen, then/ { next }
    /^  [a-z]/ {
      gsub(/[:,]/, "")
      piece = $1
      if ($2 == "now") part_of[piece] = $5; else shown_owner[piece] = $4
      if ($5 == "strength") shown_strength[piece] = $6
      next
    }
    /dealt to/ { owner[piece] = $NF; next }
    {
      version = $1
      sub(/^.*(tick [0-9]+|checkpoint) +/, "")
      sub(/ [(].*/, "")
      if (version != "v1" && $1 != owner[piece]) fail($1 " moved " piece ", which was not theirs")
      if (version == "v1") crafted[piece] = 1
      if (version == "end" && $3 != part_of[piece]) fail(piece " is part of the wrong piece")
      owner[piece] = $2 == "gives" ? $NF : $1
    }
    END {
      for (piece in crafted) {
        whole = piece
        while (whole in part_of) whole = part_of[whole]
        strength[whole]++
      }
      for (piece in shown_owner) {
        if (shown_owner[piece] != owner[piece]) fail(piece " has the wrong owner")
        if (shown_strength[piece] != strength[piece]) fail(piece " has the wrong strength")
      }
      exit failed
    }
  ' out
}

# What is said of a freeze, in a history or in the list, agrees with the rows of final actions.
check_freezes() {
  awk '
    function fail(why) { print why; failed = 1 }
    function fate(input, season) { return consumed_in[input] == season ? "consumed" : "freed" }
    /^[A-Z]/ { section = $1; next }
    /^$/ { next }
    section == "Pieces" {
      if (/^  [a-z]/) { piece = $1; sub(/:$/, "", piece); next }
      if (/frozen, then/) { said[piece " " version, $2] = $5; next }
      if ($1 != "v1") consumed_in[piece " " version] = $3 + 0
      version = $1
      season = $3 + 0
      sub(/^.*(tick [0-9]+|checkpoint) +/, "")
      sub(/ [(].*/, "")
      is_final[season, $0] = 1
    }
    section == "Freezes" && $1 == "season" {
      gsub(/[:,()]/, "")
      season = $2 + 0
      for (i = 3; i < NF; i += 3) {
        input = $i " " $(i + 1)
        if ($(i + 2) != fate(input, season)) fail(input " was not " $(i + 2) " in season " season)
        if (said[input, season] != $(i + 2)) fail("the history of " input " differs from the list")
        delete said[input, season]
      }
      next
    }
    section == "Freezes" {
      outcome = $1
      sub(/^ +[a-z]+ +/, "")
      sub(/, endorsed by.*/, "")
      if (((season, $0) in is_final) != (outcome == "kept")) fail($0 " was not " outcome)
    }
    END {
      for (freeze in said) fail("a freeze is missing from the list: " freeze)
      exit failed
    }
  ' out
}

# Nothing is dated after a move of a later season.
check_ticks() {
  sed -n 's/.* season \([0-9]*\), tick \([0-9]*\) .*/\1 \2/p' out | sort -k1,1n -k2,2n | awk '
    $2 < latest { print "season " $1 " has tick " $2 ", but an earlier one has " latest; exit 1 }
    { latest = $2 }
  '
}

try() {
  "$PROGRAM" "$@" > out && check_histories && check_owners && check_freezes && check_ticks || {
    echo "failed with: $*"
    exit 1
  }
}

for liar in two-faced denier silent; do
  for seed in $(seq 1 20); do
    try --seed "$seed" --liar "$liar" --seasons 12 --cheaters 3 --loss $((seed * 3))
  done
done

# Large runs, in each direction.
try --seasons 2000
try --players 300 --cheaters 100
try --validators 60
"$PROGRAM" --loss 99 > out
