#!/bin/sh
# Scripts of ten thousand lines finish in seconds. The limit is many times what each needs.
set -eu

# Takes a name, an awk program that prints the script, and a row that has to be in the output.
try() {
  awk '
    function craft(n) { return "Ann crafts ann-" n " with ann-forge v" n }
    BEGIN { '"$2"' }
  ' > script
  timeout 30 "$PROGRAM" --play script > out && grep -qxF "$3" out && grep -qx 'Audit passed' out || {
    echo "failed or took over 30 seconds: $1"
    exit 1
  }
}

try 'one long season that a validator misses' '
  print "cut V1"
  for (n = 1; n < 10000; n++) print craft(n)
' '  line 10000 kept, left out by V1'

try 'many seasons that a validator misses' '
  print "cut V3"
  for (n = 1; n <= 5000; n++) print craft(n) ", hidden\nclose"
' 'end: season 5001 closes'

try 'many freezes in one season' '
  for (n = 1; n <= 3334; n++) {
    print craft(n)
    print "Ann gives ann-" n " v1 to Bo, shown to V1 V2 V3\nAnn gives ann-" n " v1 to Cy"
  }
' '  season 1: ann-3334 v1 (freed)'

try 'one piece frozen in every season' '
  for (n = 1; n <= 3334; n++) {
    print "Ann gives ann-forge v1 to Bo, shown to V1 V2 V3\nAnn gives ann-forge v1 to Cy\nclose"
  }
' '  season 3334: ann-forge v1 (freed)'

try 'a liar that endorses many rivals' '
  print "liar V2\nvalidators 16\nplayers 1000"
  for (n = 1; n < 10000; n++) print "Ann gives ann-forge v1 + ann-" n " v1 to Bo"
' '10002: Ann gives ann-forge v1 + ann-9999 v1 to Bo: short, endorsed by V2'

try 'a liar that endorses many hopeless rivals on a frozen piece' '
  print "liar V6\n" craft(1) "\nAnn gives ann-forge v2 to Bo, shown to V2 V3 V4 V5 V6, hidden"
  print "Ann gives ann-1 v1 + ann-forge v2 to Cy, shown to V1"
  for (n = 2; n < 10000; n++) print "Ann gives ann-1 v1 + bo-" n " v1 + bo-forge v1 to Bo"
' '  season 1: ann-1 v1 (freed)'

try 'a replacement after every request' '
  print "liar V6"
  for (n = 1; n <= 5000; n++) print craft(n) "\nreplace V" (n < 5000 ? n % 5 + 1 : 6)
' '  line 10000 kept, left out by V6'

try 'two thousand pieces combined' '
  for (n = 1; n <= 2000; n++) print craft(n)
  printf "Ann combines ann-1 v1"
  for (n = 2; n <= 2000; n++) printf " + ann-%d v1", n
' '  ann-1: owned by Ann, strength 2000'

try 'thirty pieces passed back and forth' '
  for (n = 1; n <= 30; n++) print craft(n)
  for (v = 1; v <= 9970; v++) {
    printf "%s gives ann-1 v%d", (v % 2 ? "Ann" : "Bo"), v
    for (n = 2; n <= 30; n++) printf " + ann-%d v%d", n, v
    print " to " (v % 2 ? "Bo" : "Ann")
  }
' '  line 10000 kept, left out by nobody'

try 'a thousand pieces in one request' '
  for (n = 1; n <= 1000; n++) print craft(n)
  printf "Ann combines ann-1 v1"
  for (n = 2; n <= 1000; n++) printf " + ann-%d v1", n
  print ", shown to V1 V2 V3"
  for (n = 0; n < 9000; n++) print "Ann gives ann-" (n % 1000 + 1) " v1 to Bo"
' '  frozen: ann-1000 v1'
