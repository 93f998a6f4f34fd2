#!/bin/sh
# Large campaigns finish in seconds. Each limit is many times what the run needs.
set -eu

try() {
  timeout 60 "$PROGRAM" "$@" > out && grep -qx 'Audit passed' out || {
    echo "failed or took over a minute with: $*"
    exit 1
  }
}

try --players 1000 --loss 30 --seasons 1
try --validators 400 --seasons 2

# Each size is large alone and with each of the others, for every liar and on a poor network.
for conditions in '--liar two-faced --loss 50' '--liar denier --loss 70' '--liar silent --loss 30'
do
  try $conditions --players 1000 --cheaters 500 --seasons 1
  try $conditions --validators 400 --seasons 1
  try $conditions --seasons 2000
  try $conditions --players 100 --validators 100 --seasons 1
  try $conditions --players 100 --seasons 20
  try $conditions --validators 50 --seasons 50
done
