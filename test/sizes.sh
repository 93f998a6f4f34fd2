#!/bin/sh
# Large campaigns finish in seconds. Each limit is many times what the run needs.
set -eu

try() {
  timeout 60 "$PROGRAM" "$@" > out && grep -qx 'Audit passed' out || {
    echo "failed or took over a minute with: $*"
    exit 1
  }
}

try --players 1000 --loss 30 --seasons 1
try --validators 400 --seasons 2
