#!/bin/sh
# Checks that a full heap's peak memory is within the most that README.md says a value can cost.
set -e
if [ ! -r /proc/self/status ]; then
  echo "it needs Linux's /proc" > "$SKIP_FILE"
  exit 0
fi
most() { grep -o '[0-9][0-9]* bytes a value' "$1" | sort -n | tail -1 | cut -d ' ' -f 1; }
figure=$(most README.md)
stet build bench/peak.stet -o tmp/test-peak
tmp/test-peak "$figure" 10000000
