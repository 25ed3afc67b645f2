#!/bin/sh
# Checks that a full heap's peak memory is within the most that README.md says a value can cost.
set -e
if [ ! -r /proc/self/status ]; then
  echo "it needs Linux's /proc" > "$SKIP_FILE"
  exit 0
fi
figure=$(grep -o '[0-9][0-9]* bytes a value' README.md | sort -n | tail -1 | cut -d ' ' -f 1)
stet build test/optimized/peak.stet -o tmp/test-peak
for shape in $(seq 0 16); do tmp/test-peak "$figure" "$shape"; done
