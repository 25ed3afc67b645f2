#!/bin/sh
# Checks that a full heap's peak memory is within the figures in README.md's table.
set -e
if [ ! -r /proc/self/status ]; then
  echo "it needs Linux's /proc" > "$SKIP_FILE"
  exit 0
fi
stet build test/optimized/peak.stet -o tmp/test-peak

# Heaps 38 and 130 are two of the few that need the allowance for what the allocator keeps.
for shape in $(seq 0 16) 38 130; do tmp/test-peak "$shape"; done
