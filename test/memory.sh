#!/bin/sh
# Checks a host's real memory. That takes an optimized build, since a development build's allocator
# keeps tens of MB of freed blocks.
set -e
if [ ! -r /proc/self/status ]; then
  echo "it needs Linux's /proc" > "$SKIP_FILE"
  exit 0
fi
stet build test/optimized/memory.stet -o tmp/test-memory
tmp/test-memory
