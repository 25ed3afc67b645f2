#!/bin/sh
# Checks that libraries whose names keep moving are quick to define. That takes an optimized build.
set -e
stet build test/optimized/defining.stet -o tmp/test-defining
tmp/test-defining
