#!/bin/sh
# Runs a twentieth of the benchmark's load, with all of its classes. The answers are those of the
# first interpreter, which fused nothing and had a list for each row.
set -e
stet build bench/load.stet -o tmp/test-load
tmp/test-load 20000 5 > tmp/test-load.txt
diff - tmp/test-load.txt <<END
the walk gave 595156 in 2103 slices, and the reports 118828144
host calls gave 1039932720
host lookups gave 59426
host type tests gave 12841
END
