#!/bin/sh
# Runs test/jobs.stet for its full 90 s, as an optimized build. Start it from the project's top.
set -e
stet build test/jobs.stet -o tmp/jobs
tmp/jobs full 2>tmp/jobs.log || { tail -n 20 tmp/jobs.log; exit 1; }
rm tmp/jobs.log
