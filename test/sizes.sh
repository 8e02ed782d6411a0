#!/bin/sh
# The limits on time are for optimized code, which the other tests don't run.
set -e
mkdir -p tmp
stet build bench/main.stet -o tmp/sizes
tmp/sizes
