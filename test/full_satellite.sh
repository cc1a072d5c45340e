#!/bin/sh
# The deadlines are for optimized code. A .stet file that's directly in test/ would get a
# development build, which can be ten times slower.
set -eu

stet build bench/full_satellite.stet -o tmp/full_satellite
tmp/full_satellite
