#!/bin/sh
# The deadlines are for optimized code. A .stet file that's directly in test/ would get a
# development build, which can be ten times slower.
set -eu

stet build bench/long_backlog.stet -o tmp/long_backlog
tmp/long_backlog
