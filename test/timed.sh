#!/bin/sh
# Runs the programs in tests/timed/. Their deadlines are for optimized code. A .stet file that's
# directly in test/ would get a development build, which can be ten times slower.
set -eu

for source in tests/timed/*.stet; do
  program=tmp/$(basename "$source" .stet)
  stet build "$source" -o "$program"
  "$program"
done
