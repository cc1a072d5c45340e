#!/bin/sh
# A long mission's peak memory has to be within a quarter of a short one's.
set -eu

stet build bench/capacity.stet -o tmp/capacity

peak() { tmp/capacity "$@" | sed -n 's/^peak memory: //p' | tr -cd 0-9; }

# The arguments are the bits, the samples in a block, and the blocks in each mission.
expect_level() {
  short=$(peak "$1" "$2" "$3")
  long=$(peak "$1" "$2" "$4")
  echo "$1 bits in blocks of $2: $short bytes after $3 blocks, and $long after $4"
  [ "$long" -le $((short + short / 4)) ]
}

expect_level 12 65536 4000 200000
expect_level 2 65536 4000 100000
expect_level 32 16384 16000 100000
expect_level 12 7168 40000 400000 # These are the largest planes that share pages.
