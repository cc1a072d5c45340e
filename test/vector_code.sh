#!/bin/sh
# The proofs take the vector instructions for granted, so the programs in test/ have to run them.
# `stet test` gives those a development build, which has none. This builds them as a user would.
set -eu

# Fails unless a built program's slicing and rebuilding use some kind of register. It can only tell
# on x86-64, with objdump.
expect_registers() {
  [ "$(uname -m)" = x86_64 ] && command -v objdump >/dev/null || return 0
  for module in transpose rebuild; do
    objdump -d "$1" | awk -v module="<$module." -v register="%$2" '
      />:$/ { is_inside = index($2, module) == 1 }
      is_inside && index($0, register) { is_found = 1 }
      END { exit !is_found }
    ' || { echo "$module uses no $2 register in $1" >&2; exit 1; }
  done
}

for source in test/*.stet; do
  program=tmp/$(basename "$source" .stet)
  stet build "$source" -o "$program"
  expect_registers "$program" zmm
  "$program"

  # Otherwise a processor with AVX-512 would never run the code for AVX2.
  stet build "$source" --no-avx512 -o "$program-avx2"
  expect_registers "$program-avx2" ymm
  "$program-avx2"
done
