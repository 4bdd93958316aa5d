#!/bin/sh
# `must be proved` only covers its own file and what that imports, so a rule can fall outside it
# with no warning. This gives each module in turn a `tested claim`, in a copy of the package, and
# expects it to be refused.
set -eu

copy=$(mktemp -d)
trap 'rm -rf "$copy"' EXIT

for module in *.stet; do
  [ "$module" != package.stet ] || continue

  cp ./*.stet "$copy"
  cat >> "$copy/$module" <<'STET'

pub fn half(n: u8) -> u8 {
  tested claim result <= n

  n / 2
}
STET

  report=$(cd "$copy" && stet prove 2>&1) || true
  if ! echo "$report" | grep -q "^$module:.*must be proved"; then
    echo "$report"
    echo "\`must be proved\` didn't refuse a tested claim in $module"
    exit 1
  fi
done
