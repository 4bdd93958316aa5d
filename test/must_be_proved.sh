#!/bin/sh
# `must be proved` only covers its own file and what that imports, so a rule can fall outside it
# with no warning. This gives each module in turn a `tested claim`, in a copy of the package, and
# expects it to be refused. Run `stet prove` first, since the prover doesn't reach proved.stet until
# the other modules' proofs pass.
set -eu

. test/helpers/copy_package.sh
if [ -d proofs ]; then cp -R proofs "$copy"; fi

for module in $modules; do
  cat >> "$copy/$module" <<'STET'

pub fn half(n: u8) -> u8 {
  tested claim result <= n

  n / 2
}
STET

  report=$(cd "$copy" && stet prove --thorough 2>&1) || true
  if ! echo "$report" | grep -q "^$module:.*must be proved"; then
    echo "$report"
    echo "a tested claim in $module wasn't refused, or another proof failed before it was reached"
    exit 1
  fi

  cp "$module" "$copy/$module"
done
