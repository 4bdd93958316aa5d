#!/bin/sh
# A program that says `must not panic` has to prove that of the packages it adds, and with fewer
# assumptions than the package's own proofs get. This expects such a program to be released.
set -eu

package=$PWD
caller=$(mktemp -d)
trap 'rm -rf "$caller"' EXIT
cd "$caller"
stet new . tool empty
stet add "$package" federation/pass_lottery

cat > src/main.stet <<'STET'
must not panic

import federation/pass_lottery { Plan, Roster, SharedKey }

fn main() -> u8 {
  plan = Plan(SharedKey([7; 16]), Roster(), []) catch _ { return 1 }
  _ = plan.schedule("kiruna") catch _ { return 0 }
  2
}
STET

stet release
out/main
