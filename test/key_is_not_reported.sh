#!/bin/sh
# Test reports and `stet eval` print values by their fields, even private ones, and people share
# what they print. This has them print keys and plans, and expects the key not to show.
set -eu

copy=$(mktemp -d)
trap 'rm -rf "$copy"' EXIT
cp ./*.stet "$copy"
mkdir "$copy/caller"
cd "$copy"

cat > caller/main.stet <<'STET'
import pass_lottery { Plan, Roster, SharedKey }

const key_file: [u8] = embed "key.bin"

fn key() -> SharedKey {
  var raw = [u8(0); 16]
  raw.copy_from(key_file)
  SharedKey(raw)
}

fn main() {}

test "an unexpected plan" { expect Plan(key(), Roster(), []) fails :repeated_id(_) }

test "a traced key" {
  trace(key())
  expect 1 == 2
}
STET

# Takes the key's 16 bytes, and prints everything that's reported with that key.
report_with() {
  printf '%s' "$1" > caller/key.bin
  stet test caller/main.stet -v 2>&1 || true
  stet eval caller/main.stet 2>&1 <<'STET' || true
key()
var plan = Plan(key(), Roster(), []); plan.retire("x")
STET
}

complain() {
  cat report
  echo "$1"
  exit 1
}

report_with topsecret-key-16 > report

# A report that stopped early wouldn't show the key either.
for expected in 'failed: "an unexpected plan"' 'failed: "a traced key"' 'logged  key() = ' \
  '^key() => ' 'plan.retire("x") => fails'; do
  grep -q "$expected" report || complain "the report should have: $expected"
done

if grep -Eiq 'topsecret|116, *111, *112|74[ ,]*(0x)?6f[ ,]*(0x)?70' report; then
  complain "the report shows the key"
fi
