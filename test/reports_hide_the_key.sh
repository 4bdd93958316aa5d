#!/bin/sh
# Test reports and `stet eval` print values by their fields, even private ones, and people share
# what they print. This has them print keys and plans, and expects the key not to show.
set -eu

. test/helpers/copy_package.sh
cd "$copy"

cat > caller/main.stet <<'STET'
import codec
import pass_lottery { Plan, Roster, SharedKey, TimedPass, Window }

const key_file: [u8] = embed "key.bin"

fn key() -> SharedKey {
  var raw = [u8(0); 16]
  raw.copy_from(key_file)
  SharedKey(raw)
}

// Only one station can see its pass, so the plan is the same under any key.
fn plan() -> Plan {
  var roster = Roster()
  roster.add("kiruna", 1)
  windows: List<Window> = [Window { station: "kiruna", start: 0, end: 600 }]
  Plan(key(), roster, [TimedPass { id: "p1", windows }])
}

data Station { key: SharedKey?, plans: List<Plan> }

fn station() -> Station {
  Station { key: SharedKey.from_hex(codec.hex(key_file)), plans: [plan()] }
}

port Antenna {
  follow(plan: Plan) -> Bool
}

fn main() { trace(station()) }

test "an unexpected plan" { expect Plan(key(), Roster(), []) fails :repeated_id(_) }

test "a traced key" {
  trace(key())
  expect 1 == 2
}

test "a key that was chosen" {
  chosen = each(station(), station())
  expect chosen.key is none
}

test "a plan that was passed to a port" {
  Antenna.follow.answer_next(true)
  _ = Antenna.follow(plan())
  trace(Antenna.follow.calls)
  expect 1 == 2
}
STET

# Takes the key's 16 bytes, and prints everything that's reported with that key.
report_with() {
  printf '%s' "$1" > caller/key.bin
  stet test caller/main.stet -v 2>&1 || true
  stet run caller/main.stet 2>&1 || true
  stet eval caller/main.stet 2>&1 <<'STET' || true
key()
var plan = Plan(key(), Roster(), []); plan.retire("x")
station()
var changed = plan(); changed.retire("kiruna")
STET
}

complain() {
  cat report
  echo "$1"
  exit 1
}

report_with topsecret-key-16 > report

# A report that stopped early wouldn't show the key either.
for expected in 'failed: "an unexpected plan"' 'failed: "a traced key"' 'logged  key() = ' \
  'failed: "a key that was chosen"' 'failed: "a plan that was passed to a port"' '^station() = ' \
  '^key() => ' 'plan.retire("x") => fails' '^station() => ' 'changed.retire("kiruna") => ok'; do
  grep -q "$expected" report || complain "the report should have: $expected"
done

if grep -Eiq 'topsecret|116, *111, *112|74[ ,]*(0x)?6f[ ,]*(0x)?70' report; then
  complain "the report shows the key"
fi

# If two keys get the same report, it shows neither in any form. This only compares the lines that
# can hold a value, since those about a build's progress vary.
report_with 'ANOTHER/SECRET#2' > other
for file in report other; do grep -E '^(  |caller/)| =>? ' "$file" | sort > "$file.values"; done
diff report.values other.values || complain "the report depends on the key"
