#!/bin/sh
# A program that says `must not panic` has to prove that of the packages it adds, and with fewer
# assumptions than the package's own proofs get. This expects such a program to be released.
#
# It takes over a minute with an empty cache, so the gate doesn't run it. Run it from the project's
# top after any change to the package's code or claims.
set -eu

package=$PWD
caller=$(mktemp -d)
trap 'rm -rf "$caller"' EXIT
cd "$caller"
stet new . tool empty
stet add "$package" federation/pass_lottery

cat > src/main.stet <<'STET'
must not panic

import federation/pass_lottery { Plan, Roster, SharedKey }

fn main() -> u8 {
  plan = Plan(SharedKey([7; 16]), Roster(), []) catch _ { return 1 }
  _ = plan.schedule("kiruna") catch _ { return 0 }
  2
}
STET

stet release
out/main

# This one makes every call, on inputs that the prover can't know.
cat > src/main.stet <<'STET'
must not panic

import federation/pass_lottery {
  Downtime, Equipment, Pass, Plan, Roster, SharedKey, TimedPass, Window,
}

fn is_consistent(key: SharedKey, names: [Text], small: Int, large: u64) -> Bool {
  var roster = Roster.new(), equipment = Map<Text, Equipment>()
  for name in names {
    roster.add(name, 0)
    roster.set_weight(name, large)
    downtimes: List<Downtime> = [Downtime { antenna: small, start: 0, end: large }]
    equipment[name] = Equipment { antennas: small, turnaround: large, downtimes }
  }

  pass = Pass { id: "p1", visible_to: names }
  [first, second, ..] = roster.standings(key, pass) else return false
  winner = roster.winner(key, pass) else return false
  if not (first.beats(second) and roster.wins(key, pass, winner)) { return false }

  windows = names.map(station => Window { station, start: 0, end: large })
  passes = [TimedPass { id: "p1", priority: small, windows, preferred: names.last() }]
  earlier = Plan.new(key, roster, passes, equipment)
  var plan = Plan.new(key, roster, passes, earlier.carry_over(roster, equipment))
  plan.retire(winner)
  roster.remove(winner)
  roster.weight(winner) is none
    and plan.outcome("p1") is :tracked(station, _)
    and plan.schedule(station).size == 1
}

fn main() -> u8 {
  [hex, small, large, ..] = Env.args() else return 2
  key = SharedKey.from_hex(hex.utf8_lossy()) else SharedKey.new([7; 16])
  names = Env.args().last_items(2).map(name => name.utf8_lossy())
  passed = is_consistent(key, names, small.to_int() else 0, large.to_u64() else 0) catch e {
    Console.print("{e}")
    return 1
  }

  if passed { 0 } else { 1 }
}
STET

# A call that's added to the package has to be added here too.
calls=$(sed -En 's/^pub fn (Plan|Roster|SharedKey|Ticket)\.([a-z_]+)\(.*/\2/p' "$package"/*.stet)
for call in $calls; do
  grep -q "\.$call(" src/main.stet || { echo "this program doesn't call $call"; exit 1; }
done

stet release
out/main 6b1f0c9ad2e4478391a5be07c3d8f265 3 600 kiruna svalbard
