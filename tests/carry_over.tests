// Worked examples of carrying one plan's bookings into the next, as a caller sees them.
import pass_lottery { Downtime, Equipment, Plan, Roster, TimedPass }
import ./federation { equip, forever, four_stations, plan_of, preferring, seen_by, shared_key }

// Svalbard is first in line for p1 and p5, and kiruna is second. For p4 it's the other way round.
fn contested(id: Str, start: u64, end: u64) -> TimedPass {
  seen_by(["svalbard", "kiruna"], id, start, end)
}

fn plan_after(
  earlier: Plan,
  pass: TimedPass,
  equipment: Map<Text, Equipment> = Map(),
  roster: Roster = four_stations(),
) -> Plan {
  Plan(shared_key(), roster, [pass], earlier.carry_over(roster, equipment))
}

test "a booking that's carried over keeps its antenna" {
  first = plan_of([contested("p1", 86_100, 86_700)])
  expect first.outcome("p1") == :tracked("svalbard", 1)

  p5 = contested("p5", 86_400, 87_000)
  second = plan_after(first, p5)
  expect second.outcome("p5") == :tracked("kiruna", 1)
  expect second.schedule("svalbard").is_empty()
  expect plan_of([p5]).outcome("p5") == :tracked("svalbard", 1)
}

test "the earlier turnaround is carried too, whatever the new one is" {
  first =
    plan_of([contested("p1", 86_100, 86_400)], equip(["svalbard"], Equipment { turnaround: 60 }))
  expect first.outcome("p1") == :tracked("svalbard", 1)

  equipment = equip(["svalbard"], Equipment { turnaround: each(60, 0, 600) })
  (start, station) = each((86_459, "kiruna"), (86_460, "svalbard"))
  second = plan_after(first, contested("p5", u64(start), 87_000), equipment)
  expect second.outcome("p5") == :tracked(station, 1)
}

test "a turnaround must end before a carried booking starts" {
  first = plan_of([contested("p1", 1000, 1600)])
  expect first.outcome("p1") == :tracked("svalbard", 1)

  equipment = equip(["svalbard"], Equipment { turnaround: 60 })
  (end, station) = each((940, "svalbard"), (941, "kiruna"))
  second = plan_after(first, contested("p5", 400, u64(end)), equipment)
  expect second.outcome("p5") == :tracked(station, 1)
}

test "a turnaround that runs past the end of 64-bit time is carried to the last second" {
  first = plan_of([contested("p1", 0, 10)], equip(["svalbard"], Equipment { turnaround: forever }))
  second = plan_after(first, contested("p5", forever - 1, forever))
  expect second.outcome("p5") == :tracked("kiruna", 1)
}

test "a booking takes only its own antenna, on top of the new plan's downtimes" {
  var gear = Equipment { antennas: 2 }
  first = plan_of([contested("p1", 86_100, 86_700)], equip(["svalbard"], gear))
  expect first.outcome("p1") == :tracked("svalbard", 1)

  p5 = contested("p5", 86_400, 87_000)
  expect plan_after(first, p5, equip(["svalbard"], gear)).outcome("p5") == :tracked("svalbard", 2)
  gear.downtimes.push(Downtime { antenna: 2, start: 86_000, end: 90_000 })
  expect plan_after(first, p5, equip(["svalbard"], gear)).outcome("p5") == :tracked("kiruna", 1)
}

test "the bookings of a station that the new plan lacks are passed over" {
  first = plan_of([contested("p1", 86_100, 86_700)])
  var roster = four_stations()
  roster.remove("svalbard")
  second = plan_after(first, contested("p5", 86_400, 87_000), roster: roster)
  expect second.outcome("p5") == :tracked("kiruna", 1)
}

test "the bookings of an antenna that the new plan lacks are passed over" {
  passes = [contested("p1", 0, 600), contested("p2", 100, 900)]
  first = plan_of(passes, equip(["svalbard"], Equipment { antennas: 2 }))
  expect first.outcome("p2") == :tracked("svalbard", 2)
  expect plan_after(first, contested("p5", 600, 1200)).outcome("p5") == :tracked("svalbard", 1)
}

test "a booking that a retirement moved is carried at its new station" {
  var first = plan_of([contested("p1", 86_100, 86_700)])
  first.retire("svalbard")
  expect plan_after(first, seen_by(["kiruna"], "p5", 86_400, 87_000)).outcome("p5") == :busy
  second = plan_after(first, contested("p5", 86_400, 87_000))
  expect second.outcome("p5") == :tracked("svalbard", 1)
}

test "a retirement respects carried bookings" {
  first = plan_of([contested("p4", 86_100, 86_700)])
  expect first.outcome("p4") == :tracked("kiruna", 1)

  p5 = seen_by(["svalbard", "kiruna", "tromso"], "p5", 86_400, 87_000)
  var second = plan_after(first, p5), alone = plan_of([p5])
  expect second.outcome("p5") == :tracked("svalbard", 1)

  second.retire("svalbard")
  alone.retire("svalbard")
  expect second.outcome("p5") == :tracked("tromso", 1)
  expect alone.outcome("p5") == :tracked("kiruna", 1)
}

test "a preference respects carried bookings" {
  first = plan_of([contested("p4", 86_100, 86_700)])
  expect first.outcome("p4") == :tracked("kiruna", 1)

  p5 = preferring("kiruna", seen_by(["svalbard", "kiruna", "tromso"], "p5", 86_400, 87_000))
  expect plan_after(first, p5).outcome("p5") == :tracked("svalbard", 1)
  expect plan_of([p5]).outcome("p5") == :tracked("kiruna", 1)
}

test "a booking that outlasts the next plan has to be carried into the one after that too" {
  first = plan_of([contested("p1", 0, 600)])
  second = plan_after(first, seen_by(["tromso"], "p2", 100, 700))
  p5 = contested("p5", 200, 800)
  expect plan_after(second, p5).outcome("p5") == :tracked("svalbard", 1)
  third = plan_after(second, p5, first.carry_over(four_stations()))
  expect third.outcome("p5") == :tracked("kiruna", 1)
}

test "bad equipment is still refused" {
  (first, p5) = (plan_of([contested("p1", 0, 600)]), contested("p5", 300, 900))
  no_antennas = equip(["svalbard"], Equipment { antennas: 0 })
  expect plan_after(first, p5, no_antennas) fails :bad_antenna_count("svalbard", 0)
  expect plan_after(first, p5, equip(["svalbard"], Equipment {}), Roster()) fails :unknown_station(
    "svalbard"
  )
}
