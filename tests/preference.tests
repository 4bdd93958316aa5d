// Worked examples of passes that prefer a station. plan.tests has the standings that they rely on.
import pass_lottery { Booking, Downtime, Equipment, Plan, TimedPass, Window }
import ./federation { equip, four_stations, plan_of, preferring, seen_by, shared_key }

const two: [Str] = ["svalbard", "kiruna"]
const three: [Str] = ["svalbard", "kiruna", "tromso"]

const down = Equipment { downtimes: [Downtime { antenna: 1, start: 0, end: 100 }] }

test "a preference is met" {
  p1 = seen_by(three, "p1", 0, 600)
  plan = plan_of([preferring("tromso", p1)])
  expect plan.outcome("p1") == :tracked("tromso", 1)
  expect plan.schedule("svalbard").is_empty()

  expect p1.preferred is none
  expect plan_of([each(p1, preferring("svalbard", p1))]).outcome("p1") == :tracked("svalbard", 1)
}

test "the preferred station is booked for its own window" {
  var p1 = preferring("tromso", seen_by(two, "p1", 0, 600))
  p1.windows.push(Window { station: "tromso", start: 60, end: 700 })
  expect plan_of([p1]).schedule("tromso")
    == [Booking { pass_id: "p1", antenna: 1, start: 60, end: 700 }]
}

test "a preferred station needs room" {
  passes = [preferring("tromso", seen_by(three, "p1", 0, 600))]
  expect plan_of(passes, equip(["tromso"], down)).outcome("p1") == :tracked("svalbard", 1)
  expect plan_of(passes, equip(["tromso", "svalbard"], down)).outcome("p1") == :tracked("kiruna", 1)
  with_a_spare = equip(["tromso"], Equipment { ..down, antennas: 2 })
  expect plan_of(passes, with_a_spare).outcome("p1") == :tracked("tromso", 2)
}

test "a preference takes the winner's place" {
  (p1, p4) = (seen_by(two, "p1", 0, 600), seen_by(two, "p4", 300, 900))
  plain = plan_of([p1, p4])
  expect plain.outcome("p1") == :tracked("svalbard", 1)
  expect plain.outcome("p4") == :tracked("kiruna", 1)

  plan = plan_of([preferring("kiruna", p1), p4])
  expect plan.outcome("p1") == :tracked("kiruna", 1)
  expect plan.outcome("p4") == :tracked("svalbard", 1)
}

test "a preference can cost a pass of the same priority" {
  (p1, p4) = (seen_by(two, "p1", 0, 600), seen_by(["kiruna"], "p4", 300, 900))
  plain = plan_of([p1, p4])
  expect plain.outcome("p1") == :tracked("svalbard", 1)
  expect plain.outcome("p4") == :tracked("kiruna", 1)

  plan = plan_of([preferring("kiruna", p1), p4])
  expect plan.outcome("p1") == :tracked("kiruna", 1)
  expect plan.outcome("p4") == :busy
  expect plan.schedule("svalbard").is_empty()
}

test "a preference doesn't jump the order" {
  (p1, p4_priority, at_kiruna, at_svalbard) = each(
    (seen_by(two, "p1", 400, 1000), 0, "p4", "p1"),
    (seen_by(two, "p1", 400, 1000, priority: 1), 0, "p1", "p4"),
    (seen_by(two, "p1", 0, 600), 1, "p4", "p1"),
  )

  plan = plan_of([preferring("kiruna", p1), seen_by(two, "p4", 300, 900, priority: p4_priority)])
  expect plan.outcome(at_kiruna) == :tracked("kiruna", 1)
  expect plan.outcome(at_svalbard) == :tracked("svalbard", 1)
}

test "the winner is still asked in the first-choices sweep" {
  passes = [preferring("kiruna", seen_by(two, "p1", 0, 600)), seen_by(["svalbard"], "p5", 300, 900)]
  plan = plan_of(passes, equip(["kiruna"], down))
  expect plan.outcome("p1") == :tracked("svalbard", 1)
  expect plan.outcome("p5") == :busy
}

test "a station with no window, or that isn't on the roster, is passed over" {
  p1 = seen_by(["svalbard", "kiruna", "troll"], "p1", 0, 600)
  plan = plan_of([preferring(each("tromso", "troll", "Kiruna", ""), p1)])
  expect plan.outcome("p1") == :tracked("svalbard", 1)
}

test "a preferred standby is passed over, even when the others are busy" {
  passes = [preferring("rooftop", seen_by(["kiruna", "rooftop"], "p1", 0, 600))]
  expect plan_of(passes).outcome("p1") == :tracked("kiruna", 1)
  expect plan_of(passes, equip(["kiruna"], down)).outcome("p1") == :busy
}

test "a pass that only standbys can see may prefer one of them" {
  var roster = four_stations()
  roster.add("garden", 0)
  station = each("garden", "rooftop")
  p1 = preferring(station, seen_by(["garden", "rooftop"], "p1", 0, 600))
  expect Plan(shared_key(), roster, [p1]).outcome("p1") == :tracked(station, 1)
}

test "a preferred station can be retired" {
  var plan = plan_of([
    preferring("tromso", seen_by(three, "p1", 0, 600)),
    preferring("kiruna", seen_by(three, "p2", 1000, 1600)),
  ])

  expect plan.outcome("p1") == :tracked("tromso", 1)
  expect plan.outcome("p2") == :tracked("kiruna", 1)

  plan.retire("tromso")
  expect plan.outcome("p1") == :tracked("svalbard", 1)
  expect plan.outcome("p2") == :tracked("kiruna", 1)
}

test "a retirement takes no notice of a preference that could now be met" {
  var roster = four_stations()
  roster.add("garden", 0)
  p1 = seen_by(["svalbard", "garden", "rooftop"], "p1", 0, 600)
  var plain = Plan(shared_key(), roster, [p1])
  var plan = Plan(shared_key(), roster, [preferring(each("garden", "rooftop"), p1)])
  plain.retire("svalbard")
  plan.retire("svalbard")
  expect plan.outcome("p1") is :tracked(_, _) and plan.outcome("p1") == plain.outcome("p1")
}
