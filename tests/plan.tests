// Worked examples of plans, as a caller sees them.
import pass_lottery { Booking, Downtime, Equipment, Pass, Plan, TimedPass, Window }
import ./federation { equip, forever, four_stations, plan_of, seen_by, shared_key }

test "the standings that these examples rely on" {
  (id, expected) = each(
    ("p1", "svalbard kiruna tromso rooftop"),
    ("p5", "svalbard kiruna tromso rooftop"),
    ("p2", "svalbard tromso kiruna rooftop"),
    ("p4", "kiruna svalbard tromso rooftop"),
  )

  pass = Pass { id, visible_to: ["kiruna", "rooftop", "svalbard", "tromso"] }
  standings = four_stations().standings(shared_key(), pass)
  expect standings.map(ticket => ticket.station).join(" ") == expected
}

test "a busy winner hands a pass over" {
  windows: List<Window> = [
    Window { station: "svalbard", start: 300, end: 900 },
    Window { station: "kiruna", start: 360, end: 960 },
  ]

  plan = plan_of([seen_by(["svalbard", "kiruna"], "p1", 0, 600), TimedPass { id: "p5", windows }])
  expect plan.outcome("p1") == :tracked("svalbard", 1)
  expect plan.outcome("p5") == :tracked("kiruna", 1)
  expect plan.schedule("kiruna") == [Booking { pass_id: "p5", antenna: 1, start: 360, end: 960 }]
  expect plan.schedule("tromso").is_empty()
  expect plan.schedule("Kiruna") fails :unknown_station("Kiruna")
  expect plan.outcome("p2") fails :unknown_pass("p2")
}

test "winners come first, within a priority" {
  (p1_priority, p5_priority, at_svalbard, at_kiruna, left) =
    each((0, 0, "p1", "p4", "p5"), (0, 1, "p5", "p4", "p1"), (1, 1, "p1", "p5", "p4"))

  passes: List<TimedPass> = [
    seen_by(["svalbard", "kiruna"], "p1", 0, 600, priority: p1_priority),
    seen_by(["svalbard", "kiruna"], "p5", 300, 900, priority: p5_priority),
    seen_by(["svalbard", "kiruna"], "p4", 500, 1100),
  ]

  plan = plan_of(each(passes, passes.reversed()))
  expect plan.outcome(at_svalbard) == :tracked("svalbard", 1)
  expect plan.outcome(at_kiruna) == :tracked("kiruna", 1)
  expect plan.outcome(left) == :busy
}

test "the next pass may begin as a turnaround ends, and no sooner" {
  start: u64 = each(660, 659)
  passes = [seen_by(["svalbard"], "p1", 0, 600), seen_by(["svalbard"], "p2", start, 900)]
  plan = plan_of(passes, equip(["svalbard"], Equipment { turnaround: 60 }))
  expect plan.outcome("p1") == :tracked("svalbard", 1)
  expect plan.outcome("p2") == if start == 660 { :tracked("svalbard", 1) } else { :busy }
}

test "the longest turnaround doesn't wrap" {
  passes = [seen_by(["svalbard"], "p1", 0, 10), seen_by(["svalbard"], "p2", forever - 1, forever)]
  plan = plan_of(passes, equip(["svalbard"], Equipment { turnaround: forever }))
  expect plan.outcome("p1") == :tracked("svalbard", 1)
  expect plan.outcome("p2") == :busy
}

test "a window's length never earns a station the pass" {
  var pass = seen_by(["kiruna"], "p1", 0, 600)
  expect plan_of([pass]).outcome("p1") == :tracked("kiruna", 1)
  pass.windows.push(Window { station: "svalbard", start: 290, end: 300 })
  expect plan_of([pass]).outcome("p1") == :tracked("svalbard", 1)
}

test "a tie goes to the id whose bytes sort first" {
  plan = plan_of([seen_by(["svalbard"], "p2", 0, 600), seen_by(["svalbard"], "p10", 0, 600)])
  expect plan.outcome("p10") == :tracked("svalbard", 1)
  expect plan.outcome("p2") == :busy
}

test "two antennas work around a downtime" {
  gear = Equipment { antennas: 2, downtimes: [Downtime { antenna: 1, start: 0, end: 50 }] }
  passes = [
    seen_by(["svalbard"], "p1", 0, 600),
    seen_by(["svalbard"], "p2", 100, 700),
    seen_by(["svalbard"], "p3", 200, 800),
    seen_by(["svalbard"], "p5", 600, 900),
  ]

  plan = plan_of(passes, equip(["svalbard"], gear))
  expect plan.schedule("svalbard") == [
    Booking { pass_id: "p1", antenna: 2, start: 0, end: 600 },
    Booking { pass_id: "p2", antenna: 1, start: 100, end: 700 },
    Booking { pass_id: "p5", antenna: 2, start: 600, end: 900 },
  ]

  expect plan.outcome("p3") == :busy
}

test "the lowest antenna is taken, even if another would fit more" {
  gear = Equipment { antennas: 2, downtimes: [Downtime { antenna: 2, start: 700, end: 1000 }] }
  passes = [seen_by(["svalbard"], "p1", 0, 600), seen_by(["svalbard"], "p5", 300, 900)]
  plan = plan_of(passes, equip(["svalbard"], gear))
  expect plan.outcome("p1") == :tracked("svalbard", 1)
  expect plan.outcome("p5") == :busy
}

test "a standby isn't asked, even when the others are busy" {
  plan = plan_of([
    seen_by(["kiruna", "rooftop"], "p1", 0, 600),
    seen_by(["kiruna", "rooftop"], "p2", 100, 700),
    seen_by(["rooftop"], "p3", 1000, 1600),
    seen_by(["troll"], "p4", 0, 600),
  ])

  expect plan.outcome("p1") == :tracked("kiruna", 1)
  expect plan.outcome("p2") == :busy
  expect plan.outcome("p3") == :tracked("rooftop", 1)
  expect plan.outcome("p4") == :unseen
}

test "bad passes are refused, even for a station that isn't on the roster" {
  name = each("kiruna", "troll")
  p1 = seen_by([name], "p1", 0, 600)
  expect plan_of([p1, p1]) fails :repeated_id("p1")
  expect plan_of([seen_by([name, name], "p1", 0, 600)]) fails :two_windows("p1", name)
  expect plan_of([seen_by([name], "p1", 600, 600)]) fails :empty_window("p1", name)
}

test "bad equipment is refused" {
  antennas = each(0, 65)
  expect plan_of([], equip(["kiruna"], Equipment { antennas })) fails :bad_antenna_count(
    "kiruna",
    antennas,
  )
  backwards = Equipment { downtimes: [Downtime { antenna: 1, start: 50, end: 40 }] }
  expect plan_of([], equip(["kiruna"], backwards)) fails :empty_downtime("kiruna")
  second = Equipment { downtimes: [Downtime { antenna: 2, start: 0, end: 50 }] }
  expect plan_of([], equip(["kiruna"], second)) fails :no_such_antenna("kiruna", 2)
  expect plan_of([], equip(["troll"], Equipment {})) fails :unknown_station("troll")
}

expect plan_of([]).schedule(each("svalbard", "kiruna", "tromso", "rooftop")).is_empty()

test "a retired station's passes go to the others" {
  var plan = plan_of([
    seen_by(["svalbard", "kiruna", "tromso"], "p1", 0, 600),
    seen_by(["kiruna"], "p4", 300, 900),
    seen_by(["svalbard", "rooftop"], "p2", 2000, 2600),
    seen_by(["svalbard"], "p3", 4000, 4600),
  ])

  expect plan.outcome(each("p1", "p2", "p3")) == :tracked("svalbard", 1)
  expect plan.outcome("p4") == :tracked("kiruna", 1)

  plan.retire("svalbard")
  if each(false, true) {
    expect plan.retire("svalbard") fails :unknown_station("svalbard")
  }

  expect plan.outcome("p4") == :tracked("kiruna", 1)
  expect plan.outcome("p1") == :tracked("tromso", 1)
  expect plan.outcome("p2") == :tracked("rooftop", 1)
  expect plan.outcome("p3") == :unseen
  expect plan.schedule("tromso") == [Booking { pass_id: "p1", antenna: 1, start: 0, end: 600 }]
  expect plan.schedule("svalbard") fails :unknown_station("svalbard")
}

test "a busy pass stays busy, even if its line is now empty or has an idle standby" {
  var plan = plan_of([
    seen_by(["svalbard"], "p1", 0, 600),
    seen_by(["svalbard"], "p2", 100, 700),
    seen_by(["svalbard", "rooftop"], "p3", 200, 800),
  ])

  plan.retire("svalbard")
  expect plan.outcome(each("p2", "p3")) == :busy
  expect plan.schedule("rooftop").is_empty()
}

test "a retired station's passes are offered in their original order" {
  // p5 starts first at svalbard, and p1 starts first at kiruna.
  var (p1, p5) = (seen_by(["svalbard"], "p1", 100, 200), seen_by(["svalbard"], "p5", 0, 100))
  p1.windows.push(Window { station: "kiruna", start: 300, end: 900 })
  p5.windows.push(Window { station: "kiruna", start: 400, end: 900 })
  var plan = plan_of([p1, p5])
  expect plan.schedule("svalbard").size == 2

  plan.retire("svalbard")
  expect plan.outcome("p5") == :tracked("kiruna", 1)
  expect plan.outcome("p1") == :busy
}

test "a retired station's pass doesn't displace one of a lower priority" {
  passes = [
    seen_by(["svalbard", "kiruna"], "p1", 0, 600, priority: 1),
    seen_by(["kiruna"], "p2", 0, 600),
  ]

  var plan = plan_of(passes), smaller = four_stations()
  plan.retire("svalbard")
  expect plan.outcome("p1") == :busy and plan.outcome("p2") == :tracked("kiruna", 1)

  // A plan that's made afresh does.
  smaller.remove("svalbard")
  afresh = Plan(shared_key(), smaller, passes)
  expect afresh.outcome("p1") == :tracked("kiruna", 1) and afresh.outcome("p2") == :busy
}

test "the order of retirements matters" {
  var plan = plan_of([
    seen_by(["svalbard", "tromso"], "p1", 0, 600),
    seen_by(["kiruna", "tromso"], "p4", 0, 600),
  ])

  expect plan.outcome("p1") == :tracked("svalbard", 1)
  expect plan.outcome("p4") == :tracked("kiruna", 1)

  (first, second, at_tromso, left) =
    each(("svalbard", "kiruna", "p1", "p4"), ("kiruna", "svalbard", "p4", "p1"))

  plan.retire(first)
  plan.retire(second)
  expect plan.outcome(at_tromso) == :tracked("tromso", 1)
  expect plan.outcome(left) == :busy
}

test "a plan keeps its own roster" {
  var roster = four_stations()
  var plan = Plan(shared_key(), roster, [seen_by(["svalbard", "kiruna", "tromso"], "p1", 0, 600)])
  expect plan.outcome("p1") == :tracked("svalbard", 1)

  roster.remove("kiruna")
  plan.retire("svalbard")
  expect plan.outcome("p1") == :tracked("kiruna", 1)
  expect roster.weight("svalbard") == 3
}

test "a retirement moves passes that are over, and a copy from before it still has them" {
  passes = [
    seen_by(["svalbard", "kiruna"], "p1", 0, 600),
    seen_by(["svalbard", "kiruna"], "p5", 700, 1300),
  ]

  var plan = plan_of(passes, equip(["kiruna"], Equipment { turnaround: 200 }))
  before = copy plan
  plan.retire("svalbard")
  expect plan.outcome("p1") == :tracked("kiruna", 1) and plan.outcome("p5") == :busy
  expect before.outcome(each("p1", "p5")) == :tracked("svalbard", 1)
}

test "a plan is copied like any other value, though its key is sealed" {
  var plan = plan_of([seen_by(["svalbard"], "p1", 0, 600)]), history = List<Plan>()
  history.push(plan)
  plan.retire("svalbard")
  expect history[0].outcome("p1") == :tracked("svalbard", 1)
}

// One letter for each pass: its station's initial, which is a capital on antenna 2.
fn initials(plan: Plan, passes: [TimedPass]) -> Text {
  passes
    .map(pass => match plan.outcome(pass.id) {
      :tracked(station, antenna) => if antenna == 2 {
        station[..1].upper_ascii()
      } else {
        "{station[..1]}"
      }
      :busy => "-"
      :unseen => "?"
    })
    .join("")
}

// These came from a separate implementation. If they change, old and new stations will disagree.
test "plans are the same in every version" {
  passes = List.filled_by(64, number => {
    var pass = TimedPass { id: "p{number}", priority: number % 3 - 1, windows: [] }
    for bit, station in ["svalbard", "kiruna", "tromso", "rooftop", "troll"] {
      if ((number * 7) >> bit) % 2 == 0 { continue }
      start = u64(number * 37 % 50 * 150 + bit * 40)
      pass.windows.push(Window { station, start, end: start + u64(300 + number % 4 * 100) })
    }

    pass
  })

  downtimes: List<Downtime> = [
    Downtime { antenna: 1, start: 1000, end: 2500 },
    Downtime { antenna: 1, start: 2000, end: 3000 },
    Downtime { antenna: 2, start: 6000, end: 6500 },
  ]

  var equipment = Map<Text, Equipment>()
  equipment["svalbard"] = Equipment { antennas: 2, turnaround: 60, downtimes }
  equipment["kiruna"] = Equipment { turnaround: 120 }

  var plan = Plan(shared_key(), four_stations(), passes, equipment)
  expect initials(plan, passes)
    == "?kt-tS-SrktttSk-?s-StS-srst-tk-S?s-stSk-rt--tS-s?-k--k--r--s--k-"
  plan.retire("kiruna")
  expect initials(plan, passes)
    == "?-t-tS-Sr-tttS?-?s-StS-srst-tS-S?s-stSr-rt--tS-s?-t-----r--s--?-"
  plan.retire("svalbard")
  expect initials(plan, passes)
    == "?-t-t?-?r-ttt-?-?---t?-?r-t-t---?---t?r-rt--tr--?-t-----r-----?-"
}
