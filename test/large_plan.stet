// Plans 100,000 passes, each seen by 10 of 100 stations, in the shapes that cost the most. Each has
// to take a few seconds at most. The limit here is wider, since other scripts share the machine.
import pass_lottery { Downtime, Equipment, Plan, Roster, SharedKey, TimedPass, Window }

const stations = 100
const pass_count = 100_000
const time_limit = 20s

// `day` spreads the passes over 24 hours. In `crowd` they're all at once, so each one tries every
// antenna in its line. In `backwards` one station takes them all, latest first, between downtimes.
type Shape = day | crowd | backwards

fn name(number: Int) -> Text { "station-{number}" }

fn timed_pass(shape: Shape, has_preference: Bool, number: Int) -> TimedPass {
  (start, priority) = match shape {
    :day => (number * 7919 % 86_400, number % 3)
    :crowd => (0, 0)
    :backwards => (number * 1000, number)
  }

  windows = List.filled_by(10, i => {
    station = if shape == :backwards { i } else { (number + i * 7) % stations }
    Window { station: name(station), start: u64(start + i), end: u64(start + i + 600) }
  })

  var pass = TimedPass { id: "25544/{number}", priority, windows }
  if has_preference { pass.preferred = windows[9].station }
  pass
}

fn gear_of(shape: Shape, station: Int) -> Equipment {
  var gear = Equipment { antennas: 64, turnaround: 60 }
  if shape == :backwards and station == 0 {
    for i in reverse 0..pass_count {
      gear.downtimes.push(Downtime {
        antenna: 1,
        start: u64(i * 1000 + 700),
        end: u64(i * 1000 + 900),
      })
    }
  }

  gear
}

// Returns how many passes are tracked, once it has checked that no antenna is double-booked.
fn count_tracked(plan: Plan, first_station: Int) -> Int {
  var tracked = 0
  for station in first_station..stations {
    var free_at = [u64(0); 65]
    for booking in plan.schedule(name(station)) {
      if booking.start < free_at[booking.antenna] { panic("an antenna is double-booked") }
      if plan.outcome(booking.pass_id) != :tracked(name(station), booking.antenna) {
        panic("a schedule and an outcome disagree")
      }

      free_at[booking.antenna] = booking.end + 60
      tracked += 1
    }
  }

  tracked
}

// Plans the same passes with every booking carried over, so that each meets its own booking.
fn plan_again_after(
  earlier: Plan,
  shape: Shape,
  roster: Roster,
  passes: [TimedPass],
  equipment: Map<Text, Equipment>,
) {
  start = Clock.monotonic()
  carried = earlier.carry_over(roster, equipment)
  carrying = Clock.monotonic() - start
  later = Plan(SharedKey([7; 16]), roster, passes, carried)
  elapsed = Clock.monotonic() - start
  if elapsed > time_limit { panic("planning after another plan took too long") }
  Console.print("  carried over in {carrying}, and planned again in {elapsed}")

  for pass in passes {
    outcome = later.outcome(pass.id)
    if (outcome == :busy) != (shape == :crowd) {
      panic("the wrong passes are tracked after another plan")
    }

    if outcome != :busy and outcome == earlier.outcome(pass.id) {
      panic("an antenna is double-booked across two plans")
    }
  }
}

fn plan_and_check(shape: Shape, has_preferences: Bool) {
  Console.print("{shape.name}, {if has_preferences { "with" } else { "without" }} preferences:")
  var roster = Roster(), equipment = Map<Text, Equipment>()
  for station in 0..stations {
    is_heavy = shape == :backwards and station == 0
    roster.add(name(station), if is_heavy { u64.max_value() } else { u64(1 + station % 5) })
    equipment[name(station)] = gear_of(shape, station)
  }

  passes = List.filled_by(pass_count, number => timed_pass(shape, has_preferences, number))
  start = Clock.monotonic()
  var plan = Plan(SharedKey([7; 16]), roster, passes, equipment)
  elapsed = Clock.monotonic() - start
  if elapsed > time_limit { panic("planning took too long") }
  Console.print("  planned in {elapsed}")

  before = count_tracked(plan, 0)
  plan_again_after(plan, shape, roster, passes, equipment)
  plan.retire(name(0))
  after = count_tracked(plan, 1)
  Console.print("  {before} tracked, {after} after a retirement")
  expected = if shape == :crowd {
    (stations * 64, (stations - 1) * 64)
  } else {
    (pass_count, pass_count)
  }

  if (before, after) != expected { panic("the wrong number of passes is tracked") }
}

fn main() {
  for shape in Shape.all { plan_and_check(shape, has_preferences: false) }
  for shape in [Shape.day, Shape.crowd] { plan_and_check(shape, has_preferences: true) }
}
