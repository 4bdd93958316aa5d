// Compares plans with a slow, plain planner, which shares only the lottery's standings with them.
import pass_lottery {
  Booking, Downtime, Equipment, Outcome, Pass, Plan, Roster, SharedKey, TimedPass, Window,
}
import random

data Inputs {
  key: [u8; 16],
  weights: List<(Text, u64)>,
  passes: List<TimedPass>,
  equipment: List<(Text, Equipment)>,
}

fn Inputs.roster(self) -> Roster {
  var roster = Roster()
  for (name, weight) in @weights { roster.add(name, weight) }
  roster
}

fn Inputs.gear(self, station: Str) -> Equipment {
  @equipment.first_where(entry => entry.0 == station)?.1 else Equipment {}
}

fn Inputs.plan(self) -> Plan {
  Plan(SharedKey(@key), @roster(), @passes, Map.of_pairs(@equipment))
}

fn Inputs.plan_after(self, earlier: Plan) -> Plan {
  Plan(SharedKey(@key), @roster(), @passes, earlier.carry_over(@roster(), Map.of_pairs(@equipment)))
}

data Taken { station: Text, booking: Booking }

// A booking of an earlier plan, which lasts until that plan's turnaround is over.
data Carried { station: Text, antenna: Int, start: i128, until: i128 }

data Model {
  inputs: Inputs,
  roster: Roster,
  ordered: List<TimedPass>,
  carried: List<Carried>,
  taken: List<Taken> = [],
  unseen: List<Text> = [],
}

fn Model.new(inputs: Inputs, carried: [Carried] = []) -> Model {
  roster = inputs.roster()
  ordered = inputs.passes.sorted_by(pass => {
    listed = pass.windows.filter(window => roster.weight(window.station) is not none)
    (-i128(pass.priority), listed.map(window => window.start).min() else 0, copy pass.id.bytes)
  })

  var model = Model { inputs, roster, ordered, carried }
  var priorities = ordered.map(pass => pass.priority)
  priorities.dedup()
  for priority in priorities {
    passes = ordered.filter(pass => pass.priority == priority)
    left_over = passes.filter(pass => not model.offer_to_first_choices(pass))
    for pass in left_over { model.offer_to_whole_line(pass) }
  }

  model
}

fn Model.line(self, pass: TimedPass) -> List<Text> {
  contest = Pass { id: pass.id, visible_to: pass.windows.map(window => window.station) }
  var standings = @roster.standings(SharedKey(@inputs.key), contest)
  if standings.any(ticket => ticket.weight > 0) { standings.retain(ticket => ticket.weight > 0) }
  standings.map(ticket => "{ticket.station}")
}

fn Model.offer(edit self, pass: TimedPass, stations: [Text]) -> Bool {
  for station in stations {
    gear = @inputs.gear(station)
    window = pass.windows.first_where(each => each.station == station) else panic("it sees it")
    (start, until) = (i128(window.start), i128(window.end) + gear.turnaround)
    for antenna in 1..=gear.antennas {
      is_down = gear.downtimes.any(down => {
        down.antenna == antenna and max(start, i128(down.start)) < min(until, i128(down.end))
      })

      is_occupied = @taken.any(other => {
        other_until = i128(other.booking.end) + gear.turnaround
        (other.station, other.booking.antenna) == (station, antenna)
          and max(start, i128(other.booking.start)) < min(until, other_until)
      })

      is_carried = @carried.any(other => {
        (other.station, other.antenna) == (station, antenna)
          and max(start, other.start) < min(until, other.until)
      })

      if is_down or is_occupied or is_carried { continue }
      booking = Booking { pass_id: pass.id, antenna, start: window.start, end: window.end }
      @taken.push(Taken { station, booking })
      return true
    }
  }

  false
}

fn Model.offer_to_first_choices(edit self, pass: TimedPass) -> Bool {
  line = @line(pass)
  if pass.preferred is some(station) and line.has(station) and @offer(pass, [station]) {
    return true
  }

  @offer(pass, line.first_items(1))
}

fn Model.offer_to_whole_line(edit self, pass: TimedPass) {
  line = @line(pass)
  if line.is_empty() { @unseen.push(pass.id) }
  _ = @offer(pass, line)
}

fn Model.retire(edit self, station: Str) {
  @roster.remove(station)
  freed = @taken.filter(each => each.station == station).map(each => each.booking.pass_id)
  @taken.retain(each => each.station != station)
  for pass in @ordered.filter(pass => freed.has(pass.id)) { @offer_to_whole_line(pass) }
}

fn Model.outcome(self, id: Str) -> Outcome {
  if @taken.first_where(each => each.booking.pass_id == id) is some(taken) {
    return :tracked(taken.station, taken.booking.antenna)
  }

  if @unseen.has(id) { :unseen } else { :busy }
}

fn Model.to_carry(self) -> List<Carried> {
  @taken.map(each => Carried {
    station: each.station,
    antenna: each.booking.antenna,
    start: each.booking.start,
    until: i128(each.booking.end) + @inputs.gear(each.station).turnaround,
  })
}

fn expect_same(plan: Plan, model: Model) {
  for pass in model.ordered { expect plan.outcome(pass.id) == model.outcome(pass.id) }
  for name in names {
    if model.roster.weight(name) is none {
      expect plan.schedule(name) fails :unknown_station(name)
      continue
    }

    bookings = model.taken.filter(each => each.station == name).map(each => each.booking)
    expect plan.schedule(name) == bookings.sorted_by(booking => (booking.start, booking.antenna))
  }
}

const names: List<Text> = ["kiruna", "Kiruna", "malindi", "perth", "svalbard", "", "tromsø"]

// Times are on a coarse grid, so that they often tie and touch. The larger steps take the grid to
// the end of 64-bit time, where a turnaround runs past it.
fn random_step(edit rng: random.Rng) -> u64 { [1, 60, u64.max_value() / 51][rng.below(3)] }

fn random_inputs(edit rng: random.Rng, step: u64) -> Inputs {
  var inputs = Inputs { key: [u8(rng.below(256)); 16], weights: [], passes: [], equipment: [] }
  for name in names {
    if rng.below(6) == 0 { continue }
    inputs.weights.push((name, [0, 0, 1, 2, 3, u64.max_value()][rng.below(6)]))
    if rng.below(4) == 0 { continue }
    var gear = Equipment {
      antennas: 1 + rng.below(3),
      turnaround: step * u64([0, 1, 3, 51][rng.below(4)]),
    }

    for _ in 0..rng.below(6) {
      (start, end) = random_times(edit rng, step)
      gear.downtimes.push(Downtime { antenna: 1 + rng.below(gear.antennas), start, end })
    }

    inputs.equipment.push((name, gear))
  }

  preferring = rng.below(3)  // No pass prefers a station, or half of them do, or all do.
  for number in 0..rng.below(60) {
    priority = [Int.min_value(), -1, 0, 0, 0, Int.max_value()][rng.below(6)]
    var pass = TimedPass { id: "p{number}", priority, windows: [] }
    for station in names {
      (start, end) = random_times(edit rng, step)
      if rng.below(5) < 2 { pass.windows.push(Window { station, start, end }) }
    }

    if rng.below(2) < preferring { pass.preferred = names[rng.below(names.size)] }
    inputs.passes.push(pass)
  }

  inputs
}

fn random_times(edit rng: random.Rng, step: u64) -> (u64, u64) {
  start = rng.below(44)
  (step * u64(start), step * u64(start + 1 + rng.below(8)))
}

fn Inputs.shuffle(edit self, edit rng: random.Rng) {
  rng.shuffle(edit @weights)
  rng.shuffle(edit @passes)
  rng.shuffle(edit @equipment)
  for edit pass in @passes { rng.shuffle(edit pass.windows) }
  for edit entry in @equipment { rng.shuffle(edit entry.1.downtimes) }
}

// Compares two stations' plans with the model, as all three retire the same stations.
fn expect_same_through_retirements(
  edit ours: Plan,
  edit theirs: Plan,
  edit model: Model,
  edit rng: random.Rng,
  retirements: Int,
) {
  expect_same(ours, model)
  expect_same(theirs, model)
  for _ in 0..retirements {
    name = names[rng.below(names.size)]
    if model.roster.weight(name) is none {
      expect ours.retire(name) fails :unknown_station(name)
    } else {
      model.retire(name)
      ours.retire(name)
      theirs.retire(name)
    }

    expect_same(ours, model)
    expect_same(theirs, model)
  }
}

test "plans agree with a plain planner, however inputs are listed, through retirements" (
  seed: u64,
) {
  var rng = random.new(seed)
  step = random_step(edit rng)
  var inputs = random_inputs(edit rng, step)
  var model = Model(inputs), ours = inputs.plan()
  inputs.shuffle(edit rng)
  var theirs = inputs.plan()
  expect_same_through_retirements(edit ours, edit theirs, edit model, edit rng, 8)
}

// Each day has its own roster and equipment, and its passes overlap those of the day before.
test "plans in a row agree with a plain planner, when bookings are carried over" (seed: u64) {
  var rng = random.new(seed)
  step = random_step(edit rng)
  var inputs = random_inputs(edit rng, step)
  var model = Model(inputs), ours = inputs.plan()
  inputs.shuffle(edit rng)
  var theirs = inputs.plan()

  for _ in 0..2 {
    inputs = random_inputs(edit rng, step)
    model = Model(inputs, model.to_carry())
    ours = inputs.plan_after(ours)
    inputs.shuffle(edit rng)
    theirs = inputs.plan_after(theirs)
    expect_same_through_retirements(edit ours, edit theirs, edit model, edit rng, 2)
  }
}
