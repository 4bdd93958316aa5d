// README.md's "How a plan is made", written out so that the proofs can hold the package to it.
//
// FROZEN: Stations don't upgrade together, so what this file says of an input must never change. If
// a proof against it fails, mend the code. It takes tickets from the lottery's code, which is held
// to lottery_steps.stet, and runs none of the code for plans.
import ../outcome { Outcome }
import ../pass_lottery { Roster }
import ../plan_input { Equipment, TimedPass, Window }
import ../shared_key { PassKey, SharedKey }
import ../ticket { draw, ranks_before }

pub data Federation { key: SharedKey, roster: Roster, equipment: Map<Text, Equipment> }

// A plan is a list of these, in the order that they were made. An untracked pass's times are 0.
pub data Decision { pass_id: Text, outcome: Outcome, start: u64, end: u64 }

pub spec fn tracked(pass_id: Str, window: Window, antenna: Int) -> Decision {
  outcome = Outcome.tracked(window.station, antenna)
  Decision { pass_id, outcome, start: window.start, end: window.end }
}

pub spec fn untracked(pass_id: Str, is_seen: Bool) -> Decision {
  Decision { pass_id, outcome: if is_seen { :busy } else { :unseen }, start: 0, end: 0 }
}

// Step 1: Lines

// Whether the station with this window is in the pass's line.
pub spec fn is_in_line(roster: Roster, pass: TimedPass, window: Window) -> Bool {
  weight = roster.weight(window.station) else return false
  weight > 0 or every other in pass.windows { (roster.weight(other.station) else 0) == 0 }
}

// Whether station `a` is above `b` in the lottery's standings for a pass.
pub spec fn stands_above(key: SharedKey, roster: Roster, pass_id: Str, a: Str, b: Str) -> Bool {
  opaque

  pass_key = PassKey(key, pass_id)
  ranks_before(
    draw(pass_key, a, roster.weight(a) else 0),
    draw(pass_key, b, roster.weight(b) else 0),
  )
}

// Step 2: Room

// Picks one station's gear out of everyone's equipment. A station that's left out has the default.
pub spec fn gear_of(equipment: Map<Text, Equipment>, station: Str) -> Equipment {
  equipment.get(station) else Equipment {}
}

// Returns 0 if the window's station has no room.
pub spec fn lowest_antenna(federation: Federation, made: [Decision], window: Window) -> Int {
  lowest_free(federation, made, window, gear_of(federation.equipment, window.station).antennas)
}

spec fn lowest_free(federation: Federation, made: [Decision], window: Window, count: Int) -> Int {
  claim result == 0 or (1 <= result <= count and is_free(federation, made, window, result))
  claim every antenna in 1..=count {
    if result == 0 or antenna < result { not is_free(federation, made, window, antenna) }
  }

  if count <= 0 { return 0 }
  lower = lowest_free(federation, made, window, count - 1)
  if lower == 0 and is_free(federation, made, window, count) { count } else { lower }
}

pub spec fn is_free(
  federation: Federation,
  made: [Decision],
  window: Window,
  antenna: Int,
) -> Bool {
  gear = gear_of(federation.equipment, window.station)
  until = window.end + gear.turnaround
  (every down in gear.downtimes {
    down.antenna != antenna or down.end <= window.start or until <= down.start
  })
    and every other in made {
      if other.outcome is :tracked(holder, used) and holder == window.station and used == antenna {
        other.end + gear.turnaround <= window.start or until <= other.start
      }
    }
}

// Step 3: Order

pub spec fn is_ordered(roster: Roster, passes: [TimedPass]) -> Bool {
  every j in 0..passes.size {
    every i in 0..j { goes_before(roster, passes[i], passes[j]) }
  }
}

spec fn goes_before(roster: Roster, a: TimedPass, b: TimedPass) -> Bool {
  if a.priority != b.priority { return a.priority > b.priority }
  (a_start, b_start) = (first_start(roster, a), first_start(roster, b))
  if a_start != b_start { return a_start < b_start }
  a.id < b.id
}

// The earliest start at any station on the roster, or the largest u64 if none has a window.
pub spec fn first_start(roster: Roster, pass: TimedPass) -> u64 {
  opaque

  claim every window in pass.windows {
    roster.weight(window.station) is none or result <= window.start
  }

  claim result == u64.max_value() or any window in pass.windows {
    roster.weight(window.station) is not none and result == window.start
  }

  listed = pass.windows.filter(window => roster.weight(window.station) is not none)
  listed.map(window => window.start).min() else u64.max_value()
}

// Step 4: Sweeps

pub type Sweep = first_choices | whole_line

// The decisions for passes that are already in order.
pub spec fn planned(federation: Federation, passes: [TimedPass]) -> [Decision] {
  decreases passes.size

  last = passes.last() else return []
  first = passes.find_where(pass => pass.priority == last.priority) else return []
  higher = planned(federation, passes[..first])
  halfway = swept(federation, higher, passes[first..], :first_choices)
  swept(federation, halfway, passes[first..], :whole_line)
}

// A sweep gives each pass one turn, in order.
pub spec fn swept(
  federation: Federation,
  made: [Decision],
  passes: [TimedPass],
  sweep: Sweep,
) -> [Decision] {
  last = passes.last() else return made
  earlier = swept(federation, made, passes[..passes.size - 1], sweep)
  match sweep {
    :first_choices => offered_to_first_choices(federation, earlier, last)
    :whole_line => offered_to_whole_line(federation, earlier, last)
  }
}

// A pass's turn in the first-choices sweep. It goes to its preferred station, or else to its
// lottery winner, or else it's left over.
pub spec fn offered_to_first_choices(
  federation: Federation,
  made: [Decision],
  pass: TimedPass,
) -> [Decision] {
  opaque

  if pass.windows.first_where(window => window.station == pass.preferred) is some(preferred)
      and can_take(federation, made, pass, preferred) {
    return booked(federation, made, pass, preferred)
  }

  // This only happens to a repeated id, which `Plan.new` refuses.
  if is_decided(made, pass) { return made }

  winner = pass.windows.first_where(window => is_winner_with_room(federation, made, pass, window))
  if winner is some(window) { booked(federation, made, pass, window) } else { made }
}

// A pass's turn in the whole-line sweep. If it's left over, it goes to the first station in its
// line that has room, or else it's untracked.
pub spec fn offered_to_whole_line(
  federation: Federation,
  made: [Decision],
  pass: TimedPass,
) -> [Decision] {
  opaque

  if is_decided(made, pass) { return made }
  taker = pass.windows.first_where(window => is_first_with_room(federation, made, pass, window))
  if taker is some(window) { return booked(federation, made, pass, window) }
  is_seen = any window in pass.windows { is_in_line(federation.roster, pass, window) }
  made + [untracked(pass.id, is_seen)]
}

pub spec fn is_decided(made: [Decision], pass: TimedPass) -> Bool {
  any decision in made { decision.pass_id == pass.id }
}

// Whether the window's station is in the pass's line, and has room.
pub spec fn can_take(
  federation: Federation,
  made: [Decision],
  pass: TimedPass,
  window: Window,
) -> Bool {
  is_in_line(federation.roster, pass, window) and lowest_antenna(federation, made, window) > 0
}

// Whether it can take the pass, and nobody is ahead of it in line.
pub spec fn is_winner_with_room(
  federation: Federation,
  made: [Decision],
  pass: TimedPass,
  window: Window,
) -> Bool {
  can_take(federation, made, pass, window) and every other in pass.windows {
    if other != window and is_in_line(federation.roster, pass, other) {
      stands_above(federation.key, federation.roster, pass.id, window.station, other.station)
    }
  }
}

// Whether it can take the pass, and nobody who's ahead of it in line can.
pub spec fn is_first_with_room(
  federation: Federation,
  made: [Decision],
  pass: TimedPass,
  window: Window,
) -> Bool {
  can_take(federation, made, pass, window) and every other in pass.windows {
    if other != window and can_take(federation, made, pass, other) {
      stands_above(federation.key, federation.roster, pass.id, window.station, other.station)
    }
  }
}

// The decisions once the window's station has taken the pass.
pub spec fn booked(
  federation: Federation,
  made: [Decision],
  pass: TimedPass,
  window: Window,
) -> [Decision] {
  made + [tracked(pass.id, window, lowest_antenna(federation, made, window))]
}

// Step 5: Retiring

// To retire a station, take out its decisions, and make the whole-line sweep again without it.
pub spec fn without_station(made: [Decision], station: Str) -> [Decision] {
  made.filter(decision => not (decision.outcome is :tracked(holder, _) and holder == station))
}
