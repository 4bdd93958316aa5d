// README.md's "How a plan is made", written out so that the proofs can hold the package to it.
//
// Stations don't upgrade together, so what this file says of an input must never change. If a proof
// against it fails, mend the code.
import ./asking { is_in_line, is_line, stands_above }
import ./ledger { Outcome }
import ./pass_lottery { Roster }
import ./plan_input { Equipment, TimedPass, Window }
import ./shared_key { SharedKey }

pub data Federation { key: SharedKey, roster: Roster, equipment: Map<Text, Equipment> }

// A plan is a list of these, in the order that they were made. An untracked pass's times are 0.
pub data Decision { pass_id: Text, outcome: Outcome, start: u64, end: u64 }

pub type Sweep = winners | lines

// The decisions for passes that are already in order.
pub spec fn planned(federation: Federation, passes: [TimedPass]) -> [Decision] {
  decreases passes.size

  last = passes.last() else return []
  first = passes.find_where(pass => pass.priority == last.priority) else return []
  higher = planned(federation, passes[..first])
  swept(federation, swept(federation, higher, passes[first..], :winners), passes[first..], :lines)
}

// To retire a station, take out its decisions, and sweep the lines again without it.
pub spec fn without_station(made: [Decision], station: Str) -> [Decision] {
  made.filter(decision => not (decision.outcome is :tracked(holder, _) and holder == station))
}

pub spec fn swept(
  federation: Federation,
  made: [Decision],
  passes: [TimedPass],
  sweep: Sweep,
) -> [Decision] {
  last = passes.last() else return made
  earlier = swept(federation, made, passes[..passes.size - 1], sweep)
  wished = if sweep == :winners { offered_to_preferred(federation, earlier, last) } else { earlier }
  offered(federation, wished, last, sweep)
}

// Sweep 1 begins each pass's turn with this. `offered` leaves the pass alone if it's taken here.
pub spec fn offered_to_preferred(
  federation: Federation,
  made: [Decision],
  pass: TimedPass,
) -> [Decision] {
  opaque

  window = pass.windows.first_where(window => window.station == pass.preferred) else return made
  antenna = lowest_antenna(federation, made, window)
  if antenna == 0 or not is_in_line(federation.roster, pass, window) { return made }
  outcome = Outcome.tracked(window.station, antenna)
  made + [Decision { pass_id: pass.id, outcome, start: window.start, end: window.end }]
}

pub spec fn offered(
  federation: Federation,
  made: [Decision],
  pass: TimedPass,
  sweep: Sweep,
) -> [Decision] {
  opaque

  if any decision in made { decision.pass_id == pass.id } { return made }
  if pass.windows.first_where(window => takes(federation, made, pass, sweep, window))
      is some(window) {
    outcome = Outcome.tracked(window.station, lowest_antenna(federation, made, window))
    return made + [Decision { pass_id: pass.id, outcome, start: window.start, end: window.end }]
  }

  if sweep == :winners { return made }
  is_seen = any window in pass.windows { is_in_line(federation.roster, pass, window) }
  made + [
    Decision { pass_id: pass.id, outcome: if is_seen { :busy } else { :unseen }, start: 0, end: 0 },
  ]
}

// Whether this window's station takes the pass. In sweep 1, nobody may be ahead of it in line. In
// sweep 2, nobody with room may be.
pub spec fn takes(
  federation: Federation,
  made: [Decision],
  pass: TimedPass,
  sweep: Sweep,
  window: Window,
) -> Bool {
  is_in_line(federation.roster, pass, window)
    and lowest_antenna(federation, made, window) > 0
    and every other in pass.windows {
      if other != window
          and is_in_line(federation.roster, pass, other)
          and (sweep == :winners or lowest_antenna(federation, made, other) > 0) {
        stands_above(federation.key, federation.roster, pass.id, window.station, other.station)
      }
    }
}

// Returns 0 if the window's station has no room.
pub spec fn lowest_antenna(federation: Federation, made: [Decision], window: Window) -> Int {
  lowest_free(federation, made, window, gear_of(federation, window.station).antennas)
}

spec fn lowest_free(federation: Federation, made: [Decision], window: Window, count: Int) -> Int {
  claim result == 0 or (1 <= result <= count and is_free(federation, made, window, result))
  claim every antenna in 1..=count {
    if result == 0 or antenna < result { not is_free(federation, made, window, antenna) }
  }

  if count <= 0 { return 0 }
  lower = lowest_free(federation, made, window, count - 1)
  if lower == 0 and is_free(federation, made, window, count) { count } else { lower }
}

pub spec fn is_free(
  federation: Federation,
  made: [Decision],
  window: Window,
  antenna: Int,
) -> Bool {
  gear = gear_of(federation, window.station)
  until = window.end + gear.turnaround
  (every down in gear.downtimes {
    down.antenna != antenna or down.end <= window.start or until <= down.start
  })
    and every other in made {
      if other.outcome is :tracked(holder, used) and holder == window.station and used == antenna {
        other.end + gear.turnaround <= window.start or until <= other.start
      }
    }
}

pub spec fn gear_of(federation: Federation, station: Str) -> Equipment {
  federation.equipment.get(station) else Equipment {}
}

// Asking each station in line in turn is the same as looking for the one that takes the pass.
pub proof fn offer_follows_line(
  federation: Federation,
  made: [Decision],
  pass: TimedPass,
  sweep: Sweep,
  line: [Window],
  at: Size,
) {
  require is_line(federation.key, federation.roster, pass, line), at <= line.size
  require every decision in made { decision.pass_id != pass.id }
  require every asked in line[..at] { lowest_antenna(federation, made, asked) == 0 }

  spec after = offered(federation, made, pass, sweep)

  claim if at < line.size
      and lowest_antenna(federation, made, line[at]) > 0
      and (sweep == :lines or at == 0) {
    after
      == made + [
        Decision {
          pass_id: pass.id,
          outcome: :tracked(line[at].station, lowest_antenna(federation, made, line[at])),
          start: line[at].start,
          end: line[at].end,
        },
      ]
  }

  claim if sweep == :winners and (at > 0 or line.size == 0) { after == made }
  claim if sweep == :lines and at == line.size {
    after
      == made + [
        Decision {
          pass_id: pass.id,
          outcome: if at > 0 { :busy } else { :unseen },
          start: 0,
          end: 0,
        },
      ]
  }

  prove every j in 0..line.size {
    every i in 0..j {
      not stands_above(federation.key, federation.roster, pass.id, line[j].station, line[i].station)
    }
  }

  prove every j in 0..line.size {
    takes(federation, made, pass, sweep, line[j])
      == (lowest_antenna(federation, made, line[j]) > 0 and every i in 0..j {
        sweep == :lines and lowest_antenna(federation, made, line[i]) == 0
      })
  }
}
