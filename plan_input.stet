// What a plan is given, and what it refuses. Times and turnarounds are whole seconds.
//
// Throughout the package, `gear` is one station's Equipment, and `equipment` is everyone's, in a
// Map from each station's name to its gear.
import ./pass_lottery { Roster }

// When one station can see a pass.
pub data Window { station: Text, start: u64, end: u64 }

// Passes of a higher priority are planned first. `preferred` names a station to ask before the
// lottery's winner. It's only a wish, so one that can't be met is passed over.
pub data TimedPass { id: Text, priority: Int = 0, windows: List<Window>, preferred: Text? = none }

// A downtime is over on the second that it ends.
pub data Downtime { antenna: Int, start: u64, end: u64 }

// One station's gear. Antennas are numbered from 1. After a pass, its antenna stays occupied for
// the turnaround.
pub data Equipment { antennas: Int = 1, turnaround: u64 = 0, downtimes: List<Downtime> = [] }

const max_antennas = 64

// Each case begins with the pass's id or the station's name. For a window, the station follows.
pub type PlanError =
  | repeated_id(Text)
  | two_windows(Text, Text)
  | empty_window(Text, Text)
  | bad_antenna_count(Text, Int)
  | empty_downtime(Text)
  | no_such_antenna(Text, Int)
  | unknown_station(Text)
  | unknown_pass(Text)

PlanError is Shown {
  fn text(self) -> Text {
    match self {
      :repeated_id(id) => "more than one pass is called {id}"
      :two_windows(id, station) => "pass {id} has two windows for {station}"
      :empty_window(id, station) => "pass {id}'s window for {station} doesn't end after it starts"
      :bad_antenna_count(station, count) =>
        "{station} has {count} antennas, and must have 1 to {max_antennas}"
      :empty_downtime(station) => "a downtime at {station} doesn't end after it starts"
      :no_such_antenna(station, antenna) => "{station} has no antenna {antenna} to take down"
      :unknown_station(station) => "{station} isn't on the roster"
      :unknown_pass(id) => "the plan has no pass called {id}"
    }
  }
}

pub fn check_passes(passes: [TimedPass]) fails PlanError {
  claim succeeds == are_valid_passes(passes)

  var ids = Set<Str>()
  for at, pass in passes {
    invariant every id: Str {
      ids.has(id) == any done in passes[..at] { done.id == id }
    }

    if not ids.add(pass.id) { fail :repeated_id(pass.id) }
    check_windows(pass)
  }
}

fn check_windows(pass: TimedPass) fails PlanError {
  claim succeeds == are_valid_windows(pass.windows)

  var stations = Set<Str>()
  for at, window in pass.windows {
    invariant every name: Str {
      stations.has(name) == any done in pass.windows[..at] { done.station == name }
    }

    if not stations.add(window.station) { fail :two_windows(pass.id, window.station) }
    if window.end <= window.start { fail :empty_window(pass.id, window.station) }
  }
}

pub fn check_equipment(roster: Roster, equipment: Map<Text, Equipment>) fails PlanError {
  claim succeeds == is_valid_equipment(roster, equipment)

  for station, gear in equipment {
    if roster.weight(station) is none { fail :unknown_station(station) }
    if not 1 <= gear.antennas <= max_antennas { fail :bad_antenna_count(station, gear.antennas) }
    for downtime in gear.downtimes {
      if downtime.end <= downtime.start { fail :empty_downtime(station) }
      if not 1 <= downtime.antenna <= gear.antennas {
        fail :no_such_antenna(station, downtime.antenna)
      }
    }
  }
}

pub spec fn are_valid_passes(passes: [TimedPass]) -> Bool {
  passes.all_distinct(pass => pass.id) and every pass in passes { are_valid_windows(pass.windows) }
}

pub spec fn are_valid_windows(windows: [Window]) -> Bool {
  windows.all_distinct(window => window.station)
    and every window in windows { window.start < window.end }
}

pub spec fn is_valid_equipment(roster: Roster, equipment: Map<Text, Equipment>) -> Bool {
  every station, gear in equipment { roster.weight(station) is not none and is_valid_gear(gear) }
}

pub spec fn is_valid_gear(gear: Equipment) -> Bool {
  1 <= gear.antennas <= 64 and every downtime in gear.downtimes {
    downtime.start < downtime.end and 1 <= downtime.antenna <= gear.antennas
  }
}
