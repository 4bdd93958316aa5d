// Which stations are asked to take a pass, and the order in which passes are offered.
import ./pass_lottery { Pass, Roster, SharedKey }
import ./plan_input { TimedPass, Window }

// Returns the window of each station in the pass's line, with the lottery winner's first.
pub fn line_of(key: SharedKey, roster: Roster, pass: TimedPass) -> List<Window> {
  windows = Map.of(pass.windows, window => (window.station, window))
  contest = Pass { id: pass.id, visible_to: windows.keys() }
  standings = roster.standings(key, contest)
  has_weight = standings.any(ticket => ticket.weight > 0)
  standings
    .filter(ticket => ticket.weight > 0 or not has_weight)
    .map(ticket => windows[ticket.station])
}

pub fn in_order(roster: Roster, passes: [TimedPass]) -> List<TimedPass> {
  // `~` reverses the order of Ints, and unlike `-` it can't overflow.
  passes.sorted_by(pass => (~pass.priority, earliest_start(roster, pass), pass.id[..]))
}

// A pass that no listed station can see takes no antenna, so it doesn't matter where that comes.
fn earliest_start(roster: Roster, pass: TimedPass) -> u64 {
  var earliest = u64.max_value()
  for window in pass.windows {
    if roster.weight(window.station) is not none { earliest = min(earliest, window.start) }
  }

  earliest
}
