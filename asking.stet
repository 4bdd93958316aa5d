// Which stations are asked to take a pass, and the order in which passes are offered.
import ./pass_lottery { Pass, Roster }
import ./plan_input { TimedPass, Window, are_valid_passes, are_valid_windows }
import ./published/plan_steps { first_start, is_in_line, is_ordered, stands_above }
import ./shared_key { PassKey, SharedKey }
import ./ticket { Ticket, draw, ranks_before }

// Returns the window of each station in the pass's line, with the lottery winner's first.
pub fn line_of(key: SharedKey, roster: Roster, pass: TimedPass) -> List<Window> {
  proved require are_valid_windows(pass.windows)
  claim is_line(key, roster, pass, result)

  contest = Pass { id: pass.id, visible_to: pass.windows.map(window => window.station) }
  prove every window in pass.windows { contest.visible_to.has(window.station) }
  standings = roster.standings(key, contest)
  has_weight = standings.any(ticket => ticket.weight > 0)
  prove has_weight == any window in pass.windows { (roster.weight(window.station) else 0) > 0 }
  asked = standings.filter(ticket => ticket.weight > 0 or not has_weight)
  prove every window in pass.windows {
    if is_in_line(roster, pass, window) {
      any ticket in asked { ticket.station == window.station }
    }
  }

  prove every j in 0..asked.size {
    every i in 0..j { ranks_before(asked[i], asked[j]) }
  }

  prove every ticket in asked {
    ticket == draw(PassKey(key, pass.id), ticket.station, roster.weight(ticket.station) else 0)
  }

  prove every j in 0..asked.size {
    every i in 0..j {
      stands_above(key, roster, pass.id, asked[i].station, asked[j].station)
    }
  }

  windows_for(asked, pass.windows)
}

fn windows_for(tickets: [Ticket], windows: [Window]) -> List<Window> {
  proved require every ticket in tickets {
    any window in windows { window.station == ticket.station }
  }

  claim result.size == tickets.size
  claim every at, window in result {
    window.station == tickets[at].station and windows.has(window)
  }

  by_station = Map.of(windows, window => (window.station, window))
  tickets.map(ticket => by_station[ticket.station])
}

pub fn in_order(roster: Roster, passes: [TimedPass]) -> List<TimedPass> {
  proved require are_valid_passes(passes)
  claim is_permutation(result, passes) and are_valid_passes(result)
  claim is_ordered(roster, result)

  // `~` reverses the order of Ints, and unlike `-` it can't overflow.
  passes.sorted_by(pass => (~pass.priority, earliest_start(roster, pass), pass.id[..]))
}

// A pass that no listed station can see takes no antenna, so it doesn't matter where that comes.
fn earliest_start(roster: Roster, pass: TimedPass) -> u64 {
  claim result == first_start(roster, pass)

  var earliest = u64.max_value()
  for window in pass.windows {
    if roster.weight(window.station) is not none { earliest = min(earliest, window.start) }
  }

  earliest
}

// Whether these are the windows of just the stations in the pass's line, in order.
pub spec fn is_line(key: SharedKey, roster: Roster, pass: TimedPass, line: [Window]) -> Bool {
  (every window in line {
    pass.windows.has(window) and is_in_line(roster, pass, window)
  })
    and (every window in pass.windows {
      if is_in_line(roster, pass, window) { line.has(window) }
    })
    and every j in 0..line.size {
      every i in 0..j {
        stands_above(key, roster, pass.id, line[i].station, line[j].station)
      }
    }
}
