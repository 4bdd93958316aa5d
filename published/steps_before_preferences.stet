// How a plan was made by the versions that had no preferences. A pass's only first choice was
// its lottery winner. The rules for lines, room and order are today's.
//
// FROZEN: Stations may still run those versions, so what this file says of an input must never
// change. Don't merge it with today's steps in plan_steps.stet, or one slip would change both.
import ../plan_input { TimedPass, Window }
import ./plan_steps {
  Decision, Federation, Sweep, is_in_line, lowest_antenna, stands_above, tracked, untracked,
}

pub spec fn planned_as_before(federation: Federation, passes: [TimedPass]) -> [Decision] {
  decreases passes.size

  last = passes.last() else return []
  first = passes.find_where(pass => pass.priority == last.priority) else return []
  higher = planned_as_before(federation, passes[..first])
  halfway = swept_as_before(federation, higher, passes[first..], :first_choices)
  swept_as_before(federation, halfway, passes[first..], :whole_line)
}

pub spec fn swept_as_before(
  federation: Federation,
  made: [Decision],
  passes: [TimedPass],
  sweep: Sweep,
) -> [Decision] {
  last = passes.last() else return made
  earlier = swept_as_before(federation, made, passes[..passes.size - 1], sweep)
  offered_as_before(federation, earlier, last, sweep)
}

pub spec fn offered_as_before(
  federation: Federation,
  made: [Decision],
  pass: TimedPass,
  sweep: Sweep,
) -> [Decision] {
  opaque

  if any decision in made { decision.pass_id == pass.id } { return made }
  if pass.windows.first_where(window => takes_as_before(federation, made, pass, sweep, window))
      is some(window) {
    return made + [tracked(pass.id, window, lowest_antenna(federation, made, window))]
  }

  if sweep == :first_choices { return made }
  is_seen = any window in pass.windows { is_in_line(federation.roster, pass, window) }
  made + [untracked(pass.id, is_seen)]
}

// Whether this window's station takes the pass. In the first-choices sweep, nobody may be ahead of
// it in line. In the whole-line sweep, nobody with room may be.
pub spec fn takes_as_before(
  federation: Federation,
  made: [Decision],
  pass: TimedPass,
  sweep: Sweep,
  window: Window,
) -> Bool {
  is_in_line(federation.roster, pass, window)
    and lowest_antenna(federation, made, window) > 0
    and every other in pass.windows {
      if other != window
          and is_in_line(federation.roster, pass, other)
          and (sweep == :first_choices or lowest_antenna(federation, made, other) > 0) {
        stands_above(federation.key, federation.roster, pass.id, window.station, other.station)
      }
    }
}
