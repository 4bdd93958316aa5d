// How a plan was made by the versions that had no preferences.
//
// FROZEN: Stations may still run those versions, so what this file says of an input must never
// change. Don't merge it with today's steps in plan_steps.stet, or one slip would change both.
import ../plan_input { TimedPass }
import ./plan_steps { Decision, Federation, Sweep, offered }

pub spec fn planned_as_before(federation: Federation, passes: [TimedPass]) -> [Decision] {
  decreases passes.size

  last = passes.last() else return []
  first = passes.find_where(pass => pass.priority == last.priority) else return []
  higher = planned_as_before(federation, passes[..first])
  halfway = swept_as_before(federation, higher, passes[first..], :winners)
  swept_as_before(federation, halfway, passes[first..], :lines)
}

pub spec fn swept_as_before(
  federation: Federation,
  made: [Decision],
  passes: [TimedPass],
  sweep: Sweep,
) -> [Decision] {
  last = passes.last() else return made
  earlier = swept_as_before(federation, made, passes[..passes.size - 1], sweep)
  offered(federation, earlier, last, sweep)
}
