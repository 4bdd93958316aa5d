// Shows what a preference can't change. This file is only here for its proofs, which proved.stet
// uses.
import ./plan_input { TimedPass }
import ./plan_steps { Decision, Federation, Sweep, offered, planned, swept }

// This and `swept_as_before` are the steps of the versions that had no preferences. Stations may
// still run those, so don't edit these, or merge them with the ones in plan_steps.stet.
pub spec fn planned_as_before(federation: Federation, passes: [TimedPass]) -> [Decision] {
  decreases passes.size

  last = passes.last() else return []
  first = passes.find_where(pass => pass.priority == last.priority) else return []
  higher = planned_as_before(federation, passes[..first])
  halfway = swept_as_before(federation, higher, passes[first..], :winners)
  swept_as_before(federation, halfway, passes[first..], :lines)
}

pub spec fn swept_as_before(
  federation: Federation,
  made: [Decision],
  passes: [TimedPass],
  sweep: Sweep,
) -> [Decision] {
  last = passes.last() else return made
  earlier = swept_as_before(federation, made, passes[..passes.size - 1], sweep)
  offered(federation, earlier, last, sweep)
}

pub proof fn sweeps_are_as_before(
  federation: Federation,
  made: [Decision],
  passes: [TimedPass],
  sweep: Sweep,
) {
  require sweep == :lines or every pass in passes { pass.preferred is none }
  decreases passes.size

  claim swept(federation, made, passes, sweep) == swept_as_before(federation, made, passes, sweep)

  if passes.size == 0 { return }
  sweeps_are_as_before(federation, made, passes[..passes.size - 1], sweep)
}

pub proof fn priorities_are_as_before(federation: Federation, passes: [TimedPass]) {
  require every pass in passes { pass.preferred is none }
  decreases passes.size

  claim planned(federation, passes) == planned_as_before(federation, passes)

  last = passes.last() else return
  first = passes.find_where(pass => pass.priority == last.priority) else return
  priorities_are_as_before(federation, passes[..first])
  higher = planned(federation, passes[..first])
  sweeps_are_as_before(federation, higher, passes[first..], :winners)
  halfway = swept(federation, higher, passes[first..], :winners)
  sweeps_are_as_before(federation, halfway, passes[first..], :lines)
}
