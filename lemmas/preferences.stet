// Shows what a preference can't change. This file only holds proofs, which are free to change.
import ../plan_input { TimedPass, are_valid_windows }
import ../published/plan_steps {
  Decision, Federation, Sweep, is_first_with_room, is_winner_with_room, offered_to_first_choices,
  offered_to_whole_line, planned, swept,
}
import ../published/steps_before_preferences {
  offered_as_before, planned_as_before, swept_as_before, takes_as_before,
}
import ./agreement { alike_order }

proof fn offers_are_as_before(federation: Federation, made: [Decision], pass: TimedPass) {
  claim if pass.preferred is none {
    offered_to_first_choices(federation, made, pass)
      == offered_as_before(federation, made, pass, :first_choices)
  }

  claim offered_to_whole_line(federation, made, pass)
    == offered_as_before(federation, made, pass, :whole_line)

  prove pass.windows.first_where(window => is_winner_with_room(federation, made, pass, window))
    == pass.windows.first_where(
      window => takes_as_before(federation, made, pass, :first_choices, window)
    )

  prove pass.windows.first_where(window => is_first_with_room(federation, made, pass, window))
    == pass.windows.first_where(
      window => takes_as_before(federation, made, pass, :whole_line, window)
    )
}

pub proof fn sweeps_are_as_before(
  federation: Federation,
  made: [Decision],
  passes: [TimedPass],
  sweep: Sweep,
) {
  require sweep == :whole_line or every pass in passes { pass.preferred is none }
  decreases passes.size

  claim swept(federation, made, passes, sweep) == swept_as_before(federation, made, passes, sweep)

  if passes.size == 0 { return }
  last = passes.size - 1
  sweeps_are_as_before(federation, made, passes[..last], sweep)
  offers_are_as_before(federation, swept(federation, made, passes[..last], sweep), passes[last])
}

pub proof fn priorities_are_as_before(federation: Federation, passes: [TimedPass]) {
  require every pass in passes { pass.preferred is none }
  decreases passes.size

  claim planned(federation, passes) == planned_as_before(federation, passes)

  last = passes.last() else return
  first = passes.find_where(pass => pass.priority == last.priority) else return
  priorities_are_as_before(federation, passes[..first])
  higher = planned(federation, passes[..first])
  sweeps_are_as_before(federation, higher, passes[first..], :first_choices)
}

// A sweep only adds decisions, and the whole-line sweep leaves no pass without one.
proof fn sweeps_only_add(
  federation: Federation,
  made: [Decision],
  passes: [TimedPass],
  sweep: Sweep,
) {
  decreases passes.size

  spec after = swept(federation, made, passes, sweep)

  claim every decision in made { after.has(decision) }
  claim if sweep == :whole_line {
    every pass in passes {
      any decision in after { decision.pass_id == pass.id }
    }
  }

  if passes.size == 0 { return }
  sweeps_only_add(federation, made, passes[..passes.size - 1], sweep)
}

// The pass at `at` gets the same decision from two lists that only differ in the preferences of
// lower priorities.
pub proof fn higher_priorities_agree(
  federation: Federation,
  a: [TimedPass],
  b: [TimedPass],
  at: Size,
) {
  require alike_order(a, b), at < a.size
  require every pass in a { are_valid_windows(pass.windows) }
  require every j in 0..a.size {
    every i in 0..j { a[i].priority >= a[j].priority }
  }

  require every i in 0..a.size {
    a[i].priority < a[at].priority or a[i].preferred == b[i].preferred
  }

  decreases a.size

  claim any decision in planned(federation, a) {
    decision.pass_id == a[at].id and planned(federation, b).has(decision)
  }

  last = a.last() else return
  first = a.find_where(pass => pass.priority == last.priority) else return
  prove b.find_where(pass => pass.priority == last.priority) == first
  priority_only_adds(federation, planned(federation, a[..first]), a[first..])
  priority_only_adds(federation, planned(federation, b[..first]), b[first..])
  if at < first {
    higher_priorities_agree(federation, a[..first], b[..first], at)
  } else {
    agreement.priorities_agree(federation, federation, a, b)
  }
}

proof fn priority_only_adds(federation: Federation, made: [Decision], passes: [TimedPass]) {
  spec halfway = swept(federation, made, passes, :first_choices)
  spec after = swept(federation, halfway, passes, :whole_line)

  claim every decision in made { after.has(decision) }
  claim every pass in passes {
    any decision in after { decision.pass_id == pass.id }
  }

  sweeps_only_add(federation, made, passes, :first_choices)
  sweeps_only_add(federation, halfway, passes, :whole_line)
}
