// What's proved of preferences, in the order of README.md's list.
import ../lemmas/agreement { alike_order, alike_passes }
import ../lemmas/preferences
import ../pass_lottery { Plan, TimedPass }
import ../published/plan_steps { Federation, without_station }
import ../published/steps_before_preferences { planned_as_before, swept_as_before }

// When no pass names a preferred station, a plan is the one that older versions make.
pub proof fn plans_are_as_before(federation: Federation, passes: [TimedPass]) {
  require every pass in passes { pass.preferred is none }

  claim if Plan(federation.key, federation.roster, passes, federation.equipment) returns plan {
    plan.ledger.decisions == planned_as_before(federation, plan.passes)
  }

  if Plan(federation.key, federation.roster, passes, federation.equipment) returns plan {
    preferences.priorities_are_as_before(federation, plan.passes)
  }
}

// A retirement follows the steps of older versions, whatever the passes prefer.
pub fn retirements_are_as_before(edit plan: Plan, station: Str) {
  spec kept = without_station((old plan).ledger.decisions, station)

  claim if succeeds {
    plan.ledger.decisions
      == swept_as_before(plan.ledger.federation(), kept, plan.passes, :whole_line)
  }

  plan.retire(station)
  proof preferences.sweeps_are_as_before(plan.ledger.federation(), kept, plan.passes, :whole_line)
}

// Changing any preferences gets no plan refused and moves no pass in the order. Nor does it change
// the outcome of a pass whose priority is higher than all of those that were changed.
pub proof fn preferences_spare_higher_priorities(
  federation: Federation,
  passes: [TimedPass],
  changed: [TimedPass],
  pass: TimedPass,
) {
  require passes.has(pass), changed.size == passes.size
  require every at, before in passes {
    changed[at] == TimedPass { ..before, preferred: changed[at].preferred }
  }

  spec (key, roster, equipment) = (federation.key, federation.roster, federation.equipment)
  spec is_higher = every at, before in passes {
    changed[at] == before or before.priority < pass.priority
  }

  claim if Plan(key, roster, passes, equipment) returns plan {
    Plan(key, roster, changed, equipment) returns other
      and alike_order(plan.passes, other.passes)
      and if is_higher { other.outcome(pass.id) == plan.outcome(pass.id) }
  }

  if Plan(key, roster, passes, equipment) returns plan
      and Plan(key, roster, changed, equipment) returns other {
    prove alike_passes(passes, changed)
    prove alike_passes(plan.passes, other.passes)
    agreement.orders_agree(roster, roster, plan.passes, other.passes)
    if is_higher and plan.passes.find(pass) is some(at) {
      preferences.higher_priorities_agree(federation, plan.passes, other.passes, at)
    }
  }
}
