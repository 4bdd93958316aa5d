// Plans passes around busy antennas, as README.md's "How a plan is made" says.
//
// Stations don't upgrade together, so the plan for a given input must never change.
import ./asking { in_order }
import ./ledger { Ledger, Outcome }
import ./pass_lottery { Roster, SharedKey }
import ./plan_input { Equipment, PlanError, TimedPass, check_equipment, check_passes }
import ./station { Booking }

// The passes stay in their original order, though a retirement may change their earliest starts.
pub type Plan { passes: List<TimedPass>, ledger: Ledger }

// A station that `equipment` leaves out has the default: one antenna, which is always ready.
pub fn Plan.new(
  key: SharedKey,
  roster: Roster,
  passes: [TimedPass],
  equipment: Map<Text, Equipment> = Map(),
) -> Plan fails PlanError {
  check_passes(passes)
  check_equipment(roster, equipment)

  ordered = in_order(roster, passes)
  var ledger = Ledger(key, roster, equipment)
  for same_priority in ordered.chunks_by(pass => pass.priority) {
    ledger.offer_to_winners(same_priority)
    ledger.offer_down_lines(same_priority)
  }

  Plan { passes: ordered, ledger }
}

pub fn Plan.outcome(self, pass_id: Str) -> Outcome fails PlanError {
  @ledger.outcomes.get(pass_id) else fail :unknown_pass(pass_id)
}

// Returns the station's passes, by start and then by antenna. An unknown name is refused, or a
// station that misspelled its own would track nothing.
pub fn Plan.schedule(self, station: Str) -> List<Booking> fails PlanError {
  listed = @ledger.stations.get(station) else fail :unknown_station(station)
  listed.schedule()
}

// Takes a station off the plan's roster, and offers its passes to the others. Nothing else moves,
// so a plan made afresh without the station may differ.
pub fn Plan.retire(edit self, station: Str) fails PlanError {
  @ledger.withdraw(station)
  @ledger.offer_down_lines(@passes)
}
