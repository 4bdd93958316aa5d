// What's proved of carrying one plan's bookings into the next, in the order of README.md's list.
import ../lemmas/agreement { are_in_step, same_federation }
import ../pass_lottery { Plan, TimedPass }
import ../published/plan_steps { Federation }
import ./one_plan { occupies }

// Whether each booking of the earlier plan is a downtime in the later one, if that has its antenna.
spec fn leaves_time_for(later: Plan, earlier: Plan) -> Bool {
  every name, after in later.ledger.stations {
    if earlier.ledger.stations.get(name) is some(before) {
      every booking in before.bookings {
        booking.antenna > after.gear.antennas
          or after.gear.downtimes.has(before.downtime_for(booking))
      }
    }
  }
}

// A new plan leaves time for the bookings that were carried into it.
pub proof fn carrying_over_leaves_time(earlier: Plan, next: Federation, passes: [TimedPass]) {
  spec carried = earlier.carry_over(next.roster, next.equipment)

  claim if Plan(next.key, next.roster, passes, carried) returns later {
    leaves_time_for(later, earlier)
  }
}

// It still does after a retirement.
pub fn retirements_leave_time(edit later: Plan, earlier: Plan, station: Str) {
  proved require leaves_time_for(later, earlier)
  claim leaves_time_for(later, earlier)

  later.retire(station)
}

// So on no second is an antenna occupied in both plans, counting each plan's own turnaround.
pub proof fn plans_in_a_row_never_double_book(
  earlier: Plan,
  later: Plan,
  station: Str,
  antenna: Int,
  second: i128,
) {
  require leaves_time_for(later, earlier)
  require earlier.ledger.stations.has(station), later.ledger.stations.has(station)

  claim every first in earlier.schedule(station) {
    every next in later.schedule(station) {
      not (occupies(earlier.ledger.stations[station].gear, first, antenna, second)
        and occupies(later.ledger.stations[station].gear, next, antenna, second))
    }
  }
}

// Carrying their bookings over gives them the same inputs for their next plans.
pub proof fn carrying_over_agrees(
  ours: Plan,
  theirs: Plan,
  our_next: Federation,
  their_next: Federation,
) {
  require are_in_step(ours, theirs), same_federation(our_next, their_next)

  spec our_equipment = ours.carry_over(our_next.roster, our_next.equipment)
  spec their_equipment = theirs.carry_over(their_next.roster, their_next.equipment)

  claim same_federation(
    Federation { ..our_next, equipment: our_equipment },
    Federation { ..their_next, equipment: their_equipment },
  )

  // Both plans carry the same bookings at each station.
  prove every name: Text {
    if ours.ledger.stations.get(name) is some(a) and theirs.ledger.stations.get(name) is some(b) {
      a.gear.turnaround == b.gear.turnaround and agreement.same_items(a.bookings, b.bookings)
    }
  } by {
    if ours.ledger.stations.has(name) and theirs.ledger.stations.has(name) {
      agreement.bookings_agree(ours.ledger, theirs.ledger, name)
      agreement.bookings_agree(theirs.ledger, ours.ledger, name)
    }
  }
}
