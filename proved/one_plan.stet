// What's proved of one plan by comparing several calls, in the order of README.md's list.
import ../lemmas/agreement { are_in_step, same_federation, same_passes }
import ../pass_lottery { Booking, Equipment, Plan, Roster, SharedKey, TimedPass }
import ../published/plan_steps { Federation, gear_of, is_in_line, without_station }
import ../station { is_full }

// Two stations with the same inputs make plans that are in step, however each lists its roster,
// passes, windows, equipment and downtimes.
pub proof fn new_plans_agree(
  ours: Federation,
  theirs: Federation,
  our_passes: [TimedPass],
  their_passes: [TimedPass],
) {
  require same_federation(ours, theirs), same_passes(our_passes, their_passes)

  claim if Plan(ours.key, ours.roster, our_passes, ours.equipment) returns our_plan
      and Plan(theirs.key, theirs.roster, their_passes, theirs.equipment) returns their_plan {
    are_in_step(our_plan, their_plan)
  }

  if Plan(ours.key, ours.roster, our_passes, ours.equipment) returns our_plan
      and Plan(theirs.key, theirs.roster, their_passes, theirs.equipment) returns their_plan {
    agreement.orders_agree(ours.roster, theirs.roster, our_plan.passes, their_plan.passes)
    agreement.priorities_agree(ours, theirs, our_plan.passes, their_plan.passes)
  }
}

// They stay in step when both retire the same station.
pub fn retirements_agree(edit ours: Plan, edit theirs: Plan, station: Str) {
  proved require are_in_step(ours, theirs)
  claim are_in_step(ours, theirs)

  spec kept = without_station(ours.ledger.decisions, station)
  ours.retire(station) catch _ {}
  theirs.retire(station) catch _ {}
  proof agreement.sweeps_agree(
    ours.ledger.federation(),
    theirs.ledger.federation(),
    kept,
    ours.passes,
    theirs.passes,
    :whole_line,
  )
}

// Plans that are in step give the same answers.
pub proof fn answers_agree(ours: Plan, theirs: Plan, pass_id: Str, station: Str) {
  require are_in_step(ours, theirs)

  claim if ours.outcome(pass_id) returns outcome { theirs.outcome(pass_id) == outcome }
  claim if ours.schedule(station) returns schedule { theirs.schedule(station) == schedule }

  if ours.schedule(station) returns schedule and theirs.schedule(station) returns other {
    agreement.bookings_agree(ours.ledger, theirs.ledger, station)
    agreement.bookings_agree(theirs.ledger, ours.ledger, station)
    prove every booking in schedule { other.has(booking) }
    prove every booking in other { schedule.has(booking) }
    same_members_sorted(schedule, other, (a, b) => (a.start, a.antenna) < (b.start, b.antenna))
  }
}

// Whether a booking has the antenna on that second, counting the turnaround.
pub spec fn occupies(gear: Equipment, booking: Booking, antenna: Int, second: Int) -> Bool {
  booking.antenna == antenna and booking.start <= second < booking.end + gear.turnaround
}

// In any plan, on any second, an antenna has at most one pass, and none while it's down.
pub proof fn antennas_do_one_thing(plan: Plan, station: Str, antenna: Int, second: i128) {
  require plan.ledger.stations.has(station)

  spec gear = plan.ledger.stations[station].gear
  spec schedule = plan.schedule(station)

  claim schedule.all_distinct(booking => booking.pass_id)
  claim every booking in schedule {
    if occupies(gear, booking, antenna, second) {
      1 <= antenna <= gear.antennas
        and (every other in schedule {
          other == booking or not occupies(gear, other, antenna, second)
        })
        and every down in gear.downtimes {
          not (down.antenna == antenna and down.start <= second < down.end)
        }
    }
  }
}

// A pass is in the schedule of just the station that its outcome names, with that station's window.
// That station is no standby, unless only standbys can see the pass.
pub proof fn schedules_match_outcomes(plan: Plan, pass: TimedPass, station: Str, antenna: Int) {
  require plan.passes.has(pass)

  spec roster = plan.ledger.roster

  claim (plan.outcome(pass.id) is :tracked(holder, used) and holder == station and used == antenna)
    == (roster.weight(station) is not none and any booking in plan.schedule(station) {
      booking.pass_id == pass.id and booking.antenna == antenna
    })

  claim if roster.weight(station) is some(weight) {
    every booking in plan.schedule(station) {
      if booking.pass_id == pass.id {
        (any window in pass.windows {
          (window.station, window.start, window.end) == (station, booking.start, booking.end)
        })
          and (weight > 0
            or every window in pass.windows { (roster.weight(window.station) else 0) == 0 })
      }
    }
  }
}

// If a new plan drops a pass, then each antenna in its line is down or occupied for some of the
// time.
pub proof fn no_pass_is_dropped_needlessly(
  key: SharedKey,
  roster: Roster,
  passes: [TimedPass],
  equipment: Map<Text, Equipment>,
  pass: TimedPass,
) {
  require passes.has(pass)

  claim if Plan(key, roster, passes, equipment) returns plan {
    plan.outcome(pass.id) is :tracked(_, _) or every window in pass.windows {
      if is_in_line(roster, pass, window) {
        is_full(gear_of(equipment, window.station), plan.schedule(window.station), window)
      }
    }
  }

  // The ledger knows this of its own bookings, and a schedule only reorders them.
  if Plan(key, roster, passes, equipment) returns plan {
    prove plan.ledger.is_settled(pass)
    prove every name, listed in plan.ledger.stations {
      listed.gear == gear_of(equipment, name)
        and if plan.schedule(name) returns schedule {
          every booking in listed.bookings { schedule.has(booking) }
        }
    }
  }
}

// Only a retired station's passes move, and every other station keeps all that it was to track.
pub fn retire_moves_only_its_passes(edit plan: Plan, retired: Str, pass: TimedPass, other: Str) {
  require plan.passes.has(pass)

  spec before = (old plan).outcome(pass.id)

  claim not (plan.outcome(pass.id) is :tracked(holder, _) and holder == retired)
  claim (before is :tracked(holder, _) and holder == retired) or plan.outcome(pass.id) == before
  claim if other != retired and (old plan).schedule(other) returns schedule {
    every booking in schedule { plan.schedule(other).has(booking) }
  }

  plan.retire(retired)
}
