// The rules that compare several calls. This file is only here for its proofs, and the package's
// users can't import it.

// The line in pass_lottery.stet only covers what that file imports, which leaves out this one.
must be proved

import ./lemmas/agreement { alike_order, alike_passes, are_in_step, same_federation, same_passes }
import ./lemmas/preferences
import ./pass_lottery { Booking, Equipment, Pass, Plan, Roster, SharedKey, TimedPass }
import ./published/lottery_steps
import ./published/plan_steps { Federation, gear_of, is_in_line, without_station }
import ./published/steps_before_preferences { planned_as_before, swept_as_before }
import ./shared_key { PassKey }
import ./station { is_full }
import ./ticket { draw, weight_only_helps }

// Two stations agree, however each of them built its roster or listed who can see the pass. They
// even agree if their rosters differ, so long as it's only in stations that can't see it.
pub proof fn stations_agree(key: SharedKey, ours: Roster, theirs: Roster, pass: Pass, same: Pass) {
  require pass.id == same.id
  require every name: Text { pass.visible_to.has(name) == same.visible_to.has(name) }
  require every name in pass.visible_to { ours.weight(name) == theirs.weight(name) }

  claim ours.winner(key, pass) == theirs.winner(key, same)
}

// When each station asks about itself, no pass is tracked twice, and none is dropped.
pub proof fn exactly_one_station_acts(key: SharedKey, roster: Roster, pass: Pass, a: Str, b: Str) {
  claim if roster.wins(key, pass, a) and roster.wins(key, pass, b) { a == b }
  claim if roster.wins(key, pass, a) { pass.visible_to.has(a) and roster.weight(a) is not none }
  claim roster.wins(key, pass, a) == (roster.winner(key, pass) == a)
  claim if pass.visible_to.has(a) and roster.weight(a) is not none {
    roster.winner(key, pass) is some(winner) and roster.wins(key, pass, winner)
  }
}

// A retired station wins nothing, and every pass that it didn't hold keeps its winner.
pub fn remove_moves_only_its_passes(key: SharedKey, edit roster: Roster, station: Str, pass: Pass) {
  spec before = (old roster).winner(key, pass)

  claim roster.winner(key, pass) != station
  claim if before != station { roster.winner(key, pass) == before }

  roster.remove(station)
}

// A new station takes passes from the others, but none moves between them.
pub fn add_moves_passes_only_to_it(
  key: SharedKey,
  edit roster: Roster,
  station: Str,
  weight: u64,
  pass: Pass,
) {
  spec before = (old roster).winner(key, pass)

  claim if (old roster).weight(station) is none { succeeds and roster.weight(station) == weight }
  claim roster.winner(key, pass) == before or roster.winner(key, pass) == station

  roster.add(station, weight)
}

// Raising a station's weight only moves passes to it, and lowering it only moves passes from it.
pub fn set_weight_moves_only_its_passes(
  key: SharedKey,
  edit roster: Roster,
  station: Str,
  weight: u64,
  pass: Pass,
) {
  spec before = (old roster).winner(key, pass)

  claim if (old roster).weight(station) is some(old_weight) {
    succeeds
      and roster.weight(station) == weight
      and (roster.winner(key, pass) == before
        or (weight > old_weight and roster.winner(key, pass) == station)
        or (weight < old_weight and before == station))
  }

  roster.set_weight(station, weight)

  // If the winner changed, this is the other station that held the pass or now holds it.
  spec rival = (if before == station { roster.winner(key, pass) } else { before }) else station
  spec pass_key = PassKey(key, pass.id)
  spec rival_ticket = draw(pass_key, rival, roster.weight(rival) else 0)
  spec previous = (old roster).weight(station) else 0
  proof weight_only_helps(pass_key, station, previous, weight, rival_ticket)
  proof weight_only_helps(pass_key, station, weight, previous, rival_ticket)
}

// A station's ticket is the one that every version of this package gives it.
pub proof fn tickets_are_as_published(key: [u8; 16], pass_id: Str, station: Str, weight: u64) {
  spec entry = draw(PassKey(SharedKey(key), pass_id), station, weight)

  claim entry.score == lottery_steps.score(key, pass_id, station)
  claim entry.delay == lottery_steps.delay(entry.score)
}

// So is a pass's winner. Only one station can beat all the others, so this leaves no choice.
pub proof fn winner_is_as_published(key: [u8; 16], roster: Roster, pass: Pass, rival: Str) {
  require pass.visible_to.has(rival)

  claim if roster.weight(rival) is some(rival_weight) {
    roster.winner(SharedKey(key), pass) is some(winner)
      and roster.weight(winner) is some(weight)
      and (winner == rival
        or lottery_steps.beats(key, pass.id, winner, weight, rival, rival_weight))
  }

  winner = roster.winner(SharedKey(key), pass) else return
  tickets_are_as_published(key, pass.id, winner, roster.weight(winner) else 0)
  tickets_are_as_published(key, pass.id, rival, roster.weight(rival) else 0)
}

// Each station in the standings takes the pass once those above it have been retired.
pub proof fn next_in_line_wins(
  key: SharedKey,
  roster: Roster,
  later: Roster,
  pass: Pass,
  place: Size,
) {
  spec standings = roster.standings(key, pass)

  require place < standings.size
  require every name in pass.visible_to {
    is_retired = any entry in standings[..place] { entry.station == name }
    later.weight(name) == if is_retired { none } else { roster.weight(name) }
  }

  claim later.winner(key, pass) == standings[place].station

  // It hasn't been retired itself, and every other station that's left stood below it.
  next = standings[place]
  prove later.weight(next.station) == next.weight
  prove later.is_first(key, pass.id, pass.visible_to, next.station)
}

spec fn occupies(gear: Equipment, booking: Booking, antenna: Int, second: Int) -> Bool {
  booking.antenna == antenna and booking.start <= second < booking.end + gear.turnaround
}

// In any plan, on any second, an antenna has at most one pass, and none while it's down.
pub proof fn antennas_do_one_thing(plan: Plan, station: Str, antenna: Int, second: i128) {
  require plan.ledger.stations.has(station)

  spec gear = plan.ledger.stations[station].gear
  spec schedule = plan.schedule(station)

  claim schedule.all_distinct(booking => booking.pass_id)
  claim every booking in schedule {
    if occupies(gear, booking, antenna, second) {
      1 <= antenna <= gear.antennas
        and (every other in schedule {
          other == booking or not occupies(gear, other, antenna, second)
        })
        and every down in gear.downtimes {
          not (down.antenna == antenna and down.start <= second < down.end)
        }
    }
  }
}

// Whether each booking of the earlier plan is a downtime in the later one, if that has its antenna.
spec fn leaves_time_for(later: Plan, earlier: Plan) -> Bool {
  every name, after in later.ledger.stations {
    if earlier.ledger.stations.get(name) is some(before) {
      every booking in before.bookings {
        booking.antenna > after.gear.antennas
          or after.gear.downtimes.has(before.downtime_for(booking))
      }
    }
  }
}

// A new plan leaves time for the bookings that were carried into it.
pub proof fn carrying_over_leaves_time(earlier: Plan, next: Federation, passes: [TimedPass]) {
  spec carried = earlier.carry_over(next.roster, next.equipment)

  claim if Plan(next.key, next.roster, passes, carried) returns later {
    leaves_time_for(later, earlier)
  }
}

// It still does after a retirement.
pub fn retirements_leave_time(edit later: Plan, earlier: Plan, station: Str) {
  proved require leaves_time_for(later, earlier)
  claim leaves_time_for(later, earlier)

  later.retire(station)
}

// So on no second is an antenna occupied in both plans, counting each plan's own turnaround.
pub proof fn plans_in_a_row_never_double_book(
  earlier: Plan,
  later: Plan,
  station: Str,
  antenna: Int,
  second: i128,
) {
  require leaves_time_for(later, earlier)
  require earlier.ledger.stations.has(station), later.ledger.stations.has(station)

  claim every first in earlier.schedule(station) {
    every next in later.schedule(station) {
      not (occupies(earlier.ledger.stations[station].gear, first, antenna, second)
        and occupies(later.ledger.stations[station].gear, next, antenna, second))
    }
  }
}

// A pass is in the schedule of just the station that its outcome names, with that station's window.
// That station is no standby, unless only standbys can see the pass.
pub proof fn schedules_match_outcomes(plan: Plan, pass: TimedPass, station: Str, antenna: Int) {
  require plan.passes.has(pass)

  spec roster = plan.ledger.roster

  claim (plan.outcome(pass.id) is :tracked(holder, used) and holder == station and used == antenna)
    == (roster.weight(station) is not none and any booking in plan.schedule(station) {
      booking.pass_id == pass.id and booking.antenna == antenna
    })

  claim if roster.weight(station) is some(weight) {
    every booking in plan.schedule(station) {
      if booking.pass_id == pass.id {
        (any window in pass.windows {
          (window.station, window.start, window.end) == (station, booking.start, booking.end)
        })
          and (weight > 0
            or every window in pass.windows { (roster.weight(window.station) else 0) == 0 })
      }
    }
  }
}

// If a new plan drops a pass, then each antenna in its line is down or occupied for some of the
// time.
pub proof fn no_pass_is_dropped_needlessly(
  key: SharedKey,
  roster: Roster,
  passes: [TimedPass],
  equipment: Map<Text, Equipment>,
  pass: TimedPass,
) {
  require passes.has(pass)

  claim if Plan(key, roster, passes, equipment) returns plan {
    plan.outcome(pass.id) is :tracked(_, _) or every window in pass.windows {
      if is_in_line(roster, pass, window) {
        is_full(gear_of(equipment, window.station), plan.schedule(window.station), window)
      }
    }
  }

  // The ledger knows this of its own bookings, and a schedule only reorders them.
  if Plan(key, roster, passes, equipment) returns plan {
    prove plan.ledger.is_settled(pass)
    prove every name, listed in plan.ledger.stations {
      listed.gear == gear_of(equipment, name)
        and if plan.schedule(name) returns schedule {
          every booking in listed.bookings { schedule.has(booking) }
        }
    }
  }
}

// Only a retired station's passes move, and every other station keeps all that it was to track.
pub fn retire_moves_only_its_passes(edit plan: Plan, retired: Str, pass: TimedPass, other: Str) {
  require plan.passes.has(pass)

  spec before = (old plan).outcome(pass.id)

  claim not (plan.outcome(pass.id) is :tracked(holder, _) and holder == retired)
  claim (before is :tracked(holder, _) and holder == retired) or plan.outcome(pass.id) == before
  claim if other != retired and (old plan).schedule(other) returns schedule {
    every booking in schedule { plan.schedule(other).has(booking) }
  }

  plan.retire(retired)
}

// Two stations with the same inputs make plans that are in step, however each lists its roster,
// passes, windows, equipment and downtimes.
pub proof fn new_plans_agree(
  ours: Federation,
  theirs: Federation,
  our_passes: [TimedPass],
  their_passes: [TimedPass],
) {
  require same_federation(ours, theirs), same_passes(our_passes, their_passes)

  claim if Plan(ours.key, ours.roster, our_passes, ours.equipment) returns our_plan
      and Plan(theirs.key, theirs.roster, their_passes, theirs.equipment) returns their_plan {
    are_in_step(our_plan, their_plan)
  }

  if Plan(ours.key, ours.roster, our_passes, ours.equipment) returns our_plan
      and Plan(theirs.key, theirs.roster, their_passes, theirs.equipment) returns their_plan {
    agreement.orders_agree(ours.roster, theirs.roster, our_plan.passes, their_plan.passes)
    agreement.priorities_agree(ours, theirs, our_plan.passes, their_plan.passes)
  }
}

// They stay in step when both retire the same station.
pub fn retirements_agree(edit ours: Plan, edit theirs: Plan, station: Str) {
  proved require are_in_step(ours, theirs)
  claim are_in_step(ours, theirs)

  spec kept = without_station(ours.ledger.decisions, station)
  ours.retire(station) catch _ {}
  theirs.retire(station) catch _ {}
  proof agreement.sweeps_agree(
    ours.ledger.federation(),
    theirs.ledger.federation(),
    kept,
    ours.passes,
    theirs.passes,
    :whole_line,
  )
}

// Carrying their bookings over gives them the same inputs for their next plans.
pub proof fn carrying_over_agrees(
  ours: Plan,
  theirs: Plan,
  our_next: Federation,
  their_next: Federation,
) {
  require are_in_step(ours, theirs), same_federation(our_next, their_next)

  spec our_equipment = ours.carry_over(our_next.roster, our_next.equipment)
  spec their_equipment = theirs.carry_over(their_next.roster, their_next.equipment)

  claim same_federation(
    Federation { ..our_next, equipment: our_equipment },
    Federation { ..their_next, equipment: their_equipment },
  )

  // Both plans carry the same bookings at each station.
  prove every name: Text {
    if ours.ledger.stations.get(name) is some(a) and theirs.ledger.stations.get(name) is some(b) {
      a.gear.turnaround == b.gear.turnaround and agreement.same_items(a.bookings, b.bookings)
    }
  } by {
    if ours.ledger.stations.has(name) and theirs.ledger.stations.has(name) {
      agreement.bookings_agree(ours.ledger, theirs.ledger, name)
      agreement.bookings_agree(theirs.ledger, ours.ledger, name)
    }
  }
}

// Plans that are in step give the same answers.
pub proof fn answers_agree(ours: Plan, theirs: Plan, pass_id: Str, station: Str) {
  require are_in_step(ours, theirs)

  claim if ours.outcome(pass_id) returns outcome { theirs.outcome(pass_id) == outcome }
  claim if ours.schedule(station) returns schedule { theirs.schedule(station) == schedule }

  if ours.schedule(station) returns schedule and theirs.schedule(station) returns other {
    agreement.bookings_agree(ours.ledger, theirs.ledger, station)
    agreement.bookings_agree(theirs.ledger, ours.ledger, station)
    prove every booking in schedule { other.has(booking) }
    prove every booking in other { schedule.has(booking) }
    same_members_sorted(schedule, other, (a, b) => (a.start, a.antenna) < (b.start, b.antenna))
  }
}

// When no pass names a preferred station, a plan is the one that older versions make.
pub proof fn plans_are_as_before(federation: Federation, passes: [TimedPass]) {
  require every pass in passes { pass.preferred is none }

  claim if Plan(federation.key, federation.roster, passes, federation.equipment) returns plan {
    plan.ledger.decisions == planned_as_before(federation, plan.passes)
  }

  if Plan(federation.key, federation.roster, passes, federation.equipment) returns plan {
    preferences.priorities_are_as_before(federation, plan.passes)
  }
}

// A retirement follows the steps of older versions, whatever the passes prefer.
pub fn retirements_are_as_before(edit plan: Plan, station: Str) {
  spec kept = without_station((old plan).ledger.decisions, station)

  claim if succeeds {
    plan.ledger.decisions
      == swept_as_before(plan.ledger.federation(), kept, plan.passes, :whole_line)
  }

  plan.retire(station)
  proof preferences.sweeps_are_as_before(plan.ledger.federation(), kept, plan.passes, :whole_line)
}

// Changing any preferences gets no plan refused and moves no pass in the order. Nor does it change
// the outcome of a pass whose priority is higher than all of those that were changed.
pub proof fn preferences_spare_higher_priorities(
  federation: Federation,
  passes: [TimedPass],
  changed: [TimedPass],
  pass: TimedPass,
) {
  require passes.has(pass), changed.size == passes.size
  require every at, before in passes {
    changed[at] == TimedPass { ..before, preferred: changed[at].preferred }
  }

  spec (key, roster, equipment) = (federation.key, federation.roster, federation.equipment)
  spec is_higher = every at, before in passes {
    changed[at] == before or before.priority < pass.priority
  }

  claim if Plan(key, roster, passes, equipment) returns plan {
    Plan(key, roster, changed, equipment) returns other
      and alike_order(plan.passes, other.passes)
      and if is_higher { other.outcome(pass.id) == plan.outcome(pass.id) }
  }

  if Plan(key, roster, passes, equipment) returns plan
      and Plan(key, roster, changed, equipment) returns other {
    prove alike_passes(passes, changed)
    prove alike_passes(plan.passes, other.passes)
    agreement.orders_agree(roster, roster, plan.passes, other.passes)
    if is_higher and plan.passes.find(pass) is some(at) {
      preferences.higher_priorities_agree(federation, plan.passes, other.passes, at)
    }
  }
}
