// Shows that the steps of a plan don't depend on how anything is listed. This file only holds
// proofs and their terms, which are free to change.
import ../ledger { Ledger }
import ../pass_lottery { Roster }
import ../plan { Plan }
import ../plan_input { Equipment, TimedPass, Window, are_valid_windows }
import ../published/plan_steps {
  Decision, Federation, Sweep, first_start, gear_of, is_first_with_room, is_in_line, is_ordered,
  is_winner_with_room, lowest_antenna, offered_to_first_choices, offered_to_whole_line, planned,
  stands_above, swept,
}

pub spec fn same_items<T: Exact>(a: [T], b: [T]) -> Bool {
  (every item in a { b.has(item) }) and every item in b { a.has(item) }
}

spec fn same_gear(a: Equipment, b: Equipment) -> Bool {
  a.antennas == b.antennas and a.turnaround == b.turnaround and same_items(a.downtimes, b.downtimes)
}

spec fn same_roster(a: Roster, b: Roster) -> Bool {
  every name: Text { a.weight(name) == b.weight(name) }
}

pub spec fn same_federation(a: Federation, b: Federation) -> Bool {
  identical(a.key, b.key) and same_roster(a.roster, b.roster) and every name: Text {
    same_gear(gear_of(a.equipment, name), gear_of(b.equipment, name))
  }
}

// Whether two passes are the same, apart from any preferences.
pub spec fn are_alike(a: TimedPass, b: TimedPass) -> Bool {
  a.id == b.id and a.priority == b.priority and same_items(a.windows, b.windows)
}

spec fn same_pass(a: TimedPass, b: TimedPass) -> Bool {
  are_alike(a, b) and a.preferred == b.preferred
}

pub spec fn alike_passes(ours: [TimedPass], theirs: [TimedPass]) -> Bool {
  (every a in ours {
    any b in theirs { are_alike(a, b) }
  })
    and every b in theirs {
      any a in ours { are_alike(a, b) }
    }
}

pub spec fn alike_order(ours: [TimedPass], theirs: [TimedPass]) -> Bool {
  ours.size == theirs.size and every at in 0..ours.size { are_alike(ours[at], theirs[at]) }
}

pub spec fn same_passes(ours: [TimedPass], theirs: [TimedPass]) -> Bool {
  (every a in ours {
    any b in theirs { same_pass(a, b) }
  })
    and every b in theirs {
      any a in ours { same_pass(a, b) }
    }
}

spec fn same_order(ours: [TimedPass], theirs: [TimedPass]) -> Bool {
  ours.size == theirs.size and every at in 0..ours.size { same_pass(ours[at], theirs[at]) }
}

// Whether two plans have made the same decisions, and would go on to.
pub spec fn are_in_step(ours: Plan, theirs: Plan) -> Bool {
  same_federation(ours.ledger.federation(), theirs.ledger.federation())
    and same_order(ours.passes, theirs.passes)
    and ours.ledger.decisions == theirs.ledger.decisions
}

// Preferences play no part in the order.
pub proof fn orders_agree(
  our_roster: Roster,
  their_roster: Roster,
  ours: [TimedPass],
  theirs: [TimedPass],
) {
  require same_roster(our_roster, their_roster), alike_passes(ours, theirs)
  require is_ordered(our_roster, ours), is_ordered(their_roster, theirs)
  require ours.all_distinct(pass => pass.id), theirs.all_distinct(pass => pass.id)
  decreases ours.size

  claim alike_order(ours, theirs)

  if ours.size == 0 or theirs.size == 0 { return }

  // Alike passes have the same earliest start, so the same one comes last in both lists.
  prove are_alike(ours[ours.size - 1], theirs[theirs.size - 1])
  orders_agree(our_roster, their_roster, ours[..ours.size - 1], theirs[..theirs.size - 1])
}

// Alike passes have the same line, with the same room at each station in it.
proof fn lines_agree(
  ours: Federation,
  theirs: Federation,
  made: [Decision],
  a: TimedPass,
  b: TimedPass,
) {
  require same_federation(ours, theirs), are_alike(a, b)

  claim every window in a.windows {
    lowest_antenna(ours, made, window) == lowest_antenna(theirs, made, window)
  }

  claim every window in a.windows {
    is_in_line(ours.roster, a, window) == is_in_line(theirs.roster, b, window)
  }

  claim every x in a.windows {
    every y in a.windows {
      stands_above(ours.key, ours.roster, a.id, x.station, y.station)
          == stands_above(theirs.key, theirs.roster, b.id, x.station, y.station)
        and not (stands_above(ours.key, ours.roster, a.id, x.station, y.station)
          and stands_above(ours.key, ours.roster, a.id, y.station, x.station))
    }
  }
}

proof fn first_choices_offers_agree(
  ours: Federation,
  theirs: Federation,
  made: [Decision],
  a: TimedPass,
  b: TimedPass,
) {
  require same_federation(ours, theirs), same_pass(a, b), are_valid_windows(a.windows)

  claim offered_to_first_choices(ours, made, a) == offered_to_first_choices(theirs, made, b)

  lines_agree(ours, theirs, made, a, b)
  prove a.windows.first_where(window => window.station == a.preferred)
    == b.windows.first_where(window => window.station == b.preferred)

  prove every window in a.windows {
    is_winner_with_room(ours, made, a, window) == is_winner_with_room(theirs, made, b, window)
  }

  prove a.windows.first_where(window => is_winner_with_room(ours, made, a, window))
    == b.windows.first_where(window => is_winner_with_room(theirs, made, b, window))
}

// The whole-line sweep takes no notice of preferences, so the passes only need to be alike.
proof fn whole_line_offers_agree(
  ours: Federation,
  theirs: Federation,
  made: [Decision],
  a: TimedPass,
  b: TimedPass,
) {
  require same_federation(ours, theirs), are_alike(a, b)

  claim offered_to_whole_line(ours, made, a) == offered_to_whole_line(theirs, made, b)

  lines_agree(ours, theirs, made, a, b)
  prove every window in a.windows {
    is_first_with_room(ours, made, a, window) == is_first_with_room(theirs, made, b, window)
  }

  prove a.windows.first_where(window => is_first_with_room(ours, made, a, window))
    == b.windows.first_where(window => is_first_with_room(theirs, made, b, window))
}

pub proof fn sweeps_agree(
  ours: Federation,
  theirs: Federation,
  made: [Decision],
  a: [TimedPass],
  b: [TimedPass],
  sweep: Sweep,
) {
  require same_federation(ours, theirs), same_order(a, b)
  require every pass in a { are_valid_windows(pass.windows) }
  decreases a.size

  claim swept(ours, made, a, sweep) == swept(theirs, made, b, sweep)

  if a.size == 0 { return }
  last = a.size - 1
  sweeps_agree(ours, theirs, made, a[..last], b[..last], sweep)
  earlier = swept(ours, made, a[..last], sweep)
  first_choices_offers_agree(ours, theirs, earlier, a[last], b[last])
  whole_line_offers_agree(ours, theirs, earlier, a[last], b[last])
}

pub proof fn priorities_agree(
  ours: Federation,
  theirs: Federation,
  a: [TimedPass],
  b: [TimedPass],
) {
  require same_federation(ours, theirs), same_order(a, b)
  require every pass in a { are_valid_windows(pass.windows) }
  decreases a.size

  claim planned(ours, a) == planned(theirs, b)

  last = a.last() else return
  first = a.find_where(pass => pass.priority == last.priority) else return
  priorities_agree(ours, theirs, a[..first], b[..first])
  higher = planned(ours, a[..first])
  sweeps_agree(ours, theirs, higher, a[first..], b[first..], :first_choices)
  halfway = swept(ours, higher, a[first..], :first_choices)
  sweeps_agree(ours, theirs, halfway, a[first..], b[first..], :whole_line)
}

pub proof fn bookings_agree(ours: Ledger, theirs: Ledger, station: Str) {
  require ours.decisions == theirs.decisions,
    ours.stations.has(station),
    theirs.stations.has(station)

  claim every booking in ours.stations[station].bookings {
    theirs.stations[station].bookings.has(booking)
  }
}
