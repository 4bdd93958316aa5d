// What a plan has decided so far, and the two sweeps that add to it.
import ./asking { is_in_line, line_of }
import ./pass_lottery { Roster, SharedKey }
import ./plan_input {
  Equipment, PlanError, TimedPass, Window, are_valid_passes, are_valid_windows, is_valid_equipment,
}
import ./station { Booking, Station, is_full }

// A tracked pass has a station and an antenna. An unseen one had nobody in its line.
pub type Outcome = tracked(Text, Int) | unseen | busy

// A pass has no outcome while it's waiting to be offered.
pub type Ledger {
  key: SharedKey,
  pub readonly roster: Roster,
  pub readonly stations: Map<Text, Station>,
  pub readonly outcomes: Map<Text, Outcome>,
}
  claim every name: Text { @stations.has(name) == (@roster.weight(name) is not none) }

  // Each booking is its pass's only one, and agrees with its outcome.
  claim every _, station in @stations { station.bookings.all_distinct(booking => booking.pass_id) }
  claim every name, station in @stations {
    every booking in station.bookings {
      @outcomes.get(booking.pass_id) is some(:tracked(holder, antenna))
        and holder == name
        and antenna == booking.antenna
    }
  }

pub fn Ledger.new(key: SharedKey, roster: Roster, equipment: Map<Text, Equipment>) -> Ledger {
  proved require is_valid_equipment(roster, equipment)
  claim identical(result.roster, roster) and result.outcomes.is_empty()
  claim result.is_equipped_with(equipment)

  stations =
    Map.of(roster.stations(), name => (name, Station(equipment.get(name) else Equipment {})))
  Ledger { key, roster, stations, outcomes: Map() }
}

// Removes a station, and leaves its passes waiting to be offered again.
pub fn Ledger.withdraw(edit self, station: Str) fails PlanError {
  claim fails == ((old @roster).weight(station) is none)
  claim if fails { identical(self, old self) }
  claim @roster.weight(station) is none and @roster.matches_apart_from(old @roster, station)
  claim every name: Text {
    name == station or identical(@stations.get(name), (old @stations).get(name))
  }

  claim if succeeds {
    every id: Text {
      @outcomes.get(id)
        == if (old self).is_at(id, station) { none } else { (old @outcomes).get(id) }
    }
  }

  @roster.remove(station) catch _ { fail :unknown_station(station) }
  _ = @stations.swap_remove(station)
  @outcomes.retain((_, outcome) => not (outcome is :tracked(holder, _) and holder == station))
}

// Gives an outcome to each of the passes, which are all those of one priority, in order.
pub fn Ledger.plan_priority(edit self, passes: [TimedPass]) {
  proved require are_valid_passes(passes)
  proved require every pass in passes { not @outcomes.has(pass.id) }
  claim @extends(old self) and @adds_only(old self, passes)
  claim every pass in passes { @is_settled(pass) }

  @offer_to_winners(passes)
  spec halfway = self
  @offer_down_lines(passes)
  proof @keeps_settled(halfway, passes)
}

// Sweep 1.
fn Ledger.offer_to_winners(edit self, passes: [TimedPass]) {
  proved require are_valid_passes(passes)
  proved require every pass in passes { not @outcomes.has(pass.id) }
  claim @extends(old self) and @adds_only(old self, passes)
  claim every pass in passes { not @outcomes.has(pass.id) or @is_settled(pass) }

  for at, pass in passes {
    invariant @extends(old self) and @adds_only(old self, passes[..at])
    invariant every done in passes[..at] { not @outcomes.has(done.id) or @is_settled(done) }

    if line_of(@key, @roster, pass).first() is some(winner) { _ = @offer(pass.id, winner) }
  }
}

// Sweep 2, which gives an outcome to each of the passes that has none.
pub fn Ledger.offer_down_lines(edit self, passes: [TimedPass]) {
  proved require are_valid_passes(passes)
  claim @extends(old self) and @adds_only(old self, passes)
  claim every pass in passes { (old @outcomes).has(pass.id) or @is_settled(pass) }

  for at, pass in passes {
    invariant @extends(old self) and @adds_only(old self, passes[..at])
    invariant every done in passes[..at] { (old @outcomes).has(done.id) or @is_settled(done) }

    if not @outcomes.has(pass.id) { @offer_down_line(pass) }
  }
}

fn Ledger.offer_down_line(edit self, pass: TimedPass) {
  proved require are_valid_windows(pass.windows) and not @outcomes.has(pass.id)
  claim @extends(old self) and @adds_only(old self, [pass]) and @is_settled(pass)

  line = line_of(@key, @roster, pass)
  for at, window in line {
    invariant @extends(old self) and identical(@outcomes, old @outcomes)
    invariant every asked in line[..at] { @is_full_for(asked) }

    if @offer(pass.id, window) { return }
  }

  @outcomes[pass.id] = if line.is_empty() { :unseen } else { :busy }
}

// Returns whether the window's station had room, and so took the pass.
fn Ledger.offer(edit self, pass_id: Str, window: Window) -> Bool {
  proved require @stations.has(window.station)
    and window.start < window.end
    and not @outcomes.has(pass_id)
  claim @extends(old self)
  claim every id: Text {
    id == pass_id or @outcomes.has(id) == (old @outcomes).has(id)
  }

  claim if result {
    @tracks(pass_id, window)
  } else {
    @is_full_for(window) and identical(@outcomes, old @outcomes)
  }

  antenna = @stations[window.station].book(pass_id, window) else return false
  @outcomes[pass_id] = :tracked(window.station, antenna)
  true
}

pub spec fn Ledger.is_equipped_with(self, equipment: Map<Text, Equipment>) -> Bool {
  every name, station in @stations { station.gear == (equipment.get(name) else Equipment {}) }
}

pub spec fn Ledger.is_at(self, pass_id: Str, station: Str) -> Bool {
  @outcomes.get(pass_id) is some(:tracked(holder, _)) and holder == station
}

// Whether the window's station has the pass booked for that window.
pub spec fn Ledger.tracks(self, pass_id: Str, window: Window) -> Bool {
  station = @stations.get(window.station) else return false
  any booking in station.bookings {
    booking.pass_id == pass_id and booking.start == window.start and booking.end == window.end
  }
}

pub spec fn Ledger.is_full_for(self, window: Window) -> Bool {
  @stations.get(window.station) is some(station) and is_full(station.gear, station.bookings, window)
}

// Whether the pass has an outcome, and that's true of it.
pub spec fn Ledger.is_settled(self, pass: TimedPass) -> Bool {
  outcome = @outcomes.get(pass.id) else return false
  match outcome {
    :tracked(_, _) => any window in pass.windows {
      is_in_line(@roster, pass, window) and @tracks(pass.id, window)
    }
    :unseen => every window in pass.windows { not is_in_line(@roster, pass, window) }
    :busy => (any window in pass.windows { is_in_line(@roster, pass, window) })
      and every window in pass.windows {
        not is_in_line(@roster, pass, window) or @is_full_for(window)
      }
  }
}

// Whether it has kept all that was in an earlier ledger.
pub spec fn Ledger.extends(self, earlier: Ledger) -> Bool {
  identical(@roster, earlier.roster)
    and (every id, outcome in earlier.outcomes { @outcomes.get(id) == outcome })
    and every name, before in earlier.stations {
      @stations.get(name) is some(station) and station.extends(before)
    }
}

// Whether each outcome that it has gained is for one of these passes.
pub spec fn Ledger.adds_only(self, earlier: Ledger, passes: [TimedPass]) -> Bool {
  every id, _ in @outcomes {
    earlier.outcomes.has(id) or any pass in passes { pass.id == id }
  }
}

// More bookings never make room, so an outcome stays true.
pub proof fn Ledger.keeps_settled(self, earlier: Ledger, passes: [TimedPass]) {
  require @extends(earlier)

  claim every pass in passes {
    if earlier.is_settled(pass) { @is_settled(pass) }
  }
}
