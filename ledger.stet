// What a plan has decided so far, and the two sweeps that add to it.
import ./asking { line_of }
import ./lemmas/offers { first_choices_offer_follows_line, whole_line_offer_follows_line }
import ./outcome { Outcome }
import ./pass_lottery { Roster }
import ./plan_input {
  Equipment, PlanError, TimedPass, Window, are_valid_passes, are_valid_windows, is_valid_gear,
}
import ./published/plan_steps {
  Decision, Federation, gear_of, is_free, is_in_line, lowest_antenna, offered_to_first_choices,
  offered_to_whole_line, swept, tracked, untracked, without_station,
}
import ./shared_key { SharedKey }
import ./station { Booking, Station, has_room, is_full }

// A pass has no outcome while it's waiting to be offered.
pub type Ledger {
  // Stet won't copy a plan for its caller if that holds a seal, unless the seal is in a Frozen.
  key: Frozen<SharedKey>,
  pub readonly roster: Roster,
  pub readonly stations: Map<Text, Station>,
  pub readonly outcomes: Map<Text, Outcome>,
  equipment: ProofOnly<Map<Text, Equipment>>,
  pub readonly decisions: ProofOnly<List<Decision>>,
}
  claim @is_equipped_with(@equipment)
  claim every name: Text { @stations.has(name) == (@roster.weight(name) is not none) }

  // Each booking is its pass's only one, and agrees with its outcome.
  claim every _, station in @stations { station.bookings.all_distinct(booking => booking.pass_id) }
  claim every name, station in @stations {
    every booking in station.bookings {
      @outcomes.get(booking.pass_id) is some(:tracked(holder, antenna))
        and holder == name
        and antenna == booking.antenna
    }
  }

  // The decisions say just what the outcomes and the bookings do.
  claim every id, _ in @outcomes {
    any decision in @decisions { decision.pass_id == id }
  }
  claim every decision in @decisions {
    @outcomes.get(decision.pass_id) == decision.outcome
      and if decision.outcome is :tracked(holder, antenna) {
        @stations.get(holder) is some(station) and station.bookings.has(Booking {
          pass_id: decision.pass_id,
          antenna,
          start: decision.start,
          end: decision.end,
        })
      }
  }
  claim every name, station in @stations {
    every booking in station.bookings {
      @decisions.has(Decision {
        pass_id: booking.pass_id,
        outcome: :tracked(name, booking.antenna),
        start: booking.start,
        end: booking.end,
      })
    }
  }

pub fn Ledger.new(key: SharedKey, roster: Roster, equipment: Map<Text, Equipment>) -> Ledger {
  // `is_valid_equipment` would ask for more than this needs, and it calls `Roster.weight`. A
  // caller's proof can only assume that such a call returns, which isn't enough for
  // `must not panic`.
  proved require every _, gear in equipment { is_valid_gear(gear) }
  claim identical(result.federation(), Federation { key, roster, equipment })
  claim result.outcomes.is_empty() and result.decisions.size == 0

  stations =
    Map.of(roster.stations(), name => (name, Station(equipment.get(name) else Equipment {})))
  Ledger {
    key: Frozen.of(key),
    roster,
    stations,
    outcomes: Map(),
    equipment: proof_only(equipment),
    decisions: proof_only([]),
  }
}

// Removes a station, and leaves its passes waiting to be offered again.
pub fn Ledger.withdraw(edit self, station: Str) fails PlanError {
  claim fails == ((old @roster).weight(station) is none)
  claim if fails { identical(self, old self) }
  claim @roster.weight(station) is none and @roster.matches_apart_from(old @roster, station)
  claim every name: Text {
    name == station or identical(@stations.get(name), (old @stations).get(name))
  }

  claim if succeeds {
    every id: Text {
      @outcomes.get(id)
        == if (old self).is_at(id, station) { none } else { (old @outcomes).get(id) }
    }
  }

  claim identical(@federation(), Federation { ..(old self).federation(), roster: @roster })
  claim if succeeds { @decisions == without_station(old @decisions, station) }

  @roster.remove(station) catch _ { fail :unknown_station(station) }
  _ = @stations.swap_remove(station)
  @outcomes.retain((_, outcome) => not (outcome is :tracked(holder, _) and holder == station))
  @decisions = proof_only(without_station(@decisions, station))
}

// Gives an outcome to each of the passes, which are all those of one priority, in order.
pub fn Ledger.plan_priority(edit self, passes: [TimedPass]) {
  proved require are_valid_passes(passes)
  proved require every pass in passes { not @outcomes.has(pass.id) }
  claim @extends(old self) and @adds_only(old self, passes)
  claim every pass in passes { @is_settled(pass) }
  claim @decisions == swept(
    @federation(),
    swept(@federation(), old @decisions, passes, :first_choices),
    passes,
    :whole_line,
  )

  @sweep_first_choices(passes)
  spec halfway = self
  @sweep_whole_line(passes)
  proof @keeps_settled(halfway, passes)
}

// The first-choices sweep, which asks each pass's preferred station and then its lottery winner.
fn Ledger.sweep_first_choices(edit self, passes: [TimedPass]) {
  proved require are_valid_passes(passes)
  proved require every pass in passes { not @outcomes.has(pass.id) }
  claim @extends(old self) and @adds_only(old self, passes)
  claim every pass in passes { not @outcomes.has(pass.id) or @is_settled(pass) }
  claim @decisions == swept(@federation(), old @decisions, passes, :first_choices)

  for at, pass in passes {
    // So far, it has done just what the published sweep does.
    invariant @decisions == swept(@federation(), old @decisions, passes[..at], :first_choices)
    invariant @extends(old self) and @adds_only(old self, passes[..at])
    invariant every done in passes[..at] { not @outcomes.has(done.id) or @is_settled(done) }

    spec earlier = self
    @offer_to_first_choices(pass)
    proof @keeps_settled(earlier, passes[..at])
  }
}

fn Ledger.offer_to_first_choices(edit self, pass: TimedPass) {
  proved require are_valid_windows(pass.windows) and not @outcomes.has(pass.id)
  claim @extends(old self) and @adds_only(old self, [pass])
  claim not @outcomes.has(pass.id) or @is_settled(pass)
  claim @decisions == offered_to_first_choices(@federation(), old @decisions, pass)

  line = line_of(@key, @roster, pass)
  proof first_choices_offer_follows_line(@federation(), @decisions, pass, line)

  // The preferred station has to be in line, or a standby could take a pass from the others.
  if line.first_where(window => window.station == pass.preferred) is some(preferred) {
    if @offer(pass.id, preferred) { return }
  }

  winner = line.first() else return
  _ = @offer(pass.id, winner)
}

// The whole-line sweep, which gives an outcome to each of the passes that has none.
pub fn Ledger.sweep_whole_line(edit self, passes: [TimedPass]) {
  proved require are_valid_passes(passes)
  claim @extends(old self) and @adds_only(old self, passes)
  claim every pass in passes { (old @outcomes).has(pass.id) or @is_settled(pass) }
  claim @decisions == swept(@federation(), old @decisions, passes, :whole_line)

  for at, pass in passes {
    invariant @decisions == swept(@federation(), old @decisions, passes[..at], :whole_line)
    invariant @extends(old self) and @adds_only(old self, passes[..at])
    invariant every done in passes[..at] { (old @outcomes).has(done.id) or @is_settled(done) }

    if not @outcomes.has(pass.id) { @offer_to_whole_line(pass) }
  }
}

fn Ledger.offer_to_whole_line(edit self, pass: TimedPass) {
  proved require are_valid_windows(pass.windows) and not @outcomes.has(pass.id)
  claim @extends(old self) and @adds_only(old self, [pass]) and @is_settled(pass)
  claim @decisions == offered_to_whole_line(@federation(), old @decisions, pass)

  line = line_of(@key, @roster, pass)
  for at, window in line {
    invariant @extends(old self) and identical(@outcomes, old @outcomes)
    invariant every asked in line[..at] { @is_full_for(asked) }
    invariant @decisions == old @decisions
    invariant every asked in line[..at] { lowest_antenna(@federation(), @decisions, asked) == 0 }

    proof whole_line_offer_follows_line(@federation(), @decisions, pass, line, at)
    if @offer(pass.id, window) { return }
  }

  proof whole_line_offer_follows_line(@federation(), @decisions, pass, line, line.size)
  @decisions = proof_only(@decisions + [untracked(pass.id, is_seen: line.size > 0)])
  @outcomes[pass.id] = if line.is_empty() { :unseen } else { :busy }
}

// Returns whether the window's station had room, and so took the pass.
fn Ledger.offer(edit self, pass_id: Str, window: Window) -> Bool {
  proved require @stations.has(window.station)
    and window.start < window.end
    and not @outcomes.has(pass_id)
  claim @extends(old self)
  claim every id: Text {
    id == pass_id or @outcomes.has(id) == (old @outcomes).has(id)
  }

  claim if result {
    @tracks(pass_id, window)
  } else {
    @is_full_for(window) and identical(@outcomes, old @outcomes)
  }

  spec lowest = lowest_antenna((old self).federation(), old @decisions, window)
  claim result == (lowest > 0)
  claim @decisions
    == if result { old @decisions + [tracked(pass_id, window, lowest)] } else { old @decisions }

  prove every antenna in 1..=@stations[window.station].gear.antennas {
    is_free(@federation(), @decisions, window, antenna) == has_room(
      @stations[window.station].gear,
      @stations[window.station].bookings,
      antenna,
      window,
    )
  }

  antenna = @stations[window.station].book(pass_id, window) else return false
  @decisions = proof_only(@decisions + [tracked(pass_id, window, antenna)])
  @outcomes[pass_id] = :tracked(window.station, antenna)
  true
}

pub spec fn Ledger.federation(self) -> Federation {
  Federation { key: @key, roster: @roster, equipment: @equipment }
}

pub spec fn Ledger.is_equipped_with(self, equipment: Map<Text, Equipment>) -> Bool {
  every name, station in @stations { station.gear == gear_of(equipment, name) }
}

pub spec fn Ledger.is_at(self, pass_id: Str, station: Str) -> Bool {
  @outcomes.get(pass_id) is some(:tracked(holder, _)) and holder == station
}

// Whether the window's station has the pass booked for that window.
pub spec fn Ledger.tracks(self, pass_id: Str, window: Window) -> Bool {
  station = @stations.get(window.station) else return false
  any booking in station.bookings {
    booking.pass_id == pass_id and booking.start == window.start and booking.end == window.end
  }
}

pub spec fn Ledger.is_full_for(self, window: Window) -> Bool {
  @stations.get(window.station) is some(station) and is_full(station.gear, station.bookings, window)
}

// Whether the pass has an outcome, and that's true of it.
pub spec fn Ledger.is_settled(self, pass: TimedPass) -> Bool {
  outcome = @outcomes.get(pass.id) else return false
  match outcome {
    :tracked(_, _) => any window in pass.windows {
      is_in_line(@roster, pass, window) and @tracks(pass.id, window)
    }
    :unseen => every window in pass.windows { not is_in_line(@roster, pass, window) }
    :busy => (any window in pass.windows { is_in_line(@roster, pass, window) })
      and every window in pass.windows {
        not is_in_line(@roster, pass, window) or @is_full_for(window)
      }
  }
}

// Whether it has kept all that was in an earlier ledger.
pub spec fn Ledger.extends(self, earlier: Ledger) -> Bool {
  identical(@federation(), earlier.federation())
    and (every id, outcome in earlier.outcomes { @outcomes.get(id) == outcome })
    and every name, before in earlier.stations {
      @stations.get(name) is some(station) and station.extends(before)
    }
}

// Whether each outcome that it has gained is for one of these passes.
pub spec fn Ledger.adds_only(self, earlier: Ledger, passes: [TimedPass]) -> Bool {
  every id, _ in @outcomes {
    earlier.outcomes.has(id) or any pass in passes { pass.id == id }
  }
}

// More bookings never make room, so an outcome stays true.
pub proof fn Ledger.keeps_settled(self, earlier: Ledger, passes: [TimedPass]) {
  require @extends(earlier)

  claim every pass in passes {
    if earlier.is_settled(pass) { @is_settled(pass) }
  }
}
