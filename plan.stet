// Plans passes around busy antennas, as README.md's "How a plan is made" says.
//
// Stations don't upgrade together, so the plan for a given input must never change.
import ./asking { in_order, line_of }
import ./pass_lottery { Roster, SharedKey }
import ./plan_input { Equipment, PlanError, TimedPass, Window, check_equipment, check_passes }
import ./station { Booking, Station }

// A tracked pass has a station and an antenna. An unseen one had nobody in its line.
pub type Outcome = tracked(Text, Int) | unseen | busy

// The passes stay in their original order, though a retirement may change their earliest starts.
pub type Plan { passes: List<TimedPass>, ledger: Ledger }

// A station that `equipment` leaves out has the default: one antenna, which is always ready.
pub fn Plan.new(
  key: SharedKey,
  roster: Roster,
  passes: [TimedPass],
  equipment: Map<Text, Equipment> = Map(),
) -> Plan fails PlanError {
  check_passes(passes)
  check_equipment(roster, equipment)

  ordered = in_order(roster, passes)
  var ledger = Ledger(key, roster, equipment)
  for same_priority in ordered.chunks_by(pass => pass.priority) {
    ledger.offer_to_winners(same_priority)
    ledger.offer_down_lines(same_priority)
  }

  Plan { passes: ordered, ledger }
}

pub fn Plan.outcome(self, pass_id: Str) -> Outcome fails PlanError {
  @ledger.outcomes.get(pass_id) else fail :unknown_pass(pass_id)
}

// Returns the station's passes, by start and then by antenna. An unknown name is refused, or a
// station that misspelled its own would track nothing.
pub fn Plan.schedule(self, station: Str) -> List<Booking> fails PlanError {
  listed = @ledger.stations.get(station) else fail :unknown_station(station)
  listed.schedule()
}

// Takes a station off the plan's roster, and offers its passes to the others. Nothing else moves,
// so a plan made afresh without the station may differ.
pub fn Plan.retire(edit self, station: Str) fails PlanError {
  @ledger.withdraw(station)
  @ledger.offer_down_lines(@passes)
}

// What has been decided so far. A pass has no outcome while it's waiting to be offered.
type Ledger {
  key: SharedKey,
  roster: Roster,
  stations: Map<Text, Station>,
  outcomes: Map<Text, Outcome>,
}

fn Ledger.new(key: SharedKey, roster: Roster, equipment: Map<Text, Equipment>) -> Ledger {
  stations =
    Map.of(roster.stations(), name => (name, Station(equipment.get(name) else Equipment {})))
  Ledger { key, roster, stations, outcomes: Map() }
}

// Removes a station, and leaves its passes waiting to be offered again.
fn Ledger.withdraw(edit self, station: Str) fails PlanError {
  @roster.remove(station) catch _ { fail :unknown_station(station) }
  _ = @stations.swap_remove(station)
  @outcomes.retain((_, outcome) => not (outcome is :tracked(holder, _) and holder == station))
}

// Sweep 1.
fn Ledger.offer_to_winners(edit self, passes: [TimedPass]) {
  for pass in passes {
    if line_of(@key, @roster, pass).first() is some(winner) { _ = @offer(pass.id, winner) }
  }
}

// Sweep 2, which gives an outcome to each of the passes that has none.
fn Ledger.offer_down_lines(edit self, passes: [TimedPass]) {
  for pass in passes {
    if not @outcomes.has(pass.id) { @offer_down_line(pass) }
  }
}

fn Ledger.offer_down_line(edit self, pass: TimedPass) {
  line = line_of(@key, @roster, pass)
  for window in line {
    if @offer(pass.id, window) { return }
  }

  @outcomes[pass.id] = if line.is_empty() { :unseen } else { :busy }
}

// Returns whether the window's station had room, and so took the pass.
fn Ledger.offer(edit self, pass_id: Str, window: Window) -> Bool {
  antenna = @stations[window.station].book(pass_id, window) else return false
  @outcomes[pass_id] = :tracked(window.station, antenna)
  true
}
