// The key, the roster and the ways to write passes, equipment and plans that the tests share.
import ../pass_lottery { Equipment, Plan, Roster, SharedKey, TimedPass, Window }

pub const forever = u64.max_value()

pub fn shared_key() -> SharedKey {
  SharedKey.from_hex("6b1f0c9ad2e4478391a5be07c3d8f265") else panic("the key is 32 hex digits")
}

pub fn four_stations() -> Roster {
  var roster = Roster()
  for (station, weight) in [("svalbard", 3), ("kiruna", 2), ("tromso", 1), ("rooftop", 0)] {
    roster.add(station, u64(weight)) catch _ { panic("no name is repeated") }
  }

  roster
}

// A pass that each of the stations sees from `start` to `end`.
pub fn seen_by(stations: [Str], id: Str, start: u64, end: u64, priority: Int = 0) -> TimedPass {
  TimedPass { id, priority, windows: stations.map(station => Window { station, start, end }) }
}

pub fn preferring(station: Str, pass: TimedPass) -> TimedPass {
  TimedPass { ..pass, preferred: station }
}

// Gives each of the stations this gear, and leaves the others with the default.
pub fn equip(stations: [Str], gear: Equipment) -> Map<Text, Equipment> {
  Map.of(stations, station => ("{station}", gear))
}

pub fn plan_of(passes: [TimedPass], equipment: Map<Text, Equipment> = Map()) -> Plan {
  Plan(shared_key(), four_stations(), passes, equipment)
}
