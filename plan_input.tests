import ./tests/federation { equip }

fn pass_of(id: Str, windows: [(Str, u64, u64)]) -> TimedPass {
  TimedPass { id, windows: windows.map(((station, start, end)) => Window { station, start, end }) }
}

test "ids may not repeat" {
  (p1, p2) = (pass_of("p1", [("kiruna", 0, 600)]), pass_of("p2", [("kiruna", 0, 600)]))
  expect check_passes([p1, p2, pass_of("P1", [])]) succeeds
  expect check_passes([p1, p2, pass_of("p1", [])]) fails :repeated_id("p1")
}

test "a pass has at most one window for a station" {
  pass = pass_of("p1", [("kiruna", 0, 600), ("tromso", 0, 600), ("kiruna", 900, 1500)])
  expect check_passes([pass]) fails :two_windows("p1", "kiruna")
}

test "a window ends after it starts" {
  expect check_passes([pass_of("p1", [("kiruna", 600, 601)])]) succeeds
  expect check_passes([pass_of("p1", [("kiruna", 600, each(600, 599))])]) fails :empty_window(
    "p1",
    "kiruna",
  )
}

fn check_station(station: Str, gear: Equipment) {
  var roster = Roster()
  roster.add("kiruna", 0)
  check_equipment(roster, equip([station], gear))
}

test "a station has 1 to 64 antennas" {
  expect check_station("kiruna", Equipment { antennas: each(1, 64) }) succeeds
  antennas = each(0, 65, -1, Int.max_value())
  expect check_station("kiruna", Equipment { antennas }) fails :bad_antenna_count(
    "kiruna",
    antennas,
  )
}

fn down(antenna: Int, start: u64, end: u64) -> Equipment {
  Equipment {
    downtimes: [Downtime { antenna: 1, start: 0, end: 1 }, Downtime { antenna, start, end }],
  }
}

test "a downtime ends after it starts, and is for an antenna that exists" {
  expect check_station("kiruna", down(1, 0, 50)) succeeds
  expect check_station("kiruna", down(1, 50, each(40, 50))) fails :empty_downtime("kiruna")
  antenna = each(2, 0, -1)
  expect check_station("kiruna", down(antenna, 0, 50)) fails :no_such_antenna("kiruna", antenna)
}

expect check_station("troll", Equipment {}) fails :unknown_station("troll")

fn wording(error: PlanError) -> Text { "{error}" }

test wording {
  :repeated_id("p1")               => "more than one pass is called p1"
  :two_windows("p1", "kiruna")     => "pass p1 has two windows for kiruna"
  :empty_window("p1", "kiruna")    => "pass p1's window for kiruna doesn't end after it starts"
  :bad_antenna_count("kiruna", 65) => "kiruna has 65 antennas, and must have 1 to 64"
  :empty_downtime("kiruna")        => "a downtime at kiruna doesn't end after it starts"
  :no_such_antenna("kiruna", 2)    => "kiruna has no antenna 2 to take down"
  :unknown_station("troll")        => "troll isn't on the roster"
  :unknown_pass("p2")              => "the plan has no pass called p2"
}
