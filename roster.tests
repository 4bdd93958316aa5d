fn roster_of(stations: [(Str, u64)]) -> Roster {
  var roster = Roster()
  for (station, weight) in stations { roster.add(station, weight) }
  roster
}

test "stations are added, reweighted and retired" {
  var roster = roster_of([("kiruna", 3), ("malindi", 0)])
  roster.set_weight("kiruna", 5)
  expect roster.weight("kiruna") == 5 and roster.weight("malindi") == 0
  roster.remove("kiruna")
  expect roster == roster_of([("malindi", 0)])
}

test "a refused edit changes nothing" {
  var roster = roster_of([("kiruna", 3)])
  expect roster.add("kiruna", 4) fails :already_listed("kiruna")
  expect roster.set_weight("Kiruna", 4) fails :not_listed("Kiruna")
  expect roster.remove("kiruna ") fails :not_listed("kiruna ")
  expect roster == roster_of([("kiruna", 3)])
}

expect "{RosterError.already_listed("kiruna")}" == "kiruna is already on the roster"
expect "{RosterError.not_listed("kiruna")}" == "kiruna isn't on the roster"

fn key() -> SharedKey {
  SharedKey([0, 1, 2, 3, 4, 5, 6, 7, 8, 9, 10, 11, 12, 13, 14, 15])
}

fn orbit(number: Int, visible_to: [Text]) -> Pass { Pass { id: "25544/{number}", visible_to } }

// Counts the passes that each station takes, out of a series that they can all see.
fn tally(stations: [(Str, u64)], passes: Int) -> Map<Text, Int> {
  roster = roster_of(stations)
  var wins = Map<Text, Int>(), pass = orbit(0, stations.map(((name, _)) => "{name}"))
  for number in 0..passes {
    pass.id = "25544/{number}"
    wins.increment(roster.winner(key(), pass) else panic("every station can see the pass"))
  }

  wins
}

// These came from a separate implementation. If they change, old and new stations will disagree.
test "winners are the same in every version" {
  stations: [(Str, u64); 6] = [("a", 1), ("b", 2), ("c", 3), ("d", 0), ("e", 0), ("f", 2)]
  var winners = ""
  for number in 0..64 {
    var visible_to = List<Text>()
    for bit, (name, _) in stations {
      if (number >> bit) % 2 == 1 { visible_to.push(name) }
    }

    winners.add(roster_of(stations).winner(key(), orbit(number, visible_to)) else "-")
  }

  expect winners == "-abacacadabbcccceabaccccdabacabbffbbcfbbfffafcbbfffbccbcffbbcccf"
  expect tally(stations, 20_000)
    == Map.of_pairs([("a", 2445), ("b", 5000), ("c", 7579), ("f", 4976)])
}

test "nobody takes a pass that no station on the roster can see" {
  roster = roster_of([("kiruna", 3)])
  expect roster.winner(key(), orbit(1, [])) is none
  expect roster.winner(key(), orbit(1, ["Kiruna", "retired"])) is none
  expect not roster.wins(key(), orbit(1, ["retired"]), each("kiruna", "retired"))
  expect Roster().winner(key(), orbit(1, ["kiruna"])) is none
}

test "a station of zero weight takes a pass when the others can't see it" {
  roster = roster_of([("kiruna", 1), ("standby", 0)])
  expect roster.wins(key(), orbit(1, ["standby"]), "standby")
  expect tally([("standby", 0), ("kiruna", 1)], 1000) == Map.of_pairs([("kiruna", 1000)])
}

// A fair lottery strays by more than four standard deviations about once in 16,000 tries.
fn expect_share(wins: Int, passes: Int, share: F64) {
  expected = F64(passes) * share
  expect (F64(wins) - expected).abs() <= 4.0 * (expected * (1.0 - share)).sqrt()
}

test "stations share passes in proportion to their weights" {
  weights: List<u64> = each(
    [1, 1],
    [2, 1],
    [1, 2, 3, 4, 0],
    [999, 1],
    [5, 1, 1, 1, 1, 1, 1, 1, 1, 1, 1],
    [0xffff_ffff_ffff_ffff, 0x5555_5555_5555_5555, 1],
  )

  names = List.filled_by(weights.size, i => "station-{i}")
  wins = tally(List.filled_by(weights.size, i => (names[i][..], weights[i])), 30_000)
  var total = 0.0
  for weight in weights { total += F64(weight) }
  for i, name in names {
    expect_share(wins.get(name) else 0, 30_000, F64(weights[i]) / total)
  }
}

test "stations with similar names share passes evenly" {
  (a, b) = each(
    ("ground-station-north", "ground-station-south"),
    ("kiruna", "Kiruna"),
    ("kiruna", "kiruna "),
  )

  expect_share(tally([(a, 1), (b, 1)], 4000).get(a) else 0, 4000, 0.5)
}

test "stations that all have zero weight share passes evenly" {
  wins = tally([("a", 0), ("b", 0), ("c", 0)], 9000)
  for name in ["a", "b", "c"] { expect_share(wins[name], 9000, 1.0 / 3.0) }
}

// This came from a separate implementation too.
test "long standings are the same in every version" {
  names = List.filled_by(20, i => "Ground-Station-Number-{i}")
  roster = roster_of(List.filled_by(20, i => (names[i][..], u64(i % 5))))
  order = [13, 14, 11, 3, 17, 2, 4, 8, 18, 12, 9, 1, 19, 7, 6, 16, 15, 5, 10, 0]
  expect roster.standings(key(), orbit(1, names)).map(entry => "{entry.station}")
    == order.map(i => names[i])
}

test "every station in long standings takes over in its turn" {
  size = each(7, 8, 21, 65, 300)
  names = List.filled_by(size, i => "station-{i}")
  var roster = roster_of(List.filled_by(size, i => (names[i][..], u64(i % 5))))
  pass = orbit(size, names + ["unlisted"] + names.reversed())
  standings = roster.standings(key(), pass)
  expect standings.size == size
  for entry in standings {
    expect roster.winner(key(), pass) == entry.station
    roster.remove(entry.station)
  }
}

test "the standings say who takes over as each winner retires" (number: Int) {
  var roster = roster_of([("a", 1), ("b", 2), ("c", 0), ("d", 0), ("unseeing", 9)])
  pass = orbit(number, ["d", "a", "b", "unlisted", "a", "c", "d"])
  standings = roster.standings(key(), pass)
  expect standings.size == 4
  for entry in standings {
    expect roster.winner(key(), pass) == entry.station
    expect roster.weight(entry.station) == entry.weight
    roster.remove(entry.station)
  }

  expect roster.standings(key(), pass).is_empty()
}

// A weight of none means that the station isn't on the roster.
fn roster_with_edited(weight: u64?) -> Roster {
  var roster = roster_of([("a", 1), ("b", 2), ("standby", 0)])
  if weight is some(listed) { roster.add("edited", listed) }
  roster
}

// README.md's order for an edit: the station itself is the first to gain, and the last to lose.
test "no pass is dropped while an edit is reaching the stations" {
  // Each place in this list wins at least the passes that those before it do.
  weights: List<u64?> = [none, 0, 1, 5]
  place = each(1..weights.size)
  (more, less) = (roster_with_edited(weights[place]), roster_with_edited(weights[each(0..place)]))

  // Each of the other stations may hold either roster, so one has to act whichever it holds.
  others: List<Text> = ["a", "b", "standby"]
  for number in 0..400 {
    pass = orbit(number, others[number % 4..] + ["edited"])
    expect more.wins(key(), pass, "edited")
      or others.any(station => more.wins(key(), pass, station) and less.wins(key(), pass, station))
  }
}
