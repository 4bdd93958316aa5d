fn roster_of(stations: [(Str, u64)]) -> Roster {
  var roster = Roster()
  for (station, weight) in stations { roster.add(station, weight) }
  roster
}

test "stations are added, reweighted and retired" {
  var roster = roster_of([("kiruna", 3), ("malindi", 0)])
  roster.set_weight("kiruna", 5)
  expect roster.weight("kiruna") == 5 and roster.weight("malindi") == 0
  roster.remove("kiruna")
  expect roster == roster_of([("malindi", 0)])
}

test "a refused edit changes nothing" {
  var roster = roster_of([("kiruna", 3)])
  expect roster.add("kiruna", 4) fails :already_listed("kiruna")
  expect roster.set_weight("Kiruna", 4) fails :not_listed("Kiruna")
  expect roster.remove("kiruna ") fails :not_listed("kiruna ")
  expect roster == roster_of([("kiruna", 3)])
}

expect "{RosterError.already_listed("kiruna")}" == "kiruna is already on the roster"
expect "{RosterError.not_listed("kiruna")}" == "kiruna isn't on the roster"
