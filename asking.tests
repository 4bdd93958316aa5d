import ./tests/federation { four_stations, seen_by, shared_key }

fn stations_asked(id: Str, stations: [Str]) -> List<Text> {
  line_of(shared_key(), four_stations(), seen_by(stations, id, 0, 600))
    .map(window => window.station)
}

test stations_asked {
  "p1", ["rooftop", "tromso", "kiruna", "svalbard"] => ["svalbard", "kiruna", "tromso"]
  "p4", ["rooftop", "tromso", "kiruna", "svalbard"] => ["kiruna", "svalbard", "tromso"]
  "p1", ["troll", "rooftop"] => ["rooftop"]
  "p1", ["troll"]            => []
  "p1", []                   => []
}

test "each station in line comes with its own window" {
  kiruna = Window { station: "kiruna", start: 360, end: 960 }
  svalbard = Window { station: "svalbard", start: 300, end: 900 }
  pass = TimedPass { id: "p5", windows: [kiruna, svalbard] }
  expect line_of(shared_key(), four_stations(), pass) == [svalbard, kiruna]
}

fn ids_in_order(passes: [TimedPass]) -> Text {
  in_order(four_stations(), passes).map(pass => pass.id).join(" ")
}

test "passes are ordered by priority, then by start, then by the bytes of their ids" {
  passes = [
    seen_by(["kiruna"], "last", 0, 600, priority: Int.min_value()),
    seen_by(["kiruna"], "p2", 100, 200),
    seen_by(["kiruna"], "p10", 100, 600),
    seen_by(["kiruna"], "P3", 100, 600),
    seen_by(["kiruna"], "sooner", 99, 900),
    seen_by(["kiruna"], "first", 900, 950, priority: Int.max_value()),
  ]

  expect ids_in_order(passes) == "first sooner P3 p10 p2 last"
}

test "a standby's start counts, though it isn't in line, and an unlisted station's doesn't" {
  (other, expected) = each(("rooftop", "b a"), ("troll", "a b"))
  var b = seen_by(["kiruna"], "b", 200, 600)
  b.windows.push(Window { station: other, start: 0, end: 50 })
  expect ids_in_order([seen_by(["kiruna"], "a", 100, 600), b]) == expected
}
