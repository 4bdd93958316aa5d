// Times the choice of a winner, as more and more of a roster's stations can see each pass.
import pass_lottery { Pass, Roster, SharedKey }

const stations = 10_000

fn main() {
  key = SharedKey([7; 16])
  var roster = Roster()
  for i in 0..stations { roster.add("station-{i}", u64(1 + i % 10)) }

  for visible in [2, 8, 100, stations] {
    passes = List.filled_by(100, orbit => Pass {
      id: "25544/{orbit}",
      visible_to: List.filled_by(visible, i => "station-{(orbit * 97 + i) % stations}"),
    })

    rounds = 200_000 / visible
    var checksum = 0
    start = Clock.monotonic()
    for _ in 0..rounds {
      for pass in passes { checksum += roster.winner(key, pass)?.size else 0 }
    }

    nanoseconds = (Clock.monotonic() - start).micros() * 1000 / (rounds * passes.size)
    Console.print("{visible} stations: {nanoseconds} ns a pass (checksum {checksum})")
  }
}
