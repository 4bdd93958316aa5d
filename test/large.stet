// Runs a very large federation: 100,000 stations, all of which can see every pass.
import pass_lottery { Pass, Roster, SharedKey }

const stations = 100_000

fn main() {
  key = SharedKey([7; 16])
  var pass = Pass { id: "", visible_to: List.filled_by(stations, i => "station-{i}") }
  var roster = Roster()
  for i, name in pass.visible_to { roster.add(name, 0xffff_ffff_ffff_ffff - u64(i)) }

  for orbit in 0..5 {
    pass.id = "25544/{orbit}"
    standings = roster.standings(key, pass)
    if standings.size != stations - 2 * orbit { panic("a station is missing from the standings") }
    for ticket in standings[..2] {
      if not roster.wins(key, pass, ticket.station) { panic("the next in line didn't win") }
      roster.remove(ticket.station)
    }
  }
}
