// A small federation shares a day's passes, retires a station, and settles a dispute.
import pass_lottery { Pass, Roster, SharedKey }

// A real federation makes 16 random bytes once, and gives them to each station in private.
const demo_key = "6b1f0c9ad2e4478391a5be07c3d8f265"

fn passes() -> List<Pass> {
  [
    Pass { id: "33591/92301", visible_to: ["kiruna", "svalbard", "tromso"] },
    Pass { id: "33591/92302", visible_to: ["kiruna", "svalbard", "tromso", "rooftop"] },
    Pass { id: "43013/47310", visible_to: ["svalbard", "tromso"] },
    Pass { id: "43013/47311", visible_to: ["kiruna", "tromso", "rooftop"] },
    Pass { id: "57166/18342", visible_to: ["kiruna", "svalbard"] },
    Pass { id: "57166/18343", visible_to: ["kiruna", "rooftop"] },
    Pass { id: "25544/60412", visible_to: ["rooftop"] },
    Pass { id: "25544/60413", visible_to: ["perth"] },
  ]
}

fn main() {
  key = SharedKey.from_hex(demo_key) else panic("the demo's key is 32 hex digits")
  var roster = Roster.new()
  roster.add("svalbard", 3)
  roster.add("kiruna", 2)
  roster.add("tromso", 2)
  roster.add("rooftop", 0)  // It only takes passes that the others can't see.

  var smaller = copy roster
  smaller.remove("kiruna")

  Console.print("Pass         Winner    Once kiruna retires")
  for pass in passes() {
    before = roster.winner(key, pass) else "nobody"
    after = smaller.winner(key, pass) else "nobody"
    Console.print("{pass.id}  {before.pad_end(8)}  {if after == before { "same" } else { after }}")
  }

  disputed = passes()[1]
  Console.print("\nWho should have tracked {disputed.id}?")
  for place, ticket in roster.standings(key, disputed) {
    score = ticket.score.hex(16)
    Console.print("{place + 1}. {ticket.station.pad_end(8)}  weight {ticket.weight}  score {score}")
  }
}
