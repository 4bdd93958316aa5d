// What's proved of the lottery by comparing several calls, in the order of README.md's list.
import ../pass_lottery { Pass, Roster, SharedKey }
import ../published/lottery_steps
import ../shared_key { PassKey }
import ../ticket { draw, weight_only_helps }

// Two stations agree, however each of them built its roster or listed who can see the pass. They
// even agree if their rosters differ, so long as it's only in stations that can't see it.
pub proof fn stations_agree(key: SharedKey, ours: Roster, theirs: Roster, pass: Pass, same: Pass) {
  require pass.id == same.id
  require every name: Text { pass.visible_to.has(name) == same.visible_to.has(name) }
  require every name in pass.visible_to { ours.weight(name) == theirs.weight(name) }

  claim ours.winner(key, pass) == theirs.winner(key, same)
}

// When each station asks about itself, no pass is tracked twice, and none is dropped.
pub proof fn exactly_one_station_acts(key: SharedKey, roster: Roster, pass: Pass, a: Str, b: Str) {
  claim if roster.wins(key, pass, a) and roster.wins(key, pass, b) { a == b }
  claim if roster.wins(key, pass, a) { pass.visible_to.has(a) and roster.weight(a) is not none }
  claim roster.wins(key, pass, a) == (roster.winner(key, pass) == a)
  claim if pass.visible_to.has(a) and roster.weight(a) is not none {
    roster.winner(key, pass) is some(winner) and roster.wins(key, pass, winner)
  }
}

// A retired station wins nothing, and every pass that it didn't hold keeps its winner.
pub fn remove_moves_only_its_passes(key: SharedKey, edit roster: Roster, station: Str, pass: Pass) {
  spec before = (old roster).winner(key, pass)

  claim roster.winner(key, pass) != station
  claim if before != station { roster.winner(key, pass) == before }

  roster.remove(station)
}

// A new station takes passes from the others, but none moves between them.
pub fn add_moves_passes_only_to_it(
  key: SharedKey,
  edit roster: Roster,
  station: Str,
  weight: u64,
  pass: Pass,
) {
  spec before = (old roster).winner(key, pass)

  claim if (old roster).weight(station) is none { succeeds and roster.weight(station) == weight }
  claim roster.winner(key, pass) == before or roster.winner(key, pass) == station

  roster.add(station, weight)
}

// Raising a station's weight only moves passes to it, and lowering it only moves passes from it.
pub fn set_weight_moves_only_its_passes(
  key: SharedKey,
  edit roster: Roster,
  station: Str,
  weight: u64,
  pass: Pass,
) {
  spec before = (old roster).winner(key, pass)

  claim if (old roster).weight(station) is some(old_weight) {
    succeeds
      and roster.weight(station) == weight
      and (roster.winner(key, pass) == before
        or (weight > old_weight and roster.winner(key, pass) == station)
        or (weight < old_weight and before == station))
  }

  roster.set_weight(station, weight)

  // If the winner changed, this is the other station that held the pass or now holds it.
  spec rival = (if before == station { roster.winner(key, pass) } else { before }) else station
  spec pass_key = PassKey(key, pass.id)
  spec rival_ticket = draw(pass_key, rival, roster.weight(rival) else 0)
  spec previous = (old roster).weight(station) else 0
  proof weight_only_helps(pass_key, station, previous, weight, rival_ticket)
  proof weight_only_helps(pass_key, station, weight, previous, rival_ticket)
}

// A station's ticket is the one that every version of this package gives it.
pub proof fn tickets_are_as_published(key: [u8; 16], pass_id: Str, station: Str, weight: u64) {
  spec entry = draw(PassKey(SharedKey(key), pass_id), station, weight)

  claim entry.score == lottery_steps.score(key, pass_id, station)
  claim entry.delay == lottery_steps.delay(entry.score)
}

// So is a pass's winner. Only one station can beat all the others, so this leaves no choice.
pub proof fn winner_is_as_published(key: [u8; 16], roster: Roster, pass: Pass, rival: Str) {
  require pass.visible_to.has(rival)

  claim if roster.weight(rival) is some(rival_weight) {
    roster.winner(SharedKey(key), pass) is some(winner)
      and roster.weight(winner) is some(weight)
      and (winner == rival
        or lottery_steps.beats(key, pass.id, winner, weight, rival, rival_weight))
  }

  winner = roster.winner(SharedKey(key), pass) else return
  tickets_are_as_published(key, pass.id, winner, roster.weight(winner) else 0)
  tickets_are_as_published(key, pass.id, rival, roster.weight(rival) else 0)
}

// Each station in the standings takes the pass once those above it have been retired.
pub proof fn next_in_line_wins(
  key: SharedKey,
  roster: Roster,
  later: Roster,
  pass: Pass,
  place: Size,
) {
  spec standings = roster.standings(key, pass)

  require place < standings.size
  require every name in pass.visible_to {
    is_retired = any entry in standings[..place] { entry.station == name }
    later.weight(name) == if is_retired { none } else { roster.weight(name) }
  }

  claim later.winner(key, pass) == standings[place].station

  // It hasn't been retired itself, and every other station that's left stood below it.
  next = standings[place]
  prove later.weight(next.station) == next.weight
  prove later.is_first(key, pass.id, pass.visible_to, next.station)
}
