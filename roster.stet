// The federation's stations, and the lottery that picks one of them for each pass. Plans rest on
// this file, and it uses nothing of theirs.
part of pass_lottery

import ./shared_key { PassKey }
import ./ticket { draw, ranks_before }

// Every station has to describe a pass in the same way. So make its id from what they all agree on,
// such as a catalog number and an orbit number, and not from one station's own rise time.
// `visible_to` names the stations that can see it, in any order. Repeats make no difference, and
// nor do names that aren't on the roster.
pub data Pass { id: Text, visible_to: List<Text> }

// The federation's stations, and their capacity weights. Names are compared byte for byte.
pub type Roster { weights: Map<Text, u64> }

Roster is Equal

pub type RosterError = already_listed(Text) | not_listed(Text)

RosterError is Shown {
  fn text(self) -> Text {
    match self {
      :already_listed(station) => "{station} is already on the roster"
      :not_listed(station) => "{station} isn't on the roster"
    }
  }
}

pub fn Roster.new() -> Roster {
  claim every station: Text { result.weight(station) is none }

  Roster { weights: Map() }
}

// Returns none for a station that isn't on the roster.
pub fn Roster.weight(self, station: Str) -> u64? { try @weights.get(station) }

internal fn Roster.stations(self) -> List<Text> { @weights.keys() }

// A second entry is refused, or the weight would depend on the order of an operator's list.
pub fn Roster.add(edit self, station: Str, weight: u64) fails RosterError {
  claim fails == ((old self).weight(station) is not none)
  claim if succeeds { @weight(station) == weight } else { identical(self, old self) }
  claim @matches_apart_from(old self, station)

  if @weights.has(station) { fail :already_listed(station) }
  @weights[station] = weight
}

pub fn Roster.set_weight(edit self, station: Str, weight: u64) fails RosterError {
  claim fails == ((old self).weight(station) is none)
  claim if succeeds { @weight(station) == weight } else { identical(self, old self) }
  claim @matches_apart_from(old self, station)

  edit listed = @weights.get(station) else fail :not_listed(station)
  listed = weight
}

// An unknown name is refused, or a typo would leave a retired station winning passes.
pub fn Roster.remove(edit self, station: Str) fails RosterError {
  claim fails == ((old self).weight(station) is none)
  claim @weight(station) is none
  claim if fails { identical(self, old self) }
  claim @matches_apart_from(old self, station)

  if @weights.swap_remove(station) is none { fail :not_listed(station) }
}

// Returns the station that takes the pass, or none if no station on the roster can see it.
pub fn Roster.winner(self, key: SharedKey, pass: Pass) -> Str? {
  from pass
  claim never allocates
  claim (result is none) == every name in pass.visible_to { @weight(name) is none }
  claim if result is some(station) { @is_first(key, pass.id, pass.visible_to, station) }
  claim if result is some(station) {
    pass.visible_to.has(station) and @weight(station) is not none
  }

  // A station with zero weight only wins if no station that can see the pass has any.
  claim if result is some(station) and @weight(station) == 0 {
    every name in pass.visible_to { (@weight(name) else 0) == 0 }
  }

  pass_key = PassKey(key, pass.id)
  var best: Ticket? = none
  for at, station in pass.visible_to {
    invariant (best is none) == every name in pass.visible_to[..at] { @weight(name) is none }
    invariant if best is some(leader) {
      @weight(leader.station) == leader.weight
        and leader == draw(pass_key, leader.station, leader.weight)
        and @is_first(key, pass.id, pass.visible_to[..at], leader.station)
    }

    weight = @weight(station) else continue
    entry = draw(pass_key, station, weight)
    if best is some(leader) and not entry.beats(leader) { continue }
    best = entry
  }

  best?.station
}

// The question that a station asks, with its own name, before it tracks a pass.
pub fn Roster.wins(self, key: SharedKey, pass: Pass, station: Str) -> Bool {
  @winner(key, pass) == station
}

// Returns a ticket for each station on the roster that can see the pass, with the winner's first.
// Each of the rest would win if those above it were retired. When two stations disagree, their
// standings show why: a missing station, another weight, or other scores, which mean another key
// or pass id.
pub fn Roster.standings(self, key: SharedKey, pass: Pass) -> List<Ticket> {
  from pass
  claim result.first()?.station == @winner(key, pass)

  // It has the ticket of each listed station that can see the pass, and no other.
  claim every entry in result {
    pass.visible_to.has(entry.station)
      and @weight(entry.station) == entry.weight
      and entry == draw(PassKey(key, pass.id), entry.station, entry.weight)
  }

  claim every name in pass.visible_to {
    if @weight(name) is some(weight) { result.has(draw(PassKey(key, pass.id), name, weight)) }
  }

  // Each ticket beats all those below it, and no station appears twice.
  claim every lower in 0..result.size {
    every upper in 0..lower {
      ranks_before(result[upper], result[lower]) and result[upper].station != result[lower].station
    }
  }

  pass_key = PassKey(key, pass.id)
  var tickets = List<Ticket>()
  for at, station in pass.visible_to {
    invariant every entry in tickets {
      pass.visible_to.has(entry.station)
        and @weight(entry.station) == entry.weight
        and entry == draw(pass_key, entry.station, entry.weight)
    }

    invariant every name in pass.visible_to[..at] {
      if @weight(name) is some(listed) { tickets.has(draw(pass_key, name, listed)) }
    }

    weight = @weight(station) else continue
    tickets.push(draw(pass_key, station, weight))
  }

  tickets.sort_with((a, b) => a.beats(b))
  prove every entry in tickets { not ranks_before(entry, tickets[0]) }
  prove if tickets.size > 0 { @is_first(key, pass.id, pass.visible_to, tickets[0].station) }
  prove tickets.first()?.station == @winner(key, pass)

  // A name that `visible_to` repeats draws the same ticket each time.
  prove every a in tickets {
    every b in tickets {
      if a.station == b.station { a == b }
    }
  }

  proof ticket.dedup_keeps_the_first(tickets)
  proof ticket.dedup_keeps_the_order(tickets)
  tickets.dedup()
  tickets
}

// Whether a station is both on the roster and among `names`, and comes before every other that is.
pub spec fn Roster.is_first(self, key: SharedKey, id: Str, names: [Text], station: Str) -> Bool {
  pass_key = PassKey(key, id)
  weight = @weight(station) else return false
  names.has(station) and every rival in names {
    if rival != station and @weight(rival) is some(rival_weight) {
      ranks_before(draw(pass_key, station, weight), draw(pass_key, rival, rival_weight))
    }
  }
}

// Whether two rosters say the same of every station but this one.
pub spec fn Roster.matches_apart_from(self, other: Roster, station: Str) -> Bool {
  every name: Text { name == station or @weight(name) == other.weight(name) }
}
