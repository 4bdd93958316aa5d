// Lets ground stations agree, without talking, on which of them takes each contested pass.

pub module

must be proved
must not panic
must terminate

import ./shared_key

pub type SharedKey = shared_key.SharedKey

// The federation's stations, and their capacity weights. Names are compared byte for byte.
pub type Roster { weights: Map<Text, u64> }

Roster is Equal

pub type RosterError = already_listed(Text) | not_listed(Text)

RosterError is Shown {
  fn text(self) -> Text {
    match self {
      :already_listed(station) => "{station} is already on the roster"
      :not_listed(station) => "{station} isn't on the roster"
    }
  }
}

pub fn Roster.new() -> Roster {
  claim every station: Text { result.weight(station) is none }

  Roster { weights: Map() }
}

// Returns none for a station that isn't on the roster.
pub fn Roster.weight(self, station: Str) -> u64? { try @weights.get(station) }

// A second entry is refused, or the weight would depend on the order of an operator's list.
pub fn Roster.add(edit self, station: Str, weight: u64) fails RosterError {
  claim fails == ((old self).weight(station) is not none)
  claim if succeeds { @weight(station) == weight } else { identical(self, old self) }
  claim @matches_apart_from(old self, station)

  if @weights.has(station) { fail :already_listed(station) }
  @weights[station] = weight
}

pub fn Roster.set_weight(edit self, station: Str, weight: u64) fails RosterError {
  claim fails == ((old self).weight(station) is none)
  claim if succeeds { @weight(station) == weight } else { identical(self, old self) }
  claim @matches_apart_from(old self, station)

  edit listed = @weights.get(station) else fail :not_listed(station)
  listed = weight
}

// An unknown name is refused, or a typo would leave a retired station winning passes.
pub fn Roster.remove(edit self, station: Str) fails RosterError {
  claim fails == ((old self).weight(station) is none)
  claim @weight(station) is none
  claim if fails { identical(self, old self) }
  claim @matches_apart_from(old self, station)

  if @weights.swap_remove(station) is none { fail :not_listed(station) }
}

// Whether two rosters say the same of every station but this one.
pub spec fn Roster.matches_apart_from(self, other: Roster, station: Str) -> Bool {
  every name: Text { name == station or @weight(name) == other.weight(name) }
}
