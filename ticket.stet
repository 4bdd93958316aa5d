// A station's entry in the lottery for one pass, and the order that decides between two entries.
import u128
import ./delay { Delay, delay_of }
import ./shared_key { PassKey }

pub data Ticket { station: Str, weight: u64, score: u64, delay: Delay }

pub fn draw(key: PassKey, station: Str, weight: u64) -> Ticket {
  from station
  claim result.station == station and result.weight == weight

  score = key.score(station)
  Ticket { station, weight, score, delay: delay_of(score) }
}

// The lower `delay / weight` wins. The two fractions are cross-multiplied, so nothing is rounded.
// A tie, as between two zero weights, goes to the higher score, and then to the earlier name.
pub fn Ticket.beats(self, other: Ticket) -> Bool {
  claim result == ranks_before(self, other)
  claim if @weight > 0 and other.weight == 0 { result }
  claim if @weight == 0 and other.weight > 0 { not result }

  ours = u128.mul_wide(@delay, other.weight)
  theirs = u128.mul_wide(other.delay, @weight)
  if ours != theirs { return ours.less(theirs) }
  if @score != other.score { return @score > other.score }
  @station < other.station
}

// The same order, in unbounded integers.
pub spec fn ranks_before(a: Ticket, b: Ticket) -> Bool {
  if a.delay * b.weight != b.delay * a.weight { return a.delay * b.weight < b.delay * a.weight }
  if a.score != b.score { return a.score > b.score }
  a.station < b.station
}

// Between two stations, exactly one comes first.
pub proof fn order_is_strict(a: Ticket, b: Ticket) {
  claim not (ranks_before(a, b) and ranks_before(b, a))
  claim a.station == b.station or ranks_before(a, b) or ranks_before(b, a)
}

// Without this, the winner could depend on the order in which stations were compared.
pub proof fn order_is_transitive(a: Ticket, b: Ticket, c: Ticket) {
  require ranks_before(a, b), ranks_before(b, c)

  claim ranks_before(a, c)
}

// More weight never costs a station its place.
pub proof fn weight_only_helps(key: PassKey, station: Str, low: u64, high: u64, rival: Ticket) {
  claim if low <= high and ranks_before(draw(key, station, low), rival) {
    ranks_before(draw(key, station, high), rival)
  }
}

pub proof fn dedup_keeps_the_first(tickets: [Ticket]) {
  claim tickets.deduped().first() == tickets.first()
}

// Dropping the repeats from a sorted list leaves no ties, if each station has only one ticket.
pub proof fn dedup_keeps_the_order(tickets: [Ticket]) {
  require tickets.sorted((a, b) => ranks_before(a, b))
  require every a in tickets {
    every b in tickets {
      if a.station == b.station { a == b }
    }
  }

  spec kept = tickets.deduped()

  claim every entry in kept { tickets.has(entry) }
  claim every j in 0..kept.size {
    every i in 0..j {
      ranks_before(kept[i], kept[j]) and kept[i].station != kept[j].station
    }
  }
}
