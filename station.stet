// One station's antennas, and the passes that are booked on them. Its `gear` is its own Equipment.
import ./plan_input { Downtime, Equipment, Window, is_valid_gear }
import ./timeline { Span, Timeline }

// `start` and `end` are those of the pass's window, so they leave out the turnaround.
pub data Booking { pass_id: Text, antenna: Int, start: u64, end: u64 }

// Antenna 1's timeline comes first.
pub type Station {
  pub readonly gear: Equipment,
  pub readonly bookings: List<Booking>,
  timelines: List<Timeline>,
}
  claim is_safe(@gear, @bookings)
  claim @timelines.size == @gear.antennas
  claim every index, timeline in @timelines {
    every span: Span {
      timeline.misses(span) == is_clear(@gear, @bookings, index + 1, span.start, span.end)
    }
  }

pub fn Station.new(gear: Equipment) -> Station {
  proved require is_valid_gear(gear)
  claim result.gear == gear and result.bookings.is_empty()

  timelines = List.filled_by(gear.antennas, index => downtime_of(gear, index + 1))
  Station { gear, bookings: [], timelines }
}

fn downtime_of(gear: Equipment, antenna: Int) -> Timeline {
  proved require is_valid_gear(gear)
  claim every span: Span {
    result.misses(span) == is_clear(gear, [], antenna, span.start, span.end)
  }

  downtimes = gear.downtimes.filter(downtime => downtime.antenna == antenna)
  Timeline(downtimes.map(downtime => Span { start: downtime.start, end: downtime.end }))
}

// Books the pass on the lowest-numbered antenna that has room, and returns that number.
pub fn Station.book(edit self, pass_id: Str, window: Window) -> Int? {
  proved require window.start < window.end
  claim @gear == old @gear
  claim if result is some(antenna) {
    @bookings
        == old @bookings + [Booking { pass_id, antenna, start: window.start, end: window.end }]
      and has_room(@gear, old @bookings, antenna, window)
      and every lower in 1..antenna { not has_room(@gear, old @bookings, lower, window) }
  } else {
    @bookings == old @bookings and is_full(@gear, @bookings, window)
  }

  span = Span { start: window.start, end: i128(window.end) + @gear.turnaround }
  index = try @timelines.find_where(timeline => timeline.is_free(span))
  @timelines[index].add(span)
  @bookings.push(Booking { pass_id, antenna: index + 1, start: window.start, end: window.end })
  index + 1
}

pub fn Station.schedule(self) -> List<Booking> {
  claim is_permutation(result, @bookings)
  claim result.sorted((a, b) => (a.start, a.antenna) < (b.start, b.antenna))

  @bookings.sorted_by(booking => (booking.start, booking.antenna))
}

// Returns the station's next gear, with a downtime for each booking on an antenna that it has.
pub fn Station.carry_over(self, next: Equipment) -> Equipment {
  claim @is_carried_over(next, result)
  claim is_valid_gear(result) == is_valid_gear(next)

  // No window starts as late as the largest u64, so a downtime that's cut off there loses nothing.
  kept = @bookings.filter(booking => booking.antenna <= next.antennas)
  carried = kept.map(booking => Downtime {
    antenna: booking.antenna,
    start: booking.start,
    end: booking.end.saturating_add(@gear.turnaround),
  })

  Equipment { ..next, downtimes: next.downtimes + carried }
}

// Whether an antenna is neither down nor occupied from `start` up to `until`.
pub spec fn is_clear(
  gear: Equipment,
  bookings: [Booking],
  antenna: Int,
  start: Int,
  until: Int,
) -> Bool {
  (every down in gear.downtimes {
    down.antenna != antenna or down.end <= start or until <= down.start
  })
    and every other in bookings {
      other.antenna != antenna or other.end + gear.turnaround <= start or until <= other.start
    }
}

pub spec fn has_room(gear: Equipment, bookings: [Booking], antenna: Int, window: Window) -> Bool {
  1 <= antenna <= gear.antennas
    and is_clear(gear, bookings, antenna, window.start, window.end + gear.turnaround)
}

pub spec fn is_full(gear: Equipment, bookings: [Booking], window: Window) -> Bool {
  every antenna in 1..=gear.antennas { not has_room(gear, bookings, antenna, window) }
}

// Whether each booking is on an antenna that exists, and is clear of downtime and the other
// bookings.
pub spec fn is_safe(gear: Equipment, bookings: [Booking]) -> Bool {
  every at, booking in bookings {
    1 <= booking.antenna <= gear.antennas
      and booking.start < booking.end
      and is_clear(
        gear,
        bookings[..at],
        booking.antenna,
        booking.start,
        booking.end + gear.turnaround,
      )
  }
}

// Whether it has the same gear as it had earlier, and has lost no booking.
pub spec fn Station.extends(self, earlier: Station) -> Bool {
  @gear == earlier.gear and every booking in earlier.bookings { @bookings.has(booking) }
}

// Whether `carried` is `next` with a downtime for each booking on one of its antennas, and no other
// change.
pub spec fn Station.is_carried_over(self, next: Equipment, carried: Equipment) -> Bool {
  carried.antennas == next.antennas
    and carried.turnaround == next.turnaround
    and every down: Downtime {
      carried.downtimes.has(down)
        == (next.downtimes.has(down) or any booking in @bookings {
          booking.antenna <= next.antennas and down == @downtime_for(booking)
        })
    }
}

pub spec fn Station.downtime_for(self, booking: Booking) -> Downtime {
  end = u64(min(booking.end + @gear.turnaround, u64.max_value()))
  Downtime { antenna: booking.antenna, start: booking.start, end }
}
