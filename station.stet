// One station's antennas, and the passes that are booked on them.
import ./plan_input { Equipment, Window }
import ./timeline { Span, Timeline }

// `start` and `end` are those of the pass's window, so they leave out the turnaround.
pub data Booking { pass_id: Text, antenna: Int, start: u64, end: u64 }

// Antenna 1's timeline comes first.
pub type Station { turnaround: u64, timelines: List<Timeline>, bookings: List<Booking> }

// The equipment has to have passed `check_equipment`.
pub fn Station.new(gear: Equipment) -> Station {
  timelines = List.filled_by(gear.antennas, index => downtime_of(gear, index + 1))
  Station { turnaround: gear.turnaround, timelines, bookings: [] }
}

fn downtime_of(gear: Equipment, antenna: Int) -> Timeline {
  downtimes = gear.downtimes.filter(downtime => downtime.antenna == antenna)
  Timeline(downtimes.map(downtime => Span { start: downtime.start, end: downtime.end }))
}

// Books the pass on the lowest-numbered antenna that has room, and returns that number.
pub fn Station.book(edit self, pass_id: Str, window: Window) -> Int? {
  span = Span { start: window.start, end: i128(window.end) + @turnaround }
  index = try @timelines.find_where(timeline => timeline.is_free(span))
  @timelines[index].add(span)
  @bookings.push(Booking { pass_id, antenna: index + 1, start: window.start, end: window.end })
  index + 1
}

pub fn Station.schedule(self) -> List<Booking> {
  @bookings.sorted_by(booking => (booking.start, booking.antenna))
}
