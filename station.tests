import ./plan_input { Downtime }
import ./tests/federation { forever }

fn during(start: u64, end: u64) -> Window { Window { station: "svalbard", start, end } }

test "a pass goes on the lowest-numbered antenna that has room" {
  var station = Station(Equipment { antennas: 64 })
  for antenna in 1..=64 { expect station.book("p{antenna}", during(0, 600)) == antenna }
  expect station.book("p65", during(599, 700)) is none
  expect station.book("p65", during(600, 700)) == 1
}

test "a turnaround keeps passes apart, whichever was booked first" {
  var station = Station(Equipment { turnaround: 60 })
  expect station.book("p1", during(1000, 1600)) == 1
  expect station.book("p2", each(during(1659, 1900), during(500, 941))) is none
  expect station.book("p3", during(1660, 1900)) == 1
  expect station.book("p4", during(500, 940)) == 1
}

test "an antenna mustn't go down during a turnaround, and needs none after a downtime" {
  downtimes: List<Downtime> = [Downtime { antenna: 1, start: 1000, end: 2000 }]
  var station = Station(Equipment { antennas: 2, turnaround: 60, downtimes })
  expect station.book("p1", during(500, 941)) == 2
  expect station.book("p2", during(500, 940)) == 1
  expect station.book("p3", during(1999, 2600)) == 2
  expect station.book("p4", during(2000, 2600)) == 1
}

test "a turnaround may run past the end of 64-bit time" {
  var station = Station(Equipment { turnaround: forever })
  expect station.book("p1", during(forever - 1, forever)) == 1
  expect station.book("p2", during(0, 1)) is none
}

test "a schedule is in order of start, and then of antenna" {
  var station = Station(Equipment { antennas: 2 })
  for (id, start, end) in [("a", 900, 950), ("b", 100, 920), ("c", 100, 200), ("d", 0, 50)] {
    _ = station.book(id, during(u64(start), u64(end)))
  }

  expect station.schedule() == [
    Booking { pass_id: "d", antenna: 1, start: 0, end: 50 },
    Booking { pass_id: "c", antenna: 1, start: 100, end: 200 },
    Booking { pass_id: "b", antenna: 2, start: 100, end: 920 },
    Booking { pass_id: "a", antenna: 1, start: 900, end: 950 },
  ]
}
