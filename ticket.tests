const max_u64: u64 = 0xffff_ffff_ffff_ffff

fn ticket(station: Str, weight: u64, delay: Delay, score: u64 = 0) -> Ticket {
  Ticket { station, weight, score, delay }
}

fn expect_order(first: Ticket, second: Ticket) {
  expect first.beats(second)
  expect not second.beats(first)
}

test "the shortest delay for its weight wins" {
  expect_order(ticket("b", weight: 1, delay: 9), ticket("a", weight: 1, delay: 10))
  expect_order(ticket("b", weight: 3, delay: 29), ticket("a", weight: 1, delay: 10))
  expect_order(ticket("b", weight: 1, delay: 10), ticket("a", weight: 3, delay: 31))
}

test "products that differ only in the last of 128 bits are told apart" {
  expect_order(
    ticket("b", weight: max_u64 - 1, delay: max_u64),
    ticket("a", weight: max_u64 - 2, delay: max_u64 - 1),
  )
}

test "products that differ only above 64 bits are told apart" {
  expect_order(ticket("b", weight: 1 << 33, delay: 1 << 32), ticket("a", 1 << 32, 1 << 32))
}

test "the worst ticket with a weight beats the best one without" {
  expect_order(ticket("b", weight: 1, delay: max_u64), ticket("a", 0, 1, score: max_u64))
}

test "a tie goes to the higher score, and then to the earlier name" {
  expect_order(ticket("b", weight: 2, delay: 20, score: 1), ticket("a", weight: 1, delay: 10))
  expect_order(ticket("b", weight: 0, delay: 20, score: 1), ticket("a", weight: 0, delay: 10))
  expect_order(ticket("a", weight: 2, delay: 20), ticket("b", weight: 1, delay: 10))
}

test "tied names are ordered by their bytes, and not by length or alphabet" {
  (first, second) = each(("aa", "b"), ("a", "aa"), ("Z", "a"), ("z", "å"), ("s-10", "s-9"))
  expect_order(ticket(first, weight: 1, delay: 10), ticket(second, weight: 1, delay: 10))
}
