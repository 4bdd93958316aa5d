fn between(start: i128, end: i128) -> Span { Span { start, end } }

test "a span may touch another, but not share a second with it" {
  timeline = Timeline([between(100, 200)])
  expect timeline.is_free(each(between(0, 100), between(200, 300)))
  expect not timeline.is_free(
    each(between(0, 101), between(199, 300), between(150, 151), between(0, 300))
  )
}

test "a long span isn't forgotten for a short one inside it" {
  timeline = Timeline([between(20, 30), between(0, 100), between(40, 110)])
  expect not timeline.is_free(each(between(30, 40), between(109, 120)))
  expect timeline.is_free(between(110, 120))
}

// Small numbers, so that spans often touch and overlap.
data Stretch { start: Int where 0 <= it < 40, length: Int where 1 <= it <= 8 }

fn Stretch.span(self) -> Span { between(@start, @start + @length) }

test "a timeline agrees with a plain list" (first: List<Stretch>, later: List<Stretch>) {
  var taken = first.map(stretch => stretch.span())
  var timeline = Timeline(taken)
  for span in later.map(stretch => stretch.span()) {
    is_free = taken.all(other => other.end <= span.start or span.end <= other.start)
    expect timeline.is_free(span) == is_free
    if is_free {
      timeline.add(span)
      taken.push(span)
    }
  }
}

test "no span is lost as blocks split, in whatever order they're added" {
  (count, stride) = (1009, each(1, 1008, 389))
  var timeline = Timeline([])
  for i in 0..count {
    start = i * stride % count * 10
    timeline.add(between(start, start + 5))
  }

  expect timeline.blocks.size > 3 and timeline.blocks.all(spans => spans.size <= block_size)
  for start in 0..count * 10 by 10 {
    expect timeline.is_free(between(start + 5, start + 10))
    expect not timeline.is_free(between(start - 1, start + 1))
    expect not timeline.is_free(between(start + 4, start + 6))
  }
}
