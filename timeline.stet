// The times at which one antenna is taken, whether by a pass or by a downtime.

// From `start` up to `end`, which isn't part of it. A turnaround can put `end` beyond 64 bits.
pub data Span { start: i128, end: i128 } where start < end

// Priorities can book an antenna in any order. In one long list, each booking might then have to
// shift all the others, so the spans are kept in blocks of at most this many.
const block_size = 256

pub type Timeline { blocks: List<List<Span>> }
  // The spans are in order of time, and none overlaps another.
  claim every spans in @blocks { spans.size > 0 and is_in_order(spans) }
  claim every j in 0..@blocks.size {
    every i in 0..j { all_before(@blocks[i], @blocks[j]) }
  }

// The spans may overlap, and be in any order.
pub fn Timeline.new(take spans: List<Span>) -> Timeline {
  claim every probe: Span {
    result.misses(probe) == every span in old spans { apart(span, probe) }
  }

  spans.sort_by(span => span.start)
  var timeline = Timeline { blocks: [] }, taken_until = i128.min_value()
  for at, span in spans {
    invariant every probe: Span {
      timeline.misses(probe) == every done in spans[..at] { apart(done, probe) }
    }

    invariant every done in spans[..at] { done.end <= taken_until }
    invariant taken_until == i128.min_value() or any done in spans[..at] { done.end == taken_until }

    if span.end <= taken_until { continue }
    timeline.add(Span { start: max(span.start, taken_until), end: span.end })
    taken_until = span.end
  }

  timeline
}

pub fn Timeline.is_free(self, span: Span) -> Bool {
  claim result == @misses(span)

  if @blocks.is_empty() { return true }
  (block, index) = @place_after(span.start)
  next = @blocks[block].get(index) else return true
  span.end <= next.start
}

pub fn Timeline.add(edit self, span: Span) {
  proved require @misses(span)
  claim every probe: Span {
    @misses(probe) == ((old self).misses(probe) and apart(span, probe))
  }

  if @blocks.is_empty() {
    @blocks.push([span])
    return
  }

  (block, index) = @place_after(span.start)
  @blocks[block].insert(index, span)
  if @blocks[block].size > block_size { @split(block) }
}

// Returns the block and index of the first span that ends after `time`, or else the end of the last
// block.
fn Timeline.place_after(self, time: i128) -> (Size, Size) {
  require @blocks.size > 0
  claim result.0 < @blocks.size and result.1 <= @blocks[result.0].size
  claim every spans in @blocks[..result.0] {
    every span in spans { span.end <= time }
  }

  claim every span in @blocks[result.0][..result.1] { span.end <= time }
  claim if @blocks[result.0].get(result.1) is some(next) {
    time < next.end
  } else {
    result.0 == @blocks.size - 1
  }

  block = @blocks[..@blocks.size - 1].partition_point(spans => spans[spans.size - 1].end <= time)
  (block, @blocks[block].partition_point(span => span.end <= time))
}

fn Timeline.split(edit self, block: Size) {
  require block < @blocks.size and @blocks[block].size > block_size
  claim every probe: Span { @misses(probe) == (old self).misses(probe) }

  later = @blocks[block].split_off(block_size / 2)
  @blocks.insert(block + 1, later)
}

pub spec fn apart(a: Span, b: Span) -> Bool { a.end <= b.start or b.end <= a.start }

pub spec fn Timeline.misses(self, probe: Span) -> Bool {
  every spans in @blocks {
    every span in spans { apart(span, probe) }
  }
}

spec fn is_in_order(spans: [Span]) -> Bool {
  every j in 0..spans.size {
    every i in 0..j { spans[i].end <= spans[j].start }
  }
}

spec fn all_before(earlier: [Span], later: [Span]) -> Bool {
  every a in earlier {
    every b in later { a.end <= b.start }
  }
}
