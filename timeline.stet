// The times at which one antenna is taken, whether by a pass or by a downtime.

// From `start` up to `end`, which isn't part of it. A turnaround can put `end` beyond 64 bits.
pub data Span { start: i128, end: i128 } where start < end

// Priorities can book an antenna in any order. In one long list, each booking might then have to
// shift all the others, so the spans are kept in blocks of at most this many.
const block_size = 256

// The spans are in order of time, and none overlaps another.
pub type Timeline { blocks: List<List<Span>> }

// The spans may overlap, and be in any order.
pub fn Timeline.new(take spans: List<Span>) -> Timeline {
  spans.sort_by(span => span.start)
  var timeline = Timeline { blocks: [] }, taken_until = i128.min_value()
  for span in spans {
    if span.end <= taken_until { continue }
    timeline.add(Span { start: max(span.start, taken_until), end: span.end })
    taken_until = span.end
  }

  timeline
}

pub fn Timeline.is_free(self, span: Span) -> Bool {
  if @blocks.is_empty() { return true }
  (block, index) = @place_after(span.start)
  next = @blocks[block].get(index) else return true
  span.end <= next.start
}

// The span has to be free.
pub fn Timeline.add(edit self, span: Span) {
  if @blocks.is_empty() {
    @blocks.push([span])
    return
  }

  (block, index) = @place_after(span.start)
  @blocks[block].insert(index, span)
  if @blocks[block].size > block_size { @split(block) }
}

// Returns the block and index of the first span that ends after `time`, or else the end of the last
// block.
fn Timeline.place_after(self, time: i128) -> (Size, Size) {
  require @blocks.size > 0

  block = @blocks[..@blocks.size - 1].partition_point(spans => spans[spans.size - 1].end <= time)
  (block, @blocks[block].partition_point(span => span.end <= time))
}

fn Timeline.split(edit self, block: Size) {
  require block < @blocks.size and @blocks[block].size > block_size

  later = @blocks[block].split_off(block_size / 2)
  @blocks.insert(block + 1, later)
}
