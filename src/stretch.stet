// Cuts the baskets into stretches, each of which is small enough to stay in one core's cache.

pub const max_lines = 16_384
pub const max_baskets = max_lines / 8

// The baskets from `first` up to `next`, whose lines run from `start` up to `end`.
pub data Stretch { first: Size, next: Size, start: Size, end: Size }

// The stretch that begins with basket `first`.
pub fn Stretch.new(offsets: [Int], line_count: Size, first: Size, max_size: Size) -> Stretch {
  next = first + baskets_in_stretch(offsets[first..], line_count, max_size)
  Stretch { first, next, start: offsets[first], end: start_of(offsets, line_count, next) }
}

pub fn Stretch.line_count(self) -> Size { @end - @start }

// Where a basket begins. The one after the last begins at the end of the lines.
pub fn start_of(offsets: [Int], line_count: Size, basket: Size) -> Size {
  if basket < offsets.size { offsets[basket] } else { line_count }
}

// How many of these baskets make the next stretch. It has at most `max_size` lines and no more
// baskets than that or `max_baskets`, unless it's a single basket that's longer.
fn baskets_in_stretch(starts: [Int], end: Size, max_size: Size) -> Size {
  require not starts.is_empty()

  limit = starts[0] + max_size
  most = min(max_size, max_baskets)
  if starts.size <= most and end <= limit { return starts.size }
  ends = starts[1..].first_items(most)
  max(ends.partition_point(basket_end => basket_end <= limit), 1)
}
