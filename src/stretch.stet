// Cuts the baskets into stretches, each of which is small enough to stay in one core's cache.
import parallel

// With its scratch space and the next one's lines, a stretch takes about 600 KB of that cache.
pub const max_lines = 12_288
pub const max_baskets = max_lines / 8

// The baskets from `first` up to `next`, whose lines run from `start` up to `end`.
pub data Stretch { first: Size, next: Size, start: Size, end: Size }

// Each cut waits for memory several times, so groups of this many baskets are cut side by side.
const group_size = 128 * max_baskets

pub fn cut(offsets: [Int], line_count: Size, max_size: Size) -> List<Stretch> {
  groups = parallel.filled_by(offsets.size.ceil_div(group_size), group => {
    next = min((group + 1) * group_size, offsets.size)
    cut_from(group * group_size, offsets[..next], start_of(offsets, line_count, next), max_size)
  })

  groups.flatten()
}

fn cut_from(basket: Size, offsets: [Int], line_count: Size, max_size: Size) -> List<Stretch> {
  var stretches = List<Stretch>(), first = basket
  while first < offsets.size {
    next = first + baskets_in_stretch(offsets[first..], line_count, max_size)
    end = start_of(offsets, line_count, next)
    stretches.push(Stretch { first, next, start: offsets[first], end })
    first = next
  }

  stretches
}

pub fn Stretch.line_count(self) -> Size { @end - @start }

// Where a basket begins. The one after the last begins at the end of the lines.
pub fn start_of(offsets: [Int], line_count: Size, basket: Size) -> Size {
  if basket < offsets.size { offsets[basket] } else { line_count }
}

// How many of these baskets make the next stretch. It has at most `max_size` lines and no more
// baskets than that or `max_baskets`, unless it's a single basket that's longer.
fn baskets_in_stretch(starts: [Int], end: Size, max_size: Size) -> Size {
  require not starts.is_empty()

  limit = starts[0] + max_size
  most = min(max_size, max_baskets)
  if starts.size <= most and end <= limit { return starts.size }
  ends = starts[1..].first_items(most)
  max(ends.partition_point(basket_end => basket_end <= limit), 1)
}
