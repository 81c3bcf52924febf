// Cuts the baskets into stretches, each of which is small enough to stay in one core's cache.
import parallel
import ./line { Line }
import ./model { are_bounds, baskets_of, bound }

// With its scratch space and the next one's lines, a stretch takes about 600 KB of that cache.
// A basket with more lines than this is called huge, and is a stretch by itself.
pub const max_lines = 12_288
pub const max_baskets = max_lines / 8

// The baskets from `first` up to `next`, whose lines run from `start` up to `end`.
pub data Stretch { first: Size, next: Size, start: Size, end: Size }

// Whether it has at least one basket, has just its baskets' lines, and is within the limits. Only
// a single basket may have more than `max_size` lines.
pub spec fn Stretch.suits(self, offsets: [Int], line_count: Int, max_size: Int) -> Bool {
  @first < @next <= min(offsets.size, @first + max_baskets)
    and @start == offsets[@first]
    and @end == bound(offsets, line_count, @next)
    and @start <= @end
    and (@end - @start <= max_size or @next == @first + 1)
}

// Whether the stretches take each of these baskets exactly once, in order.
pub spec fn cover(stretches: [Stretch], first: Int, next: Int) -> Bool {
  if stretches.is_empty() { return first == next }
  stretches[0].first == first
    and stretches[stretches.size - 1].next == next
    and every at in 1..stretches.size { stretches[at].first == stretches[at - 1].next }
}

// Whether these can be the offsets of a stretch that has this many lines.
pub spec fn are_starts(offsets: [Int], line_count: Int) -> Bool {
  0 < offsets.size <= max_baskets
    and line_count <= max_lines
    and offsets[0] <= Size.largest()
    and are_bounds(offsets, offsets[0] + line_count)
}

// The baskets that begin at `offsets`, where `lines` begins with the first of them.
pub spec fn baskets_in(lines: [Line], offsets: [Int]) -> List<List<Line>> {
  baskets_of(lines, offsets.map(offset => offset - (offsets.first() else 0)))
}

// Each cut waits for memory several times, so groups of this many baskets are cut side by side.
const group_size = 128 * max_baskets

pub fn cut(offsets: [Int], line_count: Size, max_size: Size) -> List<Stretch> {
  proved require are_bounds(offsets, line_count)
  claim never panics
  claim cover(result, 0, offsets.size)
  claim every one in result { one.suits(offsets, line_count, max_size) }

  groups = parallel.filled_by(offsets.size.ceil_div(group_size), group => {
    next = min((group + 1) * group_size, offsets.size)
    cut_from(group * group_size, offsets[..next], start_of(offsets, line_count, next), max_size)
  })

  proof groups_cover(groups, offsets.size)
  groups.flatten()
}

proof fn groups_cover(groups: [List<Stretch>], count: Int) {
  require count >= 0
  require every at in 0..groups.size {
    cover(groups[at], min(at * group_size, count), min((at + 1) * group_size, count))
  }

  claim cover(groups.flat_map(group => group), 0, min(groups.size * group_size, count))

  if groups.size > 0 { groups_cover(groups[..groups.size - 1], count) }
}

fn cut_from(basket: Size, offsets: [Int], line_count: Size, max_size: Size) -> List<Stretch> {
  proved require basket <= offsets.size, are_bounds(offsets, line_count)
  claim never panics
  claim cover(result, basket, offsets.size)
  claim every one in result { one.suits(offsets, line_count, max_size) }

  var stretches = List<Stretch>(), first = basket
  while first < offsets.size {
    decreases offsets.size - first

    next = first + baskets_in_stretch(offsets[first..], line_count, max_size)
    end = start_of(offsets, line_count, next)
    stretches.push(Stretch { first, next, start: offsets[first], end })
    first = next
  }

  stretches
}

pub fn Stretch.line_count(self) -> Size { @end - @start }

// Where a basket begins. The one after the last begins at the end of the lines.
pub fn start_of(offsets: [Int], line_count: Size, basket: Size) -> Size {
  if basket < offsets.size { offsets[basket] } else { line_count }
}

// How many of these baskets make the next stretch. It has at most `max_size` lines and no more
// baskets than that or `max_baskets`, unless it's a single huge basket.
fn baskets_in_stretch(starts: [Int], end: Size, max_size: Size) -> Size {
  require not starts.is_empty()
  claim 1 <= result <= min(starts.size, max_baskets)
  claim result == 1 or bound(starts, end, result) <= starts[0] + max_size

  limit = starts[0] + max_size
  most = min(max_size, max_baskets)
  if starts.size <= most and end <= limit { return starts.size }
  ends = starts[1..].first_items(most)
  max(ends.partition_point(basket_end => basket_end <= limit), 1)
}
