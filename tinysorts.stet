// Sorts the lines within millions of small baskets, and combines the lines that repeat.

pub module

import ./src/combine { Combiner }
import ./src/layout
import ./src/line
import ./src/sorter { Sorter }

pub type Line = line.Line
pub type BadOffsets = layout.BadOffsets

// A stretch is the baskets that are sorted and then combined together. This many lines, with their
// scratch space, stay in a core's second-level cache from the one step to the other.
const stretch_size = 16_384

// Sorts each basket by product and then price, combines the lines that match in both, closes the
// gaps and rewrites the offsets.
//
// Basket i begins at offsets[i], and runs to the next offset or the end of the lines. A closing
// offset equal to lines.size is welcome: it's an empty basket, and becomes the new size.
//
// A total of zero leaves no line, and one that's too large for a line takes as many as it needs.
pub fn normalize(edit lines: List<Line>, edit offsets: [Int]) fails BadOffsets {
  claim succeeds == layout.is_valid(old offsets, old lines.size)
  claim if fails { lines == old lines and offsets == old offsets }

  layout.check(offsets, lines.size)
  lines.truncate(normalize_stretches(edit lines, edit offsets, stretch_size))
}

// Returns how many lines are left at the front of `lines`.
fn normalize_stretches(edit lines: [Line], edit offsets: [Int], max_size: Size) -> Size {
  var sorter = Sorter(), combiner = Combiner()
  var first: Size = 0, kept: Size = 0
  while first < offsets.size {
    next = first + baskets_in_stretch(offsets[first..], lines.size, max_size)
    end = if next < offsets.size { offsets[next] } else { lines.size }
    sorter.sort_baskets(edit lines[..end], offsets[first..next])
    kept = combiner.combine(edit lines, edit offsets[first..next], end, kept)
    first = next
  }

  kept
}

// How many of these baskets make the next stretch. It has at most `max_size` baskets and as many
// lines, unless it's a single basket that's longer.
fn baskets_in_stretch(starts: [Int], end: Size, max_size: Size) -> Size {
  require not starts.is_empty()

  limit = starts[0] + max_size
  if starts.size <= max_size and end <= limit { return starts.size }
  ends = starts[1..].first_items(max_size)
  max(ends.partition_point(basket_end => basket_end <= limit), 1)
}
