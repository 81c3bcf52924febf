// Sorts the lines within millions of small baskets, and combines the lines that repeat.

pub module

import ./src/layout
import ./src/line
import ./src/stretch
import ./src/waves
import ./src/wide { Wide }

pub type Line = line.Line
pub type BadOffsets = layout.BadOffsets

// A call with fewer lines and baskets than this isn't worth setting up a worker for.
const min_for_waves = 1500

// Sorts each basket by product and then price, combines the lines that match in both, closes the
// gaps and rewrites the offsets.
//
// Basket i begins at offsets[i], and runs to the next offset or the end of the lines. A closing
// offset equal to lines.size is welcome: it's an empty basket, and becomes the new size.
//
// A total of zero leaves no line, and one that's too large for a line takes as many as it needs.
pub fn normalize(edit lines: List<Line>, edit offsets: [Int]) fails BadOffsets {
  claim succeeds == layout.is_valid(old offsets, old lines.size)
  claim if fails { lines == old lines and offsets == old offsets }

  layout.check(offsets, lines.size)
  lines.truncate(normalize_checked(edit lines, edit offsets))
}

// Returns how many lines are left at the front of `lines`.
fn normalize_checked(edit lines: [Line], edit offsets: [Int]) -> Size {
  if lines.size + offsets.size >= min_for_waves {
    return waves.normalize(edit lines, edit offsets, stretch.max_lines)
  }

  var wide = Wide()
  wide.normalize(edit lines, edit offsets, 0)
}
