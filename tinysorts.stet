// Sorts the lines within millions of small baskets, and combines the lines that repeat.

pub module

import ./src/layout
import ./src/line
import ./src/model { baskets_of, normal_form }
import ./src/stretch
import ./src/tracing { Scan }
import ./src/waves
import ./src/wide { Wide }

pub type Line = line.Line
pub type BadOffsets = layout.BadOffsets
pub type Trace = tracing.Trace
pub type Destination = tracing.Destination
pub type Carried = tracing.Carried
pub type NoSuchLine = tracing.NoSuchLine
pub type WrongLength = tracing.WrongLength
pub type SumTooLarge = tracing.SumTooLarge
pub type StepTooSmall = tracing.StepTooSmall

// A call with fewer lines and baskets than this isn't worth setting up a worker for.
const min_for_waves = 1500

// Sorts each basket by product and then price, combines the lines that match in both, closes the
// gaps and rewrites the offsets.
//
// Basket i begins at offsets[i], and runs to the next offset or the end of the lines. A closing
// offset equal to lines.size is welcome: it's an empty basket, and becomes the new size.
//
// A total of zero leaves no line, and one that's too large for a line takes as many as it needs.
pub fn normalize(edit lines: List<Line>, edit offsets: [Int]) fails BadOffsets {
  claim succeeds == layout.is_valid(old offsets, old lines.size)
  claim if fails fault { layout.is_first_fault(fault, old offsets, old lines.size) }
  claim if fails { lines == old lines and offsets == old offsets }
  claim never panics
  claim terminates

  // The new offsets describe the new lines, and each basket has become its own normal form.
  claim if succeeds { layout.is_valid(offsets, lines.size) }
  claim if succeeds {
    baskets_of(lines, offsets)
      == baskets_of(old lines, old offsets).map(basket => normal_form(basket))
  }

  layout.check(offsets, lines.size)
  lines.truncate(normalize_checked(edit lines, edit offsets))
  proof model.reading_back(lines, offsets, baskets_of(old lines, old offsets), 0)
}

// Does just what `normalize` does, and returns a trace of where each scanned line went.
pub fn normalize_traced(edit lines: List<Line>, edit offsets: [Int]) -> Trace fails BadOffsets {
  claim succeeds == layout.is_valid(old offsets, old lines.size)
  claim if fails fault { layout.is_first_fault(fault, old offsets, old lines.size) }
  claim if fails { lines == old lines and offsets == old offsets }
  claim never panics
  claim terminates
  claim if succeeds { layout.is_valid(offsets, lines.size) }
  claim if succeeds {
    baskets_of(lines, offsets)
      == baskets_of(old lines, old offsets).map(basket => normal_form(basket))
  }

  // proved.stet says what this means for a caller.
  claim if succeeds {
    result.records(
      (old lines).map(one => line.sort_key(one)),
      old offsets + [old lines.size],
      lines,
      offsets + [lines.size],
    )
  }

  scan = Scan(lines, offsets)
  normalize(edit lines, edit offsets)
  proof tracing.normalizing_sorts(old lines, old offsets, lines, offsets)
  tracing.of(scan, lines, offsets)
}

// Returns how many lines are left at the front of `lines`.
fn normalize_checked(edit lines: [Line], edit offsets: [Int]) -> Size {
  spec baskets = baskets_of(old lines, old offsets)

  proved require model.are_bounds(offsets, lines.size)
  claim result <= lines.size and lines[..result] == model.joined(baskets)
  claim model.are_new_offsets(offsets, baskets, 0)

  if lines.size + offsets.size >= min_for_waves {
    return waves.normalize(edit lines, edit offsets, stretch.max_lines)
  }

  var wide = Wide()
  wide.normalize(edit lines, edit offsets, 0)
}
