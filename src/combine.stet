// The one pass that combines repeated lines, closes the gaps and rewrites the offsets.
import hint
import ./line { Line, sort_key }

// Combines the sorted baskets that begin at `starts`, the last of which runs to `end`, and moves
// them down to begin at `to`. Returns where they now end. `marks` is scratch space.
//
// A loop for each basket would mispredict its exit nearly every time. So one loop runs over all the
// lines, with a mark for each. Going in, a mark is 1 if its line begins a basket. Coming out, it's
// where that line went.
pub fn combine(
  edit lines: [Line],
  edit starts: [Int],
  end: Size,
  to: Size,
  edit marks: List<Int>,
) -> Size {
  require not starts.is_empty(), to <= starts[0] <= end <= lines.size

  from = starts[0]
  size = end - from
  marks.clear()
  marks.grow_to(size + 1, 0)
  for start in starts { marks[start - from] = 1 }

  kept = combine_marked(edit lines[to..end], edit marks[..size])
  marks[size] = kept
  for edit start in starts { start = to + marks[start - from] }

  to + kept
}

// Combines the last `marks.size` lines into the front of `lines`, and returns how many that leaves.
fn combine_marked(edit lines: [Line], edit marks: [Int]) -> Size {
  require marks.size <= lines.size

  gap = lines.size - marks.size
  var kept: Size = 0
  var key = 0, total = 0  // These belong to lines[kept], which may not be finished.
  for at in 0..marks.size {
    line = lines[gap + at]
    is_new = ((sort_key(line) ^ key) | marks[at]) != 0
    if i32.of(total) is none and is_new {
      hint.cold_path()
      kept += write_total(edit lines[kept..gap + at], total)
      total = 0
    }

    kept += Int(is_new & (total != 0))
    marks[at] = kept
    key = sort_key(line)
    total = (total & (Int(is_new) - 1)) + line.quantity

    // If the final total wraps here, write_total replaces it.
    lines[kept] = Line { ..line, quantity: i32.wrap(total) }
  }

  kept + write_total(edit lines[kept..], total)
}

// Writes `total` of the first line's product and price in as few lines as can hold it, fullest
// first, and returns how many that took. It's never more than the lines that the total came from.
fn write_total(edit lines: [Line], total: Int) -> Size {
  var written: Size = 0, rest = total
  while rest != 0 {
    quantity = i32(rest.clamp(i32.min_value(), i32.max_value()))
    lines[written] = Line { ..lines[0], quantity }
    rest -= quantity
    written += 1
  }

  written
}
