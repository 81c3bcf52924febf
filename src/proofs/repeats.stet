// Passing each repeat's quantity up to the line before it pools a sorted basket.
import ../line { Line, sort_key }
import ../model { is_in_order, normal_form, total, without_gaps }

pub spec fn is_repeat(lines: [Line], at: Int) -> Bool {
  0 < at < lines.size and sort_key(lines[at - 1]) == sort_key(lines[at])
}

// What this line passes up.
pub spec fn passed_up(lines: [Line], at: Int) -> Int {
  opaque

  decreases lines.size - at
  claim is_repeat(lines, at) or result == 0

  if is_repeat(lines, at) { lines[at].quantity + passed_up(lines, at + 1) } else { 0 }
}

// Whether `left` is what's left of this line afterward.
pub spec fn is_left(left: Line, lines: [Line], at: Int) -> Bool {
  opaque

  0 <= at < lines.size
    and sort_key(left) == sort_key(lines[at])
    and left.quantity == lines[at].quantity + passed_up(lines, at + 1) - passed_up(lines, at)
}

proof fn passing_up_keeps_totals(left: [Line], lines: [Line], item: Int) {
  require left.size <= lines.size, every at in 0..left.size { is_left(left[at], lines, at) }

  spec is_owed = is_repeat(lines, left.size) and sort_key(lines[left.size]) == item

  claim total(left, item)
    == total(lines[..left.size], item) + if is_owed { passed_up(lines, left.size) } else { 0 }

  if left.last() is some(last) { passing_up_keeps_totals(left[..left.size - 1], lines, item) }
}

// Whether the lines from `from` on end up with no quantity, so that they can be dropped.
pub spec fn is_spare(lines: [Line], from: Int) -> Bool {
  0 <= from
    and ((every at in from..lines.size { is_repeat(lines, at) })
      or every at in from..lines.size { lines[at].quantity == 0 })
}

proof fn spare_lines_pass_everything_up(lines: [Line], from: Int, item: Int) {
  require from <= lines.size, is_spare(lines, from)
  decreases lines.size - from

  spec is_owed = is_repeat(lines, from) and sort_key(lines[from]) == item

  claim total(lines[from..], item) == if is_owed { passed_up(lines, from) } else { 0 }
  claim if every at in from..lines.size { lines[at].quantity == 0 } { passed_up(lines, from) == 0 }

  if from < lines.size { spare_lines_pass_everything_up(lines, from + 1, item) }
}

pub proof fn passing_up_finishes(left: [Line], lines: [Line]) {
  require left.size <= lines.size, every at in 0..left.size { is_left(left[at], lines, at) }
  require is_in_order(lines), is_spare(lines, left.size)
  claim without_gaps(left) == normal_form(lines)

  prove every item: Int { total(left, item) == total(lines, item) } by {
    passing_up_keeps_totals(left, lines, item)
    spare_lines_pass_everything_up(lines, left.size, item)
  }

  model.closing_gaps_finishes(left, lines)
}
