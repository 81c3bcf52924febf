import ../tests/plain
import ../tests/plumbing { line_of }

// Each line has its own quantity, so one that's taken twice in a tie is noticed.
test "halves are merged however their two products are spread" {
  size = each(0..=9)
  middle = (size + each(0, 1)) / 2
  for left_cut in 0..=middle {
    for right_cut in middle..=size {
      halves = List.filled_by(size, at => {
        cut = if at < middle { left_cut } else { right_cut }
        line_of(if at < cut { 1 } else { 2 }, 0, at)
      })

      var merged = List.filled(size, line_of(0, 0, 0))
      merge(halves, middle, edit merged)
      expect plain.is_sorted_form(merged, halves)
    }
  }
}

test levels {
  32 => 0
  33 => 1
  64 => 1
  65 => 2
}
