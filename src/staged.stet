// A finished stretch, which waits outside the caller's lists until its place in them is known.
import ./line { Line }

pub data Staged { lines: List<Line> = [], starts: List<Int> = [] }

pub fn Staged.line_count(self) -> Size { @lines.size }
pub fn Staged.basket_count(self) -> Size { @starts.size }

// Fills `out` with a wave's lines, leaving out the first `skipped`.
pub fn write_lines(wave: [Staged], skipped: Size, edit out: [Line]) {
  var start: Int = -skipped
  for staged in wave {
    from = max(start, 0)
    to = min(start + staged.line_count(), out.size)
    if from < to {
      out[from..to].copy_from(staged.lines[from - start..to - start])
    }

    start += staged.line_count()
  }
}

// The same for the offsets of a wave whose lines begin at `wave_start`.
pub fn write_offsets(wave: [Staged], wave_start: Size, skipped: Size, edit out: [Int]) {
  var first: Int = -skipped, start = wave_start
  for staged in wave {
    for at in max(first, 0)..min(first + staged.basket_count(), out.size) {
      out[at] = start + staged.starts[at - first]
    }

    first += staged.basket_count()
    start += staged.line_count()
  }
}
