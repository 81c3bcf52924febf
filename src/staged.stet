// A finished stretch, which waits outside the caller's lists until its place in them is known.
import ./line { Line }
import ./packing { Packing }
import ./plan { Basket }
import ./stretch { start_of }

pub data Staged {
  packing: Packing = Packing {},
  keys: List<Int> = [],  // Only the first `line_count` of these are in use.
  line_count: Size = 0,
  starts: List<u16> = [],

  // The baskets whose keys only hold a place, and their real lines.
  odd_baskets: List<Basket> = [],
  odd_starts: List<Int> = [],
  odd_lines: List<Line> = [],
}

pub fn Staged.clear(edit self) {
  @line_count = 0
  @starts.clear()
  @odd_baskets.clear()
  @odd_starts.clear()
  @odd_lines.clear()
}

// Its lines are those that are added to `odd_lines` next.
pub fn Staged.begin_odd_basket(edit self, basket: Basket) {
  @odd_baskets.push(basket)
  @odd_starts.push(@odd_lines.size)
}

pub fn Staged.odd_basket(self, at: Size) -> [Line] {
  @odd_lines[@odd_starts[at]..start_of(@odd_starts, @odd_lines.size, at + 1)]
}

// Fills `out` with the lines from `first` on.
fn Staged.write(self, first: Size, edit out: [Line]) {
  if @odd_lines.size < @line_count { @packing.unpack(@keys[first..][..out.size], edit out) }
  for at, basket in @odd_baskets {
    lines = @odd_basket(at)
    start = Int(@starts[basket]) - first
    from = max(start, 0)
    to = min(start + lines.size, out.size)
    if from < to { out[from..to].copy_from(lines[from - start..to - start]) }
  }
}

pub fn Staged.basket_count(self) -> Size { @starts.size }

// Fills `out` with a wave's lines, leaving out the first `skipped`.
pub fn write_lines(wave: [Staged], skipped: Size, edit out: [Line]) {
  var start: Int = -skipped
  for staged in wave {
    from = max(start, 0)
    to = min(start + staged.line_count, out.size)
    if from < to { staged.write(from - start, edit out[from..to]) }

    start += staged.line_count
  }
}

// The same for the offsets of a wave whose lines begin at `wave_start`.
pub fn write_offsets(wave: [Staged], wave_start: Size, skipped: Size, edit out: [Int]) {
  var first: Int = -skipped, start = wave_start
  for staged in wave {
    from = max(first, 0)
    to = min(first + staged.basket_count(), out.size)
    if from < to {
      add_start(staged.starts[from - first..to - first], start, edit out[from..to])
    }

    first += staged.basket_count()
    start += staged.line_count
  }
}

simd fn add_start(starts: [u16], start: Size, edit offsets: [Int]) {
  require offsets.size == starts.size

  for at in 0..starts.size { offsets[at] = start + starts[at] }
}
