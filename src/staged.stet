// A finished stretch, which waits outside the caller's lists until its place in them is known.
import ./line { Line }
import ./model { are_bounds, basket_at, joined, new_offset, normal_form }
import ./packing { Packing }
import ./plan { Basket }
import ./stretch { start_of }

pub data Staged {
  baskets: ProofOnly<List<List<Line>>> = proof_only([]),  // As they were scanned.
  packing: Packing = Packing {},
  has_keys: Bool = false,
  keys: List<Int> = [],  // Only the first `line_count` of these are in use.
  line_count: Size = 0,
  starts: List<u16> = [],

  // The lines that aren't staged as keys. Those are the odd baskets', or all if it has no keys.
  whole_lines: List<Line> = [],

  // The baskets whose keys only hold a place, and where each begins in `whole_lines`.
  odd_baskets: List<Basket> = [],
  odd_starts: List<Int> = [],
}

// Whether it holds its baskets' normal forms, and where each begins.
pub spec fn Staged.is_right(self) -> Bool {
  opaque

  claim if result {
    @line_count == joined(@baskets).size and @starts.size == @baskets.size
  }

  lines = joined(@baskets)
  @line_count == lines.size
    and @starts.size == @baskets.size
    and (every basket in 0..@starts.size { @starts[basket] == new_offset(@baskets, basket) })
    and if @has_keys {
      @are_odd_ones_right() and @line_count <= @keys.size and every at in 0..@line_count {
        @is_odd_line(at, @odd_baskets.size) or @packing.line_of(@keys[at]) == lines[at]
      }
    } else {
      @whole_lines == lines
    }
}

pub spec fn Staged.are_odd_ones_right(self) -> Bool {
  @odd_starts.size == @odd_baskets.size
    and are_bounds(@odd_starts, @whole_lines.size)
    and every at in 0..@odd_baskets.size {
      @odd_baskets[at] < @baskets.size
        and basket_at(@whole_lines, @odd_starts, at) == normal_form(@baskets[@odd_baskets[at]])
    }
}

// Whether this finished line is in one of the first `count` odd baskets.
pub spec fn Staged.is_odd_line(self, line: Int, count: Int) -> Bool {
  any at in 0..min(count, @odd_baskets.size) {
    new_offset(@baskets, @odd_baskets[at]) <= line < new_offset(@baskets, @odd_baskets[at] + 1)
  }
}

pub fn Staged.clear(edit self) {
  @line_count = 0
  @starts.clear()
  @odd_baskets.clear()
  @odd_starts.clear()
  @whole_lines.clear()
}

// Its lines are those that are added to `whole_lines` next.
pub fn Staged.begin_odd_basket(edit self, basket: Basket) {
  @odd_baskets.push(basket)
  @odd_starts.push(@whole_lines.size)
}

pub fn Staged.odd_basket(self, at: Size) -> [Line] {
  @whole_lines[@odd_starts[at]..start_of(@odd_starts, @whole_lines.size, at + 1)]
}

// Fills `out` with the lines from `first` on.
fn Staged.write(self, first: Size, edit out: [Line]) {
  proved require @is_right(), first + out.size <= @line_count
  claim never panics
  claim out == joined(@baskets)[first..first + out.size]

  if not @has_keys {
    out.copy_from(@whole_lines[first..][..out.size])
    return
  }

  @packing.unpack(@keys[first..][..out.size], edit out)
  for at, basket in @odd_baskets {
    invariant every line in 0..out.size {
      out[line] == joined(@baskets)[first + line]
        or (@is_odd_line(first + line, @odd_baskets.size) and not @is_odd_line(first + line, at))
    }

    lines = @odd_basket(at)
    proof model.joined_basket(@baskets, basket)
    start = Int(@starts[basket]) - first
    from = max(start, 0)
    to = min(start + lines.size, out.size)
    if from < to { out[from..to].copy_from(lines[from - start..to - start]) }
  }
}

pub fn Staged.basket_count(self) -> Size { @starts.size }

pub spec fn are_right(wave: [Staged]) -> Bool {
  every at in 0..wave.size { wave[at].is_right() }
}

// All of a wave's baskets, as they were scanned.
pub spec fn scanned(wave: [Staged]) -> List<List<Line>> {
  opaque

  claim wave.size > 0 or result.is_empty()

  wave.flat_map(staged => staged.baskets)
}

pub proof fn scanning_one_more(wave: [Staged], at: Int) {
  require 0 <= at < wave.size
  claim scanned(wave[..at + 1]) == scanned(wave[..at]) + wave[at].baskets
  claim scanned(wave[..at + 1]).is_prefix_of(scanned(wave))
}

// Where one stretch's lines and offsets are among its wave's.
proof fn placing(wave: [Staged], at: Int) {
  require 0 <= at < wave.size, are_right(wave)

  spec all = scanned(wave)
  spec first = scanned(wave[..at]).size
  spec next = scanned(wave[..at + 1]).size

  claim next == first + wave[at].starts.size and next <= all.size
  claim new_offset(all, next) == new_offset(all, first) + wave[at].line_count
  claim new_offset(all, next) <= joined(all).size
    and joined(all)[new_offset(all, first)..new_offset(all, next)] == joined(wave[at].baskets)
  claim every basket in first..next {
    new_offset(all, basket) == new_offset(all, first) + wave[at].starts[basket - first]
  } by {
    model.offset_in_part(all, first, next, basket)
  }

  scanning_one_more(wave, at)
  model.joined_part(all, first, next)
}

// How many lines and baskets a wave has.
pub fn counts(wave: [Staged]) -> (Size, Size) {
  proved require is_writable(wave)
  claim never panics
  claim result.0 == joined(scanned(wave)).size and result.1 == scanned(wave).size

  proof model.joined_ends(scanned(wave))
  var lines: Size = 0, baskets: Size = 0
  for at, staged in wave {
    invariant baskets == scanned(wave[..at]).size and lines == new_offset(scanned(wave), baskets)

    proof placing(wave, at)
    lines += staged.line_count
    baskets += staged.basket_count()
  }

  (lines, baskets)
}

// Whether the wave is right, and its baskets and lines would each fit a list.
pub spec fn is_writable(wave: [Staged]) -> Bool {
  are_right(wave)
    and scanned(wave).size <= Size.max_items()
    and joined(scanned(wave)).size <= Size.max_items()
}

// Fills `out` with a wave's lines, leaving out the first `skipped`.
pub fn write_lines(wave: [Staged], skipped: Size, edit out: [Line]) {
  spec lines = joined(scanned(wave))

  proved require is_writable(wave), skipped + out.size <= lines.size
  claim never panics
  claim out == lines[skipped..skipped + out.size]

  proof model.joined_ends(scanned(wave))
  var start: Int = -skipped
  for at, staged in wave {
    invariant start + skipped == new_offset(scanned(wave), scanned(wave[..at]).size)

    proof placing(wave, at)
    from = max(start, 0)
    to = min(start + staged.line_count, out.size)
    if from < to { staged.write(from - start, edit out[from..to]) }

    start += staged.line_count
  }
}

// The same for the offsets of a wave whose lines begin at `wave_start`.
pub fn write_offsets(wave: [Staged], wave_start: Size, skipped: Size, edit out: [Int]) {
  proved require is_writable(wave),
    skipped + out.size <= scanned(wave).size,
    wave_start <= Size.max_items()
  claim never panics
  claim every basket in 0..out.size {
    out[basket] == wave_start + new_offset(scanned(wave), skipped + basket)
  }

  var first: Int = -skipped, start = wave_start
  for at, staged in wave {
    invariant first + skipped == scanned(wave[..at]).size
    invariant start == wave_start + new_offset(scanned(wave), first + skipped)
    invariant every basket in 0..min(first, out.size) {
      out[basket] == wave_start + new_offset(scanned(wave), skipped + basket)
    }

    proof placing(wave, at)
    from = max(first, 0)
    to = min(first + staged.basket_count(), out.size)
    if from < to {
      add_start(staged.starts[from - first..to - first], start, edit out[from..to])
    }

    first += staged.basket_count()
    start += staged.line_count
  }
}

simd fn add_start(starts: [u16], start: Size, edit offsets: [Int]) {
  require offsets.size == starts.size
  claim every at in 0..starts.size { offsets[at] == start + starts[at] }

  for at in 0..starts.size { offsets[at] = start + starts[at] }
}
