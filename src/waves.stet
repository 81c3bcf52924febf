// Shares the work among the cores, a wave of stretches at a time.
//
// Where a stretch's lines belong depends on how much all the earlier ones have shrunk. So a wave's
// results are staged, and written back while the next wave is being sorted.
import parallel
import ./fetcher { Fetcher }
import ./line { Line }
import ./model { are_bounds, are_new_offsets, baskets_of, bound, joined, new_offset }
import ./narrow { Narrow }
import ./staged { Staged, are_right, scanned, write_lines, write_offsets }
import ./stretch { Stretch, max_lines }
import ./wide { Wide }

part proofs/waves

// A package can't ask how many cores there are. On four, eight stretches are a tenth slower, since
// two workers then share each core's cache.
const stretches_in_wave = 4

// Every pass of the parallel loop writes back a share of the previous wave, and one in this many
// also sorts a stretch. With so many passes, a core is usually given the same ones in each wave,
// and finds its worker's scratch space in its own cache. With one for each stretch, it's a fifth
// slower.
const passes_per_stretch = 8

type Worker { narrow: Narrow = Narrow(), result: Staged = Staged {} }

type Pipeline {
  workers: List<Worker?> = [],  // One entry for each pass.
  staged: List<Staged> = [],    // The previous wave's results.
  lines_written: Size = 0,
  baskets_written: Size = 0,
}

// The ends of the caller's lists, from line `start` and basket `first` on.
type Unread { lines: [Line], offsets: [Int], start: Size, first: Size }

fn Unread.lines_of(self, own: Stretch) -> [Line] { @lines[own.start - @start..own.end - @start] }

fn Unread.offsets_of(self, own: Stretch) -> [Int] {
  @offsets[own.first - @first..own.next - @first]
}

// Normalizes every basket, in stretches of at most `max_size` lines.
// Returns how many lines are left at the front of `lines`.
pub fn normalize(edit lines: [Line], edit offsets: [Int], max_size: Size) -> Size {
  spec input = Input { lines: old lines, offsets: old offsets }

  proved require are_bounds(offsets, lines.size), max_size <= max_lines
  claim never panics
  claim result <= lines.size and lines[..result] == joined(input.baskets())
  claim are_new_offsets(offsets, input.baskets(), 0)

  stretches = stretch.cut(offsets, lines.size, max_size)
  var pipeline = Pipeline {}, wide = Wide(), next: Size = 0
  while next < stretches.size {
    // Each basket is written, staged or untouched, in that order.
    invariant pipeline.is_partway(input, lines, offsets)
    decreases stretches.size - next

    // A wave stops short of a huge basket.
    candidates = stretches[next..].first_items(stretches_in_wave)
    size = candidates.find_where(one => one.line_count() > max_size) else candidates.size
    pipeline.advance(edit lines, edit offsets, stretches[next..], size, proof_only(input))
    if size == 0 {
      huge = stretches[next]
      pipeline.pass_huge_basket(edit lines, edit offsets, huge, edit wide, proof_only(input))
    }

    next += max(size, 1)
  }

  // An empty wave writes back the last one.
  pipeline.advance(edit lines, edit offsets, [], 0, proof_only(input))
  pipeline.lines_written
}

// Such a basket is normalized where it lies, since staging it would take a second copy.
fn Pipeline.pass_huge_basket(
  edit self,
  edit lines: [Line],
  edit offsets: [Int],
  huge: Stretch,
  edit wide: Wide,
  input: ProofOnly<Input>,
) {
  proved require @is_partway(input, lines, offsets), @staged.is_empty()
  proved require huge.first == @baskets_written, huge.suits(input.offsets, lines.size, max_lines)
  claim never panics
  claim @is_partway(input, lines, offsets) and @baskets_written == huge.next

  proof baskets_only_move_down(input, huge.first)
  proof model.joined_part(input.baskets(), huge.first, huge.next)
  prove baskets_of(lines[..huge.end], offsets[huge.first..huge.next])
    == input.baskets()[huge.first..huge.next]
  @lines_written =
    wide.normalize(edit lines[..huge.end], edit offsets[huge.first..huge.next], @lines_written)
  @baskets_written = huge.next
  proof writing_more(input, lines, offsets, old lines, old offsets, huge.first, huge.next)
}

// Stages a wave of the first `size` stretches that are left, and meanwhile writes back the previous
// wave.
fn Pipeline.advance(
  edit self,
  edit lines: [Line],
  edit offsets: [Int],
  left: [Stretch],
  size: Size,
  input: ProofOnly<Input>,
) {
  proved require @is_partway(input, lines, offsets), input.is_cut_into(left, @baskets_read())
  proved require is_wave(left, size)
  claim never panics
  claim @is_partway(input, lines, offsets) and @staged.size == size
  claim @baskets_read() == after(left, size, (old self).baskets_read())

  if size == 0 and @staged.is_empty() { return }
  count = max(size, @staged.size) * passes_per_stretch
  while @workers.size < count {
    @workers.push(if @workers.size % passes_per_stretch == 0 { Worker {} } else { none })
  }

  proof model.joined_part(input.baskets(), @baskets_written, @baskets_read())
  proof baskets_only_move_down(input, @baskets_read())
  (line_count, basket_count) = staged.counts(@staged)
  (start, first) = (@lines_written, @baskets_written)
  (end, next) = (start + line_count, first + basket_count)
  edit workers = @workers[..count]
  previous = @staged[..]
  lines.edit_split(end, (free_lines, unread_lines) => {
    offsets.edit_split(next, (free_offsets, unread_offsets) => {
      unread = Unread { lines: unread_lines, offsets: unread_offsets, start: end, first: next }
      edit new_lines = free_lines[start..]
      edit new_offsets = free_offsets[first..]
      run_wave(edit workers, left, size, unread, previous, edit new_lines, edit new_offsets, input)
    })
  })

  proof writing_more(input, lines, offsets, old lines, old offsets, first, next)
  (@lines_written, @baskets_written) = (end, next)
  @collect(left[..size], proof_only(input.baskets()))
}

spec fn is_wave(left: [Stretch], size: Int) -> Bool {
  size <= left.size and every at in 0..size { left[at].end - left[at].start <= max_lines }
}

// Sorts a wave, and writes the previous one to `new_lines` and `new_offsets` in equal shares.
fn run_wave(
  edit workers: [Worker?],
  left: [Stretch],
  size: Size,
  unread: Unread,
  previous: [Staged],
  edit new_lines: [Line],
  edit new_offsets: [Int],
  input: ProofOnly<Input>,
) {
  spec written = scanned(previous)

  proved require unread.is_rest_of(input),
    input.is_cut_into(left, unread.first),
    is_wave(left, size)
  proved require are_staffed(workers), workers.size >= max(size * passes_per_stretch, 1)
  proved require are_right(previous), new_offsets.size == written.size
  proved require new_lines.size == joined(written).size, new_lines.size <= unread.start
  claim never panics
  claim are_staffed(workers) and have_results(workers, left[..size], input.baskets(), 0, size)
  claim new_lines == joined(written)
    and are_new_offsets(new_offsets, written, unread.start - new_lines.size)

  (count, start) = (workers.size, unread.start - new_lines.size)
  (line_share, basket_share) = (new_lines.size / count, new_offsets.size / count)
  parallel.each_index(count, number => {
    invariant have_results(
      workers,
      left[..size],
      input.baskets(),
      0,
      min(number.ceil_div(passes_per_stretch), size),
    )
    invariant every at in 0..number * basket_share {
      new_offsets[at] == start + new_offset(written, at)
    }

    edit slot = workers[number]
    edit own_lines = new_lines.chunk(number, line_share)
    edit own_offsets = new_offsets.chunk(number, basket_share)
    turn = number / passes_per_stretch
    if edit slot is some(worker) and turn < size {
      proof stretches_go_forward(input, left, unread.first)
      following = left.get(size + turn) else left[turn]
      var fetcher = Fetcher(
        unread.offsets_of(following),
        unread.lines_of(following),
        own_lines,
        line_share * passes_per_stretch,
      )
      worker.narrow.normalize(
        unread.lines_of(left[turn]),
        unread.offsets_of(left[turn]),
        edit worker.result,
        edit fetcher,
      )
    }

    write_lines(previous, number * line_share, edit own_lines)
    write_offsets(previous, start, number * basket_share, edit own_offsets)
  })

  // A few are left over by the division.
  write_lines(previous, count * line_share, edit new_lines[count * line_share..])
  write_offsets(previous, start, count * basket_share, edit new_offsets[count * basket_share..])
}

// Takes the wave's results from its workers, and gives them the previous ones to reuse.
fn Pipeline.collect(edit self, wave: [Stretch], baskets: ProofOnly<List<List<Line>>>) {
  spec first = old @baskets_written
  spec next = after(wave, wave.size, first)

  proved require are_staffed(@workers), have_results(@workers, wave, baskets, 0, wave.size)
  proved require first <= baskets.size, stretch.cover(wave, first, next)
  claim never panics
  claim are_staffed(@workers) and @staged.size == wave.size and are_right(@staged)
  claim first <= next <= baskets.size and scanned(@staged) == baskets[first..next]

  @staged.grow_to(wave.size, Staged {})
  @staged.truncate(wave.size)
  for number in 0..wave.size {
    invariant have_results(@workers, wave, baskets, number, wave.size)

    if edit @workers[number * passes_per_stretch] is some(worker) {
      swap(edit @staged[number], edit worker.result)
    }

    proof staged.scanning_one_more(@staged, number)
  }
}
