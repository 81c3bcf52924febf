// Shares the work among the cores, a wave of stretches at a time.
//
// Where a stretch's lines belong depends on how much all the earlier ones have shrunk. So a wave's
// results are staged, and written back while the next wave is being sorted.
import parallel
import ./fetcher { Fetcher }
import ./line { Line }
import ./narrow { Narrow }
import ./staged { Staged, write_lines, write_offsets }
import ./stretch { Stretch }
import ./wide { Wide }

// A package can't ask how many cores there are. On four, eight stretches are a tenth slower, since
// two workers then share each core's cache.
const stretches_in_wave = 4

// Every pass of the parallel loop writes back a share of the previous wave, and one in this many
// also sorts a stretch. With so many passes, a core is usually given the same ones in each wave,
// and finds its worker's scratch space in its own cache. With one for each stretch, it's a fifth
// slower.
const passes_per_stretch = 8

type Worker { narrow: Narrow = Narrow(), result: Staged = Staged {} }

type Pipeline {
  workers: List<Worker?> = [],  // One entry for each pass.
  staged: List<Staged> = [],    // The previous wave's results.
  lines_written: Size = 0,
  baskets_written: Size = 0,
}

// Normalizes every basket, in stretches of at most `max_size` lines.
// Returns how many lines are left at the front of `lines`.
pub fn normalize(edit lines: [Line], edit offsets: [Int], max_size: Size) -> Size {
  stretches = stretch.cut(offsets, lines.size, max_size)
  var pipeline = Pipeline {}, wide = Wide(), next: Size = 0
  while pipeline.baskets_written < offsets.size {
    // A wave stops short of a basket that's too long for a stretch.
    candidates = stretches[next..].first_items(stretches_in_wave)
    size = candidates.find_where(one => one.line_count() > max_size) else candidates.size
    if size == 0 and pipeline.staged.is_empty() {
      pipeline.pass_huge_basket(edit lines, edit offsets, stretches[next], edit wide)
      next += 1
    } else {
      pipeline.advance(edit lines, edit offsets, candidates[..size], stretches[next + size..])
      next += size
    }
  }

  pipeline.lines_written
}

// Such a basket is normalized where it lies, since staging it would take a second copy.
fn Pipeline.pass_huge_basket(
  edit self,
  edit lines: [Line],
  edit offsets: [Int],
  huge: Stretch,
  edit wide: Wide,
) {
  @lines_written =
    wide.normalize(edit lines[..huge.end], edit offsets[huge.first..huge.next], @lines_written)
  @baskets_written = huge.next
}

// Stages this wave, and meanwhile writes back the previous one in equal shares.
fn Pipeline.advance(
  edit self,
  edit lines: [Line],
  edit offsets: [Int],
  wave: [Stretch],
  later: [Stretch],
) {
  count = max(wave.size, @staged.size) * passes_per_stretch
  while @workers.size < count {
    @workers.push(if @workers.size % passes_per_stretch == 0 { Worker {} } else { none })
  }

  edit workers = @workers[..count]
  previous = @staged[..]
  (start, first) = (@lines_written, @baskets_written)
  end = start + previous.sum(result => result.line_count)
  next = first + previous.sum(result => result.basket_count())
  (line_share, basket_share) = ((end - start) / count, (next - first) / count)
  lines.edit_split(end, (free_lines, unread_lines) => {
    offsets.edit_split(next, (free_offsets, unread_offsets) => {
      edit new_lines = free_lines[start..]
      edit new_offsets = free_offsets[first..]
      parallel.each_index(count, number => {
        edit slot = workers[number]
        edit own_lines = new_lines.chunk(number, line_share)
        edit own_offsets = new_offsets.chunk(number, basket_share)
        if edit slot is some(worker) and wave.get(number / passes_per_stretch) is some(own) {
          following = later.get(number / passes_per_stretch) else own
          var fetcher = Fetcher(
            unread_offsets[following.first - next..],
            unread_lines[following.start - end..following.end - end],
            own_lines,
            line_share * passes_per_stretch,
          )
          worker.narrow.normalize(
            unread_lines[own.start - end..own.end - end],
            unread_offsets[own.first - next..own.next - next],
            edit worker.result,
            edit fetcher,
          )
        }

        write_lines(previous, number * line_share, edit own_lines)
        write_offsets(previous, start, number * basket_share, edit own_offsets)
      })
    })
  })

  // A few are left over by the division.
  write_lines(previous, count * line_share, edit lines[start + count * line_share..end])
  write_offsets(
    previous,
    start,
    count * basket_share,
    edit offsets[first + count * basket_share..next],
  )

  (@lines_written, @baskets_written) = (end, next)
  @staged.grow_to(wave.size, Staged {})
  @staged.truncate(wave.size)
  for number in 0..wave.size {
    if edit @workers[number * passes_per_stretch] is some(worker) {
      swap(edit @staged[number], edit worker.result)
    }
  }
}
