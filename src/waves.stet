// Shares the work among the cores, a wave of stretches at a time.
//
// Where a stretch's lines belong depends on how much all the earlier ones have shrunk. So a wave's
// results are staged, and written back while the next wave is being sorted.
import parallel
import ./line { Line }
import ./narrow { Narrow }
import ./staged { Staged }
import ./stretch { Stretch, start_of }
import ./wide { Wide }

// A package can't ask how many cores there are, and this many divide evenly among 2, 4 or 8.
const stretches_in_wave = 8

type Worker { narrow: Narrow, result: Staged = Staged {} }

type Pipeline {
  workers: List<Worker> = [],
  staged: List<Staged> = [],  // The previous wave's results.
  lines_written: Size = 0,
  baskets_written: Size = 0,
  baskets_read: Size = 0,
}

// Normalizes every basket, in stretches of at most `max_size` lines.
// Returns how many lines are left at the front of `lines`.
pub fn normalize(edit lines: [Line], edit offsets: [Int], max_size: Size) -> Size {
  var pipeline = Pipeline {}, wide = Wide()
  while pipeline.baskets_written < offsets.size {
    wave = next_wave(offsets, lines.size, pipeline.baskets_read, max_size)
    if wave.is_empty() and pipeline.staged.is_empty() {
      pipeline.pass_huge_basket(edit lines, edit offsets, edit wide)
    } else {
      pipeline.advance(edit lines, edit offsets, wave)
    }
  }

  pipeline.lines_written
}

// A wave stops short of a basket that's too long for a stretch.
fn next_wave(offsets: [Int], line_count: Size, first: Size, max_size: Size) -> List<Stretch> {
  var wave = List<Stretch>(), next = first
  while next < offsets.size and wave.size < stretches_in_wave {
    candidate = Stretch(offsets, line_count, next, max_size)
    if candidate.line_count() > max_size { break }
    wave.push(candidate)
    next = candidate.next
  }

  wave
}

// Such a basket is normalized where it lies, since staging it would take a second copy.
fn Pipeline.pass_huge_basket(edit self, edit lines: [Line], edit offsets: [Int], edit wide: Wide) {
  next = @baskets_read + 1
  end = start_of(offsets, lines.size, next)
  @lines_written = wide.normalize(edit lines[..end], edit offsets[next - 1..next], @lines_written)
  (@baskets_read, @baskets_written) = (next, next)
}

// Stages this wave, and meanwhile writes back the previous one, with an equal share for each
// worker.
fn Pipeline.advance(edit self, edit lines: [Line], edit offsets: [Int], wave: [Stretch]) {
  count = max(wave.size, @staged.size)
  while @workers.size < count { @workers.push(Worker { narrow: Narrow() }) }

  edit workers = @workers[..count]
  previous = @staged[..]
  (written, first_staged, first) = (@lines_written, @baskets_written, @baskets_read)
  start = start_of(offsets, lines.size, first)
  line_count = previous.sum(result => result.line_count)
  line_share = line_count / count
  basket_share = (first - first_staged) / count
  lines.edit_split(start, (free_lines, unread) => {
    offsets.edit_split(first, (free_offsets, starts) => {
      edit new_lines = free_lines[written..][..line_count]
      edit new_offsets = free_offsets[first_staged..]
      parallel.each_index(count, number => {
        edit worker = workers[number]
        edit own_lines = new_lines.chunk(number, line_share)
        edit own_offsets = new_offsets.chunk(number, basket_share)
        staged.write_lines(previous, number * line_share, edit own_lines)
        staged.write_offsets(previous, written, number * basket_share, edit own_offsets)
        if wave.get(number) is some(own) {
          worker.narrow.normalize(
            unread[own.start - start..own.end - start],
            starts[own.first - first..own.next - first],
            edit worker.result,
          )
        }
      })

      // A few are left over by the division.
      staged.write_lines(previous, count * line_share, edit new_lines[count * line_share..])
      staged.write_offsets(
        previous,
        written,
        count * basket_share,
        edit new_offsets[count * basket_share..],
      )
    })
  })

  @lines_written += line_count
  @baskets_written = first
  @baskets_read = wave.last()?.next else first
  @staged.grow_to(wave.size, Staged {})
  @staged.truncate(wave.size)
  for number in 0..wave.size { swap(edit @staged[number], edit @workers[number].result) }
}
