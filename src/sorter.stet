// Sorts the baskets of one stretch, each in the way that suits its size.
import ./batch
import ./line { Line }
import ./merge
import ./network
import ./radix

// Scratch space that's reused from one stretch to the next.
pub type Sorter {
  runs_by_size: List<List<Size>>,     // Where each run that's waiting for a network begins.
  to_merge: List<(Size, Size)> = [],  // The start and end of each basket that was cut into runs.
  spare: List<Line> = [],
}

pub fn Sorter.new() -> Sorter {
  Sorter { runs_by_size: List.filled(network.max_size + 1, []) }
}

// Sorts the baskets that begin at `starts`, the last of which runs to the end of `lines`.
pub fn Sorter.sort_baskets(edit self, edit lines: [Line], starts: [Int]) {
  require not starts.is_empty()

  var end = lines.size
  for start in reverse starts {
    if end - start <= network.max_size {
      @runs_by_size[end - start].push(start)
    } else if end - start <= merge.max_size {
      @cut_into_runs(start, end)
    } else {
      radix.sort(edit lines[start..end], edit room_for(edit @spare, end - start))
    }

    end = start
  }

  // Runs are visited out of order, which the processor can't foresee, so fetch a stretch ahead.
  @sort_runs(edit lines, lines.size - starts[0])
  @merge_runs(edit lines)
}

fn Sorter.cut_into_runs(edit self, start: Size, end: Size) {
  size = end - start
  levels = merge.levels(size)
  for run in 0..1 << levels {
    from = merge.run_start(size, levels, run)
    to = merge.run_start(size, levels, run + 1)
    @runs_by_size[to - from].push(start + from)
  }

  @to_merge.push((start, end))
}

fn Sorter.sort_runs(edit self, edit lines: [Line], lookahead: Size) {
  for size, edit starts in @runs_by_size {
    // Runs of 0 or 1 lines were queued only because testing for them would be mispredicted.
    if size > 1 and not starts.is_empty() { batch.sort_runs(edit lines, starts, size, lookahead) }
    starts.clear()
  }
}

fn Sorter.merge_runs(edit self, edit lines: [Line]) {
  for (start, end) in @to_merge {
    merge.merge_runs(edit lines[start..end], edit room_for(edit @spare, end - start))
  }

  @to_merge.clear()
}

fn room_for(edit spare: List<Line>, size: Size) -> edit [Line] {
  spare.grow_to(size, Line { product: 0, price: 0, quantity: 0 })
  spare[..size]
}
