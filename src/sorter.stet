// Sorts the baskets of one stretch, each in the way that suits its size.
import ./batch
import ./line { Line, sort_key }
import ./network

// Scratch space that's reused from one stretch to the next.
pub type Sorter {
  runs_by_size: List<List<Size>>,  // Where each run that's waiting for a network begins.
}

pub fn Sorter.new() -> Sorter {
  Sorter { runs_by_size: List.filled(network.max_size + 1, []) }
}

// Sorts the baskets that begin at `starts`, the last of which runs to the end of `lines`.
pub fn Sorter.sort_baskets(edit self, edit lines: [Line], starts: [Int]) {
  var end = lines.size
  for start in reverse starts {
    if end - start <= network.max_size {
      @runs_by_size[end - start].push(start)
    } else {
      lines[start..end].sort_by(sort_key)
    }

    end = start
  }

  @sort_runs(edit lines)
}

fn Sorter.sort_runs(edit self, edit lines: [Line]) {
  for size, edit starts in @runs_by_size {
    // Runs of 0 or 1 lines were queued only because testing for them would be mispredicted.
    if size > 1 and not starts.is_empty() { batch.sort_runs(edit lines, starts, size) }
    starts.clear()
  }
}
