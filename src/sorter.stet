// Sorts the baskets of one stretch, each in the way that suits its size.
//
// A small basket is one run for a network, and has at most `network.max_size` lines. A medium one
// has up to `merge.max_size`, and is cut into runs that are then merged. A large one has more.
import ./batch
import ./line { Line }
import ./merge { edge }
import ./model { are_bounds, basket_at, bound, is_in_order, is_sorted_form }
import ./network
import ./radix
import ./stretch { start_of }

part proofs/sorter

// Scratch space that's reused from one stretch to the next.
pub type Sorter {
  runs_by_size: List<List<Size>>,  // Where each run that's waiting for a network begins.
  to_merge: List<Size> = [],       // The baskets that were cut into runs.
  spare: List<Line> = [],
}

pub fn Sorter.new() -> Sorter {
  claim result.is_idle()

  Sorter { runs_by_size: List.filled(network.max_size + 1, []) }
}

pub spec fn Sorter.is_idle(self) -> Bool { are_empty(@runs_by_size) and @to_merge.is_empty() }

// Sorts the baskets that begin at `starts`, the last of which runs to the end of `lines`.
pub fn Sorter.sort_baskets(edit self, edit lines: [Line], starts: [Int]) {
  require not starts.is_empty()
  proved require @is_idle(), are_bounds(starts, lines.size)
  claim never panics
  claim @is_idle() and keeps_baskets(lines, old lines, starts)
  claim every basket in 0..starts.size { is_in_order(basket_at(lines, starts, basket)) }

  @queue_or_sort(edit lines, starts)

  // Runs are visited out of order, which the processor can't foresee, so fetch a stretch ahead.
  spec queued = lines
  sort_runs(edit @runs_by_size, edit lines, proof_only(starts), lines.size - starts[0])
  proof sorting_runs(lines, queued, starts)
  @merge_runs(edit lines, starts)
}

// Whether each basket has the same lines in some order, and those before the first are untouched.
pub spec fn keeps_baskets(after: [Line], before: [Line], starts: [Int]) -> Bool {
  after.size == before.size
    and (every at in 0..min(bound(starts, after.size, 0), after.size) { after[at] == before[at] })
    and every basket in 0..starts.size {
      is_permutation(basket_at(after, starts, basket), basket_at(before, starts, basket))
    }
}

// Queues the runs of the small and medium baskets, and sorts the large ones at once.
fn Sorter.queue_or_sort(edit self, edit lines: [Line], starts: [Int]) {
  proved require @is_idle(), are_bounds(starts, lines.size)
  claim never panics
  claim keeps_baskets(lines, old lines, starts) and are_large_ones_sorted(lines, starts, 0)
  claim has_runs(@runs_by_size, starts, lines.size, 0)
    and has_medium(@to_merge, starts, lines.size, 0)

  var end = lines.size
  for basket, start in reverse starts {
    invariant end == bound(starts, lines.size, basket)
    invariant keeps_baskets(lines, old lines, starts)
      and are_large_ones_sorted(lines, starts, basket)
    invariant has_runs(@runs_by_size, starts, lines.size, basket)

    if end - start <= network.max_size {
      queue(edit @runs_by_size, start, end - start)
      proof a_small_basket_is_one_run(start, end)
    } else if end - start <= merge.max_size {
      cut_into_runs(edit @runs_by_size, start, end)
      @to_merge.push(basket)
    } else {
      spec before = lines
      radix.sort(edit lines[start..end], edit room_for(edit @spare, end - start))
      proof sorting_one_basket(lines, before, old lines, starts, basket)
    }

    end = start
  }
}

inline fn queue(edit queues: List<List<Size>>, start: Size, size: Size) {
  proved require size < queues.size
  claim queues.size == old queues.size
  claim every run: Run {
    is_queued(queues, run) == (is_queued(old queues, run) or run == Run { start, size })
  }

  queues[size].push(start)
}

fn cut_into_runs(edit queues: List<List<Size>>, start: Size, end: Size) {
  proved require queues.size == network.max_size + 1, 0 < end - start <= merge.max_size
  claim never panics
  claim adds_basket(queues, old queues, start, end)

  size = end - start
  levels = merge.levels(size)
  for number in 0..1 << levels {
    invariant every run: Run {
      is_queued(queues, run) == (is_queued(old queues, run) or is_among(run, start, end, number))
    }

    from = merge.run_start(size, levels, number)
    to = merge.run_start(size, levels, number + 1)
    proof merge.runs_are_in_order(size, levels, number, number + 1)
    queue(edit queues, start + from, to - from)
  }
}

fn sort_runs(
  edit queues: List<List<Size>>,
  edit lines: [Line],
  starts: ProofOnly<List<Int>>,
  lookahead: Size,
) {
  proved require are_bounds(starts, lines.size), has_runs(queues, starts, lines.size, 0)
  claim never panics
  claim are_empty(queues) and are_runs_sorted(lines, old lines, starts, queues.size)

  for size in 0..queues.size {
    spec before = lines
    proof a_queue_has_runs(old queues, starts, lines.size, size)

    // Runs of 0 or 1 lines were queued only because testing for them would be mispredicted.
    if size > 1 and not queues[size].is_empty() {
      batch.sort_runs(edit lines, queues[size], size, lookahead)
    }

    proof sorting_a_queue(lines, before, old lines, starts, queues[size], size)
    queues[size].clear()
  }
}

fn Sorter.merge_runs(edit self, edit lines: [Line], starts: [Int]) {
  proved require are_bounds(starts, lines.size), has_medium(@to_merge, starts, lines.size, 0)
  proved require every basket in 0..starts.size { is_ready(basket_at(lines, starts, basket)) }
  claim never panics
  claim @to_merge.is_empty() and keeps_baskets(lines, old lines, starts)
  claim every basket in 0..starts.size { is_in_order(basket_at(lines, starts, basket)) } by {
    being_ready(basket_at(lines, starts, basket))
  }

  for at, basket in @to_merge {
    invariant keeps_baskets(lines, old lines, starts)
    invariant every one in 0..starts.size { is_ready(basket_at(lines, starts, one)) }
    invariant every done in 0..at { is_in_order(basket_at(lines, starts, @to_merge[done])) }

    spec before = lines
    proof being_ready(basket_at(lines, starts, basket))
    (start, end) = (starts[basket], start_of(starts, lines.size, basket + 1))
    merge.merge_runs(edit lines[start..end], edit room_for(edit @spare, end - start))
    proof sorting_one_basket(lines, before, old lines, starts, basket)
  }

  @to_merge.clear()
}

fn room_for(edit spare: List<Line>, size: Size) -> edit [Line] {
  spare.grow_to(size, Line { product: 0, price: 0, quantity: 0 })
  spare[..size]
}
