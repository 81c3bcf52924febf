// The queued runs don't overlap, and cover each small or medium basket. So sorting them in any
// order keeps each basket's lines to itself.
part of sorter

data Run { start: Size, size: Size }

spec fn are_empty(queues: [List<Size>]) -> Bool {
  queues.size == network.max_size + 1 and every size in 0..queues.size { queues[size].is_empty() }
}

spec fn is_queued(queues: [List<Size>], run: Run) -> Bool {
  opaque

  run.size < queues.size and queues[run.size].has(run.start)
}

spec fn levels_of(size: Int) -> Int {
  if 0 < size <= merge.max_size { merge.levels(size) } else { 0 }
}

// Whether this is that run of the basket from `start` to `end`.
spec fn is_run(run: Run, start: Int, end: Int, number: Int) -> Bool {
  (size, levels) = (end - start, levels_of(end - start))
  run.start == start + edge(size, levels, number)
    and run.start + run.size == start + edge(size, levels, number + 1)
}

spec fn is_among(run: Run, start: Int, end: Int, count: Int) -> Bool {
  any number in 0..count { is_run(run, start, end, number) }
}

spec fn is_part(run: Run, start: Int, end: Int) -> Bool {
  opaque

  claim if result {
    start <= run.start and run.start + run.size <= end <= start + merge.max_size
  }

  start <= end <= start + merge.max_size and is_among(run, start, end, 1 << levels_of(end - start))
}

spec fn is_part_of(run: Run, starts: [Int], line_count: Int, basket: Int) -> Bool {
  is_part(run, bound(starts, line_count, basket), bound(starts, line_count, basket + 1))
}

// Whether it's a run of any basket from `first` on.
spec fn is_wanted(run: Run, starts: [Int], line_count: Int, first: Int) -> Bool {
  opaque

  any basket in first..starts.size { is_part_of(run, starts, line_count, basket) }
}

spec fn has_runs(queues: [List<Size>], starts: [Int], line_count: Int, first: Int) -> Bool {
  queues.size == network.max_size + 1 and every run: Run {
    is_queued(queues, run) == is_wanted(run, starts, line_count, first)
  }
}

spec fn adds_basket(after: [List<Size>], before: [List<Size>], start: Int, end: Int) -> Bool {
  after.size == before.size and every run: Run {
    is_queued(after, run) == (is_queued(before, run) or is_part(run, start, end))
  }
}

proof fn a_small_basket_is_one_run(start: Size, end: Size) {
  require start <= end <= start + network.max_size
  claim every run: Run {
    is_part(run, start, end) == (run == Run { start, size: end - start })
  }
}

spec fn size_of(starts: [Int], line_count: Int, basket: Int) -> Int {
  bound(starts, line_count, basket + 1) - bound(starts, line_count, basket)
}

spec fn is_medium(size: Int) -> Bool { network.max_size < size <= merge.max_size }

spec fn has_medium(baskets: [Size], starts: [Int], line_count: Int, first: Int) -> Bool {
  (every basket in baskets {
    basket < starts.size and is_medium(size_of(starts, line_count, basket))
  })
    and every basket in first..starts.size {
      not is_medium(size_of(starts, line_count, basket)) or any one in baskets { one == basket }
    }
}

spec fn are_large_ones_sorted(lines: [Line], starts: [Int], first: Int) -> Bool {
  every basket in first..starts.size {
    size_of(starts, lines.size, basket) <= merge.max_size
      or is_in_order(basket_at(lines, starts, basket))
  }
}

proof fn sorting_one_basket(
  after: [Line],
  before: [Line],
  first: [Line],
  starts: [Int],
  basket: Int,
) {
  spec end = bound(starts, before.size, basket + 1)

  require are_bounds(starts, before.size), 0 <= basket < starts.size, after.size == before.size
  require every at in 0..after.size { starts[basket] <= at < end or after[at] == before[at] }
  require is_permutation(basket_at(after, starts, basket), basket_at(before, starts, basket))
  require keeps_baskets(before, first, starts)

  claim every other in 0..starts.size {
    other == basket or basket_at(after, starts, other) == basket_at(before, starts, other)
  }

  claim keeps_baskets(after, first, starts)
}

proof fn runs_are_apart(a: Run, b: Run, starts: [Int], line_count: Int) {
  require are_bounds(starts, line_count),
    is_wanted(a, starts, line_count, 0),
    is_wanted(b, starts, line_count, 0)
  claim are_apart(a, b)

  prove every basket in 0..starts.size {
    are_apart(a, b)
      or not (is_part_of(a, starts, line_count, basket)
        and is_part_of(b, starts, line_count, basket))
  } by {
    parts_are_apart(a, b, starts[basket], bound(starts, line_count, basket + 1))
  }
}

spec fn are_apart(a: Run, b: Run) -> Bool {
  a == b or a.start + a.size <= b.start or b.start + b.size <= a.start
}

proof fn parts_are_apart(a: Run, b: Run, start: Int, end: Int) {
  require is_part(a, start, end), is_part(b, start, end)
  claim are_apart(a, b)

  unfold is_part(a, start, end)
  (size, levels) = (end - start, levels_of(end - start))
  prove every i in 0..1 << levels {
    every j in 0..1 << levels {
      are_apart(a, b) or not (is_run(a, start, end, i) and is_run(b, start, end, j))
    }
  } by {
    merge.runs_are_in_order(size, levels, min(i, j) + 1, max(i, j))
  }
}

proof fn all_runs_are_apart(starts: [Int], line_count: Int) {
  require are_bounds(starts, line_count)
  claim every a: Run {
    every b: Run {
      are_apart(a, b)
        or not (is_wanted(a, starts, line_count, 0) and is_wanted(b, starts, line_count, 0))
    }
  } by {
    runs_are_apart(a, b, starts, line_count)
  }
}

spec fn is_queue(waiting: [Size], size: Size, starts: [Int], line_count: Int) -> Bool {
  (every start in waiting { is_wanted(Run { start, size }, starts, line_count, 0) })
    and every run: Run {
      run.size != size or waiting.has(run.start) or not is_wanted(run, starts, line_count, 0)
    }
}

proof fn a_queue_has_runs(queues: [List<Size>], starts: [Int], line_count: Int, size: Size) {
  require are_bounds(starts, line_count),
    has_runs(queues, starts, line_count, 0),
    size < queues.size
  claim is_queue(queues[size], size, starts, line_count)
  claim batch.are_runs(queues[size], size, line_count)

  all_runs_are_apart(starts, line_count)
}

// Whether the runs that are shorter than `limit` have been sorted, and the other lines left alone.
spec fn are_runs_sorted(after: [Line], before: [Line], starts: [Int], limit: Int) -> Bool {
  opaque

  after.size == before.size
    and (every run: Run {
      run.size >= limit
        or not is_wanted(run, starts, before.size, 0)
        or batch.is_run_sorted(after, before, run.start, run.size)
    })
    and every at in 0..after.size {
      after[at] == before[at] or any run: Run {
        run.size < limit
          and is_wanted(run, starts, before.size, 0)
          and run.start <= at < run.start + run.size
      }
    }
}

proof fn sorting_a_queue(
  after: [Line],
  before: [Line],
  first: [Line],
  starts: [Int],
  waiting: [Size],
  size: Size,
) {
  require are_bounds(starts, first.size), is_queue(waiting, size, starts, first.size)
  require are_runs_sorted(before, first, starts, size), batch.are_runs(waiting, size, first.size)
  require if size > 1 { batch.are_sorted(after, before, waiting, size) } else { after == before }
  claim are_runs_sorted(after, first, starts, size + 1)

  all_runs_are_apart(starts, first.size)
  prove every run: Run {
    run.size > size
      or not is_wanted(run, starts, first.size, 0)
      or batch.is_run_sorted(after, first, run.start, run.size)
  }
}

// Whether a basket needs nothing more, unless it's merges.
spec fn is_ready(basket: [Line]) -> Bool {
  opaque

  claim result or not is_in_order(basket)

  is_in_order(basket)
    or (is_medium(basket.size) and merge.has_sorted_runs(basket, levels_of(basket.size)))
}

proof fn being_ready(basket: [Line]) {
  require is_ready(basket)
  claim if is_medium(basket.size) {
    merge.has_sorted_runs(basket, levels_of(basket.size))
  } else {
    is_in_order(basket)
  }
}

proof fn sorting_runs(after: [Line], before: [Line], starts: [Int]) {
  require are_bounds(starts, before.size),
    before.size <= Size.largest(),
    are_large_ones_sorted(before, starts, 0)
  require are_runs_sorted(after, before, starts, network.max_size + 1)
  claim keeps_baskets(after, before, starts)
  claim every basket in 0..starts.size { is_ready(basket_at(after, starts, basket)) }

  prove after.size == before.size by {
    unfold are_runs_sorted(after, before, starts, network.max_size + 1)
  }

  prove every at in 0..after.size {
    after[at] == before[at] or any basket in 0..starts.size {
      starts[basket]
        <= at
        < bound(starts, before.size, basket + 1)
        <= starts[basket] + merge.max_size
    }
  } by {
    unfold are_runs_sorted(after, before, starts, network.max_size + 1)
    prove every run: Run {
      not (is_wanted(run, starts, before.size, 0) and run.start <= at < run.start + run.size)
    } by {
      unfold is_wanted(run, starts, before.size, 0)
    }
  }

  prove every basket in 0..starts.size {
    is_permutation(basket_at(after, starts, basket), basket_at(before, starts, basket))
      and is_ready(basket_at(after, starts, basket))
  } by {
    size = size_of(starts, before.size, basket)
    if size > merge.max_size {
      prove basket_at(after, starts, basket) == basket_at(before, starts, basket)
    } else {
      sorting_parts(after, before, starts, basket, 1 << levels_of(size))
      prove merge.is_sorted_run(basket_at(after, starts, basket), levels_of(size), 0)
      unfold is_ready(basket_at(after, starts, basket))
    }
  }
}

proof fn sorting_parts(after: [Line], before: [Line], starts: [Int], basket: Int, count: Int) {
  spec now = basket_at(after, starts, basket)
  spec was = basket_at(before, starts, basket)
  spec levels = levels_of(was.size)
  spec to = edge(was.size, levels, count)

  require are_bounds(starts, before.size), before.size <= Size.largest(), after.size == before.size
  require are_runs_sorted(after, before, starts, network.max_size + 1)
  require 0 <= basket < starts.size, merge.is_run(was.size, levels, count)
  decreases count

  claim is_permutation(now[..to], was[..to])
  claim every number in 0..count { merge.is_sorted_run(now, levels, number) }

  if count > 0 {
    sorting_parts(after, before, starts, basket, count - 1)
    (start, from) = (starts[basket], edge(was.size, levels, count - 1))
    run = Run { start: start + from, size: to - from }
    prove is_part_of(run, starts, before.size, basket)

    prove batch.is_run_sorted(after, before, run.start, run.size)

    prove now[from..to] == after[run.start..run.start + run.size]
      and was[from..to] == before[run.start..run.start + run.size]
  }
}
