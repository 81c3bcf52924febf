// Carrying amounts loses nothing, and its answer depends only on the totals.
part of tracing

proof fn sums_add_up(destinations: [Int], amounts: [Int], start: Int, sums: [Int]) {
  require start >= 0,
    destinations.size <= amounts.size,
    stay_within(destinations, start, start + sums.size)
  require every at in 0..sums.size { sums[at] == sum_at(start + at, destinations, amounts) }
  decreases destinations.size
  claim sums.sum() + sum_at(nowhere, destinations, amounts) == amounts[..destinations.size].sum()

  if destinations.last() is some(to) {
    last = destinations.size - 1
    before = if to == nowhere {
      sums
    } else {
      sums.with_item_at(to - start, sums[to - start] - amounts[last])
    }

    sums_add_up(destinations[..last], amounts, start, before)
  }
}

proof fn rounding_loses_nothing(
  destinations: [Int],
  amounts: [Int],
  start: Int,
  step: Int,
  exact: [Int],
  sums: [Int],
) {
  require exact.size == sums.size
  require every at in 0..sums.size {
    exact[at] == sum_at(start + at, destinations, amounts) and sums[at] == rounded(exact[at], step)
  }

  decreases sums.size
  claim sums.sum() + left_over(destinations, amounts, start, start + sums.size, step)
    == exact.sum() + sum_at(nowhere, destinations, amounts)

  if sums.size > 0 {
    last = sums.size - 1
    rounding_loses_nothing(destinations, amounts, start, step, exact[..last], sums[..last])
  }
}

proof fn baskets_add_up(trace: Trace, sums: [Int], amounts: [Int], step: Int) {
  require amounts.size == trace.destinations.size, sums.size == trace.resulting_bounds.last()
  claim every basket in 0..trace.scanned_bounds.size - 1 {
    not trace.has_sums(sums, amounts, basket, step)
      or part_of(sums, trace.resulting_bounds, basket).sum() + trace.leftover(amounts, basket, step)
        == part_of(amounts, trace.scanned_bounds, basket).sum()
  } by {
    if trace.has_sums(sums, amounts, basket, step) {
      destinations = part_of(trace.destinations, trace.scanned_bounds, basket)
      scanned = part_of(amounts, trace.scanned_bounds, basket)
      (start, end) = (trace.resulting_bounds[basket], trace.resulting_bounds[basket + 1])
      exact = range_list(start, end).map(to => sum_at(to, destinations, scanned))
      sums_add_up(destinations, scanned, start, exact)
      rounding_loses_nothing(
        destinations,
        scanned,
        start,
        step,
        exact,
        part_of(sums, trace.resulting_bounds, basket),
      )
    }
  }
}

spec fn have_same_totals(a: Trace, a_amounts: [Int], b: Trace, b_amounts: [Int]) -> Bool {
  a.resulting_bounds == b.resulting_bounds and every basket in 0..a.resulting_bounds.size - 1 {
    every to in nowhere..(a.resulting_bounds.last() else 0) {
      a.total(a_amounts, basket, to) == b.total(b_amounts, basket, to)
    }
  }
}

pub proof fn totals_decide_what_is_carried(
  a: Trace,
  a_amounts: [Int],
  one: Carried,
  b: Trace,
  b_amounts: [Int],
  other: Carried,
  step: Int,
) {
  require have_same_totals(a, a_amounts, b, b_amounts)
  require a.is_carried(one, a_amounts, step), b.is_carried(other, b_amounts, step)
  claim one == other

  totals_decide_what_fits(a, a_amounts, b, b_amounts, step)
  parts_decide_the_whole(
    one.amounts,
    other.amounts,
    a.resulting_bounds,
    a.resulting_bounds.size - 1,
  )
}

proof fn parts_decide_the_whole(a: [Int], b: [Int], bounds: [Int], count: Int) {
  require cut_up(bounds, a.size), a.size == b.size, 0 <= count < bounds.size
  require every basket in 0..count {
    every at in bounds[basket]..bounds[basket + 1] { a[at] == b[at] }
  }

  decreases count
  claim every at in 0..bounds[count] { a[at] == b[at] }

  if count > 0 { parts_decide_the_whole(a, b, bounds, count - 1) }
}

pub proof fn totals_decide_what_fits(
  a: Trace,
  a_amounts: [Int],
  b: Trace,
  b_amounts: [Int],
  step: Int,
) {
  require have_same_totals(a, a_amounts, b, b_amounts)
  claim every basket in 0..a.resulting_bounds.size - 1 {
    a.leftover(a_amounts, basket, step) == b.leftover(b_amounts, basket, step)
      and a.fits(a_amounts, basket, step) == b.fits(b_amounts, basket, step)
  } by {
    totals_decide_the_leftover(
      part_of(a.destinations, a.scanned_bounds, basket),
      part_of(a_amounts, a.scanned_bounds, basket),
      part_of(b.destinations, b.scanned_bounds, basket),
      part_of(b_amounts, b.scanned_bounds, basket),
      a.resulting_bounds[basket],
      a.resulting_bounds[basket + 1],
      step,
    )
  }
}

proof fn totals_decide_the_leftover(
  a: [Int],
  a_amounts: [Int],
  b: [Int],
  b_amounts: [Int],
  start: Int,
  end: Int,
  step: Int,
) {
  require 0 <= start <= end,
    every to in nowhere..end { sum_at(to, a, a_amounts) == sum_at(to, b, b_amounts) }
  decreases end
  claim left_over(a, a_amounts, start, end, step) == left_over(b, b_amounts, start, end, step)

  if start < end {
    totals_decide_the_leftover(a, a_amounts, b, b_amounts, start, end - 1, step)
  }
}
