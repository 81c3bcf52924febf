// Carrying by a trace loses nothing.
part of tracing

// The source of a resulting line, whichever basket it's in.
spec fn Trace.source_of(self, to: Int) -> Int {
  opaque

  @source(@resulting_bounds.find_last_where(bound => bound <= to) else 0, to)
}

proof fn sources_are_their_baskets(trace: Trace) {
  claim every basket in 0..trace.resulting_bounds.size - 1 {
    every to in trace.resulting_bounds[basket]..trace.resulting_bounds[basket + 1] {
      trace.source_of(to) == trace.source(basket, to)
    }
  }
}

spec fn Trace.is_source(self, source: Int, to: Int) -> Bool {
  0 <= source < @destinations.size and source == @source_of(to)
}

spec fn Trace.has_baskets(self, own: Stretch) -> Bool {
  own.first < own.next < @resulting_bounds.size
}

spec fn Trace.are_sources(self, sources: [Int], own: Stretch) -> Bool {
  @has_baskets(own)
    and sources.size == @resulting_bounds[own.next] - @resulting_bounds[own.first]
    and every at in 0..sources.size { @is_source(sources[at], @resulting_bounds[own.first] + at) }
}

// Whether these are the values of the resulting lines from `start` up to `end`.
spec fn Trace.are_values<T: Exact>(self, carried: [T], start: Int, end: Int, values: [T]) -> Bool {
  carried.size == end - start and every at in 0..carried.size {
    0 <= @source_of(start + at) < values.size
      and identical(carried[at], values[@source_of(start + at)])
  }
}

// Whether the piece has only lines of its own stretch.
spec fn Trace.is_within(self, piece: Piece, stretches: [Stretch]) -> Bool {
  own = stretches.get(piece.number) else return false
  @has_baskets(own)
    and @resulting_bounds[own.first] <= piece.start <= piece.end <= @resulting_bounds[own.next]
}

// Where the first `count` pieces end.
spec fn edge(pieces: [Piece], count: Int) -> Int {
  if count > 0 and pieces.size > 0 { pieces[min(count, pieces.size) - 1].end } else { 0 }
}

// Whether each piece is within its stretch, and begins where the previous one ends.
spec fn Trace.are_pieces(self, pieces: [Piece], stretches: [Stretch]) -> Bool {
  every at in 0..pieces.size {
    pieces[at].start == edge(pieces, at) and @is_within(pieces[at], stretches)
  }
}

spec fn Trace.is_divided_into(self, work: Work) -> Bool {
  @are_pieces(work.pieces, work.stretches)
    and edge(work.pieces, work.pieces.size) == @resulting_bounds.last()
    and work.found.size == work.stretches.size
    and every at in 0..work.found.size {
      work.found[at].is_empty() or @are_sources(work.found[at], work.stretches[at])
    }
}

proof fn joining_a_wave<T: Exact>(
  trace: Trace,
  carried: [T],
  wave: [List<T>],
  pieces: [Piece],
  first: Int,
  values: [T],
) {
  require 0 <= first <= pieces.size - wave.size,
    trace.are_values(carried, 0, edge(pieces, first), values)
  require every at in 0..wave.size {
    trace.are_values(wave[at], edge(pieces, first + at), edge(pieces, first + at + 1), values)
  }

  decreases wave.size
  claim trace.are_values(
    carried + wave.flat_map(one => one),
    0,
    edge(pieces, first + wave.size),
    values,
  )

  if wave.size > 0 {
    joining_a_wave(trace, carried, wave[..wave.size - 1], pieces, first, values)
  }
}

proof fn sums_add_up(destinations: [Int], amounts: [Int], start: Int, sums: [Int]) {
  require start >= 0,
    destinations.size <= amounts.size,
    stay_within(destinations, start, start + sums.size)
  require every at in 0..sums.size { sums[at] == sum_at(start + at, destinations, amounts) }
  decreases destinations.size
  claim sums.sum() + sum_at(nowhere, destinations, amounts) == amounts[..destinations.size].sum()

  if destinations.last() is some(to) {
    last = destinations.size - 1
    before = if to == nowhere {
      sums
    } else {
      sums.with_item_at(to - start, sums[to - start] - amounts[last])
    }

    sums_add_up(destinations[..last], amounts, start, before)
  }
}

proof fn rounding_loses_nothing(
  destinations: [Int],
  amounts: [Int],
  start: Int,
  step: Int,
  exact: [Int],
  sums: [Int],
) {
  require exact.size == sums.size
  require every at in 0..sums.size {
    exact[at] == sum_at(start + at, destinations, amounts) and sums[at] == rounded(exact[at], step)
  }

  decreases sums.size
  claim sums.sum() + left_over(destinations, amounts, start, start + sums.size, step)
    == exact.sum() + sum_at(nowhere, destinations, amounts)

  if sums.size > 0 {
    last = sums.size - 1
    rounding_loses_nothing(destinations, amounts, start, step, exact[..last], sums[..last])
  }
}

proof fn baskets_add_up(trace: Trace, sums: [Int], amounts: [Int], step: Int) {
  require amounts.size == trace.destinations.size, sums.size == trace.resulting_bounds.last()
  claim every basket in 0..trace.scanned_bounds.size - 1 {
    not trace.has_sums(sums, amounts, basket, step)
      or part_of(sums, trace.resulting_bounds, basket).sum() + trace.leftover(amounts, basket, step)
        == part_of(amounts, trace.scanned_bounds, basket).sum()
  } by {
    if trace.has_sums(sums, amounts, basket, step) {
      destinations = part_of(trace.destinations, trace.scanned_bounds, basket)
      scanned = part_of(amounts, trace.scanned_bounds, basket)
      (start, end) = (trace.resulting_bounds[basket], trace.resulting_bounds[basket + 1])
      exact = range_list(start, end).map(to => sum_at(to, destinations, scanned))
      sums_add_up(destinations, scanned, start, exact)
      rounding_loses_nothing(
        destinations,
        scanned,
        start,
        step,
        exact,
        part_of(sums, trace.resulting_bounds, basket),
      )
    }
  }
}

spec fn have_same_totals(a: Trace, a_amounts: [Int], b: Trace, b_amounts: [Int]) -> Bool {
  a.resulting_bounds == b.resulting_bounds and every basket in 0..a.resulting_bounds.size - 1 {
    every to in nowhere..(a.resulting_bounds.last() else 0) {
      a.total(a_amounts, basket, to) == b.total(b_amounts, basket, to)
    }
  }
}

pub proof fn totals_decide_what_is_carried(
  a: Trace,
  a_amounts: [Int],
  one: Carried,
  b: Trace,
  b_amounts: [Int],
  other: Carried,
  step: Int,
) {
  require have_same_totals(a, a_amounts, b, b_amounts)
  require a.is_carried(one, a_amounts, step), b.is_carried(other, b_amounts, step)
  claim one == other

  totals_decide_what_fits(a, a_amounts, b, b_amounts, step)
  parts_decide_the_whole(
    one.amounts,
    other.amounts,
    a.resulting_bounds,
    a.resulting_bounds.size - 1,
  )
}

proof fn parts_decide_the_whole(a: [Int], b: [Int], bounds: [Int], count: Int) {
  require cut_up(bounds, a.size), a.size == b.size, 0 <= count < bounds.size
  require every basket in 0..count {
    every at in bounds[basket]..bounds[basket + 1] { a[at] == b[at] }
  }

  decreases count
  claim every at in 0..bounds[count] { a[at] == b[at] }

  if count > 0 { parts_decide_the_whole(a, b, bounds, count - 1) }
}

pub proof fn totals_decide_what_fits(
  a: Trace,
  a_amounts: [Int],
  b: Trace,
  b_amounts: [Int],
  step: Int,
) {
  require have_same_totals(a, a_amounts, b, b_amounts)
  claim every basket in 0..a.resulting_bounds.size - 1 {
    a.leftover(a_amounts, basket, step) == b.leftover(b_amounts, basket, step)
      and a.fits(a_amounts, basket, step) == b.fits(b_amounts, basket, step)
  } by {
    totals_decide_the_leftover(
      part_of(a.destinations, a.scanned_bounds, basket),
      part_of(a_amounts, a.scanned_bounds, basket),
      part_of(b.destinations, b.scanned_bounds, basket),
      part_of(b_amounts, b.scanned_bounds, basket),
      a.resulting_bounds[basket],
      a.resulting_bounds[basket + 1],
      step,
    )
  }
}

proof fn totals_decide_the_leftover(
  a: [Int],
  a_amounts: [Int],
  b: [Int],
  b_amounts: [Int],
  start: Int,
  end: Int,
  step: Int,
) {
  require 0 <= start <= end,
    every to in nowhere..end { sum_at(to, a, a_amounts) == sum_at(to, b, b_amounts) }
  decreases end
  claim left_over(a, a_amounts, start, end, step) == left_over(b, b_amounts, start, end, step)

  if start < end {
    totals_decide_the_leftover(a, a_amounts, b, b_amounts, start, end - 1, step)
  }
}

// The nearest line that anything went to has the same key, so the source is that key's first.
proof fn sources_match(keys: [Int], basket: [Line], start: Int, destinations: [Int], rank: Int) {
  require start >= 0, 0 <= rank < basket.size, is_in_order(basket), keys.has(sort_key(basket[rank]))
  require destinations.size == keys.size
  require every at in 0..keys.size { destinations[at] == place(keys[at], basket, start) }
  decreases rank
  claim keys.find(sort_key(basket[rank])) == first_at(start + rank, destinations)

  if rank > 0 and sort_key(basket[rank - 1]) == sort_key(basket[rank]) {
    sources_match(keys, basket, start, destinations, rank - 1)
  }
}

pub proof fn a_source_is_the_first_match(
  trace: Trace,
  keys: [Int],
  key_bounds: [Int],
  lines: [Line],
  bounds: [Int],
  basket: Int,
  to: Int,
) {
  require is_sorted_into(keys, key_bounds, lines, bounds),
    trace.records(keys, key_bounds, lines, bounds)
  require 0 <= basket < bounds.size - 1, bounds[basket] <= to < bounds[basket + 1]

  spec source = trace.source(basket, to)

  claim key_bounds[basket] <= source < key_bounds[basket + 1]
    and keys[source] == sort_key(lines[to])
  claim every at in key_bounds[basket]..source { keys[at] != sort_key(lines[to]) }

  sources_match(
    part_of(keys, key_bounds, basket),
    lines[bounds[basket]..bounds[basket + 1]],
    bounds[basket],
    part_of(trace.destinations, key_bounds, basket),
    to - bounds[basket],
  )
}
