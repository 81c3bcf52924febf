// A trace can be made of any sort, and carrying by it loses nothing.
part of tracing

pub proof fn normalizing_sorts(
  scanned: [Line],
  scanned_offsets: [Int],
  lines: [Line],
  offsets: [Int],
) {
  require layout.is_valid(scanned_offsets, scanned.size), layout.is_valid(offsets, lines.size)
  require baskets_of(lines, offsets)
    == baskets_of(scanned, scanned_offsets).map(basket => normal_form(basket))
  claim is_sorted_into(
    scanned.map(one => sort_key(one)),
    scanned_offsets + [scanned.size],
    lines,
    offsets + [lines.size],
  )

  closing_valid_offsets(scanned_offsets, scanned.size)
  bounds = offsets + [lines.size]
  prove every at in 0..offsets.size { is_in_order(lines[bounds[at]..bounds[at + 1]]) } by {
    model.normal_form_is_right(basket_at(scanned, scanned_offsets, at))
  }

  (keys, key_bounds) = (scanned.map(one => sort_key(one)), scanned_offsets + [scanned.size])
  prove every basket in 0..offsets.size {
    every at in bounds[basket]..bounds[basket + 1] {
      part_of(keys, key_bounds, basket).has(sort_key(lines[at]))
    }
  } by {
    model.normal_form_invents_nothing(
      basket_at(scanned, scanned_offsets, basket),
      sort_key(lines[at]),
    )
  }
}

proof fn closing_valid_offsets(offsets: [Int], line_count: Int) {
  require line_count >= 0, layout.is_valid(offsets, line_count)
  claim cut_up(offsets + [line_count], line_count)
}

proof fn sums_add_up(destinations: [Int], amounts: [Int], start: Int, sums: [Int]) {
  require start >= 0,
    destinations.size <= amounts.size,
    stay_within(destinations, start, start + sums.size)
  require every at in 0..sums.size { sums[at] == sum_at(start + at, destinations, amounts) }
  decreases destinations.size
  claim sums.sum() + sum_at(nowhere, destinations, amounts) == amounts[..destinations.size].sum()

  if destinations.last() is some(to) {
    last = destinations.size - 1
    before = if to == nowhere {
      sums
    } else {
      sums.with_item_at(to - start, sums[to - start] - amounts[last])
    }

    sums_add_up(destinations[..last], amounts, start, before)
  }
}

// The nearest line that anything went to has the same key, so the source is that key's first.
proof fn sources_match(keys: [Int], basket: [Line], start: Int, destinations: [Int], rank: Int) {
  require start >= 0, 0 <= rank < basket.size, is_in_order(basket), keys.has(sort_key(basket[rank]))
  require destinations.size == keys.size
  require every at in 0..keys.size { destinations[at] == place(keys[at], basket, start) }
  decreases rank
  claim keys.find(sort_key(basket[rank])) == first_at(start + rank, destinations)

  if rank > 0 and sort_key(basket[rank - 1]) == sort_key(basket[rank]) {
    sources_match(keys, basket, start, destinations, rank - 1)
  }
}

pub proof fn a_source_is_the_first_match(
  trace: Trace,
  keys: [Int],
  key_bounds: [Int],
  lines: [Line],
  bounds: [Int],
  basket: Int,
  to: Int,
) {
  require is_sorted_into(keys, key_bounds, lines, bounds),
    trace.records(keys, key_bounds, lines, bounds)
  require 0 <= basket < bounds.size - 1, bounds[basket] <= to < bounds[basket + 1]

  spec source = trace.source(basket, to)

  claim key_bounds[basket] <= source < key_bounds[basket + 1]
    and keys[source] == sort_key(lines[to])
  claim every at in key_bounds[basket]..source { keys[at] != sort_key(lines[to]) }

  sources_match(
    part_of(keys, key_bounds, basket),
    lines[bounds[basket]..bounds[basket + 1]],
    bounds[basket],
    part_of(trace.destinations, key_bounds, basket),
    to - bounds[basket],
  )
}
