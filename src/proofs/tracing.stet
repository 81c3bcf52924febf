// A trace can be made of any sort, and carrying by it loses nothing.
part of tracing

pub proof fn normalizing_sorts(
  scanned: [Line],
  scanned_offsets: [Int],
  lines: [Line],
  offsets: [Int],
) {
  require layout.is_valid(scanned_offsets, scanned.size), layout.is_valid(offsets, lines.size)
  require baskets_of(lines, offsets)
    == baskets_of(scanned, scanned_offsets).map(basket => normal_form(basket))
  claim is_sorted_into(
    scanned.map(one => sort_key(one)),
    scanned_offsets + [scanned.size],
    lines,
    offsets + [lines.size],
  )

  closing_valid_offsets(scanned_offsets, scanned.size)
  closing_valid_offsets(offsets, lines.size)
  bounds = offsets + [lines.size]
  prove every at in 0..offsets.size { is_in_order(lines[bounds[at]..bounds[at + 1]]) } by {
    prove lines[bounds[at]..bounds[at + 1]] == baskets_of(lines, offsets)[at]
    model.normal_form_is_right(basket_at(scanned, scanned_offsets, at))
  }
}

proof fn closing_valid_offsets(offsets: [Int], line_count: Int) {
  require line_count >= 0, layout.is_valid(offsets, line_count)
  claim cut_up(offsets + [line_count], line_count)
}

proof fn sums_add_up(destinations: [Int], amounts: [Int], start: Int, sums: [Int]) {
  require start >= 0,
    destinations.size <= amounts.size,
    stay_within(destinations, start, start + sums.size)
  require every at in 0..sums.size { sums[at] == sum_at(start + at, destinations, amounts) }
  decreases destinations.size
  claim sums.sum() + sum_at(nowhere, destinations, amounts) == amounts[..destinations.size].sum()

  if destinations.last() is some(to) {
    last = destinations.size - 1
    before = if to == nowhere {
      sums
    } else {
      sums.with_item_at(to - start, sums[to - start] - amounts[last])
    }

    sums_add_up(destinations[..last], amounts, start, before)
  }
}
