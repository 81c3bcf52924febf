// A trace can be made of any sort.
part of tracing

pub proof fn normalizing_sorts(
  scanned: [Line],
  scanned_offsets: [Int],
  lines: [Line],
  offsets: [Int],
) {
  require layout.is_valid(scanned_offsets, scanned.size), layout.is_valid(offsets, lines.size)
  require baskets_of(lines, offsets)
    == baskets_of(scanned, scanned_offsets).map(basket => normal_form(basket))
  claim is_sorted_into(
    scanned.map(one => sort_key(one)),
    scanned_offsets + [scanned.size],
    lines,
    offsets + [lines.size],
  )

  closing_valid_offsets(scanned_offsets, scanned.size)
  bounds = offsets + [lines.size]
  prove every at in 0..offsets.size { is_in_order(lines[bounds[at]..bounds[at + 1]]) } by {
    model.normal_form_is_right(basket_at(scanned, scanned_offsets, at))
  }

  (keys, key_bounds) = (scanned.map(one => sort_key(one)), scanned_offsets + [scanned.size])
  prove every basket in 0..offsets.size {
    every at in bounds[basket]..bounds[basket + 1] {
      part_of(keys, key_bounds, basket).has(sort_key(lines[at]))
    }
  } by {
    model.normal_form_invents_nothing(
      basket_at(scanned, scanned_offsets, basket),
      sort_key(lines[at]),
    )
  }
}

proof fn closing_valid_offsets(offsets: [Int], line_count: Int) {
  require line_count >= 0, layout.is_valid(offsets, line_count)
  claim cut_up(offsets + [line_count], line_count)
}
