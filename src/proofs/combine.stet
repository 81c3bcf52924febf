// The bits mark just the repeats within a basket, so pooling moves no quantity out of one.
part of combine

spec fn has_strips_for(strips: [Strip], line_count: Int) -> Bool {
  strips.size == line_count / strip_size + 1
}

spec fn is_marked(strips: [Strip], at: Int) -> Bool {
  0 <= at < strip_size * strips.size and has_bit(strips[at / strip_size].repeats, at % strip_size)
}

// Whether just those repeats are marked that don't begin one of these baskets.
spec fn marks_repeats(strips: [Strip], stretch: [Line], starts: [Int], from: Int) -> Bool {
  every at in 0..strip_size * strips.size {
    is_marked(strips, at)
      == (is_repeat(stretch, at) and every start in starts { start != from + at })
  }
}

spec fn are_marks_sound(strips: [Strip], stretch: [Line]) -> Bool {
  has_strips_for(strips, stretch.size) and every at in 0..strip_size * strips.size {
    is_repeat(stretch, at) or not is_marked(strips, at)
  }
}

// The first line of the matching ones that this is among.
spec fn group_start(strips: [Strip], at: Int) -> Int {
  opaque

  decreases at + 1
  claim result <= at and not is_marked(strips, result)
  claim every later in result + 1..at + 1 { is_marked(strips, later) }

  if is_marked(strips, at) { group_start(strips, at - 1) } else { at }
}

spec fn has_same_items(after: [Line], before: [Line]) -> Bool {
  after.size == before.size
    and every at in 0..after.size { sort_key(after[at]) == sort_key(before[at]) }
}

// Whether no quantity has crossed this position.
spec fn is_barrier(after: [Line], before: [Line], at: Int) -> Bool {
  opaque

  0 <= at <= after.size and after.size == before.size and has_same_totals(after[..at], before[..at])
}

// Whether each group whose second line is before `reached` has been pooled.
spec fn is_pooled_to(after: [Line], before: [Line], strips: [Strip], reached: Int) -> Bool {
  opaque

  has_same_items(after, before)
    and (every at in 0..after.size + 1 { is_marked(strips, at) or is_barrier(after, before, at) })
    and every at in 1..after.size {
      not is_marked(strips, at)
        or group_start(strips, at) + 1 >= reached
        or may_precede(after[at - 1], after[at])
    }
}

spec fn is_second(strips: [Strip], at: Int) -> Bool {
  is_marked(strips, at) and not is_marked(strips, at - 1)
}

proof fn skipping_lines(after: [Line], before: [Line], strips: [Strip], from: Int, to: Int) {
  require is_pooled_to(after, before, strips, from),
    every at in from..to { not is_second(strips, at) }
  claim is_pooled_to(after, before, strips, to) and has_same_items(after, before)
}

spec fn is_group(strips: [Strip], start: Int, end: Int) -> Bool {
  0 <= start < end
    and not is_marked(strips, start)
    and not is_marked(strips, end)
    and every at in start + 1..end { is_marked(strips, at) }
}

proof fn a_group_matches(lines: [Line], first: [Line], strips: [Strip], start: Int, end: Int) {
  require is_group(strips, start, end),
    end <= lines.size,
    are_marks_sound(strips, first),
    has_same_items(lines, first)
  claim all_match(lines[start..end])
}

proof fn pooling_a_group(
  after: [Line],
  before: [Line],
  first: [Line],
  strips: [Strip],
  start: Int,
  end: Int,
) {
  require is_group(strips, start, end), end <= before.size, after.size == before.size
  require every at in 0..after.size { start <= at < end or after[at] == before[at] }
  require is_pooled_form(after[start..end], before[start..end])
  require is_pooled_to(before, first, strips, start + 1)
  claim is_pooled_to(after, first, strips, start + 2)

  (now, was) = (after[start..end], before[start..end])

  prove every at in 0..after.size + 1 { is_marked(strips, at) or is_barrier(after, first, at) } by {
    if at > start { prove after[..at] == before[..start] + now + before[end..at] }
  }
}

proof fn matching_lines_have_one_total(lines: [Line], item: Int) {
  require all_match(lines)
  claim model.total(lines, item)
    == if lines.size > 0 and item == sort_key(lines[0]) { total_quantity(lines) } else { 0 }

  if lines.size > 0 { matching_lines_have_one_total(lines[..lines.size - 1], item) }
}

proof fn pooling_a_basket(after: [Line], before: [Line], strips: [Strip], start: Int, end: Int) {
  require 0 <= start <= end <= before.size,
    after.size == before.size,
    is_in_order(before[start..end])
  require is_pooled_to(after, before, strips, before.size + 1)
  require not is_marked(strips, start), not is_marked(strips, end)
  require every at in start + 1..end { is_marked(strips, at) == is_repeat(before, at) }
  claim without_gaps(after[start..end]) == normal_form(before[start..end])

  (now, was) = (after[start..end], before[start..end])

  prove is_barrier(after, before, start) and is_barrier(after, before, end)

  model.closing_gaps_finishes(now, was)
}

// The lines before `at` that have a quantity.
spec fn kept_before(lines: [Line], at: Int) -> List<Line> {
  opaque

  claim result.size <= max(min(at, lines.size), 0)

  without_gaps(lines[..max(min(at, lines.size), 0)])
}

spec fn is_kept(lines: [Line], at: Int) -> Bool { 0 <= at < lines.size and lines[at].quantity != 0 }

proof fn keeping_one(lines: [Line], at: Int) {
  claim kept_before(lines, at + 1)
    == if is_kept(lines, at) {
      kept_before(lines, at) + [lines[at]]
    } else {
      kept_before(lines, at)
    }
}

proof fn keeping_none(lines: [Line], from: Int, to: Int) {
  require from <= to, every at in from..to { not is_kept(lines, at) }
  decreases to - from
  claim kept_before(lines, to) == kept_before(lines, from)

  if from < to { keeping_none(lines, from, to - 1) }
}

// Whether the kept lines among a stretch's first `done` are now at to..next, and the later ones
// haven't been overwritten.
spec fn has_moved(after: [Line], before: [Line], from: Int, done: Int, to: Int, next: Int) -> Bool {
  0 <= to <= from <= before.size
    and after.size == before.size
    and done >= 0
    and next == to + kept_before(before[from..], done).size
    and after[..next] == before[..to] + kept_before(before[from..], done)
    and every at in from + done..after.size { after[at] == before[at] }
}

spec fn Strip.records(self, stretch: [Line], first: Int, to: Int) -> Bool {
  @moved_to == to + kept_before(stretch, first).size
    and every bit in 0..strip_size { has_bit(@kept, bit) == is_kept(stretch, first + bit) }
}

spec fn ones_below(mask: u64, bit: Int) -> Int {
  require 0 <= bit < strip_size

  (mask & ((u64(1) << bit) - 1)).count_ones()
}

proof fn counting_kept(strip: Strip, stretch: [Line], first: Int, to: Int, bit: Int) {
  require strip.records(stretch, first, to), 0 <= bit < strip_size
  decreases bit
  claim strip.moved_to + ones_below(strip.kept, bit) == to + kept_before(stretch, first + bit).size

  if bit > 0 {
    counting_kept(strip, stretch, first, to, bit - 1)
    keeping_one(stretch, first + bit - 1)
    counting_one_more(strip.kept, bit - 1)
  }
}

proof fn counting_one_more(mask: u64, bit: Int) {
  require 0 <= bit < strip_size - 1
  claim ones_below(mask, bit + 1) == ones_below(mask, bit) + Int(has_bit(mask, bit))
}

proof fn joining_baskets(
  pooled: [Line],
  lines: [Line],
  starts: [Int],
  strips: [Strip],
  count: Int,
) {
  require starts.size > 0, 0 <= count <= starts.size, are_bounds(starts, lines.size)
  require every basket in 0..starts.size { is_in_order(basket_at(lines, starts, basket)) }
  require pooled.size == lines.size - starts[0], has_strips_for(strips, pooled.size)
  require marks_repeats(strips, lines[starts[0]..], starts, starts[0])
  require is_pooled_to(pooled, lines[starts[0]..], strips, pooled.size + 1)
  decreases count

  spec baskets = baskets_of(lines, starts)
  spec end = bound(starts, lines.size, count) - starts[0]

  claim kept_before(pooled, end) == joined(baskets[..count])
  claim kept_before(pooled, end).size == new_offset(baskets, count)

  if count > 0 {
    start = starts[count - 1] - starts[0]
    joining_baskets(pooled, lines, starts, strips, count - 1)
    pooling_a_basket(pooled, lines[starts[0]..], strips, start, end)
  }
}
