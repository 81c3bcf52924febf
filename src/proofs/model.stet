// A basket's normal form is the only tidy list that has its totals.
part of model

proof fn adding_keeps_totals(basket: [Line], line: Line, item: Int) {
  decreases basket.size
  claim total(with_line(basket, line), item) == total(basket, item) + total([line], item)

  if basket.last() is some(last) {
    rest = basket[..basket.size - 1]
    adding_keeps_totals(rest, line, item)
    adding_keeps_totals(
      rest,
      Line { ..line, quantity: capped(last.quantity + line.quantity) },
      item,
    )
  }
}

proof fn adding_keeps_it_tidy(basket: [Line], line: Line) {
  require is_tidy(basket)
  decreases basket.size
  claim is_tidy(with_line(basket, line))

  if line.quantity != 0 and basket.last() is some(last) {
    rest = basket[..basket.size - 1]
    if sort_key(line) < sort_key(last) {
      adding_keeps_it_tidy(rest, line)
    } else if sort_key(line) == sort_key(last) {
      adding_keeps_it_tidy(rest, Line { ..line, quantity: capped(last.quantity + line.quantity) })
    }
  }
}

pub proof fn normal_form_is_right(basket: [Line]) {
  claim is_tidy(normal_form(basket))
  claim has_same_totals(normal_form(basket), basket)

  if basket.last() is some(last) {
    rest = basket[..basket.size - 1]
    normal_form_is_right(rest)
    adding_keeps_it_tidy(normal_form(rest), last)
    prove every item: Int { total(normal_form(basket), item) == total(basket, item) } by {
      adding_keeps_totals(normal_form(rest), last, item)
    }
  }
}

proof fn adding_invents_nothing(basket: [Line], line: Line, item: Int) {
  require sort_key(line) != item, every one in basket { sort_key(one) != item }
  decreases basket.size
  claim every one in with_line(basket, line) { sort_key(one) != item }

  if basket.last() is some(last) {
    rest = basket[..basket.size - 1]
    adding_invents_nothing(rest, line, item)
    adding_invents_nothing(
      rest,
      Line { ..line, quantity: capped(last.quantity + line.quantity) },
      item,
    )
  }
}

pub proof fn normal_form_invents_nothing(basket: [Line], item: Int) {
  claim if (every one in basket { sort_key(one) != item }) {
    every one in normal_form(basket) { sort_key(one) != item }
  }

  if basket.last() is some(last) and every one in basket { sort_key(one) != item } {
    rest = basket[..basket.size - 1]
    normal_form_invents_nothing(rest, item)
    adding_invents_nothing(normal_form(rest), last, item)
  }
}

// So the totals decide the first line.
proof fn first_line_is_capped(lines: [Line]) {
  require is_tidy(lines), lines.size > 0
  claim lines[0].quantity == capped(total(lines, sort_key(lines[0])))
  claim every item: Int { item >= sort_key(lines[0]) or total(lines, item) == 0 }

  if lines.size > 1 { first_line_is_capped(lines[..lines.size - 1]) }
}

proof fn totals_decide_a_tidy_list(a: [Line], b: [Line]) {
  require is_tidy(a), is_tidy(b), has_same_totals(a, b)
  claim a == b

  if a.size > 0 { first_line_is_capped(a) }
  if b.size > 0 { first_line_is_capped(b) }
  if a.size > 0 and b.size > 0 { totals_decide_a_tidy_list(a[1..], b[1..]) }
}

pub proof fn tidy_is_normal(lines: [Line], basket: [Line]) {
  require is_tidy(lines), has_same_totals(lines, basket)
  claim lines == normal_form(basket)

  normal_form_is_right(basket)
  totals_decide_a_tidy_list(lines, normal_form(basket))
}

pub proof fn totals_decide_the_normal_form(a: [Line], b: [Line]) {
  require has_same_totals(a, b)
  claim normal_form(a) == normal_form(b)

  normal_form_is_right(a)
  tidy_is_normal(normal_form(a), b)
}

pub proof fn closing_gaps_finishes(pooled: [Line], basket: [Line]) {
  require is_pooled(pooled), has_same_totals(pooled, basket)
  claim without_gaps(pooled) == normal_form(basket)

  tidy_is_normal(without_gaps(pooled), basket)
}

pub proof fn joined_adds(a: [List<Line>], b: [List<Line>]) {
  claim joined(a + b) == joined(a) + joined(b)

  if b.size > 0 { joined_adds(a, b[..b.size - 1]) }
}

pub proof fn joined_ends(baskets: [List<Line>]) {
  claim new_offset(baskets, 0) == 0
  claim new_offset(baskets, baskets.size) == joined(baskets).size
  claim if baskets.size == 1 { joined(baskets) == normal_form(baskets[0]) }
}

// Any run of baskets can be finished by itself, and then moved to its place.
pub proof fn joined_part(baskets: [List<Line>], first: Int, next: Int) {
  require 0 <= first <= next <= baskets.size

  spec start = new_offset(baskets, first)
  spec end = new_offset(baskets, next)

  claim start <= end <= joined(baskets).size
    and joined(baskets)[start..end] == joined(baskets[first..next])
}

pub proof fn offset_in_part(baskets: [List<Line>], first: Int, next: Int, at: Int) {
  require 0 <= first <= at <= next <= baskets.size
  claim new_offset(baskets, at)
    == new_offset(baskets, first) + new_offset(baskets[first..next], at - first)
}

pub proof fn joined_basket(baskets: [List<Line>], at: Int) {
  require 0 <= at < baskets.size

  spec start = new_offset(baskets, at)
  spec end = new_offset(baskets, at + 1)

  claim start <= end <= joined(baskets).size
    and joined(baskets)[start..end] == normal_form(baskets[at])
}

pub proof fn shuffling_baskets(a: [List<Line>], b: [List<Line>], count: Int) {
  require 0 <= count <= a.size,
    a.size == b.size,
    every at in 0..count { is_permutation(a[at], b[at]) }
  decreases count
  claim joined(a[..count]) == joined(b[..count]) and new_offset(a, count) == new_offset(b, count)

  if count > 0 {
    shuffling_baskets(a, b, count - 1)
    totals_decide_the_normal_form(a[count - 1], b[count - 1])
  }
}

pub proof fn appending_a_basket(lines: [Line], offsets: [Int], basket: [Line]) {
  require are_bounds(offsets, lines.size)
  claim are_bounds(offsets + [lines.size], lines.size + basket.size)
  claim every at in 0..offsets.size + 1 {
    basket_at(lines + basket, offsets + [lines.size], at)
      == if at < offsets.size { basket_at(lines, offsets, at) } else { basket }
  }
}

// The new offsets cut the new lines into the baskets' normal forms.
pub proof fn reading_back(lines: [Line], offsets: [Int], baskets: [List<Line>], start: Int) {
  require 0 <= start <= lines.size, lines[start..] == joined(baskets)
  require offsets.size == baskets.size, are_new_offsets(offsets, baskets, start)
  claim are_bounds(offsets, lines.size) and bound(offsets, lines.size, 0) == start
  claim every at in 0..offsets.size {
    basket_at(lines, offsets, at) == normal_form(baskets[at])
  } by {
    joined_basket(baskets, at)
  }
}
