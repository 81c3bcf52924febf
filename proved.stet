// The rules in NOTES.md, in a caller's terms. Their claims don't use the model, so they check it
// too. Nothing calls these functions.
import ./tinysorts {
  BadOffsets, Carried, Destination, Line, NoSuchLine, StepTooSmall, SumTooLarge, Trace, WrongLength,
}
import ./src/layout
import ./src/line { sort_key }
import ./src/model
import ./src/rounding
import ./src/tracing

spec fn basket(lines: [Line], offsets: [Int], number: Int) -> List<Line> {
  start = offsets.get(number) else lines.size
  end = offsets.get(number + 1) else lines.size
  if 0 <= start <= end <= lines.size { lines[start..end] } else { [] }
}

// Whether each product and price has the same total quantity in both.
spec fn has_same_contents(a: [Line], b: [Line]) -> Bool {
  every wanted: Line { quantity_like(wanted, a) == quantity_like(wanted, b) }
}

spec fn quantity_like(wanted: Line, lines: [Line]) -> Int {
  lines.sum(one => if is_match(one, wanted) { Int(one.quantity) } else { 0 })
}

spec fn is_match(a: Line, b: Line) -> Bool { a.product == b.product and a.price == b.price }

spec fn is_sorted_and_combined(lines: [Line]) -> Bool {
  (every one in lines { one.quantity != 0 })
    and every at in 1..lines.size { may_follow(lines[at - 1], lines[at]) }
}

// A product and price only repeat after a line that's full, and then keep its sign.
spec fn may_follow(first: Line, second: Line) -> Bool {
  if first.product != second.product { return first.product < second.product }
  if first.price != second.price { return first.price < second.price }
  first.quantity == if second.quantity > 0 { i32.max_value() } else { i32.min_value() }
}

pub fn one_call(edit lines: List<Line>, edit offsets: [Int]) fails BadOffsets {
  // No basket gains or loses anything.
  claim if succeeds {
    every at in 0..offsets.size {
      has_same_contents(basket(lines, offsets, at), basket(old lines, old offsets, at))
    }
  }

  // Each is in order and combined, and is no longer than it was, so an empty one stays empty.
  claim if succeeds {
    every at in 0..offsets.size {
      is_sorted_and_combined(basket(lines, offsets, at))
        and basket(lines, offsets, at).size <= basket(old lines, old offsets, at).size
    }
  }

  tinysorts.normalize(edit lines, edit offsets)
  prove every at in 0..offsets.size {
    (after, before) = (basket(lines, offsets, at), basket(old lines, old offsets, at))
    has_same_contents(after, before) and is_sorted_and_combined(after) and after.size <= before.size
  } by {
    normal_form_keeps_the_rules(basket(old lines, old offsets, at))
  }
}

pub data Day { lines: List<Line>, offsets: List<Int> }

// Baskets with the same contents end up alike, wherever they are and whatever lies beside them.
pub fn two_calls(edit a: Day, edit b: Day, in_a: Size, in_b: Size) fails BadOffsets {
  require in_a < a.offsets.size, in_b < b.offsets.size

  spec one = basket(old a.lines, old a.offsets, in_a)
  spec other = basket(old b.lines, old b.offsets, in_b)

  claim if succeeds and has_same_contents(one, other) {
    basket(a.lines, a.offsets, in_a) == basket(b.lines, b.offsets, in_b)
  }

  tinysorts.normalize(edit a.lines, edit a.offsets)
  tinysorts.normalize(edit b.lines, edit b.offsets)
  proof if has_same_contents(one, other) { contents_decide_the_normal_form(one, other) }
}

// Asking for a trace never changes the resulting lines or offsets.
pub fn with_and_without_a_trace(edit a: Day, edit b: Day) fails BadOffsets {
  require a == b
  claim a == b

  _ = tinysorts.normalize_traced(edit a.lines, edit a.offsets)
  tinysorts.normalize(edit b.lines, edit b.offsets)
}

spec fn Day.start(self, number: Int) -> Int { @offsets.get(number) else @lines.size }

// Whether the line at this position is in this basket, and has this product and price.
spec fn Day.has_match(self, at: Int, number: Int, wanted: Line) -> Bool {
  0 <= number < @offsets.size
    and @start(number) <= at < @start(number + 1)
    and 0 <= at < @lines.size
    and is_match(@lines[at], wanted)
}

spec fn Day.has_first_match(self, at: Int, number: Int, wanted: Line) -> Bool {
  @has_match(at, number, wanted)
    and every earlier in 0..at { not @has_match(earlier, number, wanted) }
}

// A scanned line goes to its first match in its own basket, and is cancelled only if it has none.
// Since a line matches itself, the condition only says that `number` is its basket.
pub fn tracing_a_line(edit day: Day, number: Size, at: Size) -> Destination
    fails BadOffsets | NoSuchLine {
  require at < day.lines.size

  spec scanned = (old day.lines)[at]

  claim if succeeds and (old day).has_match(at, number, scanned) {
    match result {
      :line(to) => day.has_first_match(to, number, scanned)
      :cancelled => every to in 0..day.lines.size { not day.has_match(to, number, scanned) }
    }
  }

  tinysorts.normalize_traced(edit day.lines, edit day.offsets).destination(at)
}

spec fn Day.sum_in(self, number: Int, amounts: [Int]) -> Int {
  (start, end) = (@start(number), @start(number + 1))
  if 0 <= start <= end <= amounts.size { amounts[start..end].sum() } else { 0 }
}

// A basket's carried amounts and its leftover add up to exactly what its scanned lines had.
pub fn carrying_amounts(edit day: Day, amounts: [Int]) -> Carried
    fails BadOffsets | WrongLength | SumTooLarge {
  claim if succeeds {
    amounts.size == old day.lines.size
      and result.amounts.size == day.lines.size
      and result.leftovers.size == day.offsets.size
  }

  claim if succeeds {
    every number in 0..day.offsets.size {
      day.sum_in(number, result.amounts) + result.leftovers[number]
        == (old day).sum_in(number, amounts)
    }
  }

  tinysorts.normalize_traced(edit day.lines, edit day.offsets).carry_amounts(amounts)
}

spec fn distance(a: Int, b: Int) -> Int { max(a - b, b - a) }

// Whether it's a multiple of the step, no multiple is nearer to the sum, and any that's as near is
// closer to zero.
spec fn is_nearest_multiple(amount: Int, sum: Int, step: Int) -> Bool {
  step >= 1 and amount % step == 0 and every times: Int {
    other = times * step
    other == amount
      or distance(amount, sum) < distance(other, sum)
      or (distance(amount, sum) == distance(other, sum)
        and distance(other, 0) < distance(amount, 0))
  }
}

// The exact sum of a basket's amounts that were scanned with this product and price.
spec fn Day.amount_like(self, wanted: Line, number: Int, amounts: [Int]) -> Int {
  @scans(number, amounts).sum(scan => if is_match(scan.line, wanted) { scan.amount } else { 0 })
}

spec data Scan { line: Line, amount: Int }

// A basket's lines, each with its amount.
spec fn Day.scans(self, number: Int, amounts: [Int]) -> List<Scan> {
  (start, end) = (@start(number), @start(number + 1))
  if not (0 <= start <= end <= @lines.size and amounts.size == @lines.size) { return [] }
  range_list(start, end).map(at => Scan { line: @lines[at], amount: amounts[at] })
}

// With a step, a basket still loses nothing. The first resulting line with a product and price
// gets the multiple that's nearest to their exact sum, and any later one gets 0.
pub fn carrying_rounded(edit day: Day, amounts: [Int], step: Int, number: Size, to: Size) -> Carried
    fails BadOffsets | StepTooSmall | WrongLength | SumTooLarge {
  claim if succeeds {
    result.amounts.size == day.lines.size and result.leftovers.size == day.offsets.size
  }

  claim if succeeds and number < day.offsets.size {
    day.sum_in(number, result.amounts) + result.leftovers[number]
      == (old day).sum_in(number, amounts)
  }

  claim if succeeds and to < day.lines.size and day.has_match(to, number, day.lines[to]) {
    if day.has_first_match(to, number, day.lines[to]) {
      is_nearest_multiple(
        result.amounts[to],
        (old day).amount_like(day.lines[to], number, amounts),
        step,
      )
    } else {
      result.amounts[to] == 0
    }
  }

  trace = tinysorts.normalize_traced(edit day.lines, edit day.offsets)
  carried = trace.carry_rounded(amounts, step)
  proof if to < day.lines.size and day.has_match(to, number, day.lines[to]) {
    a_total_is_of_the_matches(trace, old day, day, amounts, number, to)
    rounding_finds_the_nearest(trace.total(amounts, number, to), step)
  }

  carried
}

// A return is rounded by the same size as its sale, with the opposite sign.
pub proof fn a_return_mirrors_its_sale(sum: Int, step: Int) {
  claim rounding.rounded(-sum, step) == -rounding.rounded(sum, step)
}

// Whether each basket has the same lines with the same amounts in both, in any order.
spec fn are_reordered(a: Day, a_amounts: [Int], b: Day, b_amounts: [Int]) -> Bool {
  a.offsets == b.offsets
    and a.lines.size == b.lines.size == a_amounts.size == b_amounts.size
    and every number in 0..a.offsets.size {
      is_permutation(a.scans(number, a_amounts), b.scans(number, b_amounts))
    }
}

type Outcome = carried(Carried) | too_large(Size)

fn outcome(trace: Trace, amounts: [Int], step: Int) -> Outcome {
  claim if succeeds { is_outcome(result, trace, amounts, step) }

  carried = trace.carry_rounded(amounts, step) catch SumTooLarge { basket: number } {
    return :too_large(number)
  }

  :carried(carried)
}

spec fn is_outcome(answer: Outcome, trace: Trace, amounts: [Int], step: Int) -> Bool {
  match answer {
    :carried(carried) => trace.is_carried(carried, amounts, step)
    :too_large(number) => trace.is_first_too_large(number, amounts, step)
  }
}

// The order of scanning never changes an answer, or which basket is too large. The other refusals
// depend only on the offsets, the step and the lengths.
pub fn scanning_in_two_orders(
  edit a: Day,
  a_amounts: [Int],
  edit b: Day,
  b_amounts: [Int],
  step: Int,
) -> Bool fails BadOffsets | StepTooSmall | WrongLength {
  claim if succeeds and are_reordered(old a, a_amounts, old b, b_amounts) { result }

  a_trace = tinysorts.normalize_traced(edit a.lines, edit a.offsets)
  b_trace = tinysorts.normalize_traced(edit b.lines, edit b.offsets)
  (one, other) = (outcome(a_trace, a_amounts, step), outcome(b_trace, b_amounts, step))
  proof if are_reordered(old a, a_amounts, old b, b_amounts) {
    prove every number in 0..a.offsets.size {
      basket(a.lines, a.offsets, number) == basket(b.lines, b.offsets, number)
    } by {
      reordering_keeps_the_normal_form(old a, a_amounts, old b, b_amounts, number)
    }

    baskets_decide_the_offsets(a, b, a.offsets.size)
    prove every number in 0..a.offsets.size {
      every to in -1..a.lines.size {
        a_trace.total(a_amounts, number, to) == b_trace.total(b_amounts, number, to)
      }
    } by {
      a_total_is_of_the_scans(a_trace, old a, a, a_amounts, number, to)
      a_total_is_of_the_scans(b_trace, old b, b, b_amounts, number, to)
      permutation_sum(
        (old a).scans(number, a_amounts),
        (old b).scans(number, b_amounts),
        scan => if a.place_of(scan.line, number) == to { scan.amount } else { 0 },
      )
    }

    tracing.totals_decide_what_fits(a_trace, a_amounts, b_trace, b_amounts, step)
    if one is :carried(x) and other is :carried(y) {
      tracing.totals_decide_what_is_carried(a_trace, a_amounts, x, b_trace, b_amounts, y, step)
    }
  }

  one == other
}

// A resulting line gets the value of the first line in its basket that was scanned like it.
pub fn carrying_values(edit day: Day, names: [Text], number: Size, to: Size) -> List<Text>
    fails BadOffsets | WrongLength {
  claim if succeeds {
    names.size == old day.lines.size and result.size == day.lines.size
  }

  claim if succeeds and to < day.lines.size and day.has_match(to, number, day.lines[to]) {
    any at in 0..names.size {
      (old day).has_first_match(at, number, day.lines[to]) and result[to] == names[at]
    }
  }

  trace = tinysorts.normalize_traced(edit day.lines, edit day.offsets)
  prove if to < day.lines.size and day.has_match(to, number, day.lines[to]) {
    (old day).has_first_match(trace.source(number, to), number, day.lines[to])
  } by {
    tracing.normalizing_sorts(old day.lines, old day.offsets, day.lines, day.offsets)
    tracing.a_source_is_the_first_match(
      trace,
      (old day.lines).map(one => sort_key(one)),
      old day.offsets + [old day.lines.size],
      day.lines,
      day.offsets + [day.lines.size],
      number,
      to,
    )
  }

  trace.carry_values(names)
}

proof fn normal_form_keeps_the_rules(lines: [Line]) {
  spec normal = model.normal_form(lines)

  claim has_same_contents(normal, lines) and is_sorted_and_combined(normal)

  model.normal_form_is_right(lines)
  prove every wanted: Line {
    quantity_like(wanted, normal) == quantity_like(wanted, lines)
  } by {
    totals_agree(wanted, normal)
  }
}

proof fn contents_decide_the_normal_form(a: [Line], b: [Line]) {
  require has_same_contents(a, b)
  claim model.normal_form(a) == model.normal_form(b)

  prove every item: Int { model.total(a, item) == model.total(b, item) } by {
    if (a + b).first_where(one => sort_key(one) == item) is some(wanted) {
      totals_agree(wanted, a)
      totals_agree(wanted, b)
    }
  }

  model.totals_decide_the_normal_form(a, b)
}

proof fn totals_agree(wanted: Line, lines: [Line]) {
  claim quantity_like(wanted, lines) == model.total(lines, sort_key(wanted))
}

proof fn rounding_finds_the_nearest(sum: Int, step: Int) {
  require step >= 1
  claim is_nearest_multiple(rounding.rounded(sum, step), sum, step)
  claim sum != 0 or rounding.rounded(sum, step) == 0
}

spec fn is_trace_of(trace: Trace, scanned: Day, day: Day) -> Bool {
  trace.records(
    scanned.lines.map(one => sort_key(one)),
    scanned.offsets + [scanned.lines.size],
    day.lines,
    day.offsets + [day.lines.size],
  )
}

// Where a line like this one goes in a basket of the result, or -1 if it's cancelled.
spec fn Day.place_of(self, wanted: Line, number: Int) -> Int {
  tracing.place(sort_key(wanted), basket(@lines, @offsets, number), @start(number))
}

proof fn a_total_is_of_the_scans(
  trace: Trace,
  scanned: Day,
  day: Day,
  amounts: [Int],
  number: Int,
  to: Int,
) {
  require is_trace_of(trace, scanned, day),
    amounts.size == scanned.lines.size,
    0 <= number < day.offsets.size
  claim trace.total(amounts, number, to)
    == scanned.scans(number, amounts)
      .sum(scan => if day.place_of(scan.line, number) == to { scan.amount } else { 0 })
}

proof fn a_total_is_of_the_matches(
  trace: Trace,
  scanned: Day,
  day: Day,
  amounts: [Int],
  number: Int,
  to: Int,
) {
  require is_trace_of(trace, scanned, day), amounts.size == scanned.lines.size
  require 0 <= to < day.lines.size, day.has_match(to, number, day.lines[to])
  claim trace.total(amounts, number, to)
    == if day.has_first_match(to, number, day.lines[to]) {
      scanned.amount_like(day.lines[to], number, amounts)
    } else {
      0
    }

  a_total_is_of_the_scans(trace, scanned, day, amounts, number, to)
  prove every one: Line {
    (day.place_of(one, number) == to)
      == (day.has_first_match(to, number, day.lines[to]) and is_match(one, day.lines[to]))
  }
}

proof fn reordering_keeps_the_normal_form(
  a: Day,
  a_amounts: [Int],
  b: Day,
  b_amounts: [Int],
  number: Int,
) {
  require are_reordered(a, a_amounts, b, b_amounts), 0 <= number < a.offsets.size
  claim model.normal_form(basket(a.lines, a.offsets, number))
    == model.normal_form(basket(b.lines, b.offsets, number))

  prove basket(a.lines, a.offsets, number) == a.scans(number, a_amounts).map(scan => scan.line)
  prove basket(b.lines, b.offsets, number) == b.scans(number, b_amounts).map(scan => scan.line)

  permutation_map(a.scans(number, a_amounts), b.scans(number, b_amounts), scan => scan.line)
  contents_decide_the_normal_form(
    basket(a.lines, a.offsets, number),
    basket(b.lines, b.offsets, number),
  )
}

proof fn baskets_decide_the_offsets(a: Day, b: Day, count: Int) {
  require layout.is_valid(a.offsets, a.lines.size), layout.is_valid(b.offsets, b.lines.size)
  require 0 <= count <= a.offsets.size == b.offsets.size
  require every number in 0..a.offsets.size {
    basket(a.lines, a.offsets, number) == basket(b.lines, b.offsets, number)
  }

  decreases count
  claim every number in 0..=count { a.start(number) == b.start(number) }

  if count > 0 { baskets_decide_the_offsets(a, b, count - 1) }
}
