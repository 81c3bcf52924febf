// Combines a sorted stretch's repeated lines, closes the gaps and rewrites its offsets.
//
// A loop for each basket would mispredict its exit nearly every time. So these loops run over
// strips of lines instead, whatever baskets they're in, and keep a bit for each line.
import masks { bitmask_x64, clear_first_set_bit, first_set_bit }
import ./line { Line, sort_key }
import ./model {
  are_bounds, are_new_offsets, basket_at, baskets_of, bound, has_same_totals, is_in_order, joined,
  may_precede, new_offset, normal_form, without_gaps,
}
import ./proofs/repeats { is_repeat }

part proofs/combine

// A strip has a line for each bit of a u64.
const strip_size = 64

// Scratch space that's reused from one stretch to the next.
pub type Combiner { strips: List<Strip> }

type Strip {
  repeats: u64 = 0,    // The lines that match the previous one, and are in its basket.
  kept: u64 = 0,       // The lines that have a quantity once the repeats are pooled.
  moved_to: Size = 0,  // Where the first of those went.
}

pub fn Combiner.new() -> Combiner { Combiner { strips: [] } }

// Combines the sorted baskets that begin at `starts`, the last of which runs to the end of `lines`,
// and moves them down to begin at `to`. Returns where they now end.
pub fn Combiner.combine(edit self, edit lines: [Line], edit starts: [Int], to: Size) -> Size {
  require not starts.is_empty(), to <= starts[0] <= lines.size

  spec baskets = baskets_of(old lines, old starts)

  proved require are_bounds(starts, lines.size)
  proved require every basket in 0..starts.size { is_in_order(basket_at(lines, starts, basket)) }
  claim never panics
  claim result <= lines.size and lines[..result] == (old lines)[..to] + joined(baskets)
  claim are_new_offsets(starts, baskets, to)

  from = starts[0]
  @find_matches(lines[from..])
  @unmark_first_lines(proof_only(lines[from..]), starts)
  @pool_repeats(edit lines[from..])

  spec pooled = lines[from..]
  prove every at in 0..starts.size {
    kept_before(pooled, starts[at] - from).size == new_offset(baskets, at)
  } by {
    joining_baskets(pooled, old lines, starts, @strips, at)
  }

  proof joining_baskets(pooled, old lines, starts, @strips, starts.size)

  new_end = @close_gaps(edit lines, from, to)
  for at in 0..starts.size {
    invariant every one in 0..starts.size {
      starts[one] == if one < at { to + new_offset(baskets, one) } else { (old starts)[one] }
    }

    position = starts[at] - from
    proof counting_kept(
      @strips[position / strip_size],
      pooled,
      position / strip_size * strip_size,
      to,
      position % strip_size,
    )
    starts[at] = @new_position(position)
  }

  new_end
}

// A basket's first line is no repeat, even if it matches the last line of the one before.
fn Combiner.unmark_first_lines(edit self, stretch: ProofOnly<List<Line>>, starts: [Int]) {
  require not starts.is_empty()
  proved require are_bounds(starts, starts[0] + stretch.size)
  proved require has_strips_for(@strips, stretch.size), marks_repeats(@strips, stretch, [], 0)
  claim never panics
  claim has_strips_for(@strips, stretch.size) and marks_repeats(@strips, stretch, starts, starts[0])

  for start in starts { unmark(edit @strips, start - starts[0]) }
}

inline fn unmark(edit strips: [Strip], at: Size) {
  claim every other in 0..strip_size * strips.size {
    is_marked(strips, other) == (other != at and is_marked(old strips, other))
  }

  strips[strip_of(at)].repeats &= ~bit_of(at)
}

fn strip_of(at: Size) -> Size { at / strip_size }
fn bit_of(at: Size) -> u64 { u64(1) << (at % strip_size) }

// The last strip is never full, so that an empty basket at the very end has a bit too.
simd fn Combiner.find_matches(edit self, stretch: [Line]) {
  claim never panics
  claim has_strips_for(@strips, stretch.size) and marks_repeats(@strips, stretch, [], 0)

  @strips.clear()
  var carry: u64 = 0
  for index in 0..strip_of(stretch.size) + 1 {
    invariant @strips.size == index and marks_repeats(@strips, stretch, [], 0)
    invariant carry == Int(is_repeat(stretch, strip_size * index))

    matches = matches_with_next(stretch[index * strip_size..])
    @strips.push(Strip { repeats: (matches <<% 1) | carry })
    carry = matches >> (strip_size - 1)
  }
}

// A bit for each line of the first strip that has the same product and price as the next line.
inline fn matches_with_next(lines: [Line]) -> u64 {
  claim every bit in 0..strip_size { has_bit(result, bit) == is_repeat(lines, bit + 1) }

  if lines.size > strip_size { return bitmask_x64(at => is_match(lines[at], lines[at + 1])) }
  var mask: u64 = 0
  for at in 0..lines.size - 1 { mask |= u64(is_match(lines[at], lines[at + 1])) << at }

  mask
}

fn is_match(a: Line, b: Line) -> Bool { (a.product == b.product) & (a.price == b.price) }

fn Combiner.pool_repeats(self, edit stretch: [Line]) {
  proved require are_marks_sound(@strips, stretch)
  claim never panics
  claim is_pooled_to(stretch, old stretch, @strips, stretch.size + 1) by {
    skipping_lines(stretch, old stretch, @strips, strip_size * @strips.size, stretch.size + 1)
  }

  var carry: u64 = 0
  for index, strip in @strips {
    invariant is_pooled_to(stretch, old stretch, @strips, strip_size * index)
    invariant carry == Int(is_marked(@strips, strip_size * index - 1))

    var first_repeats = strip.repeats & ~((strip.repeats <<% 1) | carry)
    carry = strip.repeats >> (strip_size - 1)
    spec var done = 0
    while first_repeats != 0 {
      invariant 0 <= done <= strip_size
        and is_pooled_to(stretch, old stretch, @strips, strip_size * index + done)
      invariant every bit in 0..strip_size {
        has_bit(first_repeats, bit)
          == (bit >= done and is_second(@strips, strip_size * index + bit))
      }

      second = index * strip_size + first_set_bit(first_repeats)
      prove every at in strip_size * index + done..second { not is_second(@strips, at) }

      proof skipping_lines(stretch, old stretch, @strips, strip_size * index + done, second)
      @pool_group(edit stretch, second, proof_only(old stretch))
      spec done = first_set_bit(first_repeats) + 1
      first_repeats = clear_first_set_bit(first_repeats)
    }
  }
}

inline fn Combiner.pool_group(
  self,
  edit stretch: [Line],
  second: Size,
  sorted: ProofOnly<List<Line>>,
) {
  proved require are_marks_sound(@strips, sorted), is_second(@strips, second)
  proved require has_same_items(stretch, sorted), is_pooled_to(stretch, sorted, @strips, second)
  claim never panics
  claim is_pooled_to(stretch, sorted, @strips, second + 1)

  var end = second + 1
  while (@strips[strip_of(end)].repeats & bit_of(end)) != 0 {
    invariant second < end <= stretch.size and every at in second..end { is_marked(@strips, at) }
    decreases stretch.size - end

    end += 1
  }

  proof a_group_matches(stretch, sorted, @strips, second - 1, end)
  pool(edit stretch[second - 1..end])
  proof pooling_a_group(stretch, old stretch, sorted, @strips, second - 1, end)
}

spec fn all_match(lines: [Line]) -> Bool {
  every at in 0..lines.size { sort_key(lines[at]) == sort_key(lines[0]) }
}

spec fn is_pooled_form(after: [Line], before: [Line]) -> Bool {
  has_same_items(after, before)
    and has_same_totals(after, before)
    and every at in 1..after.size { may_precede(after[at - 1], after[at]) }
}

// Moves the quantities of matching lines into as few as can hold them, and leaves 0 in the rest.
fn pool(edit matching: [Line]) {
  proved require all_match(matching)
  claim never panics
  claim total_quantity(matching) == total_quantity(old matching)
  claim is_pooled_form(matching, old matching) by {
    prove every item: Int {
      model.total(matching, item) == model.total(old matching, item)
    } by {
      matching_lines_have_one_total(matching, item)
      matching_lines_have_one_total(old matching, item)
    }
  }

  // Over four billion lines could overflow an Int.
  var rest: i128 = 0
  for at, line in matching {
    invariant rest == total_quantity(matching[..at]) and fits(rest, at)

    rest += line.quantity
  }

  // Nearly every total fits one line, and clamping an i128 for each line is slow.
  if i32.min_value() <= rest <= i32.max_value() and not matching.is_empty() {
    for at in 1..matching.size { matching[at].quantity = 0 }

    matching[0].quantity = i32(rest)
    prove total_quantity(matching[1..]) == 0
    return
  }

  for at in 0..matching.size {
    invariant total_quantity(matching[..at]) + rest == total_quantity(old matching)
    invariant fits(rest, matching.size - at)
    invariant at == 0 or matching[at - 1].quantity == model.capped(matching[at - 1].quantity + rest)

    matching[at].quantity = i32(rest.clamp(i32.min_value(), i32.max_value()))
    rest -= matching[at].quantity
  }
}

spec fn total_quantity(lines: [Line]) -> Int { lines.sum(line => line.quantity) }

spec fn fits(total: Int, line_count: Int) -> Bool {
  line_count * i32.min_value() <= total <= line_count * i32.max_value()
}

// Moves the lines from `from` on that have a quantity down to `to`, and returns where they end.
simd fn Combiner.close_gaps(edit self, edit lines: [Line], from: Size, to: Size) -> Size {
  spec stretch = (old lines)[from..]

  proved require to <= from <= lines.size, has_strips_for(@strips, lines.size - from)
  claim never panics
  claim result <= lines.size
    and lines[..result] == (old lines)[..to] + kept_before(stretch, stretch.size)
  claim @strips.size == old @strips.size
  claim every index in 0..@strips.size { @strips[index].records(stretch, strip_size * index, to) }

  var next = to
  for index in 0..@strips.size {
    first = from + index * strip_size
    var to_move = with_quantity(lines[first..])
    @strips[index].kept = to_move
    @strips[index].moved_to = next
    spec var done = strip_size * index
    while to_move != 0 {
      invariant strip_size * index <= done <= strip_size * index + strip_size
        and has_moved(lines, old lines, from, done, to, next)
      invariant every bit in 0..strip_size {
        has_bit(to_move, bit)
          == (strip_size * index + bit >= done and is_kept(stretch, strip_size * index + bit))
      }

      spec source = strip_size * index + first_set_bit(to_move)

      proof keeping_none(stretch, done, source)
      proof keeping_one(stretch, source)
      lines[next] = lines[first + first_set_bit(to_move)]
      next += 1
      to_move = clear_first_set_bit(to_move)
      spec done = source + 1
    }

    proof keeping_none(stretch, done, strip_size * index + strip_size)
  }

  proof keeping_none(stretch, stretch.size, strip_size * @strips.size)
  next
}

// A bit for each line of the first strip whose quantity isn't 0.
inline fn with_quantity(lines: [Line]) -> u64 {
  claim every bit in 0..strip_size { has_bit(result, bit) == is_kept(lines, bit) }

  if lines.size >= strip_size { return bitmask_x64(at => lines[at].quantity != 0) }
  var mask: u64 = 0
  for at, line in lines { mask |= u64(line.quantity != 0) << at }

  mask
}

// Where this line of the stretch went, or would have gone if it had been kept.
fn Combiner.new_position(self, at: Size) -> Int {
  strip = @strips[strip_of(at)]
  strip.moved_to + (strip.kept & (bit_of(at) - 1)).count_ones()
}
