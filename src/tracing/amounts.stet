// Carries amounts along a trace, exactly or rounded to a step. No basket gains or loses any.
//
// The two public methods come first, then the words that their claims use, and then the adding up.
part of tracing

// An amount for each resulting line, and a leftover for each offset.
pub data Carried { amounts: List<Int>, leftovers: List<Int> }

// Takes an amount for each scanned line. Each resulting line gets the exact sum of those that went
// there, and each basket's leftover is the sum over its cancelled lines.
pub fn Trace.carry_amounts(self, amounts: [Int]) -> Carried fails WrongLength | SumTooLarge {
  claim (fails WrongLength) == (amounts.size != @destinations.size)
  claim if fails WrongLength(refusal) {
    refusal.expected == @destinations.size and refusal.given == amounts.size
  }

  claim if fails SumTooLarge(refusal) { @is_first_too_large(refusal.basket, amounts, 1) }
  claim if succeeds { @is_carried(result, amounts, 1) }
  claim never panics
  claim terminates

  @carry(amounts, 1)
}

// Does the same, but rounds each resulting line's sum to the nearest multiple of `step`, or away
// from zero if it's halfway. The basket's leftover takes up the difference, so nothing is lost.
//
// This isn't a parameter of `carry_amounts`, whose callers would then have a new failure to handle.
pub fn Trace.carry_rounded(self, amounts: [Int], step: Int) -> Carried
    fails StepTooSmall | WrongLength | SumTooLarge {
  claim (fails StepTooSmall) == (step < 1)
  claim if fails StepTooSmall(refusal) { refusal.step == step }
  claim (fails WrongLength) == (step >= 1 and amounts.size != @destinations.size)
  claim if fails WrongLength(refusal) {
    refusal.expected == @destinations.size and refusal.given == amounts.size
  }

  claim if fails SumTooLarge(refusal) { @is_first_too_large(refusal.basket, amounts, step) }
  claim if succeeds { @is_carried(result, amounts, step) }
  claim never panics
  claim terminates

  @carry(amounts, Step.of(step) else fail StepTooSmall { step })
}

// Whether every basket fits, has the right amounts and leftover, and has lost nothing.
pub spec fn Trace.is_carried(self, carried: Carried, amounts: [Int], step: Int) -> Bool {
  carried.amounts.size == @resulting_bounds.last()
    and carried.leftovers.size == @scanned_bounds.size - 1
    and every basket in 0..carried.leftovers.size {
      @fits(amounts, basket, step)
        and @has_sums(carried.amounts, amounts, basket, step)
        and carried.leftovers[basket] == @leftover(amounts, basket, step)
        and part_of(carried.amounts, @resulting_bounds, basket).sum() + carried.leftovers[basket]
          == part_of(amounts, @scanned_bounds, basket).sum()
    }
}

// Whether this basket doesn't fit, and every earlier one does.
pub spec fn Trace.is_first_too_large(self, basket: Int, amounts: [Int], step: Int) -> Bool {
  0 <= basket < @scanned_bounds.size - 1
    and not @fits(amounts, basket, step)
    and every earlier in 0..basket { @fits(amounts, earlier, step) }
}

// Whether each of a basket's resulting lines has its total in `sums`, rounded to the step.
pub spec fn Trace.has_sums(self, sums: [Int], amounts: [Int], basket: Int, step: Int) -> Bool {
  0 <= basket < @resulting_bounds.size - 1
    and every to in @resulting_bounds[basket]..@resulting_bounds[basket + 1] {
      0 <= to < sums.size and sums[to] == rounded(@total(amounts, basket, to), step)
    }
}

// Whether an Int can hold a basket's leftover, and each of its totals before and after rounding.
pub spec fn Trace.fits(self, amounts: [Int], basket: Int, step: Int) -> Bool {
  0 <= basket < @resulting_bounds.size - 1
    and is_amount(@leftover(amounts, basket, step))
    and every to in @resulting_bounds[basket]..@resulting_bounds[basket + 1] {
      fits_a_line(@total(amounts, basket, to), step)
    }
}

spec fn fits_a_line(sum: Int, step: Int) -> Bool {
  is_amount(sum) and is_amount(rounded(sum, step))
}

spec fn is_amount(sum: Int) -> Bool { Int.min_value() <= sum <= Int.max_value() }

// The exact sum of a basket's amounts that went to the resulting line `to`, or to `nowhere`.
pub spec fn Trace.total(self, amounts: [Int], basket: Int, to: Int) -> Int {
  sum_at(
    to,
    part_of(@destinations, @scanned_bounds, basket),
    part_of(amounts, @scanned_bounds, basket),
  )
}

// The exact sum of the amounts that have this destination.
spec fn sum_at(to: Int, destinations: [Int], amounts: [Int]) -> Int {
  range_list(0, destinations.size)
    .sum(at => if destinations[at] == to { amounts.get(at) else 0 } else { 0 })
}

// A basket's exact leftover. With a step of 1, that's just the sum over its cancelled lines.
pub spec fn Trace.leftover(self, amounts: [Int], basket: Int, step: Int) -> Int {
  left_over(
    part_of(@destinations, @scanned_bounds, basket),
    part_of(amounts, @scanned_bounds, basket),
    @resulting_bounds.get(basket) else 0,
    @resulting_bounds.get(basket + 1) else 0,
    step,
  )
}

// What was cancelled, and what rounding took from the resulting lines from `start` to `end`.
spec fn left_over(destinations: [Int], amounts: [Int], start: Int, end: Int, step: Int) -> Int {
  decreases end - start
  claim step != 1 or result == sum_at(nowhere, destinations, amounts)

  if end <= start { return sum_at(nowhere, destinations, amounts) }
  last = sum_at(end - 1, destinations, amounts)
  left_over(destinations, amounts, start, end - 1, step) + last - rounded(last, step)
}

// This and `add_up` are inline so that a constant step of 1 costs nothing.
inline fn Trace.carry(self, amounts: [Int], step: Step) -> Carried fails WrongLength | SumTooLarge {
  spec basket_count = @scanned_bounds.size - 1

  claim (fails WrongLength) == (amounts.size != @destinations.size)
  claim if fails WrongLength(refusal) {
    refusal.expected == @destinations.size and refusal.given == amounts.size
  }

  claim if fails SumTooLarge(refusal) { @is_first_too_large(refusal.basket, amounts, step) }
  claim if succeeds { @is_carried(result, amounts, step) }
  claim never panics
  claim terminates

  @check_length(amounts.size)

  var sums = List.filled(@resulting_count(), 0)
  leftovers = parallel.map_parts(edit sums, @resulting_bounds, (basket, edit own) => {
    invariant every done in 0..basket {
      not @fits(amounts, done, step) or @has_sums(sums, amounts, done, step)
    }

    (from, to) = (@scanned_bounds[basket], @scanned_bounds[basket + 1])
    add_up(@destinations[from..to], amounts[from..to], @resulting_bounds[basket], step, edit own)
  })

  prove leftovers.size == basket_count
  prove every basket in 0..basket_count {
    if leftovers[basket] is some(sum) {
      @fits(amounts, basket, step) and sum == @leftover(amounts, basket, step)
    } else {
      not @fits(amounts, basket, step)
    }
  }

  proof baskets_add_up(self, sums, amounts, step)
  Carried {
    amounts: sums,
    leftovers: List.filled_by(leftovers.size, basket => leftovers[basket]
      else fail SumTooLarge { basket }),
  }
}

// Adds up and rounds one basket, whose resulting lines begin at `start`.
// Returns its leftover, or none if that or any of its sums doesn't fit.
inline fn add_up(
  destinations: [Int],
  amounts: [Int],
  start: Size,
  step: Step,
  edit sums: [Int],
) -> Int? {
  spec end = start + sums.size

  require destinations.size == amounts.size
  proved require stay_within(destinations, start, start + sums.size)
  claim never panics
  claim (result is not none)
    == (is_amount(left_over(destinations, amounts, start, end, step))
      and every to in start..end { fits_a_line(sum_at(to, destinations, amounts), step) })
  claim if result is some(leftover) {
    leftover == left_over(destinations, amounts, start, end, step) and every to in start..end {
      sums[to - start] == rounded(sum_at(to, destinations, amounts), step)
    }
  }

  // Only a final sum has to fit. The cancelled lines' sum comes first, and then each line's.
  var exact = List.filled(sums.size + 1, i128(0))
  for at, to in destinations {
    invariant exact[0] == sum_at(nowhere, destinations[..at], amounts)
    invariant every one in start..start + sums.size {
      exact[one - start + 1] == sum_at(one, destinations[..at], amounts)
    }

    exact[slot_of(to, start)] += amounts[at]
  }

  var leftover = exact[0]
  for at in 0..sums.size {
    invariant leftover == left_over(destinations, amounts, start, start + at, step)
    invariant every to in start..start + at {
      fits_a_line(sum_at(to, destinations, amounts), step)
        and sums[to - start] == rounded(sum_at(to, destinations, amounts), step)
    }

    sum = try Int.of(exact[at + 1])
    sums[at] = try rounding.to_step(sum, step)
    leftover += sum - sums[at]
  }

  Int.of(leftover)
}

// Which of `add_up`'s sums a destination belongs to. `nowhere` is negative, so it's below every
// basket's start, and a maximum sends it to the first slot with no branch.
inline fn slot_of(to: Int, start: Size) -> Int {
  proved require to == nowhere or start <= to
  claim result == if to == nowhere { 0 } else { to - start + 1 }

  max(to - start + 1, 0)
}
