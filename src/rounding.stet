// Rounds an amount to a multiple of a step.

pub type Step = Int where it >= 1

// The nearest multiple, or the one further from zero if two are as near.
pub spec fn rounded(sum: Int, step: Int) -> Int {
  opaque

  claim step != 1 or result == sum

  if step < 1 { return sum }
  size = (2 * max(sum, -sum) + step) / (2 * step) * step
  if sum < 0 { -size } else { size }
}

// Returns none if the rounded amount doesn't fit.
pub inline fn to_step(amount: Int, step: Step) -> Int? {
  claim (result is not none) == (Int.min_value() <= rounded(amount, step) <= Int.max_value())
  claim if result is some(multiple) { multiple == rounded(amount, step) }
  claim never panics

  if step == 1 { return amount }  // Carrying without a step shouldn't pay for a division.
  (try amount.mul_div(1, step, :half_up)).checked_mul(step)
}
