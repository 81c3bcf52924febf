// Rounds an amount to a multiple of a step.

pub type Step = Int where it >= 1

// The nearest multiple, or the one further from zero if two are as near. It's none if that doesn't
// fit in an Int.
pub inline fn to_step(amount: Int, step: Step) -> Int? {
  if step == 1 { return amount }  // Carrying without a step shouldn't pay for a division.
  (try amount.mul_div(1, step, :half_up)).checked_mul(step)
}
