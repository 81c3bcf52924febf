// Carrying amounts with a step. amounts.tests also compares that with the plain version.
import tinysorts { Carried, Line, StepTooSmall, SumTooLarge, Trace, WrongLength }
import ./fixtures { Sorted, basket_of, least, most, traced, with_an_empty_basket, with_voids }
import ./plumbing { line_of }

fn two_teas_and_milk() -> List<Line> { basket_of([(40, 250, 1), (12, 95, 1), (40, 250, 1)]) }

fn four_products() -> Trace {
  traced([basket_of([(1, 10, 1), (2, 10, 1), (3, 10, 1), (4, 10, 1)])]).trace
}

test "a line's sum is rounded once, and a step of 1 leaves it alone" {
  Sorted { flat, trace } = traced([two_teas_and_milk()])
  taxes = [2040, 720, 2040]
  expect flat.lines == basket_of([(12, 95, 1), (40, 250, 2)])
  expect trace.carry_rounded(taxes, 100) == Carried { amounts: [700, 4100], leftovers: [0] }
  expect trace.carry_rounded(taxes, 1) == Carried { amounts: [720, 4080], leftovers: [0] }
  expect trace.carry_amounts(taxes) == Carried { amounts: [720, 4080], leftovers: [0] }
}

test "a sum goes to the nearest multiple, and away from zero if it's halfway" {
  expect four_products().carry_rounded([250, -250, 149, -49], 100)
    == Carried { amounts: [300, -300, 100, 0], leftovers: [0] }
  expect four_products().carry_rounded([12, 13, -7, -8], 5)
    == Carried { amounts: [10, 15, -5, -10], leftovers: [0] }
}

test "a leftover isn't rounded" {
  Sorted { flat, trace } = traced([basket_of([(7, 199, 1), (7, 199, -1), (3, 50, 2)]), []])
  expect flat.lines == [line_of(3, 50, 2)]
  expect trace.carry_rounded([1642, -1675, 800], 100)
    == Carried { amounts: [800], leftovers: [-33, 0] }
}

test "what rounding adds or takes away goes into its own basket's leftover" {
  expect with_an_empty_basket().trace.carry_rounded([20, 149, 20, 150], 100)
    == Carried { amounts: [100, 0, 200], leftovers: [89, 0, -50] }
  expect with_voids().trace.carry_rounded([16, 16, 0, -33, -2, 16], 5)
    == Carried { amounts: [0, 15], leftovers: [-3, 1, 0] }
}

test "rounding can use up what a void left over, and carrying without a step still shows it" {
  trace = traced([basket_of([(7, 199, 1), (7, 199, -1), (3, 50, 2)])]).trace
  taxes = [1642, -1675, 833]
  expect trace.carry_amounts(taxes) == Carried { amounts: [833], leftovers: [-33] }
  expect trace.carry_rounded(taxes, 100) == Carried { amounts: [800], leftovers: [0] }
}

test "a sum that rounds to 2^63 is refused, though its opposite is carried" {
  trace = traced([[line_of(1, 1, 1)]]).trace
  expect trace.carry_rounded([most], 2) fails SumTooLarge { basket: 0 }
  expect trace.carry_rounded([-most], 2) == Carried { amounts: [least], leftovers: [1] }
}

test "a total that takes several lines is rounded on the first" {
  Sorted { flat, trace } = traced([basket_of([(9, 1, i32.max_value()), (2, 1, 1), (9, 1, 5)])])
  expect flat.lines == basket_of([(2, 1, 1), (9, 1, i32.max_value()), (9, 1, 5)])
  expect trace.carry_rounded([130, 60, 10], 100)
    == Carried { amounts: [100, 100, 0], leftovers: [0] }
}

test "a step below 1 is refused before a wrong length, and the trace outlasts both" {
  trace = traced([two_teas_and_milk()]).trace
  step = each(0, -5, least)
  expect trace.carry_rounded([2040, 720, 2040], step) fails StepTooSmall { step }
  expect trace.carry_rounded([2040, 720], 100) fails WrongLength { expected: 3, given: 2 }
  expect trace.carry_rounded([most; 4], 10) fails WrongLength { expected: 3, given: 4 }
  expect trace.carry_rounded([2040, 720], step) fails StepTooSmall { step }
  expect traced([]).trace.carry_rounded([], step) fails StepTooSmall { step }
  expect trace.carry_rounded([2040, 720, 2040], 100)
    == Carried { amounts: [700, 4100], leftovers: [0] }
  expect trace.carry_amounts([2040, 720, 2040]) == Carried { amounts: [720, 4080], leftovers: [0] }
  expect "{StepTooSmall { step: -5 }}" == "expected a step of 1 or more, but was given -5"
}

test "the largest amounts and steps are rounded exactly" {
  trace = four_products()
  expect trace.carry_rounded([most, -most, 0, 0], 100)
    == Carried { amounts: [most - 7, 7 - most, 0, 0], leftovers: [0] }
  expect trace.carry_rounded([most, -most, 0, 0], most)
    == Carried { amounts: [most, -most, 0, 0], leftovers: [0] }
  expect trace.carry_rounded([most / 2, most / 2 + 1, least, 0], most)
    == Carried { amounts: [0, most, -most, 0], leftovers: [-1] }
  expect trace.carry_rounded([-most, least, 0, 0], 2)
    == Carried { amounts: [least, least, 0, 0], leftovers: [1] }
  expect trace.carry_rounded([most, 0, 0, 0], 2) fails SumTooLarge { basket: 0 }
  expect trace.carry_rounded([least, 0, 0, 0], 10) fails SumTooLarge { basket: 0 }
}

test "the first basket is named whose sum doesn't fit, before or after rounding" {
  one = line_of(1, 1, 1)
  trace = traced([[one], [one], [one, one]]).trace
  expect trace.carry_rounded([10, most, most, 1], 10) fails SumTooLarge { basket: 1 }
  expect trace.carry_rounded([100, 200, most, 1], 100) fails SumTooLarge { basket: 2 }
}

test "a leftover has to fit once it has taken up the rounding, and only then" {
  trace = with_voids().trace
  expect trace.carry_rounded([most, 0, 0, 0, 1, most], 10) fails SumTooLarge { basket: 0 }
  expect trace.carry_rounded([most, 1, 0, 0, 9, 0], 10)
    == Carried { amounts: [10, 0], leftovers: [most, 0, 0] }

  half = most / 2  // This is rounded to 0, so all of it is left over.
  expect four_products().carry_rounded([half, half, half, 0], most) fails SumTooLarge { basket: 0 }
  expect four_products().carry_rounded([half, half, half, -half], most)
    == Carried { amounts: [0, 0, 0, 0], leftovers: [2 * half] }
}

test "100,000 receipts are each rounded alike" {
  set_time_limit(120s)

  trace = traced(List.filled(100_000, two_teas_and_milk())).trace
  taxes = List.filled_by(300_000, at => [2040, 720, 2040][at % 3])
  amounts = List.filled_by(200_000, at => [700, 4100][at % 2])
  expect trace.carry_rounded(taxes, 100) == Carried { amounts, leftovers: List.filled(100_000, 0) }
}
