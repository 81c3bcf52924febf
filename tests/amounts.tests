// Carrying amounts along a trace. rounding.tests has the worked cases with a step.
import random { Rng }
import tinysorts { Carried, Line, StepTooSmall, SumTooLarge, WrongLength }
import ./fixtures {
  least, most, traced, with_a_rescan, with_a_split_total, with_an_empty_basket, with_voids,
}
import ./plain
import ./plumbing { flatten, line_of }
import ./samples { Mix }

fn random_amounts(edit rng: Rng, baskets: [List<Line>]) -> List<Int> {
  extreme_chance = [0.0, 0.01, 0.3][rng.below(3)]
  flatten(baskets).lines.map(_ => {
    if rng.chance(extreme_chance) { [most, least][rng.below(2)] } else { rng.between(-999, 999) }
  })
}

fn random_step(edit rng: Rng) -> Int {
  [1, 2, 5, 100, most, rng.between(1, 2000), rng.between(1, most)][rng.below(7)]
}

type Outcome = carried(Carried) | too_large(SumTooLarge)

fn outcome(carry: fn() -> Carried fails StepTooSmall | WrongLength | SumTooLarge) -> Outcome {
  :carried(carry() catch SumTooLarge(refusal) { return :too_large(refusal) })
}

test "amounts are added up where their lines went, and cancelled ones are left over" {
  expect with_an_empty_basket().trace.carry_amounts([20, 8, 40, 100])
    == Carried { amounts: [8, 60, 100], leftovers: [0, 0, 0] }
  expect with_voids().trace.carry_amounts([16, 16, 0, -33, -2, 16])
    == Carried { amounts: [-2, 16], leftovers: [-1, 0, 0] }
  expect with_a_rescan().trace.carry_amounts([1, 2, 4, 8, 16])
    == Carried { amounts: [16, 15], leftovers: [0] }
  expect with_a_split_total().trace.carry_amounts([100, 7, 3, 4])
    == Carried { amounts: [7, 103, 0, 4], leftovers: [0] }
}

test "only a final sum has to fit, and the first basket where one doesn't is named" {
  one = line_of(1, 1, 1)
  trace = traced([[one], [one, one, one]]).trace
  expect trace.carry_amounts([most, most, 1, -1])
    == Carried { amounts: [most, most], leftovers: [0, 0] }
  expect trace.carry_amounts([least, least, -1, 1]).amounts == [least, least]
  expect trace.carry_amounts([most, most, 1, 0]) fails SumTooLarge { basket: 1 }
  expect trace.carry_amounts([0, least, -1, 0]) fails SumTooLarge { basket: 1 }

  twice = traced([[], [one, one], [one, one]]).trace
  expect twice.carry_amounts([most, 1, most, 1]) fails SumTooLarge { basket: 1 }
  expect "{SumTooLarge { basket: 1 }}" == "basket 1 has a sum that doesn't fit in 64 bits"
}

test "a leftover has to fit too, but a basket's grand total doesn't" {
  trace = with_voids().trace
  expect trace.carry_amounts([most, 1, 0, 0, 0, 0]) fails SumTooLarge { basket: 0 }
  expect trace.carry_amounts([most, 1, -1, 0, most, 0])
    == Carried { amounts: [most, 0], leftovers: [most, 0, 0] }
}

test "too few or too many amounts are refused" {
  trace = with_an_empty_basket().trace
  expect trace.carry_amounts([1, 2, 3]) fails WrongLength { expected: 4, given: 3 }
  expect trace.carry_amounts([most; 5]) fails WrongLength { expected: 4, given: 5 }
  expect "{WrongLength { expected: 4, given: 3 }}"
    == "expected a list of length 4, but was given one of 3"
}

test "with no lines, each offset still has a leftover" {
  expect traced([[], []]).trace.carry_amounts([]) == Carried { amounts: [], leftovers: [0, 0] }
  expect traced([]).trace.carry_amounts([]) == Carried { amounts: [], leftovers: [] }
}

test "exact and rounded amounts and refusals agree with the plain version" (seed: u32, mix: Mix) {
  var rng = random.new(seed)
  baskets = samples.baskets(edit rng, mix)
  (amounts, step) = (random_amounts(edit rng, baskets), random_step(edit rng))
  trace = traced(baskets).trace
  expect outcome(() => trace.carry_amounts(amounts))
    == outcome(() => plain.carried_amounts(baskets, amounts))
  expect outcome(() => trace.carry_rounded(amounts, step))
    == outcome(() => plain.carried_amounts(baskets, amounts, step))
}
