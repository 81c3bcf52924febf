// Uses traces as a caller would.
import random { Rng }
import tinysorts {
  Carried, Destination, Line, NoSuchLine, StepTooSmall, SumTooLarge, Trace, WrongLength,
}
import ./plain
import ./plumbing { Flat, flatten, line_of }
import ./samples { Mix }

const most = Int.max_value()
const least = Int.min_value()

data Sorted { flat: Flat, trace: Trace }

fn traced(baskets: [List<Line>]) -> Sorted {
  var flat = flatten(baskets)
  trace = tinysorts.normalize_traced(edit flat.lines, edit flat.offsets)
  Sorted { flat, trace }
}

fn basket_of(fields: [(u32, i32, i32)]) -> List<Line> {
  fields.map(((product, price, quantity)) => line_of(product, price, quantity))
}

fn tea_and_milk() -> List<Line> { basket_of([(40, 250, 1), (12, 95, 1), (40, 250, 2)]) }

fn with_an_empty_basket() -> Sorted { traced([tea_and_milk(), [], [line_of(40, 250, 5)]]) }

fn with_voids() -> Sorted {
  voided = basket_of([(7, 199, 1), (7, 199, 1), (3, 50, 0), (7, 199, -2), (7, -30, 1)])
  traced([voided, [line_of(7, 199, 1)], []])
}

fn with_a_rescan() -> Sorted {
  traced([basket_of([(5, 10, 0), (5, 10, 1), (5, 10, -1), (5, 10, 4), (5, 9, 1)])])
}

fn with_a_split_total() -> Sorted {
  traced([basket_of([(9, 1, i32.max_value()), (2, 1, 1), (9, 1, 5), (10, 1, 1)])])
}

fn random_baskets(edit rng: Rng, mix: Mix) -> List<List<Line>> {
  List.filled_by(rng.below(20), _ => samples.lines(edit rng, mix, rng.below(1 << rng.below(8))))
}

fn random_amounts(edit rng: Rng, baskets: [List<Line>]) -> List<Int> {
  extreme_chance = [0.0, 0.01, 0.3][rng.below(3)]
  flatten(baskets).lines.map(_ => {
    if rng.chance(extreme_chance) { [most, least][rng.below(2)] } else { rng.between(-999, 999) }
  })
}

fn random_step(edit rng: Rng) -> Int {
  [1, 2, 5, 100, most, rng.between(1, 2000), rng.between(1, most)][rng.below(7)]
}

fn destinations(trace: Trace, count: Size) -> List<Destination> {
  expect trace.destination(count) fails NoSuchLine { .. }
  List.filled_by(count, position => trace.destination(position))
}

fn went_to(positions: [Int]) -> List<Destination> { positions.map(at => Destination.line(at)) }

test "each line goes to its match in its own basket" {
  Sorted { flat, trace } = with_an_empty_basket()
  expect flat.lines == basket_of([(12, 95, 1), (40, 250, 3), (40, 250, 5)])
  expect flat.offsets == [0, 2, 2]
  expect destinations(trace, 4) == went_to([1, 0, 1, 2])
}

test "lines whose total is zero are cancelled, even if the next basket has a match" {
  Sorted { flat, trace } = with_voids()
  expect flat == Flat { lines: basket_of([(7, -30, 1), (7, 199, 1)]), offsets: [0, 1, 2] }
  expect destinations(trace, 6) == List.filled(4, Destination.cancelled) + went_to([0, 1])
}

test "a void and a line of quantity 0 aren't cancelled if the total isn't zero" {
  Sorted { flat, trace } = with_a_rescan()
  expect flat.lines == basket_of([(5, 9, 1), (5, 10, 4)])
  expect destinations(trace, 5) == went_to([1, 1, 1, 1, 0])
}

test "where a total takes several lines, its scanned lines go to the first" {
  Sorted { flat, trace } = with_a_split_total()
  expect flat.lines == basket_of([(2, 1, 1), (9, 1, i32.max_value()), (9, 1, 5), (10, 1, 1)])
  expect destinations(trace, 4) == went_to([1, 0, 1, 3])
}

test "a position outside the scanned lines is refused" {
  position = each(4, -1, least, most)
  expect with_an_empty_basket().trace.destination(position) fails NoSuchLine { position }
  expect "{NoSuchLine { position: 4 }}" == "no line was scanned at position 4"
}

test "decreasing offsets give no trace, and change nothing" {
  before = Flat { lines: tea_and_milk() + [line_of(40, 250, 5)], offsets: [0, 3, 2] }
  var flat = copy before
  expect tinysorts.normalize_traced(edit flat.lines, edit flat.offsets) fails :decreasing(2)
  expect flat == before
}

test "any offsets get the same answer or refusal with a trace as without" (input: Flat) {
  var expected = copy input, flat = copy input
  var expected_fault: tinysorts.BadOffsets? = none, fault: tinysorts.BadOffsets? = none
  tinysorts.normalize(edit expected.lines, edit expected.offsets) catch e { expected_fault = e }
  _ = tinysorts.normalize_traced(edit flat.lines, edit flat.offsets) catch e { fault = e }
  expect flat == expected and fault == expected_fault
}

test "destinations agree with the plain version" (seed: u32, mix: Mix) {
  var rng = random.new(seed)
  baskets = random_baskets(edit rng, mix)
  Sorted { flat, trace } = traced(baskets)
  expect flat == plain.normalized(baskets)
  expect destinations(trace, flatten(baskets).lines.size) == plain.destinations(baskets)
}

test "amounts are added up where their lines went, and cancelled ones are left over" {
  expect with_an_empty_basket().trace.carry_amounts([20, 8, 40, 100])
    == Carried { amounts: [8, 60, 100], leftovers: [0, 0, 0] }
  expect with_voids().trace.carry_amounts([16, 16, 0, -33, -2, 16])
    == Carried { amounts: [-2, 16], leftovers: [-1, 0, 0] }
  expect with_a_rescan().trace.carry_amounts([1, 2, 4, 8, 16])
    == Carried { amounts: [16, 15], leftovers: [0] }
  expect with_a_split_total().trace.carry_amounts([100, 7, 3, 4])
    == Carried { amounts: [7, 103, 0, 4], leftovers: [0] }
}

test "only a final sum has to fit, and the first basket where one doesn't is named" {
  one = line_of(1, 1, 1)
  trace = traced([[one], [one, one, one]]).trace
  expect trace.carry_amounts([most, most, 1, -1])
    == Carried { amounts: [most, most], leftovers: [0, 0] }
  expect trace.carry_amounts([least, least, -1, 1]).amounts == [least, least]
  expect trace.carry_amounts([most, most, 1, 0]) fails SumTooLarge { basket: 1 }
  expect trace.carry_amounts([0, least, -1, 0]) fails SumTooLarge { basket: 1 }

  twice = traced([[], [one, one], [one, one]]).trace
  expect twice.carry_amounts([most, 1, most, 1]) fails SumTooLarge { basket: 1 }
  expect "{SumTooLarge { basket: 1 }}" == "basket 1 has a sum that doesn't fit in 64 bits"
}

test "a leftover has to fit too, but a basket's grand total doesn't" {
  trace = with_voids().trace
  expect trace.carry_amounts([most, 1, 0, 0, 0, 0]) fails SumTooLarge { basket: 0 }
  expect trace.carry_amounts([most, 1, -1, 0, most, 0])
    == Carried { amounts: [most, 0], leftovers: [most, 0, 0] }
}

test "too few or too many amounts are refused" {
  trace = with_an_empty_basket().trace
  expect trace.carry_amounts([1, 2, 3]) fails WrongLength { expected: 4, given: 3 }
  expect trace.carry_amounts([most; 5]) fails WrongLength { expected: 4, given: 5 }
  expect "{WrongLength { expected: 4, given: 3 }}"
    == "expected a list of length 4, but was given one of 3"
}

test "with no lines, each offset still has a leftover" {
  expect traced([[], []]).trace.carry_amounts([]) == Carried { amounts: [], leftovers: [0, 0] }
  expect traced([]).trace.carry_amounts([]) == Carried { amounts: [], leftovers: [] }
}

test "carried amounts and their refusals agree with the plain version" (seed: u32, mix: Mix) {
  var rng = random.new(seed)
  baskets = random_baskets(edit rng, mix)
  amounts = random_amounts(edit rng, baskets)
  trace = traced(baskets).trace
  expected = plain.carried_amounts(baskets, amounts) catch SumTooLarge { basket } {
    expect trace.carry_amounts(amounts) fails SumTooLarge { basket }
    return
  }

  expect trace.carry_amounts(amounts) == expected
}

fn two_teas_and_milk() -> List<Line> { basket_of([(40, 250, 1), (12, 95, 1), (40, 250, 1)]) }

fn four_products() -> Trace {
  traced([basket_of([(1, 10, 1), (2, 10, 1), (3, 10, 1), (4, 10, 1)])]).trace
}

test "a line's sum is rounded once, and a step of 1 leaves it alone" {
  Sorted { flat, trace } = traced([two_teas_and_milk()])
  taxes = [2040, 720, 2040]
  expect flat.lines == basket_of([(12, 95, 1), (40, 250, 2)])
  expect trace.carry_rounded(taxes, 100) == Carried { amounts: [700, 4100], leftovers: [0] }
  expect trace.carry_rounded(taxes, 1) == Carried { amounts: [720, 4080], leftovers: [0] }
  expect trace.carry_amounts(taxes) == Carried { amounts: [720, 4080], leftovers: [0] }
}

test "a sum goes to the nearest multiple, and away from zero if it's halfway" {
  expect four_products().carry_rounded([250, -250, 149, -49], 100)
    == Carried { amounts: [300, -300, 100, 0], leftovers: [0] }
  expect four_products().carry_rounded([12, 13, -7, -8], 5)
    == Carried { amounts: [10, 15, -5, -10], leftovers: [0] }
}

test "a leftover isn't rounded" {
  Sorted { flat, trace } = traced([basket_of([(7, 199, 1), (7, 199, -1), (3, 50, 2)]), []])
  expect flat.lines == [line_of(3, 50, 2)]
  expect trace.carry_rounded([1642, -1675, 800], 100)
    == Carried { amounts: [800], leftovers: [-33, 0] }
}

test "what rounding adds or takes away goes into its own basket's leftover" {
  expect with_an_empty_basket().trace.carry_rounded([20, 149, 20, 150], 100)
    == Carried { amounts: [100, 0, 200], leftovers: [89, 0, -50] }
  expect with_voids().trace.carry_rounded([16, 16, 0, -33, -2, 16], 5)
    == Carried { amounts: [0, 15], leftovers: [-3, 1, 0] }
}

test "rounding can use up what a void left over, and carrying without a step still shows it" {
  trace = traced([basket_of([(7, 199, 1), (7, 199, -1), (3, 50, 2)])]).trace
  taxes = [1642, -1675, 833]
  expect trace.carry_amounts(taxes) == Carried { amounts: [833], leftovers: [-33] }
  expect trace.carry_rounded(taxes, 100) == Carried { amounts: [800], leftovers: [0] }
}

test "a sum that rounds to 2^63 is refused, though its opposite is carried" {
  trace = traced([[line_of(1, 1, 1)]]).trace
  expect trace.carry_rounded([most], 2) fails SumTooLarge { basket: 0 }
  expect trace.carry_rounded([-most], 2) == Carried { amounts: [least], leftovers: [1] }
}

test "a total that takes several lines is rounded on the first" {
  Sorted { flat, trace } = traced([basket_of([(9, 1, i32.max_value()), (2, 1, 1), (9, 1, 5)])])
  expect flat.lines == basket_of([(2, 1, 1), (9, 1, i32.max_value()), (9, 1, 5)])
  expect trace.carry_rounded([130, 60, 10], 100)
    == Carried { amounts: [100, 100, 0], leftovers: [0] }
}

test "a step below 1 is refused before a wrong length, and the trace outlasts both" {
  trace = traced([two_teas_and_milk()]).trace
  step = each(0, -5, least)
  expect trace.carry_rounded([2040, 720, 2040], step) fails StepTooSmall { step }
  expect trace.carry_rounded([2040, 720], 100) fails WrongLength { expected: 3, given: 2 }
  expect trace.carry_rounded([most; 4], 10) fails WrongLength { expected: 3, given: 4 }
  expect trace.carry_rounded([2040, 720], step) fails StepTooSmall { step }
  expect traced([]).trace.carry_rounded([], step) fails StepTooSmall { step }
  expect trace.carry_rounded([2040, 720, 2040], 100)
    == Carried { amounts: [700, 4100], leftovers: [0] }
  expect trace.carry_amounts([2040, 720, 2040]) == Carried { amounts: [720, 4080], leftovers: [0] }
  expect "{StepTooSmall { step: -5 }}" == "expected a step of 1 or more, but was given -5"
}

test "the largest amounts and steps are rounded exactly" {
  trace = four_products()
  expect trace.carry_rounded([most, -most, 0, 0], 100)
    == Carried { amounts: [most - 7, 7 - most, 0, 0], leftovers: [0] }
  expect trace.carry_rounded([most, -most, 0, 0], most)
    == Carried { amounts: [most, -most, 0, 0], leftovers: [0] }
  expect trace.carry_rounded([most / 2, most / 2 + 1, least, 0], most)
    == Carried { amounts: [0, most, -most, 0], leftovers: [-1] }
  expect trace.carry_rounded([-most, least, 0, 0], 2)
    == Carried { amounts: [least, least, 0, 0], leftovers: [1] }
  expect trace.carry_rounded([most, 0, 0, 0], 2) fails SumTooLarge { basket: 0 }
  expect trace.carry_rounded([least, 0, 0, 0], 10) fails SumTooLarge { basket: 0 }
}

test "the first basket is named whose sum doesn't fit, before or after rounding" {
  one = line_of(1, 1, 1)
  trace = traced([[one], [one], [one, one]]).trace
  expect trace.carry_rounded([10, most, most, 1], 10) fails SumTooLarge { basket: 1 }
  expect trace.carry_rounded([100, 200, most, 1], 100) fails SumTooLarge { basket: 2 }
}

test "a leftover has to fit once it has taken up the rounding, and only then" {
  trace = with_voids().trace
  expect trace.carry_rounded([most, 0, 0, 0, 1, most], 10) fails SumTooLarge { basket: 0 }
  expect trace.carry_rounded([most, 1, 0, 0, 9, 0], 10)
    == Carried { amounts: [10, 0], leftovers: [most, 0, 0] }

  half = most / 2  // This is rounded to 0, so all of it is left over.
  expect four_products().carry_rounded([half, half, half, 0], most) fails SumTooLarge { basket: 0 }
  expect four_products().carry_rounded([half, half, half, -half], most)
    == Carried { amounts: [0, 0, 0, 0], leftovers: [2 * half] }
}

test "100,000 receipts are each rounded alike" {
  set_time_limit(120s)

  trace = traced(List.filled(100_000, two_teas_and_milk())).trace
  taxes = List.filled_by(300_000, at => [2040, 720, 2040][at % 3])
  amounts = List.filled_by(200_000, at => [700, 4100][at % 2])
  expect trace.carry_rounded(taxes, 100) == Carried { amounts, leftovers: List.filled(100_000, 0) }
}

test "rounded amounts and their refusals agree with the plain version" (seed: u32, mix: Mix) {
  var rng = random.new(seed)
  baskets = random_baskets(edit rng, mix)
  (amounts, step) = (random_amounts(edit rng, baskets), random_step(edit rng))
  trace = traced(baskets).trace
  expected = plain.carried_amounts(baskets, amounts, step) catch SumTooLarge { basket } {
    expect trace.carry_rounded(amounts, step) fails SumTooLarge { basket }
    return
  }

  expect trace.carry_rounded(amounts, step) == expected
}

test "each resulting line gets the value of its first scanned match" {
  names: List<Text> = ["a", "b", "c", "d", "e", "f"]
  expect with_an_empty_basket().trace.carry_values(names[..4]) == ["b", "a", "d"]
  expect with_voids().trace.carry_values(names) == ["e", "f"]
  expect with_a_rescan().trace.carry_values(names[..5]) == ["e", "a"]
  expect with_a_split_total().trace.carry_values(names[..4]) == ["b", "a", "a", "d"]
  expect traced(List.filled(each(0, 2), [])).trace.carry_values(names[..0]).is_empty()
}

test "a value may be a time, an optional, a borrow or a shared list" {
  trace = traced([tea_and_milk()]).trace
  times = [1, 2, 3].map(ms => Moment.from_ms(ms))
  expect trace.carry_values(times) == [times[1], times[0]]

  coupons: List<Int?> = [none, 5, 6]
  expect trace.carry_values(coupons) == [5, none]
  expect trace.carry_values("a b c".words().list()) == ["b", "a"]

  tags = [1, 2, 3].map(size => Frozen.of(List.filled(size, 0)))
  expect trace.carry_values(tags).map(tag => tag.size) == [2, 1]
}

test "a trace outlasts its refusals, and the lines and offsets" {
  var sorted = with_an_empty_basket()
  expect sorted.trace.carry_amounts([20, 8, 40]) fails WrongLength { expected: 4, given: 3 }
  expect sorted.trace.carry_values(["a", "b", "c", "d", "e"]) fails WrongLength {
    expected: 4,
    given: 5,
  }

  expect sorted.trace.destination(4) fails NoSuchLine { position: 4 }
  expect sorted.trace.destination(-1) fails NoSuchLine { position: -1 }

  sorted.flat.lines.clear()
  sorted.flat.offsets.clear()
  expect destinations(sorted.trace, 4) == went_to([1, 0, 1, 2])
  expect sorted.trace.carry_amounts([20, 8, 40, 100])
    == Carried { amounts: [8, 60, 100], leftovers: [0, 0, 0] }
  expect sorted.trace.carry_values(["a", "b", "c", "d"]) == ["b", "a", "d"]
}

test "a huge basket is traced along with 100,000 small ones" {
  set_time_limit(120s)

  huge = List.filled_by(20_000, at => line_of(99 - at % 100, 5, 1))
  trace = traced([huge] + List.filled(100_000, tea_and_milk())).trace
  var positions = List.filled_by(20_000, at => 99 - at % 100)
  var amounts = List.filled(100, 200), firsts = List.filled_by(100, at => 99 - at)
  for k in 0..100_000 {
    positions.extend([101 + 2 * k, 100 + 2 * k, 101 + 2 * k])
    amounts.extend([1, 2])
    firsts.extend([20_001 + 3 * k, 20_000 + 3 * k])
  }

  expect destinations(trace, 320_000) == went_to(positions)
  expect trace.carry_amounts(List.filled(320_000, 1))
    == Carried { amounts, leftovers: List.filled(100_001, 0) }
  expect trace.carry_values(List.filled_by(320_000, at => at)) == firsts
}

test "long baskets are traced and carried, even if all of one is cancelled" {
  set_time_limit(120s)

  voided = List.filled_by(14_000, at => line_of(at / 2, 5, [1, -1][at % 2]))
  backward = List.filled_by(26_000, at => line_of(25_999 - at, 5, 1))
  trace = traced([voided, tea_and_milk(), backward, []]).trace
  expect destinations(trace, 40_003)
    == List.filled(14_000, Destination.cancelled)
      + went_to([1, 0, 1] + List.filled_by(26_000, at => 26_001 - at))

  firsts = [14_001, 14_000] + List.filled_by(26_000, at => 40_002 - at)
  expect trace.carry_values(List.filled_by(40_003, at => Moment.from_ms(at)))
    == firsts.map(at => Moment.from_ms(at))
}

test "carried values agree with the plain version" (seed: u32, mix: Mix) {
  var rng = random.new(seed)
  baskets = random_baskets(edit rng, mix)
  names = List.filled_by(flatten(baskets).lines.size, at => "line {at}")
  expect traced(baskets).trace.carry_values(names) == plain.carried_values(baskets, names)
}

// What carrying each scanned line's position as its value gives.
fn sources(trace: Trace, count: Size) -> List<Int> {
  trace.carry_values(List.filled_by(count, at => at))
}

fn with_a_negative_split_total() -> Sorted {
  traced([basket_of([(9, 1, -5), (2, 1, 1), (9, 1, i32.min_value())])])
}

test "a negative total that takes two lines is traced and carried to the first" {
  Sorted { flat, trace } = with_a_negative_split_total()
  expect flat.lines == basket_of([(2, 1, 1), (9, 1, i32.min_value()), (9, 1, -5)])
  expect destinations(trace, 3) == went_to([1, 0, 1])
  expect sources(trace, 3) == [1, 0, 0]

  amounts = [-130, 60, -20]
  expect trace.carry_amounts(amounts) == Carried { amounts: [60, -150, 0], leftovers: [0] }
  expect trace.carry_rounded(amounts, 100) == Carried { amounts: [100, -200, 0], leftovers: [10] }
}

test "a second trace leaves a split total's lines alone, and sends both to the first" {
  once = with_a_negative_split_total().flat
  Sorted { flat, trace } = traced([once.lines])
  expect flat == once
  expect destinations(trace, 3) == went_to([0, 1, 1])
  expect sources(trace, 3) == [0, 1, 1]

  amounts = [100, -200, 50]
  expect trace.carry_amounts(amounts) == Carried { amounts: [100, -150, 0], leftovers: [0] }
  expect trace.carry_rounded(amounts, 100) == Carried { amounts: [100, -200, 0], leftovers: [50] }
}

test "when a whole call is cancelled, every amount is left over" {
  Sorted { flat, trace } = traced([basket_of([(7, 199, 1), (7, 199, -1)]), [line_of(3, 50, 0)], []])
  expect flat == Flat { lines: [], offsets: [0, 0, 0] }
  expect destinations(trace, 3) == List.filled(3, Destination.cancelled)
  expect sources(trace, 3) == []

  expected = Carried { amounts: [], leftovers: [49, 51, 0] }
  expect trace.carry_amounts([149, -100, 51]) == expected
  expect trace.carry_rounded([149, -100, 51], 100) == expected
}

test "two baskets are traced and carried across 5,000 empty ones" {
  empty = List.filled(5000, List<Line>())
  Sorted { flat, trace } = traced([tea_and_milk()] + empty + [basket_of([(40, 250, 5)])])
  expect flat.offsets == [0] + List.filled(5001, 2)
  expect destinations(trace, 4) == went_to([1, 0, 1, 2])
  expect sources(trace, 4) == [1, 0, 3]
  expect trace.carry_rounded([20, 149, 20, 150], 100)
    == Carried { amounts: [100, 0, 200], leftovers: [89] + List.filled(5000, 0) + [-50] }
}

test "a split total is carried though its lines fall in two pieces of a huge basket" {
  set_time_limit(120s)

  split = basket_of([(12_287, 5, 7), (12_287, 5, i32.max_value())])
  Sorted { flat, trace } =
    traced([split + List.filled_by(12_287, at => line_of(12_286 - at, 5, 1))])
  expect flat.lines == List.filled_by(12_287, k => line_of(k, 5, 1)) + split.reversed()
  expect sources(trace, 12_289) == List.filled_by(12_287, k => 12_288 - k) + [0, 0]
  expect trace.carry_amounts(List.filled(12_289, 1))
    == Carried { amounts: List.filled(12_287, 1) + [2, 0], leftovers: [0] }
}

test "a huge basket's values are carried when they just fill a wave, and with one more" {
  set_time_limit(120s)

  n = each(393_216, 393_217)
  Sorted { flat, trace } = traced([List.filled_by(n, at => line_of(n - 1 - at, 5, 1))])
  expect flat.lines == List.filled_by(n, k => line_of(k, 5, 1))
  expect sources(trace, n) == List.filled_by(n, k => n - 1 - k)
}
