// Where a trace says that each scanned line went.
import random
import tinysorts { Destination, NoSuchLine }
import ./fixtures {
  Sorted, basket_of, destinations, least, most, tea_and_milk, traced, went_to, with_a_rescan,
  with_a_split_total, with_an_empty_basket, with_voids,
}
import ./plain
import ./plumbing { Flat, flatten, line_of }
import ./samples { Mix }

test "each line goes to its match in its own basket" {
  Sorted { flat, trace } = with_an_empty_basket()
  expect flat.lines == basket_of([(12, 95, 1), (40, 250, 3), (40, 250, 5)])
  expect flat.offsets == [0, 2, 2]
  expect destinations(trace, 4) == went_to([1, 0, 1, 2])
}

test "lines whose total is zero are cancelled, even if the next basket has a match" {
  Sorted { flat, trace } = with_voids()
  expect flat == Flat { lines: basket_of([(7, -30, 1), (7, 199, 1)]), offsets: [0, 1, 2] }
  expect destinations(trace, 6) == List.filled(4, Destination.cancelled) + went_to([0, 1])
}

test "a void and a line of quantity 0 aren't cancelled if the total isn't zero" {
  Sorted { flat, trace } = with_a_rescan()
  expect flat.lines == basket_of([(5, 9, 1), (5, 10, 4)])
  expect destinations(trace, 5) == went_to([1, 1, 1, 1, 0])
}

test "where a total takes several lines, its scanned lines go to the first" {
  Sorted { flat, trace } = with_a_split_total()
  expect flat.lines == basket_of([(2, 1, 1), (9, 1, i32.max_value()), (9, 1, 5), (10, 1, 1)])
  expect destinations(trace, 4) == went_to([1, 0, 1, 3])
}

test "a position outside the scanned lines is refused" {
  position = each(4, -1, least, most)
  expect with_an_empty_basket().trace.destination(position) fails NoSuchLine { position }
  expect "{NoSuchLine { position: 4 }}" == "no line was scanned at position 4"
}

test "decreasing offsets give no trace, and change nothing" {
  before = Flat { lines: tea_and_milk() + [line_of(40, 250, 5)], offsets: [0, 3, 2] }
  var flat = copy before
  expect tinysorts.normalize_traced(edit flat.lines, edit flat.offsets) fails :decreasing(2)
  expect flat == before
}

test "any offsets get the same answer or refusal with a trace as without" (input: Flat) {
  var expected = copy input, flat = copy input
  var expected_fault: tinysorts.BadOffsets? = none, fault: tinysorts.BadOffsets? = none
  tinysorts.normalize(edit expected.lines, edit expected.offsets) catch e { expected_fault = e }
  _ = tinysorts.normalize_traced(edit flat.lines, edit flat.offsets) catch e { fault = e }
  expect flat == expected and fault == expected_fault
}

test "destinations agree with the plain version" (seed: u32, mix: Mix) {
  var rng = random.new(seed)
  baskets = samples.baskets(edit rng, mix)
  Sorted { flat, trace } = traced(baskets)
  expect flat == plain.normalized(baskets)
  expect destinations(trace, flatten(baskets).lines.size) == plain.destinations(baskets)
}
