// Cases that ask one trace for several things, including some with huge baskets.
import tinysorts { Carried, Destination, Line, NoSuchLine, Trace, WrongLength }
import ./fixtures {
  Sorted, basket_of, destinations, tea_and_milk, traced, went_to, with_an_empty_basket,
}
import ./plumbing { Flat, line_of }

// What carrying each scanned line's position as its value gives.
fn sources(trace: Trace, count: Size) -> List<Int> {
  trace.carry_values(List.filled_by(count, at => at))
}

fn with_a_negative_split_total() -> Sorted {
  traced([basket_of([(9, 1, -5), (2, 1, 1), (9, 1, i32.min_value())])])
}

test "a trace outlasts its refusals, and the lines and offsets" {
  var sorted = with_an_empty_basket()
  expect sorted.trace.carry_amounts([20, 8, 40]) fails WrongLength { expected: 4, given: 3 }
  expect sorted.trace.carry_values(["a", "b", "c", "d", "e"]) fails WrongLength {
    expected: 4,
    given: 5,
  }

  expect sorted.trace.destination(4) fails NoSuchLine { position: 4 }
  expect sorted.trace.destination(-1) fails NoSuchLine { position: -1 }

  sorted.flat.lines.clear()
  sorted.flat.offsets.clear()
  expect destinations(sorted.trace, 4) == went_to([1, 0, 1, 2])
  expect sorted.trace.carry_amounts([20, 8, 40, 100])
    == Carried { amounts: [8, 60, 100], leftovers: [0, 0, 0] }
  expect sorted.trace.carry_values(["a", "b", "c", "d"]) == ["b", "a", "d"]
}

test "a huge basket is traced along with 100,000 small ones" {
  set_time_limit(120s)

  huge = List.filled_by(20_000, at => line_of(99 - at % 100, 5, 1))
  trace = traced([huge] + List.filled(100_000, tea_and_milk())).trace
  var positions = List.filled_by(20_000, at => 99 - at % 100)
  var amounts = List.filled(100, 200), firsts = List.filled_by(100, at => 99 - at)
  for k in 0..100_000 {
    positions.extend([101 + 2 * k, 100 + 2 * k, 101 + 2 * k])
    amounts.extend([1, 2])
    firsts.extend([20_001 + 3 * k, 20_000 + 3 * k])
  }

  expect destinations(trace, 320_000) == went_to(positions)
  expect trace.carry_amounts(List.filled(320_000, 1))
    == Carried { amounts, leftovers: List.filled(100_001, 0) }
  expect trace.carry_values(List.filled_by(320_000, at => at)) == firsts
}

test "huge baskets are traced and carried, even if all of one is cancelled" {
  set_time_limit(120s)

  voided = List.filled_by(14_000, at => line_of(at / 2, 5, [1, -1][at % 2]))
  backward = List.filled_by(26_000, at => line_of(25_999 - at, 5, 1))
  trace = traced([voided, tea_and_milk(), backward, []]).trace
  expect destinations(trace, 40_003)
    == List.filled(14_000, Destination.cancelled)
      + went_to([1, 0, 1] + List.filled_by(26_000, at => 26_001 - at))

  firsts = [14_001, 14_000] + List.filled_by(26_000, at => 40_002 - at)
  expect trace.carry_values(List.filled_by(40_003, at => Moment.from_ms(at)))
    == firsts.map(at => Moment.from_ms(at))
}

test "a negative total that takes two lines is traced and carried to the first" {
  Sorted { flat, trace } = with_a_negative_split_total()
  expect flat.lines == basket_of([(2, 1, 1), (9, 1, i32.min_value()), (9, 1, -5)])
  expect destinations(trace, 3) == went_to([1, 0, 1])
  expect sources(trace, 3) == [1, 0, 0]

  amounts = [-130, 60, -20]
  expect trace.carry_amounts(amounts) == Carried { amounts: [60, -150, 0], leftovers: [0] }
  expect trace.carry_rounded(amounts, 100) == Carried { amounts: [100, -200, 0], leftovers: [10] }
}

test "a second trace leaves a split total's lines alone, and sends both to the first" {
  once = with_a_negative_split_total().flat
  Sorted { flat, trace } = traced([once.lines])
  expect flat == once
  expect destinations(trace, 3) == went_to([0, 1, 1])
  expect sources(trace, 3) == [0, 1, 1]

  amounts = [100, -200, 50]
  expect trace.carry_amounts(amounts) == Carried { amounts: [100, -150, 0], leftovers: [0] }
  expect trace.carry_rounded(amounts, 100) == Carried { amounts: [100, -200, 0], leftovers: [50] }
}

test "when a whole call is cancelled, every amount is left over" {
  Sorted { flat, trace } = traced([basket_of([(7, 199, 1), (7, 199, -1)]), [line_of(3, 50, 0)], []])
  expect flat == Flat { lines: [], offsets: [0, 0, 0] }
  expect destinations(trace, 3) == List.filled(3, Destination.cancelled)
  expect sources(trace, 3) == []

  expected = Carried { amounts: [], leftovers: [49, 51, 0] }
  expect trace.carry_amounts([149, -100, 51]) == expected
  expect trace.carry_rounded([149, -100, 51], 100) == expected
}

test "two baskets are traced and carried across 5,000 empty ones" {
  empty = List.filled(5000, List<Line>())
  Sorted { flat, trace } = traced([tea_and_milk()] + empty + [basket_of([(40, 250, 5)])])
  expect flat.offsets == [0] + List.filled(5001, 2)
  expect destinations(trace, 4) == went_to([1, 0, 1, 2])
  expect sources(trace, 4) == [1, 0, 3]
  expect trace.carry_rounded([20, 149, 20, 150], 100)
    == Carried { amounts: [100, 0, 200], leftovers: [89] + List.filled(5000, 0) + [-50] }
}

test "a split total is carried though its lines fall in two pieces of a huge basket" {
  set_time_limit(120s)

  split = basket_of([(12_287, 5, 7), (12_287, 5, i32.max_value())])
  Sorted { flat, trace } =
    traced([split + List.filled_by(12_287, at => line_of(12_286 - at, 5, 1))])
  expect flat.lines == List.filled_by(12_287, k => line_of(k, 5, 1)) + split.reversed()
  expect sources(trace, 12_289) == List.filled_by(12_287, k => 12_288 - k) + [0, 0]
  expect trace.carry_amounts(List.filled(12_289, 1))
    == Carried { amounts: List.filled(12_287, 1) + [2, 0], leftovers: [0] }
}

test "a huge basket's values are carried when they just fill a wave, and with one more" {
  set_time_limit(120s)

  n = each(393_216, 393_217)
  Sorted { flat, trace } = traced([List.filled_by(n, at => line_of(n - 1 - at, 5, 1))])
  expect flat.lines == List.filled_by(n, k => line_of(k, 5, 1))
  expect sources(trace, n) == List.filled_by(n, k => n - 1 - k)
}
