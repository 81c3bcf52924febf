// Carrying values along a trace.
import random
import ./fixtures {
  tea_and_milk, traced, with_a_rescan, with_a_split_total, with_an_empty_basket, with_voids,
}
import ./plain
import ./plumbing { flatten }
import ./samples { Mix }

test "each resulting line gets the value of its first scanned match" {
  names: List<Text> = ["a", "b", "c", "d", "e", "f"]
  expect with_an_empty_basket().trace.carry_values(names[..4]) == ["b", "a", "d"]
  expect with_voids().trace.carry_values(names) == ["e", "f"]
  expect with_a_rescan().trace.carry_values(names[..5]) == ["e", "a"]
  expect with_a_split_total().trace.carry_values(names[..4]) == ["b", "a", "a", "d"]
  expect traced(List.filled(each(0, 2), [])).trace.carry_values(names[..0]).is_empty()
}

test "a value may be a time, an optional, a borrow or a shared list" {
  trace = traced([tea_and_milk()]).trace
  times = [1, 2, 3].map(ms => Moment.from_ms(ms))
  expect trace.carry_values(times) == [times[1], times[0]]

  coupons: List<Int?> = [none, 5, 6]
  expect trace.carry_values(coupons) == [5, none]
  expect trace.carry_values("a b c".words().list()) == ["b", "a"]

  tags = [1, 2, 3].map(size => Frozen.of(List.filled(size, 0)))
  expect trace.carry_values(tags).map(tag => tag.size) == [2, 1]
}

test "carried values agree with the plain version" (seed: u32, mix: Mix) {
  var rng = random.new(seed)
  baskets = samples.baskets(edit rng, mix)
  names = List.filled_by(flatten(baskets).lines.size, at => "line {at}")
  expect traced(baskets).trace.carry_values(names) == plain.carried_values(baskets, names)
}
