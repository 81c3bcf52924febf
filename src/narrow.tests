import random
import ../tests/plain
import ../tests/plumbing { Flat, flatten, line_of }
import ../tests/samples { Mix }

// Checks the answer against the plain version's, and returns which baskets were odd.
fn odd_baskets(baskets: [List<Line>]) -> List<Int> {
  flat = flatten(baskets)
  var narrow = Narrow(), result = Staged {}, fetcher = Fetcher([], [], [], 0)
  narrow.normalize(flat.lines, flat.offsets, edit result, edit fetcher)
  var lines = List.filled(result.line_count, line_of(0, 0, 0))
  var offsets = List.filled(baskets.size, 0)
  staged.write_lines([result], 0, edit lines)
  staged.write_offsets([result], 0, 0, edit offsets)
  expect Flat { lines, offsets } == plain.normalized(baskets)
  result.odd_baskets.map(basket => Int(basket))
}

test "ordinary baskets of every size are sorted as keys, whatever shares their batch" {
  var rng = random.new(1)
  mix = each(Mix.shop, :repeats, :one_price)
  step = each(1, 7, 37)
  baskets = List.filled_by(
    plan.max_tall_height * lanes / step + 1,
    at => samples.lines(edit rng, mix, at * step),
  )
  in_a_stretch = max_lines / (plan.max_tall_height * lanes)
  for part in baskets.chunks(in_a_stretch) { expect odd_baskets(part) == [] }
}

test "only the baskets that need it are sorted as whole lines" {
  tea = line_of(4, 250, 1)
  dear = line_of(9, i32.max_value(), 1)
  expect odd_baskets([[tea], [dear, tea, dear], [], [tea, tea], [dear]]) == [1, 4]
}

// This price leaves 16 bits for the quantity, and its key then matches a short basket's padding.
fn dearest(quantities: [i32]) -> List<Line> {
  quantities.map(quantity => line_of(u32.max_value(), 32_767, quantity))
}

test "a total that outgrows a key stays exact" {
  others = List.filled_by(each(0, 7, 10, 15, 100), at => line_of(at, 32_767, 32_767))
  baskets = [
    dearest([32_766, 1]) + others,
    dearest([32_767, 1]) + others,
    dearest([-32_767, -1]) + others,
    dearest([-32_768, -1]) + others,
    dearest([-32_768, -32_768]) + others,
    dearest([32_767]),
  ]

  expect odd_baskets(baskets) == [1, 3, 4]
}

// One worker takes these stretches in turn, each with a basket of that mix and then a small misfit.
// Returns whether it sorted each first basket as keys.
fn uses_keys(stretches: [Mix]) -> List<Bool> {
  var rng = random.new(1), narrow = Narrow(), result = Staged {}, fetcher = Fetcher([], [], [], 0)
  stretches.map(mix => {
    flat = flatten([samples.lines(edit rng, mix, 20), samples.lines(edit rng, :anything, 2)])
    narrow.normalize(flat.lines, flat.offsets, edit result, edit fetcher)
    result.has_keys and not result.odd_baskets.has(0)
  })
}

test "a worker keeps to keys despite a few misfits" {
  expect uses_keys([:shop, :shop, :repeats, :shop]) == [true, true, true, true]
}

test "a worker gives up keys after a stretch of misfits, but only for a while" {
  stretches = [Mix.anything] + List.filled(stretches_to_give_up + 2, Mix.shop)
  expect uses_keys(stretches) == List.filled(stretches_to_give_up + 1, false) + [true, true]
}
