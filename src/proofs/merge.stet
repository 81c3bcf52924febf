// A merge puts each line where a counting sort by its whole key would, so its two ends agree.
part of merge

proof fn runs_are_halved(size: Int, level: Int, run: Int) {
  require is_run(size, level, run + 1), run >= 0, level < max_levels

  spec start = edge(size, level, run)
  spec end = edge(size, level, run + 1)

  claim start == edge(size, level + 1, 2 * run) and end == edge(size, level + 1, 2 * run + 2)
  claim start <= end
    and (end - start) / 2 <= edge(size, level + 1, 2 * run + 1) - start <= (end - start + 1) / 2
}

pub proof fn runs_are_in_order(size: Int, level: Int, run: Int, later: Int) {
  require is_run(size, level, later), 0 <= run <= later
  claim edge(size, level, run) <= edge(size, level, later)
  claim if later == run + 1 and size <= network.max_size << level {
    edge(size, level, later) - edge(size, level, run) <= network.max_size
  }
}

spec fn keys_of(lines: [Line]) -> List<Int> {
  opaque

  claim result.size == lines.size
  claim every at in 0..lines.size { result[at] == sort_key(lines[at]) }

  lines.map(line => sort_key(line))
}

// Whether the lines before `left` and `right` in their halves are those that go before `at`.
spec fn is_cut(keys: [Int], middle: Int, left: Int, right: Int, at: Int) -> Bool {
  every one in 0..keys.size {
    (place(keys, one) < at) == (one < left or middle <= one < right)
  }
}

spec fn halves_ascend(keys: [Int], middle: Int) -> Bool {
  every j in 0..keys.size {
    every i in 0..j { i < middle <= j or keys[i] <= keys[j] }
  }
}

proof fn taking_the_first(keys: [Int], middle: Int, left: Int, right: Int, at: Int) {
  require 0 <= left < middle <= right < keys.size, 0 <= at < keys.size
  require halves_ascend(keys, middle), is_cut(keys, middle, left, right, at)
  claim place(keys, if keys[right] < keys[left] { right } else { left }) == at

  counting.places_are_in_order(
    keys,
    counting.source(keys, at),
    if keys[right] < keys[left] { right } else { left },
  )
}

proof fn taking_the_last(keys: [Int], middle: Int, left: Int, right: Int, at: Int) {
  require 0 <= left < middle <= right < keys.size, 0 <= at < keys.size
  require halves_ascend(keys, middle), is_cut(keys, middle, left + 1, right + 1, at + 1)
  claim place(keys, if keys[right] < keys[left] { left } else { right }) == at

  counting.places_are_in_order(
    keys,
    if keys[right] < keys[left] { left } else { right },
    counting.source(keys, at),
  )
}
