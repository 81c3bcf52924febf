// Each stretch is read before anything is written over it, and is written back to its own place.
part of waves

// The caller's lists, as they were passed in.
spec data Input { lines: List<Line>, offsets: List<Int> }

spec fn Input.baskets(self) -> List<List<Line>> { baskets_of(@lines, @offsets) }

spec fn Input.start_of(self, basket: Int) -> Int { bound(@offsets, @lines.size, basket) }

// Whether the stretches take each basket from `first` on exactly once.
spec fn Input.is_cut_into(self, stretches: [Stretch], first: Int) -> Bool {
  stretch.cover(stretches, first, @offsets.size)
    and every one in stretches { one.suits(@offsets, @lines.size, max_lines) }
}

// The first basket after this many stretches.
spec fn after(stretches: [Stretch], count: Int, first: Int) -> Int {
  if 0 < count <= stretches.size { stretches[count - 1].next } else { first }
}

proof fn stretches_go_forward(input: Input, stretches: [Stretch], first: Int) {
  require input.is_cut_into(stretches, first)
  claim every at in 0..stretches.size { first <= stretches[at].first }
}

// So what's written never reaches a line that hasn't been read.
proof fn baskets_only_move_down(input: Input, basket: Int) {
  require are_bounds(input.offsets, input.lines.size), 0 <= basket <= input.offsets.size
  decreases basket
  claim new_offset(input.baskets(), basket) <= input.start_of(basket)

  if basket > 0 { baskets_only_move_down(input, basket - 1) }
}

spec fn are_staffed(workers: [Worker?]) -> Bool {
  every pass in 0..workers.size {
    (workers[pass] is not none) == (pass % passes_per_stretch == 0)
  }
}

// Whether the first `count` baskets are finished, and take up the first `line_count` lines.
spec fn Input.is_written(self, lines: [Line], offsets: [Int], line_count: Int, count: Int) -> Bool {
  opaque

  claim if result { line_count == new_offset(@baskets(), count) }

  0 <= count <= min(offsets.size, @offsets.size)
    and line_count == new_offset(@baskets(), count)
    and line_count <= lines.size
    and lines[..line_count] == joined(@baskets()[..count])
    and are_new_offsets(offsets[..count], @baskets(), 0)
}

spec fn Input.is_unread(self, lines: [Line], offsets: [Int], first: Int) -> Bool {
  are_bounds(@offsets, @lines.size)
    and lines.size == @lines.size
    and offsets.size == @offsets.size
    and 0 <= first <= offsets.size
    and (every at in first..offsets.size { offsets[at] == @offsets[at] })
    and every at in @start_of(first)..lines.size { lines[at] == @lines[at] }
}

spec fn Pipeline.baskets_read(self) -> Int { @baskets_written + scanned(@staged).size }

// Whether some baskets have been written, the next ones are staged, and the rest are untouched.
spec fn Pipeline.is_partway(self, input: Input, lines: [Line], offsets: [Int]) -> Bool {
  are_staffed(@workers)
    and input.is_unread(lines, offsets, @baskets_read())
    and input.is_written(lines, offsets, @lines_written, @baskets_written)
    and are_right(@staged)
    and scanned(@staged) == input.baskets()[@baskets_written..@baskets_read()]
}

proof fn writing_more(
  input: Input,
  lines: [Line],
  offsets: [Int],
  old_lines: [Line],
  old_offsets: [Int],
  first: Int,
  next: Int,
) {
  spec more = input.baskets()[first..next]
  spec start = new_offset(input.baskets(), first)
  spec end = new_offset(input.baskets(), next)

  require 0 <= first <= next <= min(min(offsets.size, old_offsets.size), input.offsets.size)
  require start <= end <= min(lines.size, old_lines.size),
    input.is_written(old_lines, old_offsets, start, first)
  require lines[..end] == old_lines[..start] + joined(more)
  require offsets[..first] == old_offsets[..first],
    are_new_offsets(offsets[first..next], more, start)

  claim input.is_written(lines, offsets, end, next)

  model.joined_adds(input.baskets()[..first], more)
  prove every at in first..next { offsets[at] == new_offset(input.baskets(), at) }
}

spec fn Unread.is_rest_of(self, input: Input) -> Bool {
  are_bounds(input.offsets, input.lines.size)
    and input.lines.size <= Size.max_items()
    and @first <= input.offsets.size
    and @offsets == input.offsets[@first..]
    and @start + @lines.size == input.lines.size
    and @start <= input.start_of(@first)
    and every at in input.start_of(@first)..input.lines.size {
      @lines[at - @start] == input.lines[at]
    }
}

spec fn has_result(slot: Worker?, baskets: [List<Line>]) -> Bool {
  slot is some(worker) and worker.result.is_right() and worker.result.baskets == baskets
}

// Whether the workers of these stretches have their results.
spec fn have_results(
  workers: [Worker?],
  wave: [Stretch],
  baskets: [List<Line>],
  from: Int,
  to: Int,
) -> Bool {
  0 <= from
    and to <= wave.size
    and wave.size * passes_per_stretch <= workers.size
    and every at in from..to {
      wave[at].first <= wave[at].next <= baskets.size
        and has_result(workers[at * passes_per_stretch], baskets[wave[at].first..wave[at].next])
    }
}
