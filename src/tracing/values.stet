// Carries values along a trace. Each resulting line has a source, which is the first line that was
// scanned like it, and gets a copy of that line's value.
//
// The public method comes first, then the words that its claims use, and then finding the sources.
// pieces.stet shares the copying among the cores.
part of tracing

// Takes a value for each scanned line. Each resulting line gets a copy of that of the first line
// that was scanned in its basket with its product and price.
pub fn Trace.carry_values<T: Copy>(self, values: [T]) -> List<T> fails WrongLength {
  claim succeeds == (values.size == @destinations.size)
  claim if fails refusal {
    refusal.expected == @destinations.size and refusal.given == values.size
  }

  claim never panics
  claim terminates
  claim if succeeds { result.size == @resulting_bounds.last() }
  claim if succeeds {
    every basket in 0..@resulting_bounds.size - 1 {
      every to in @resulting_bounds[basket]..@resulting_bounds[basket + 1] {
        identical(result[to], values[@source(basket, to)])
      }
    }
  }

  @check_length(values.size)
  work = @divide_work()

  // One parallel map would hold its result twice for some types, such as Moment. So the values are
  // copied a wave of pieces at a time, while the previous wave is moved to the result.
  var carried = List<T>(), staged = List<List<T>>(), next = List<List<T>>()
  carried.reserve_exact(@resulting_count())
  for number in 0..work.pieces.size.ceil_div(pieces_in_wave) {
    spec done = edge(work.pieces, number * pieces_in_wave)

    invariant @are_values(carried + staged.flat_map(one => one), 0, done, values)

    first = number * pieces_in_wave
    _ = parallel.both_complete(
      () => append_all(edit carried, staged.take()),
      () => { next = @copy_wave(work, first, values) },
    )

    proof joining_a_wave(self, carried, next, work.pieces, first, values)
    staged = next.take()
  }

  append_all(edit carried, staged)
  proof sources_are_their_baskets(self)
  carried
}

// The position of the scanned line whose value a basket's resulting line `to` gets.
pub spec fn Trace.source(self, basket: Int, to: Int) -> Int {
  (@scanned_bounds.get(basket) else 0)
    + first_at(to, part_of(@destinations, @scanned_bounds, basket))
}

// The first line that went to this destination, or else to the nearest one before it.
spec fn first_at(to: Int, destinations: [Int]) -> Int {
  if destinations.find(to) is some(at) { return at }
  if to > 0 { first_at(to - 1, destinations) } else { 0 }
}

// For each of a stretch's resulting lines, the position of the scanned line whose value it gets.
fn Trace.sources(self, own: Stretch) -> List<Int> {
  proved require @has_baskets(own)
  claim never panics
  claim @are_sources(result, own)

  base = @resulting_bounds[own.first]
  var sources = List.filled(@resulting_bounds[own.next] - base, 0)
  proof sources_are_their_baskets(self)
  for basket in own.first..own.next {
    invariant every at in 0..@resulting_bounds[basket] - base { @is_source(sources[at], base + at) }

    (from, to) = (@scanned_bounds[basket], @scanned_bounds[basket + 1])
    (start, end) = (@resulting_bounds[basket], @resulting_bounds[basket + 1])
    find_sources(@destinations[from..to], from, start, edit sources[start - base..end - base])
  }

  sources
}

// Does that for one basket, whose scanned lines begin at `from` and resulting lines at `start`.
fn find_sources(destinations: [Int], from: Size, start: Size, edit sources: [Int]) {
  proved require stay_within(destinations, start, start + sources.size)
  proved require sources.is_empty() or destinations.has(start)
  claim never panics
  claim every source in sources { from <= source < from + destinations.size }
  claim every rank in 0..sources.size {
    sources[rank] == from + first_at(start + rank, destinations)
  }

  sources.fill(nowhere)
  for at, to in reverse destinations {
    invariant every rank in 0..sources.size {
      sources[rank]
        == if destinations[at..].find(start + rank) is some(first) {
          from + at + first
        } else {
          nowhere
        }
    }

    if to != nowhere { sources[to - start] = from + at }
  }

  // If nothing went to a line, it holds more of the previous line's total.
  spec direct = sources
  for at in 1..sources.size {
    invariant every rank in 0..min(at, sources.size) {
      from <= sources[rank] < from + destinations.size
        and sources[rank] == from + first_at(start + rank, destinations)
    }

    invariant every rank in at..sources.size { sources[rank] == direct[rank] }

    if sources[at] == nowhere { sources[at] = sources[at - 1] }
  }
}
