// A resulting line's source is its first scanned match, and the pieces take each line exactly once.
part of tracing

// The source of a resulting line, whichever basket it's in.
spec fn Trace.source_of(self, to: Int) -> Int {
  opaque

  @source(@resulting_bounds.find_last_where(bound => bound <= to) else 0, to)
}

proof fn sources_are_their_baskets(trace: Trace) {
  claim every basket in 0..trace.resulting_bounds.size - 1 {
    every to in trace.resulting_bounds[basket]..trace.resulting_bounds[basket + 1] {
      trace.source_of(to) == trace.source(basket, to)
    }
  }
}

spec fn Trace.is_source(self, source: Int, to: Int) -> Bool {
  0 <= source < @destinations.size and source == @source_of(to)
}

spec fn Trace.has_baskets(self, own: Stretch) -> Bool {
  own.first < own.next < @resulting_bounds.size
}

spec fn Trace.are_sources(self, sources: [Int], own: Stretch) -> Bool {
  @has_baskets(own)
    and sources.size == @resulting_bounds[own.next] - @resulting_bounds[own.first]
    and every at in 0..sources.size { @is_source(sources[at], @resulting_bounds[own.first] + at) }
}

// Whether these are the values of the resulting lines from `start` up to `end`.
spec fn Trace.are_values<T: Exact>(self, carried: [T], start: Int, end: Int, values: [T]) -> Bool {
  carried.size == end - start and every at in 0..carried.size {
    0 <= @source_of(start + at) < values.size
      and identical(carried[at], values[@source_of(start + at)])
  }
}

// Whether the piece has only lines of its own stretch.
spec fn Trace.is_within(self, piece: Piece, stretches: [Stretch]) -> Bool {
  own = stretches.get(piece.stretch_number) else return false
  @has_baskets(own)
    and @resulting_bounds[own.first] <= piece.start <= piece.end <= @resulting_bounds[own.next]
}

// Where the first `count` pieces end.
spec fn edge(pieces: [Piece], count: Int) -> Int {
  if count > 0 and pieces.size > 0 { pieces[min(count, pieces.size) - 1].end } else { 0 }
}

// Whether each piece is within its stretch, and begins where the previous one ends.
spec fn Trace.are_pieces(self, pieces: [Piece], stretches: [Stretch]) -> Bool {
  every at in 0..pieces.size {
    pieces[at].start == edge(pieces, at) and @is_within(pieces[at], stretches)
  }
}

spec fn Trace.is_divided_into(self, work: Work) -> Bool {
  @are_pieces(work.pieces, work.stretches)
    and edge(work.pieces, work.pieces.size) == @resulting_bounds.last()
    and work.sources_ahead.size == work.stretches.size
    and every at in 0..work.stretches.size {
      if work.sources_ahead[at] is some(sources) { @are_sources(sources, work.stretches[at]) }
    }
}

proof fn joining_a_wave<T: Exact>(
  trace: Trace,
  carried: [T],
  wave: [List<T>],
  pieces: [Piece],
  first: Int,
  values: [T],
) {
  require 0 <= first <= pieces.size - wave.size,
    trace.are_values(carried, 0, edge(pieces, first), values)
  require every at in 0..wave.size {
    trace.are_values(wave[at], edge(pieces, first + at), edge(pieces, first + at + 1), values)
  }

  decreases wave.size
  claim trace.are_values(
    carried + wave.flat_map(one => one),
    0,
    edge(pieces, first + wave.size),
    values,
  )

  if wave.size > 0 {
    joining_a_wave(trace, carried, wave[..wave.size - 1], pieces, first, values)
  }
}

// The nearest line that anything went to has the same key, so the source is that key's first.
proof fn sources_match(keys: [Int], basket: [Line], start: Int, destinations: [Int], rank: Int) {
  require start >= 0, 0 <= rank < basket.size, is_in_order(basket), keys.has(sort_key(basket[rank]))
  require destinations.size == keys.size
  require every at in 0..keys.size { destinations[at] == place(keys[at], basket, start) }
  decreases rank
  claim keys.find(sort_key(basket[rank])) == first_at(start + rank, destinations)

  if rank > 0 and sort_key(basket[rank - 1]) == sort_key(basket[rank]) {
    sources_match(keys, basket, start, destinations, rank - 1)
  }
}

pub proof fn a_source_is_the_first_match(
  trace: Trace,
  keys: [Int],
  key_bounds: [Int],
  lines: [Line],
  bounds: [Int],
  basket: Int,
  to: Int,
) {
  require is_sorted_into(keys, key_bounds, lines, bounds),
    trace.records(keys, key_bounds, lines, bounds)
  require 0 <= basket < bounds.size - 1, bounds[basket] <= to < bounds[basket + 1]

  spec source = trace.source(basket, to)

  claim key_bounds[basket] <= source < key_bounds[basket + 1]
    and keys[source] == sort_key(lines[to])
  claim every at in key_bounds[basket]..source { keys[at] != sort_key(lines[to]) }

  sources_match(
    part_of(keys, key_bounds, basket),
    lines[bounds[basket]..bounds[basket + 1]],
    bounds[basket],
    part_of(trace.destinations, key_bounds, basket),
    to - bounds[basket],
  )
}
