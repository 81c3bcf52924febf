// Records where a sort sent each scanned line, and carries other lists along by that record.
import parallel
import ./layout
import ./line { Line, sort_key }
import ./model { are_bounds, basket_at, baskets_of, is_in_order, normal_form }
import ./rounding { Step, rounded }
import ./stretch { Stretch, cover, max_lines }

part tracing/failures, tracing/making, tracing/searching, tracing/amounts
part proofs/tracing, proofs/tracing/making, proofs/tracing/amounts

// A line's number is its position in the whole list of resulting lines.
pub type Destination = line(Int) | cancelled

// This stands for no position, as in a cancelled line's destination.
const nowhere = -1

// Where each scanned line went in one sort. It keeps nothing of the lines themselves.
pub type Trace { destinations: List<Int>, scanned_bounds: List<Int>, resulting_bounds: List<Int> }
  claim @resulting_bounds.size == @scanned_bounds.size
  claim cut_up(@scanned_bounds, @destinations.size)
  claim cut_up(@resulting_bounds, @resulting_bounds.last() else 0)
  claim every bound in @resulting_bounds { bound <= 1 << 48 }  // No list is longer.
  claim every basket in 0..@scanned_bounds.size - 1 {
    stay_within(
      @destinations[@scanned_bounds[basket]..@scanned_bounds[basket + 1]],
      @resulting_bounds[basket],
      @resulting_bounds[basket + 1],
    )
  }

  // Something went to each basket's first resulting line.
  claim every basket in 0..@scanned_bounds.size - 1 {
    @resulting_bounds[basket] == @resulting_bounds[basket + 1]
      or part_of(@destinations, @scanned_bounds, basket).has(@resulting_bounds[basket])
  }

// Whether the bounds cut this many lines into baskets.
pub spec fn cut_up(bounds: [Int], line_count: Int) -> Bool {
  bounds.size > 0
    and bounds[0] == 0
    and bounds[bounds.size - 1] == line_count
    and are_bounds(bounds, line_count)
}

// One basket's part of a list.
pub spec fn part_of(list: [Int], bounds: [Int], basket: Int) -> List<Int> {
  (from, to) = (bounds.get(basket) else 0, bounds.get(basket + 1) else 0)
  if 0 <= from <= to <= list.size { list[from..to] } else { [] }
}

// Whether each destination is a resulting line from `start` up to `end`, or is `nowhere`.
spec fn stay_within(destinations: [Int], start: Int, end: Int) -> Bool {
  every to in destinations { to == nowhere or start <= to < end }
}

// Where the line that was scanned at `position` went. That's the first resulting line of its basket
// with its product and price, and it was cancelled if there's none.
pub fn Trace.destination(self, position: Int) -> Destination fails NoSuchLine {
  claim succeeds == (0 <= position < @destinations.size)
  claim if fails refusal { refusal.position == position }
  claim if succeeds {
    (result is :cancelled) == (@destinations[position] == nowhere)
  }

  claim if succeeds and result is :line(at) { at == @destinations[position] }
  claim never panics

  to = @destinations.get(position) else fail NoSuchLine { position }
  if to == nowhere { :cancelled } else { :line(to) }
}

// Takes a value for each scanned line. Each resulting line gets a copy of that of the first line
// that was scanned in its basket with its product and price.
pub fn Trace.carry_values<T: Copy>(self, values: [T]) -> List<T> fails WrongLength {
  claim succeeds == (values.size == @destinations.size)
  claim if fails refusal {
    refusal.expected == @destinations.size and refusal.given == values.size
  }

  claim never panics
  claim terminates
  claim if succeeds { result.size == @resulting_bounds.last() }
  claim if succeeds {
    every basket in 0..@resulting_bounds.size - 1 {
      every to in @resulting_bounds[basket]..@resulting_bounds[basket + 1] {
        identical(result[to], values[@source(basket, to)])
      }
    }
  }

  @check_length(values.size)
  work = @divide_work()

  // One parallel map would hold its result twice for some types, such as Moment. So the values are
  // copied a wave of pieces at a time, while the previous wave is moved to the result.
  var carried = List<T>(), staged = List<List<T>>(), next = List<List<T>>()
  carried.reserve_exact(@resulting_count())
  for number in 0..work.pieces.size.ceil_div(pieces_in_wave) {
    spec done = edge(work.pieces, number * pieces_in_wave)

    invariant @are_values(carried + staged.flat_map(one => one), 0, done, values)

    first = number * pieces_in_wave
    _ = parallel.both_complete(
      () => append_all(edit carried, staged.take()),
      () => { next = @copy_wave(work, first, values) },
    )

    proof joining_a_wave(self, carried, next, work.pieces, first, values)
    staged = next.take()
  }

  append_all(edit carried, staged)
  proof sources_are_their_baskets(self)
  carried
}

// README.md counts the room for two waves. With half as many pieces, a day takes a fifth longer.
const pieces_in_wave = 32

// At most `max_lines` resulting lines, which all come from the stretch with this number.
data Piece { number: Size, start: Size, end: Size }

type Work {
  stretches: List<Stretch>,
  pieces: List<Piece>,

  // A long basket's pieces share its sources, so those are found ahead. Other stretches have none.
  found: List<List<Int>>,
}

fn Trace.divide_work(self) -> Work {
  claim never panics
  claim @is_divided_into(result)

  offsets = @scanned_bounds[..@scanned_bounds.size - 1]
  stretches = stretch.cut(offsets, @destinations.size, max_lines)
  pieces = @cut_into_pieces(stretches)

  // With `parallel.map`, here or in `copy_wave`, an importer's proof fails.
  found = parallel.filled_by(stretches.size, at => {
    if stretches[at].line_count() > max_lines { @sources(stretches[at]) } else { [] }
  })

  Work { stretches, pieces, found }
}

fn Trace.cut_into_pieces(self, stretches: [Stretch]) -> List<Piece> {
  proved require cover(stretches, 0, @resulting_bounds.size - 1)
  proved require every own in stretches { @has_baskets(own) }
  claim never panics
  claim @are_pieces(result, stretches) and edge(result, result.size) == @resulting_bounds.last()

  var pieces = List<Piece>()
  for number, own in stretches {
    invariant edge(pieces, pieces.size)
      == @resulting_bounds[if number == 0 { 0 } else { stretches[number - 1].next }]

    var start = @resulting_bounds[own.first]
    while start < @resulting_bounds[own.next] {
      invariant @are_pieces(pieces, stretches) and edge(pieces, pieces.size) == start
      invariant @resulting_bounds[own.first] <= start <= @resulting_bounds[own.next]
      decreases @resulting_bounds[own.next] - start

      end = min(start + max_lines, @resulting_bounds[own.next])
      pieces.push(Piece { number, start, end })
      start = end
    }
  }

  pieces
}

// The values for each piece of the wave that begins with this one.
fn Trace.copy_wave<T: Copy>(self, work: Work, first: Size, values: [T]) -> List<List<T>> {
  from values
  proved require @is_divided_into(work),
    first <= work.pieces.size,
    values.size == @destinations.size
  claim never panics
  claim result.size == min(pieces_in_wave, work.pieces.size - first)
  claim every at in 0..result.size {
    @are_values(result[at], work.pieces[first + at].start, work.pieces[first + at].end, values)
  }

  wave = work.pieces[first..].first_items(pieces_in_wave)
  parallel.filled_by(wave.size, at => @copy_piece(work, wave[at], values))
}

fn Trace.copy_piece<T: Copy>(self, work: Work, piece: Piece, values: [T]) -> List<T> {
  from values
  proved require @is_divided_into(work), @is_within(piece, work.stretches)
  proved require values.size == @destinations.size
  claim never panics
  claim @are_values(result, piece.start, piece.end, values)

  (own, found) = (work.stretches[piece.number], work.found[piece.number][..])
  fresh = if found.is_empty() { @sources(own) } else { [] }
  sources = if found.is_empty() { fresh[..] } else { found }
  skipped = piece.start - @resulting_bounds[own.first]
  List.filled_by(piece.end - piece.start, at => values[sources[skipped + at]])
}

fn append_all<T>(edit list: List<T>, take more: List<List<T>>) {
  claim identical(list, old list + (old more).flat_map(one => one))

  for at, one in take more {
    invariant identical(list, old list + (old more)[..at].flat_map(one => one))

    list.append(one)
  }
}

// The first line that went to this destination, or else to the nearest one before it.
spec fn first_at(to: Int, destinations: [Int]) -> Int {
  if destinations.find(to) is some(at) { return at }
  if to > 0 { first_at(to - 1, destinations) } else { 0 }
}

pub spec fn Trace.source(self, basket: Int, to: Int) -> Int {
  (@scanned_bounds.get(basket) else 0)
    + first_at(to, part_of(@destinations, @scanned_bounds, basket))
}

// For each of a stretch's resulting lines, the position of the scanned line whose value it gets.
fn Trace.sources(self, own: Stretch) -> List<Int> {
  proved require @has_baskets(own)
  claim never panics
  claim @are_sources(result, own)

  base = @resulting_bounds[own.first]
  var sources = List.filled(@resulting_bounds[own.next] - base, 0)
  proof sources_are_their_baskets(self)
  for basket in own.first..own.next {
    invariant every at in 0..@resulting_bounds[basket] - base { @is_source(sources[at], base + at) }

    (from, to) = (@scanned_bounds[basket], @scanned_bounds[basket + 1])
    (start, end) = (@resulting_bounds[basket], @resulting_bounds[basket + 1])
    find_sources(@destinations[from..to], from, start, edit sources[start - base..end - base])
  }

  sources
}

// Does that for one basket, whose scanned lines begin at `from` and resulting lines at `start`.
fn find_sources(destinations: [Int], from: Size, start: Size, edit sources: [Int]) {
  proved require stay_within(destinations, start, start + sources.size)
  proved require sources.is_empty() or destinations.has(start)
  claim never panics
  claim every source in sources { from <= source < from + destinations.size }
  claim every rank in 0..sources.size {
    sources[rank] == from + first_at(start + rank, destinations)
  }

  sources.fill(nowhere)
  for at, to in reverse destinations {
    invariant every rank in 0..sources.size {
      sources[rank]
        == if destinations[at..].find(start + rank) is some(first) {
          from + at + first
        } else {
          nowhere
        }
    }

    if to != nowhere { sources[to - start] = from + at }
  }

  // If nothing went to a line, it holds more of the previous line's total.
  spec direct = sources
  for at in 1..sources.size {
    invariant every rank in 0..min(at, sources.size) {
      from <= sources[rank] < from + destinations.size
        and sources[rank] == from + first_at(start + rank, destinations)
    }

    invariant every rank in at..sources.size { sources[rank] == direct[rank] }

    if sources[at] == nowhere { sources[at] = sources[at - 1] }
  }
}

fn Trace.check_length(self, given: Size) fails WrongLength {
  if given != @destinations.size { fail WrongLength { expected: @destinations.size, given } }
}

fn Trace.resulting_count(self) -> Size { @resulting_bounds[@resulting_bounds.size - 1] }
