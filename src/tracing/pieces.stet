// Cuts the resulting lines into pieces, and copies their values on all cores, a wave of pieces at a
// time. So `carry_values` needs room for only two waves beyond its result.
part of tracing

// README.md counts the room for two waves. With half as many pieces, a day takes a fifth longer.
const pieces_in_wave = 32

// At most `max_lines` resulting lines, which all come from one of the work's stretches.
data Piece { stretch_number: Size, start: Size, end: Size }

type Work {
  stretches: List<Stretch>,
  pieces: List<Piece>,

  // An entry for each stretch. A huge basket's pieces share its sources, so those are found ahead.
  // Any other stretch is at most one piece, which finds its own when its turn comes.
  sources_ahead: List<List<Int>?>,
}

fn Trace.divide_work(self) -> Work {
  claim never panics
  claim @is_divided_into(result)

  offsets = @scanned_bounds[..@scanned_bounds.size - 1]
  stretches = stretch.cut(offsets, @destinations.size, max_lines)
  pieces = @cut_into_pieces(stretches)

  // With `parallel.map`, here or in `copy_wave`, an importer's proof fails.
  sources_ahead = parallel.filled_by(stretches.size, at => {
    if stretches[at].line_count() > max_lines { @sources(stretches[at]) } else { none }
  })

  Work { stretches, pieces, sources_ahead }
}

fn Trace.cut_into_pieces(self, stretches: [Stretch]) -> List<Piece> {
  proved require cover(stretches, 0, @resulting_bounds.size - 1)
  proved require every own in stretches { @has_baskets(own) }
  claim never panics
  claim @are_pieces(result, stretches) and edge(result, result.size) == @resulting_bounds.last()

  var pieces = List<Piece>()
  for number, own in stretches {
    invariant edge(pieces, pieces.size)
      == @resulting_bounds[if number == 0 { 0 } else { stretches[number - 1].next }]

    var start = @resulting_bounds[own.first]
    while start < @resulting_bounds[own.next] {
      invariant @are_pieces(pieces, stretches) and edge(pieces, pieces.size) == start
      invariant @resulting_bounds[own.first] <= start <= @resulting_bounds[own.next]
      decreases @resulting_bounds[own.next] - start

      end = min(start + max_lines, @resulting_bounds[own.next])
      pieces.push(Piece { stretch_number: number, start, end })
      start = end
    }
  }

  pieces
}

// The values for each piece of the wave that begins with this one.
fn Trace.copy_wave<T: Copy>(self, work: Work, first: Size, values: [T]) -> List<List<T>> {
  from values
  proved require @is_divided_into(work),
    first <= work.pieces.size,
    values.size == @destinations.size
  claim never panics
  claim result.size == min(pieces_in_wave, work.pieces.size - first)
  claim every at in 0..result.size {
    @are_values(result[at], work.pieces[first + at].start, work.pieces[first + at].end, values)
  }

  wave = work.pieces[first..].first_items(pieces_in_wave)
  parallel.filled_by(wave.size, at => @copy_piece(work, wave[at], values))
}

fn Trace.copy_piece<T: Copy>(self, work: Work, piece: Piece, values: [T]) -> List<T> {
  from values
  proved require @is_divided_into(work), @is_within(piece, work.stretches)
  proved require values.size == @destinations.size
  claim never panics
  claim @are_values(result, piece.start, piece.end, values)

  own = work.stretches[piece.stretch_number]
  sources = work.sources_ahead[piece.stretch_number] else @sources(own)
  skipped = piece.start - @resulting_bounds[own.first]
  List.filled_by(piece.end - piece.start, at => values[sources[skipped + at]])
}

fn append_all<T>(edit list: List<T>, take more: List<List<T>>) {
  claim identical(list, old list + (old more).flat_map(one => one))

  for at, one in take more {
    invariant identical(list, old list + (old more)[..at].flat_map(one => one))

    list.append(one)
  }
}
