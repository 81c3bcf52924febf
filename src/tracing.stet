// Records where a sort sent each scanned line.
//
// A packed key has no room for a position, so the sort knows nothing of traces. Instead each
// scanned line's sort key is saved beforehand, and then looked up in what its basket has become.
import parallel
import ./line { Line, sort_key }

// A line's number is its position in the whole list of resulting lines.
pub type Destination = line(Int) | cancelled

pub data NoSuchLine { position: Int }

NoSuchLine is Shown {
  fn text(self) -> Text { "no line was scanned at position {@position}" }
}

// How a cancelled line's destination is stored.
const nowhere = -1

// What a trace needs from the lines and offsets before they're sorted.
pub data Scan { keys: List<Int>, bounds: List<Int> }

pub fn Scan.new(lines: [Line], offsets: [Int]) -> Scan {
  Scan { keys: parallel.map(lines, one => sort_key(one)), bounds: bounds_of(offsets, lines.size) }
}

// The offsets and then the end of the lines, so that every basket runs from one bound to the next.
fn bounds_of(offsets: [Int], line_count: Size) -> List<Int> {
  parallel.filled_by(offsets.size + 1, basket => offsets.get(basket) else line_count)
}

// Where each scanned line went in one sort. It keeps nothing of the lines themselves.
pub type Trace { destinations: List<Int>, scanned_bounds: List<Int>, resulting_bounds: List<Int> }

// `lines` and `offsets` are what the scan was sorted into.
pub fn of(take scan: Scan, lines: [Line], offsets: [Int]) -> Trace {
  bounds = bounds_of(offsets, lines.size)
  parallel.parts(edit scan.keys, scan.bounds, (basket, edit own) => {
    look_up(edit own, lines[bounds[basket]..bounds[basket + 1]], bounds[basket])
  })

  Trace { destinations: take scan.keys, scanned_bounds: take scan.bounds, resulting_bounds: bounds }
}

// Replaces each key with its destination in a sorted basket that begins at `start`.
fn look_up(edit keys: [Int], basket: [Line], start: Size) {
  // Searching a list of keys takes a third less time than searching the lines.
  sorted = basket.map(one => sort_key(one))
  for edit key in keys {
    rank = sorted.partition_point(one => one < key)
    key = if sorted.get(rank) == key { start + rank } else { nowhere }
  }
}

// Where the line that was scanned at `position` went. That's the first resulting line of its basket
// with its product and price, and it was cancelled if there's none.
pub fn Trace.destination(self, position: Int) -> Destination fails NoSuchLine {
  to = @destinations.get(position) else fail NoSuchLine { position }
  if to == nowhere { :cancelled } else { :line(to) }
}
