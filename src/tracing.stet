// Records where a sort sent each scanned line, and carries other lists along by that record.
//
// A packed key has no room for a position, so the sort knows nothing of traces. Instead each
// scanned line's sort key is saved beforehand, and then looked up in what its basket has become.
import parallel
import ./layout
import ./line { Line, sort_key }
import ./model { are_bounds, basket_at, baskets_of, is_in_order, normal_form }

part proofs/tracing

// A line's number is its position in the whole list of resulting lines.
pub type Destination = line(Int) | cancelled

pub data NoSuchLine { position: Int }

NoSuchLine is Shown {
  fn text(self) -> Text { "no line was scanned at position {@position}" }
}

pub data WrongLength { expected: Size, given: Size }

WrongLength is Shown {
  fn text(self) -> Text {
    "expected a list of length {@expected}, but was given one of {@given}"
  }
}

// This is the first basket with a sum or a leftover that doesn't fit, whichever its sign.
pub data SumTooLarge { basket: Size }

SumTooLarge is Shown {
  fn text(self) -> Text { "basket {@basket} has a sum that doesn't fit in 64 bits" }
}

// This stands for no position, as in a cancelled line's destination.
const nowhere = -1

// What a trace needs from the lines and offsets before they're sorted.
pub data Scan { keys: List<Int>, bounds: List<Int> }

pub fn Scan.new(lines: [Line], offsets: [Int]) -> Scan {
  claim result.keys == lines.map(one => sort_key(one)) and result.bounds == offsets + [lines.size]

  Scan { keys: parallel.map(lines, one => sort_key(one)), bounds: bounds_of(offsets, lines.size) }
}

// The offsets and then the end of the lines, so that every basket runs from one bound to the next.
fn bounds_of(offsets: [Int], line_count: Size) -> List<Int> {
  claim result == offsets + [line_count]

  parallel.filled_by(offsets.size + 1, basket => offsets.get(basket) else line_count)
}

// Whether the bounds cut this many lines into baskets.
pub spec fn cut_up(bounds: [Int], line_count: Int) -> Bool {
  bounds.size > 0
    and bounds[0] == 0
    and bounds[bounds.size - 1] == line_count
    and are_bounds(bounds, line_count)
}

// Where each scanned line went in one sort. It keeps nothing of the lines themselves.
pub type Trace { destinations: List<Int>, scanned_bounds: List<Int>, resulting_bounds: List<Int> }
  claim @resulting_bounds.size == @scanned_bounds.size
  claim cut_up(@scanned_bounds, @destinations.size)
  claim cut_up(@resulting_bounds, @resulting_bounds.last() else 0)

// `lines` and `offsets` are what the scan was sorted into.
pub fn of(take scan: Scan, lines: [Line], offsets: [Int]) -> Trace {
  proved require is_sorted_into(scan.keys, scan.bounds, lines, offsets + [lines.size])
  claim never panics
  claim result.records(old scan.keys, old scan.bounds, lines, offsets + [lines.size])

  bounds = bounds_of(offsets, lines.size)
  parallel.parts(edit scan.keys, scan.bounds, (basket, edit own) => {
    invariant every done in 0..basket {
      every at in scan.bounds[done]..scan.bounds[done + 1] {
        scan.keys[at]
          == place((old scan.keys)[at], lines[bounds[done]..bounds[done + 1]], bounds[done])
      }
    }

    invariant every at in scan.bounds[basket]..scan.keys.size {
      scan.keys[at] == (old scan.keys)[at]
    }

    look_up(edit own, lines[bounds[basket]..bounds[basket + 1]], bounds[basket])
  })

  Trace { destinations: take scan.keys, scanned_bounds: take scan.bounds, resulting_bounds: bounds }
}

pub spec fn is_sorted_into(keys: [Int], key_bounds: [Int], lines: [Line], bounds: [Int]) -> Bool {
  cut_up(key_bounds, keys.size)
    and cut_up(bounds, lines.size)
    and bounds.size == key_bounds.size
    and every basket in 0..bounds.size - 1 {
      is_in_order(lines[bounds[basket]..bounds[basket + 1]])
    }
}

// Whether it has each of these keys' places in its own basket of `lines`.
pub spec fn Trace.records(
  self,
  keys: [Int],
  key_bounds: [Int],
  lines: [Line],
  bounds: [Int],
) -> Bool {
  @scanned_bounds == key_bounds
    and @resulting_bounds == bounds
    and @destinations.size == keys.size
    and cut_up(bounds, lines.size)
    and every basket in 0..bounds.size - 1 {
      every at in key_bounds[basket]..key_bounds[basket + 1] {
        @destinations[at]
          == place(keys[at], lines[bounds[basket]..bounds[basket + 1]], bounds[basket])
      }
    }
}

// Where the first line with this key is, in a basket that begins at `start`.
spec fn place(key: Int, basket: [Line], start: Int) -> Int {
  if basket.find_where(one => sort_key(one) == key) is some(rank) { start + rank } else { nowhere }
}

// Replaces each key with its destination in a sorted basket that begins at `start`.
fn look_up(edit keys: [Int], basket: [Line], start: Size) {
  proved require is_in_order(basket)
  claim never panics
  claim every at in 0..keys.size { keys[at] == place((old keys)[at], basket, start) }

  // Searching a list of keys takes a third less time than searching the lines.
  sorted = basket.map(one => sort_key(one))
  for edit key in keys {
    rank = sorted.partition_point(one => one < key)
    key = if sorted.get(rank) == key { start + rank } else { nowhere }
  }
}

// Where the line that was scanned at `position` went. That's the first resulting line of its basket
// with its product and price, and it was cancelled if there's none.
pub fn Trace.destination(self, position: Int) -> Destination fails NoSuchLine {
  claim succeeds == (0 <= position < @destinations.size)
  claim if fails refusal { refusal.position == position }
  claim if succeeds {
    (result is :cancelled) == (@destinations[position] == nowhere)
  }

  claim if succeeds and result is :line(at) { at == @destinations[position] }
  claim never panics

  to = @destinations.get(position) else fail NoSuchLine { position }
  if to == nowhere { :cancelled } else { :line(to) }
}

// An amount for each resulting line, and a leftover for each offset.
pub data Carried { amounts: List<Int>, leftovers: List<Int> }

// Takes an amount for each scanned line. Each resulting line gets the exact sum of those that went
// there, and each basket's leftover is the sum over its cancelled lines.
pub fn Trace.carry_amounts(self, amounts: [Int]) -> Carried fails WrongLength | SumTooLarge {
  @check_length(amounts.size)

  var sums = List.filled(@resulting_count(), 0)
  leftovers = parallel.map_parts(edit sums, @resulting_bounds, (basket, edit own) => {
    (from, to) = (@scanned_bounds[basket], @scanned_bounds[basket + 1])
    add_up(@destinations[from..to], amounts[from..to], @resulting_bounds[basket], edit own)
  })

  Carried {
    amounts: sums,
    leftovers: List.filled_by(leftovers.size, basket => leftovers[basket]
      else fail SumTooLarge { basket }),
  }
}

// Adds up one basket, whose resulting lines begin at `start`.
// Returns its leftover, or none if that or any of its sums doesn't fit.
fn add_up(destinations: [Int], amounts: [Int], start: Size, edit sums: [Int]) -> Int? {
  // Only a final sum has to fit. The leftover comes first, so that it needs no branch.
  var exact = List.filled(sums.size + 1, i128(0))
  for at, to in destinations { exact[max(to - start + 1, 0)] += amounts[at] }
  for at in 0..sums.size { sums[at] = try Int.of(exact[at + 1]) }
  Int.of(exact[0])
}

// Takes a value for each scanned line. Each resulting line gets a copy of that of the first line
// that was scanned in its basket with its product and price.
pub fn Trace.carry_values<T: Copy>(self, values: [T]) -> List<T> fails WrongLength {
  @check_length(values.size)
  parallel.map(@sources(), source => values[source])
}

// For each resulting line, the position of the scanned line whose value it gets.
fn Trace.sources(self) -> List<Int> {
  var sources = List.filled(@resulting_count(), 0)
  parallel.parts(edit sources, @resulting_bounds, (basket, edit own) => {
    (from, to) = (@scanned_bounds[basket], @scanned_bounds[basket + 1])
    find_sources(@destinations[from..to], from, @resulting_bounds[basket], edit own)
  })

  sources
}

// Does that for one basket, whose scanned lines begin at `from` and resulting lines at `start`.
fn find_sources(destinations: [Int], from: Size, start: Size, edit sources: [Int]) {
  sources.fill(nowhere)
  for at, to in reverse destinations {
    if to != nowhere { sources[to - start] = from + at }
  }

  // If nothing went to a line, it holds more of the previous line's total.
  for at in 1..sources.size {
    if sources[at] == nowhere { sources[at] = sources[at - 1] }
  }
}

fn Trace.check_length(self, given: Size) fails WrongLength {
  if given != @destinations.size { fail WrongLength { expected: @destinations.size, given } }
}

fn Trace.resulting_count(self) -> Size { @resulting_bounds[@resulting_bounds.size - 1] }
