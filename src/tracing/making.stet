// Makes a trace, and promises that it `records` each scanned line's place in its own basket.
//
// A packed key has no room for a position, so the sort knows nothing of traces. Instead each
// scanned line's sort key is saved beforehand, and then looked up in what its basket has become.
part of tracing

// What a trace needs from the lines and offsets before they're sorted.
pub data Scan { keys: List<Int>, bounds: List<Int> }

pub fn Scan.new(lines: [Line], offsets: [Int]) -> Scan {
  claim result.keys == lines.map(one => sort_key(one)) and result.bounds == offsets + [lines.size]

  Scan { keys: parallel.map(lines, one => sort_key(one)), bounds: bounds_of(offsets, lines.size) }
}

// The offsets and then the end of the lines, so that every basket runs from one bound to the next.
fn bounds_of(offsets: [Int], line_count: Size) -> List<Int> {
  claim result == offsets + [line_count]

  parallel.filled_by(offsets.size + 1, basket => offsets.get(basket) else line_count)
}

// `lines` and `offsets` are what the scan was sorted into.
pub fn of(take scan: Scan, lines: [Line], offsets: [Int]) -> Trace {
  proved require is_sorted_into(scan.keys, scan.bounds, lines, offsets + [lines.size])
  claim never panics
  claim result.records(old scan.keys, old scan.bounds, lines, offsets + [lines.size])

  bounds = bounds_of(offsets, lines.size)
  parallel.parts(edit scan.keys, scan.bounds, (basket, edit own) => {
    invariant every done in 0..basket {
      every at in scan.bounds[done]..scan.bounds[done + 1] {
        scan.keys[at]
          == place((old scan.keys)[at], lines[bounds[done]..bounds[done + 1]], bounds[done])
      }
    }

    invariant every at in scan.bounds[basket]..scan.keys.size {
      scan.keys[at] == (old scan.keys)[at]
    }

    look_up(edit own, lines[bounds[basket]..bounds[basket + 1]], bounds[basket])
  })

  prove every basket in 0..offsets.size {
    bounds[basket] == bounds[basket + 1]
      or part_of(scan.keys, scan.bounds, basket).has(bounds[basket])
  } by {
    if bounds[basket] < bounds[basket + 1]
        and part_of(old scan.keys, scan.bounds, basket).find(sort_key(lines[bounds[basket]]))
          is some(at) {
      prove part_of(scan.keys, scan.bounds, basket)[at] == bounds[basket]
    }
  }

  Trace { destinations: take scan.keys, scanned_bounds: take scan.bounds, resulting_bounds: bounds }
}

// Whether each basket of `lines` is in order, and has only keys that were scanned in it.
pub spec fn is_sorted_into(keys: [Int], key_bounds: [Int], lines: [Line], bounds: [Int]) -> Bool {
  cut_up(key_bounds, keys.size)
    and cut_up(bounds, lines.size)
    and bounds.size == key_bounds.size
    and every basket in 0..bounds.size - 1 {
      is_in_order(lines[bounds[basket]..bounds[basket + 1]])
        and every at in bounds[basket]..bounds[basket + 1] {
          part_of(keys, key_bounds, basket).has(sort_key(lines[at]))
        }
    }
}

// Whether it has each of these keys' places in its own basket of `lines`.
pub spec fn Trace.records(
  self,
  keys: [Int],
  key_bounds: [Int],
  lines: [Line],
  bounds: [Int],
) -> Bool {
  @scanned_bounds == key_bounds
    and @resulting_bounds == bounds
    and @destinations.size == keys.size
    and cut_up(bounds, lines.size)
    and every basket in 0..bounds.size - 1 {
      every at in key_bounds[basket]..key_bounds[basket + 1] {
        @destinations[at]
          == place(keys[at], lines[bounds[basket]..bounds[basket + 1]], bounds[basket])
      }
    }
}
