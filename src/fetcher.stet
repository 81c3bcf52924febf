// Fetches what a worker will need next into the cache, a little at a time, from inside loops that
// are busy with other work. A core can wait for only a dozen or so fetches at once, so asking for
// everything together would stall it.
import ./line { Line }
import ./stretch { max_lines }

// The processor runs ahead in each place that's being fetched, so several are faster than one.
const places_to_read = 3
const places_to_write = 2

// This many lines nearly fill one of the cache's.
const stride = 5

// More than a stretch wouldn't stay in the cache.
type Reach = Int where 0 <= it <= max_lines

// A fetch is only a hint, so it may go past the end of any of these.
pub type Fetcher {
  offsets: [Int],
  to_read: [Line],
  to_write: [Line],
  read_spacing: Size,
  write_spacing: Size,
  end: Reach,
  at: u32 = 0,
}

// `to_write` is the beginning of the `write_count` lines that will be written.
pub fn Fetcher.new(
  offsets: [Int],
  to_read: [Line],
  to_write: [Line],
  write_count: Size,
) -> Fetcher {
  read_spacing = to_read.size / places_to_read
  write_spacing = write_count / places_to_write
  end = min(max(read_spacing, write_spacing), max_lines)
  Fetcher { offsets, to_read, to_write, read_spacing, write_spacing, end }
}

// Asks for one more of the cache's lines in each place.
pub inline fn Fetcher.step(edit self) {
  if @at > @end { return }
  for place in 0..places_to_read { @to_read.prefetch(place * @read_spacing + @at) }
  for place in 0..places_to_write { @to_write.prefetch(place * @write_spacing + @at) }
  @at += stride
}

pub inline fn Fetcher.fetch_offset(self, basket: Size) { @offsets.prefetch(basket) }
