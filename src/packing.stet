// Packs a whole line into one 64-bit key, so that sorting it takes only a minimum and a maximum.
//
// The product has the high half. The price comes next, and shares the low half with the quantity.
// Both are offset so that they aren't negative. So keys are in order of product and then price. A
// line whose values don't fit has no key.
import masks
import cpu/simd512
import ./line { Line, sort_key }
import ./model
import ./proofs/order

part proofs/packing

// The size of each half of a key, and of each of a line's fields.
const half_bits = 32

// The price and the quantity each get at least a sign and one more bit.
const min_quantity_bits = 2
const max_quantity_bits = half_bits - min_quantity_bits

pub type QuantityBits = Int where min_quantity_bits <= it <= max_quantity_bits

// However the bits are divided, a key's quantity is from minus this up to just below it.
pub const quantity_limit = 1 << (max_quantity_bits - 1)

pub data Packing { quantity_bits: QuantityBits = 16 }

const sample_size = 512
const group_size = 16  // The lines that are packed at once.
const lookahead = 96   // How many lines ahead they're fetched into the first-level cache.
const sign_bit: u32 = 1 << 31

// A sample has a count for each number of bits that a field can need, from none to all of them.
const widths = half_bits + 1

// What a sampled value counts against a way of dividing the bits. One that doesn't fit sends its
// basket the slow way. A quantity that only just fits does so only if a total outgrows it, which is
// less likely with a bit to spare. The weights are only rough.
const cost_of_a_misfit = 8
const cost_of_no_spare_bit = 2
const cost_of_one_spare_bit = 1

// Divides the bits to suit most of these lines. A poor choice only costs time.
pub fn Packing.new(lines: [Line]) -> Packing {
  claim never panics

  // How many of a sample need each number of bits.
  var prices = [0; widths], quantities = [0; widths]
  for at in 0..lines.size by lines.size / sample_size + 1 {
    invariant every bits in 0..widths { 0 <= prices[bits] <= at and 0 <= quantities[bits] <= at }

    prices[signed_bits(lines[at].price)] += 1
    quantities[signed_bits(lines[at].quantity)] += 1
  }

  // To show that no cost overflows, a count needs some bound. 2^50 is well over any list's size.
  prove every from in 0..=widths { 0 <= prices[from..].sum() <= (widths - from) * (1 << 50) }
  prove every from in 0..=widths { 0 <= quantities[from..].sum() <= (widths - from) * (1 << 50) }

  costs = List.filled_by(max_quantity_bits - min_quantity_bits + 1, at => {
    bits = at + min_quantity_bits
    misfits = prices[half_bits - bits + 1..].sum() + quantities[bits + 1..].sum()
    cost_of_a_misfit * misfits
      + cost_of_no_spare_bit * quantities[bits]
      + cost_of_one_spare_bit * quantities[bits - 1]
  })

  // Among equally cheap choices, the middle one leaves both fields some room.
  var first = 0, last = 0
  for at, cost in costs {
    if cost < costs[first] { first = at }
    if cost <= costs[last] { last = at }
  }

  middle = (first + last) / 2
  best = if costs[middle] == costs[first] { middle } else { first }
  Packing { quantity_bits: min_quantity_bits + best }
}

fn signed_bits(value: i32) -> Int { (value ^ (value >> 31)).bit_width() + 1 }

pub inline fn Packing.quantity_mask(self) -> Int { (1 << @quantity_bits) - 1 }

// What a key has under that mask if its quantity is 0.
pub inline fn Packing.no_quantity(self) -> Int { 1 << (@quantity_bits - 1) }

pub inline fn Packing.has_quantity(self, key: Int) -> Bool {
  (key & @quantity_mask()) != @no_quantity()
}

pub inline fn Packing.without_quantity(self, key: Int) -> Int {
  (key & ~@quantity_mask()) | @no_quantity()
}

// What fills out a basket's rows. It has no quantity, and the last product and price of all.
pub inline fn Packing.padding(self) -> Int { @without_quantity(Int.max_value()) }

// Whether the price and the quantity are each within their share of the bits.
pub spec fn Packing.has_room_for(self, line: Line) -> Bool {
  price_bits = half_bits - @quantity_bits
  -(1 << (price_bits - 1)) <= line.price < 1 << (price_bits - 1)
    and -(1 << (@quantity_bits - 1)) <= line.quantity < 1 << (@quantity_bits - 1)
}

pub inline fn Packing.fits(self, line: Line) -> Bool {
  claim result == @has_room_for(line)

  @excess(line) == 0
}

// The bits of a line that there's no room for.
inline fn Packing.excess(self, line: Line) -> u32 {
  price_bits = half_bits - @quantity_bits
  (biased(line.price, price_bits) >> price_bits)
    | (biased(line.quantity, @quantity_bits) >> @quantity_bits)
}

// Maps the signed numbers of this many bits to the unsigned ones, in order.
inline fn biased(value: i32, bits: QuantityBits) -> u32 {
  u32.wrap(value) +% (u32(1) << (bits - 1))
}

pub inline fn Packing.key(self, line: Line) -> Int {
  Int.wrap((u64(high_half(line)) << half_bits) | u64(@low_half(line)))
}

inline fn Packing.low_half(self, line: Line) -> u32 {
  price = biased(line.price, half_bits - @quantity_bits) <<% @quantity_bits
  price | biased(line.quantity, @quantity_bits)
}

// Keys are signed, since AVX2 can't compare unsigned ones.
inline fn high_half(line: Line) -> u32 { line.product ^ sign_bit }

pub inline fn Packing.line(self, key: Int) -> Line {
  Line {
    product: u32.wrap(key >> half_bits) ^ sign_bit,
    price: i32.wrap(u32.wrap(key) ^ sign_bit) >> @quantity_bits,
    quantity: (i32.wrap(key) & i32(@quantity_mask())) - i32(@no_quantity()),
  }
}

// The same for claims, whose numbers have no limits.
pub spec fn Packing.line_of(self, key: Int) -> Line {
  opaque

  @line(max(min(key, Int.max_value()), Int.min_value()))
}

pub spec fn Packing.lines_of(self, keys: [Int]) -> List<Line> {
  opaque

  claim result.size == keys.size
  claim every at in 0..keys.size { result[at] == @line_of(keys[at]) }

  keys.map(key => @line_of(key))
}

// Returns whether every line fits.
pub simd fn Packing.pack(self, lines: [Line], edit keys: [Int]) -> Bool {
  require keys.size == lines.size
  claim result == every line in lines { @fits(line) }
  claim every at in 0..lines.size { keys[at] == @key(lines[at]) }

  simd512.enable()
  var excesses = [u32(0); group_size], at: Size = 0
  while at + group_size <= lines.size {
    invariant (every lane in 0..group_size { excesses[lane] == 0 })
      == every done in 0..at { @fits(lines[done]) }

    @pack_group(lines[at..][..group_size], edit keys[at..][..group_size], edit excesses)
    for part in 0..3 { lines.prefetch(at + lookahead + (part * group_size + 2) / 3) }
    at += group_size
  }

  var excess: u32 = 0
  for lane in 0..group_size {
    invariant (excess == 0) == every done in 0..lane { excesses[done] == 0 }

    excess |= excesses[lane]
  }

  for rest in at..lines.size {
    invariant (excess == 0) == every done in 0..rest { @fits(lines[done]) }

    keys[rest] = @key(lines[rest])
    excess |= @excess(lines[rest])
  }

  excess == 0
}

// Working on halves, and joining them as bytes, takes half the instructions that `key` would.
inline fn Packing.pack_group(
  self,
  lines: [Line],
  edit keys: [Int],
  edit excesses: [u32; group_size],
) {
  require lines.size == group_size, keys.size == group_size
  claim every lane in 0..group_size { keys[lane] == @key(lines[lane]) }
  claim every lane in 0..group_size {
    (excesses[lane] == 0) == ((old excesses)[lane] == 0 and @fits(lines[lane]))
  }

  var high = [u32(0); group_size], low = [u32(0); group_size], bytes = [u8(0); 8 * group_size]
  for lane in 0..group_size {
    high[lane] = high_half(lines[lane])
    low[lane] = @low_half(lines[lane])
    excesses[lane] |= @excess(lines[lane])
  }

  for lane in 0..group_size {
    bytes.store_le32(8 * lane, low[lane])
    bytes.store_le32(8 * lane + 4, high[lane])
  }

  for lane in 0..group_size { keys[lane] = Int.wrap(bytes.load_le64(8 * lane)) }
}

// The position of the first line from `start` on that doesn't fit.
pub simd fn Packing.first_misfit(self, lines: [Line], start: Size) -> Int? {
  require start <= lines.size
  claim if result is some(found) { start <= found < lines.size and not @fits(lines[found]) }
  claim every at in start..(result else lines.size) { @fits(lines[at]) }

  var at = start
  while at + group_size <= lines.size {
    misfits = masks.bitmask_x16(lane => not @fits(lines[at + lane]))
    if misfits != 0 { return at + misfits.trailing_zeros() }
    at += group_size
  }

  at + try lines[at..].find_where(line => not @fits(line))
}

pub simd fn Packing.unpack(self, keys: [Int], edit lines: [Line]) {
  require keys.size == lines.size
  claim every at in 0..keys.size { lines[at] == @line_of(keys[at]) }

  simd512.enable()
  for at, key in keys { lines[at] = @line(key) }
}
