// What both ends of the link know about a block of samples, and what its planes say about each one.

import ./transpose { Bit, Depth }

pub type InstrumentId = u8

// A sample's position in its instrument's stream.
pub const sample_number_limit = 1 << 62
pub type SampleNumber = Int where 0 <= it <= sample_number_limit

// The sample numbers from `start` up to, but not including, `end`. By default, it's all of them.
pub data Span { start: SampleNumber = 0, end: SampleNumber = sample_number_limit }
  where start <= end

// The number of samples in a block.
pub type BlockSize = Int where 1 <= it <= 1 << 20

// An instrument's priority or a request's boost. Doubling one is worth one bit of precision.
pub type Weight = u16 where it >= 1

// Any i32 or u32.
pub type Value = Int where -(1 << 31) <= it < 1 << 32

// A set of a block's planes, with a bit for each.
pub type PlaneSet = u32

// The values that a sample could have, with both ends included.
pub data Range { low: Int, high: Int }

// Describes a block. Every plane is sent with one, so that it can be used whatever else is lost.
// The planes hold each sample's offset, which is its distance above `lowest`, and `spread` is the
// largest of those.
pub data Header {
  instrument: InstrumentId,
  first: SampleNumber,
  count: BlockSize,
  lowest: Value,
  spread: u32,
} where first + count <= sample_number_limit

// Describes samples that are to be a block.
pub fn Header.of<T: transpose.Sample>(
  instrument: InstrumentId,
  first: SampleNumber,
  samples: [T],
) -> Header {
  require samples.size > 0
  claim result.instrument == instrument and result.first == first and result.describes(samples)
  claim transpose.has_value(samples, result.lowest)
    and transpose.has_value(samples, result.lowest + result.spread)

  (lowest, highest) = transpose.extremes(samples)
  spread = u32(highest.value() - lowest.value())
  Header { instrument, first, count: samples.size, lowest: lowest.value(), spread }
}

pub spec fn Header.describes<T: transpose.Sample>(self, samples: [T]) -> Bool {
  @count == samples.size
    and every sample in samples { @lowest <= sample.value() <= @lowest + @spread }
}

pub spec fn Header.covers(self, number: Int) -> Bool { @first <= number < @first + @count }

pub fn Range.has(self, value: Int) -> Bool { @low <= value <= @high }

pub fn Range.is_exact(self) -> Bool { @low == @high }

// The best single guess, rounded down.
pub fn Range.middle(self) -> Int {
  claim never panics
  claim 2 * result <= @low + @high <= 2 * result + 1

  Int((i128(@low) + @high) >> 1)
}

// Says whether some sample number is in both spans.
pub fn Span.overlaps(self, other: Span) -> Bool { max(@start, other.start) < min(@end, other.end) }

pub spec fn Span.covers(self, number: Int) -> Bool { @start <= number < @end }

pub spec fn Span.touches(self, other: Span) -> Bool { @start <= other.end and other.start <= @end }

pub spec fn Span.is_inside(self, other: Span) -> Bool {
  other.start <= @start and @end <= other.end
}

pub fn Header.end(self) -> SampleNumber { @first + @count }

pub fn Header.span(self) -> Span { Span { start: @first, end: @end() } }

pub spec fn Header.is_inside(self, span: Span) -> Bool {
  span.start <= @first and @first + @count <= span.end
}

// The number of bits in an offset.
pub fn Header.depth(self) -> Depth { @spread.bit_width() }

// A block of equal samples has no bits to send, but the ground still needs its header. So it counts
// as having one plane, which is empty.
pub fn Header.top_bit(self) -> Bit { max(@depth() - 1, 0) }

pub fn Header.all_planes(self) -> PlaneSet { u32.max_value() >> (31 - @top_bit()) }

pub fn Header.plane_size(self) -> Size {
  if @spread == 0 { 0 } else { transpose.plane_size(@count) }
}

// The range of a sample whose offset has the bits `known` in the planes that have arrived, and
// could have any in those that are `missing`.
pub fn Header.range(self, known: u32, missing: PlaneSet) -> Range {
  Range { low: @lowest + known, high: @lowest + min(known | missing, @spread) }
}

// Whichever planes are missing, a sample lies inside its range. With none missing, it's exact.
pub proof fn range_holds_sample(header: Header, offset: u32, missing: PlaneSet) {
  require offset <= header.spread

  spec range = header.range(offset & ~missing, missing)
  claim range.low <= header.lowest + offset <= range.high
  claim if missing == 0 { range.low == range.high }
}

// More planes never widen a range.
pub proof fn range_narrows(header: Header, offset: u32, missing: PlaneSet, arrived: PlaneSet) {
  spec still_missing = missing & ~arrived
  spec before = header.range(offset & ~missing, missing)
  spec after = header.range(offset & ~still_missing, still_missing)
  claim before.low <= after.low and after.high <= before.high
}

pub fn only_plane(bit: Bit) -> PlaneSet { u32(1) << bit }

pub fn has_plane(planes: PlaneSet, bit: Bit) -> Bool { (planes >> bit) & 1 == 1 }

pub proof fn same_planes(a: PlaneSet, b: PlaneSet) {
  require every bit in 0..32 { has_plane(a, bit) == has_plane(b, bit) }

  claim a == b
}

pub proof fn counts_add_up(planes: PlaneSet, kept: PlaneSet) {
  require kept & ~planes == 0

  claim planes.count_ones() == kept.count_ones() + (planes & ~kept).count_ones()
}

// A block has no plane above its top bit.
pub proof fn planes_end_at_top(header: Header, planes: PlaneSet) {
  require planes <= header.all_planes()

  claim every bit in 0..32 {
    if has_plane(planes, bit) { bit <= header.top_bit() }
  }
}

// Visits the bit of each plane in a set, lowest first. It's passed as an Int, so that an invariant
// in `visit` can name it.
pub inline fn each_plane<E>(planes: PlaneSet, visit: fn(Int) fails E) fails E {
  var left = planes
  while left != 0 {
    invariant every bit in 0..32 {
      has_plane(left, bit) == (has_plane(planes, bit) and bit >= left.trailing_zeros())
    }

    proof takes_lowest_plane(left)
    visit(left.trailing_zeros())
    left &= left - 1
  }
}

// Each step of such a loop takes one plane of the set, and leaves the others.
proof fn takes_lowest_plane(left: PlaneSet) {
  require left != 0

  claim left.trailing_zeros() < 32 and has_plane(left, left.trailing_zeros())
  claim (left & (left - 1)).trailing_zeros() > left.trailing_zeros()
  claim every bit in 0..32 {
    has_plane(left & (left - 1), bit) == (has_plane(left, bit) and bit != left.trailing_zeros())
  }
}
