// Works out samples' ranges from the planes that have arrived.

import cpu/simd512
import ./block { Header, PlaneSet, Range, SampleNumber, Span, has_plane }
import ./transpose { Bit }

// Returns the range of a block's sample at `index`. `plane` gives any plane that isn't missing.
pub fn range(header: Header, missing: PlaneSet, index: Size, plane: fn(Bit) -> [u8]) -> Range {
  require index < header.count

  size = transpose.plane_size(header.count)
  column = index % size
  row = index / size
  var known: u32 = 0
  for bit in 0..header.depth() {
    if not has_plane(missing, bit) { known |= u32((plane(bit)[column] >> row) & 1) << bit }
  }

  header.range(known, missing)
}

// Scratch space for rebuilding whole blocks, which is kept from one to the next.
pub type Rebuilder {
  zeros: List<u8> = [],  // This stands in for a missing plane.
  bytes: List<u8> = [],  // The low byte of each sample's known bits, then the next byte, and so on.
  lows: List<i32> = [],
  highs: List<i32> = [],
}

pub fn Rebuilder.new() -> Rebuilder { Rebuilder {} }

// The bits that have arrived of a run of samples. Sample `i` has `bytes[k][i]` at bit
// `shift + 8 * k`, for each `k` below `width`.
data Known { bytes: [[u8]; 4], width: Int where 1 <= it <= 4, shift: Bit }

// Calls `visit` with the number and the range of each of a block's samples in `span`.
pub fn Rebuilder.each_range<E>(
  edit self,
  header: Header,
  missing: PlaneSet,
  span: Span,
  plane: fn(Bit) -> [u8],
  visit: fn(SampleNumber, Range) fails E,
) fails E {
  first = max(span.start, header.first)
  count = min(span.end, header.end()) - first
  if count <= 0 { return }

  // Low planes that haven't arrived needn't be transposed.
  shift = min((~missing).trailing_zeros(), header.top_bit())
  width = (header.top_bit() - shift) / 8 + 1
  size = transpose.plane_size(header.count)
  @zeros.grow_to(size, 0)
  @bytes.grow_to(width * 8 * size, 0)
  for k in 0..width {
    var rows = [@zeros[..size]; 8]
    for r in 0..8 {
      bit = shift + 8 * k + r
      if bit < header.depth() and not has_plane(missing, bit) { rows[r] = plane(bit) }
    }

    transpose.transpose_rows(rows, edit @bytes[k * 8 * size..][..8 * size])
  }

  start = first - header.first
  var bytes = [@bytes[start..][..count]; 4]
  for k in 1..width { bytes[k] = @bytes[k * 8 * size + start..][..count] }

  known = Known { bytes, width, shift }
  if not has_narrow_ranges(header) {
    for i in 0..count { visit(first + i, header.range(known.at(i, width), missing)) }
    return
  }

  @lows.grow_to(count, 0)
  if missing != 0 { @highs.grow_to(count, 0) }
  edit lows = @lows[..count]
  edit highs = @highs[..if missing == 0 { 0 } else { count }]
  match width {
    1 => fill_ranges<1>(header, missing, known, edit lows, edit highs)
    2 => fill_ranges<2>(header, missing, known, edit lows, edit highs)
    3 => fill_ranges<3>(header, missing, known, edit lows, edit highs)
    else => fill_ranges<4>(header, missing, known, edit lows, edit highs)
  }

  highest = i32(header.lowest + header.spread)
  visit_ranges(first, lows, if missing == 0 { lows } else { highs }, highest, visit)
}

inline fn Known.at(self, i: Size, width: Int) -> u32 {
  var bits = u32(@bytes[0][i])
  if width > 1 { bits |= u32(@bytes[1][i]) << 8 }
  if width > 2 { bits |= u32(@bytes[2][i]) << 16 }
  if width > 3 { bits |= u32(@bytes[3][i]) << 24 }
  bits <<% @shift
}

// Says whether a block's ranges fit in i32s, which vector code handles best.
fn has_narrow_ranges(header: Header) -> Bool {
  header.lowest + header.all_planes() <= i32.max_value()
}

// Works out `Header.range` in 32-bit lanes, by two's complement.
inline fn narrow_range(lowest: u32, spread: u32, known: u32, missing: PlaneSet) -> (i32, i32) {
  (i32.wrap(lowest +% known), i32.wrap(lowest +% min(known | missing, spread)))
}

// Nothing is lost in those lanes.
pub proof fn narrow_range_is_range(header: Header, known: u32, missing: PlaneSet) {
  require has_narrow_ranges(header), known & ~header.all_planes() == 0

  spec narrow = narrow_range(u32.wrap(header.lowest), header.spread, known, missing)
  claim header.range(known, missing) == Range { low: narrow.0, high: narrow.1 }
}

// If no plane is missing, it only fills `lows`.
simd fn fill_ranges<width>(
  header: Header,
  missing: PlaneSet,
  known: Known,
  edit lows: [i32],
  edit highs: [i32],
) {
  require known.bytes[0].size == lows.size, known.bytes[1].size == lows.size
  require known.bytes[2].size == lows.size, known.bytes[3].size == lows.size
  require missing == 0 or highs.size == lows.size

  simd512.enable()
  lowest = u32.wrap(header.lowest)
  spread = header.spread
  if missing == 0 {
    for i in 0..lows.size {
      lows[i] = narrow_range(lowest, spread, known.at(i, width), 0).0
    }
  } else {
    for i in 0..lows.size {
      (lows[i], highs[i]) = narrow_range(lowest, spread, known.at(i, width), missing)
    }
  }
}

// The loop is kept this simple so that the caller's `visit` can be vectorized with it.
simd fn visit_ranges<E>(
  first: SampleNumber,
  lows: [i32],
  highs: [i32],
  highest: i32,
  visit: fn(SampleNumber, Range) fails E,
) fails E {
  require highs.size == lows.size, first + lows.size <= block.sample_number_limit

  simd512.enable()
  for i, low in lows {
    visit(first + i, Range { low, high: min(highs[i], highest) })
  }
}
