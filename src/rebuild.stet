// Works out samples' ranges from the planes that have arrived.

part proofs/rebuild

import cpu/simd512
import ./block { Header, PlaneSet, Range, SampleNumber, Span, has_plane }
import ./transpose { Bit }

// Says whether `known` has the bits that have arrived of the sample at `index`, and no others.
pub spec fn is_known(
  known: u32,
  header: Header,
  missing: PlaneSet,
  index: Int,
  plane: fn(Bit) -> [u8],
) -> Bool {
  every bit in 0..32 {
    has_plane(known, bit) == is_known_one(header, missing, index, bit, plane)
  }
}

pub spec fn is_known_one(
  header: Header,
  missing: PlaneSet,
  index: Int,
  bit: Int,
  plane: fn(Bit) -> [u8],
) -> Bool {
  0 <= bit < header.depth() and not has_plane(missing, bit) and transpose.bit_at(plane(bit), index)
}

// Says whether a range is the one that those bits give.
pub spec fn is_range(
  found: Range,
  header: Header,
  missing: PlaneSet,
  index: Int,
  plane: fn(Bit) -> [u8],
) -> Bool {
  known = u32.of(found.low - header.lowest) else return false
  is_known(known, header, missing, index, plane) and found == header.range(known, missing)
}

// Returns the range of a block's sample at `index`. `plane` gives any plane that isn't missing.
pub fn range(header: Header, missing: PlaneSet, index: Size, plane: fn(Bit) -> [u8]) -> Range {
  require index < header.count
  spec are_whole = every bit in 0..header.depth() {
    has_plane(missing, bit) or plane(bit).size == header.plane_size()
  }

  claim if are_whole { is_range(result, header, missing, index, plane) }

  size = transpose.plane_size(header.count)
  column = index % size
  row = index / size
  var known: u32 = 0
  for bit in 0..header.depth() {
    invariant if are_whole {
      every b in 0..32 {
        has_plane(known, b) == (b < bit and is_known_one(header, missing, index, b, plane))
      }
    }

    if not has_plane(missing, bit) { known = with_bit(known, bit, plane(bit)[column], row) }
  }

  header.range(known, missing)
}

// Sets a bit of `known` if `byte` has the bit `row`.
inline fn with_bit(known: u32, bit: Bit, byte: u8, row: Size) -> u32 {
  claim every b in 0..32 {
    has_plane(result, b) == (has_plane(known, b) or (b == bit and has_bit(byte, row)))
  }

  known | (u32((byte >> row) & 1) << bit)
}

// Scratch space for rebuilding whole blocks, which is kept from one to the next.
pub type Rebuilder {
  zeros: List<u8> = [],  // This stands in for a missing plane.
  bytes: List<u8> = [],  // The low byte of each sample's known bits, then the next byte, and so on.
  lows: List<i32> = [],
  highs: List<i32> = [],
}
  claim every byte in @zeros { byte == 0 }

pub fn Rebuilder.new() -> Rebuilder { Rebuilder {} }

// The bits that have arrived of a run of samples. Sample `i` has `bytes[k][i]` at bit
// `shift + 8 * k`, for each `k` below `width`.
data Known { bytes: [[u8]; 4], width: Int where 1 <= it <= 4, shift: Bit }

// Calls `visit` with the number and the range of each of a block's samples in `span`.
pub fn Rebuilder.each_range<E>(
  edit self,
  header: Header,
  missing: PlaneSet,
  span: Span,
  plane: fn(Bit) -> [u8],
  visit: fn(SampleNumber, Range) fails E,
) fails E {
  claim before report(number, found, _) {
    span.start <= number < span.end
      and header.covers(number)
      and is_range(found, header, missing, number - header.first, plane)
  } except [visit]

  claim if succeeds {
    every number in max(span.start, header.first)..min(span.end, header.end()) {
      report(number) called
    }
  }

  first = max(span.start, header.first)
  count = min(span.end, header.end()) - first
  if count <= 0 { return }

  // Low planes that haven't arrived needn't be transposed.
  shift = min((~missing).trailing_zeros(), header.top_bit())
  prove every bit in 0..shift { has_plane(missing, bit) }
  width = (header.top_bit() - shift) / 8 + 1
  size = transpose.plane_size(header.count)
  area = 8 * size
  @zeros.grow_to(size, 0)
  @bytes.grow_to(width * area, 0)
  for k in 0..width {
    invariant every j in 0..k {
      are_known_bytes(@bytes[j * area..][..area], header, missing, 0, shift + 8 * j, plane)
    }

    gather_bytes(
      header,
      missing,
      shift + 8 * k,
      plane,
      @zeros[..size],
      edit @bytes[k * area..][..area],
    )
  }

  start = first - header.first
  var bytes = [@bytes[start..][..count]; 4]
  for k in 1..width {
    invariant every j in 0..k { bytes[j] == @bytes[j * area..][..area][start..][..count] }

    bytes[k] = @bytes[k * area + start..][..count]
  }

  known = Known { bytes, width, shift }
  prove every k in 0..width {
    bytes[k].size == count
      and are_known_bytes(bytes[k], header, missing, start, shift + 8 * k, plane)
  }

  prove every i in 0..count {
    is_known(known.bits(i, width), header, missing, start + i, plane)
      and known.bits(i, width) & ~header.all_planes() == 0
  } by {
    bytes_join(known, header, missing, start, i, plane)
  }

  if has_narrow_ranges(header) {
    @lows.grow_to(count, 0)
    if missing != 0 { @highs.grow_to(count, 0) }
    edit lows = @lows[..count]
    edit highs = @highs[..if missing == 0 { 0 } else { count }]
    is_filled = match width {
      1 => fill_ranges<1>(header, missing, known, edit lows, edit highs)
      2 => fill_ranges<2>(header, missing, known, edit lows, edit highs)
      3 => fill_ranges<3>(header, missing, known, edit lows, edit highs)
      else => fill_ranges<4>(header, missing, known, edit lows, edit highs)
    }

    if is_filled {
      visit_ranges(first, lows, if missing == 0 { lows } else { highs }, visit)
      return
    }
  }

  for i in 0..count {
    report(first + i, header.range(known.at(i, width), missing), visit)
  }
}

// `visit` is only called through this, so that claims can speak of its calls.
inline fn report<E>(number: SampleNumber, found: Range, visit: fn(SampleNumber, Range) fails E)
    fails E {
  visit(number, found)
}

// Turns the eight planes from `low` up into a byte of each sample.
inline fn gather_bytes(
  header: Header,
  missing: PlaneSet,
  low: Size,
  plane: fn(Bit) -> [u8],
  zeros: [u8],
  edit out: [u8],
) {
  proved require out.size == 8 * zeros.size, every byte in zeros { byte == 0 }
  claim are_known_bytes(out, header, missing, 0, low, plane)

  var rows = [zeros; 8]
  for r in 0..8 {
    bit = low + r
    if bit < header.depth() and not has_plane(missing, bit) {
      rows[r] = plane(bit)
      if rows[r].size != zeros.size { panic("a plane has its block's size") }
    }
  }

  transpose.transpose_rows(rows, edit out)
  prove every i, byte in out {
    every r in 0..8 { has_bit(byte, r) == transpose.bit_at(rows[r], i) }
  }
}

inline fn Known.at(self, i: Size, width: Int) -> u32 {
  claim result == @bits(i, width)

  var bits = u32(@bytes[0][i])
  if width > 1 { bits |= u32(@bytes[1][i]) << 8 }
  if width > 2 { bits |= u32(@bytes[2][i]) << 16 }
  if width > 3 { bits |= u32(@bytes[3][i]) << 24 }
  bits <<% @shift
}

// Says whether a block's ranges fit in i32s, which vector code handles best.
fn has_narrow_ranges(header: Header) -> Bool {
  header.lowest + header.all_planes() <= i32.max_value()
}

// Works out `Header.range` in 32-bit lanes, by two's complement.
inline fn narrow_range(lowest: u32, spread: u32, known: u32, missing: PlaneSet) -> (i32, i32) {
  (i32.wrap(lowest +% known), i32.wrap(lowest +% min(known | missing, spread)))
}

// Nothing is lost in those lanes.
pub proof fn narrow_range_is_range(header: Header, known: u32, missing: PlaneSet) {
  require has_narrow_ranges(header), known & ~header.all_planes() == 0

  spec narrow = narrow_range(u32.wrap(header.lowest), header.spread, known, missing)
  claim header.range(known, missing) == Range { low: narrow.0, high: narrow.1 }
}

// If no plane is missing, it only fills `lows`. It then returns false if some range isn't exact,
// which only happens if the planes contradict their header.
simd fn fill_ranges<width>(
  header: Header,
  missing: PlaneSet,
  known: Known,
  edit lows: [i32],
  edit highs: [i32],
) -> Bool {
  require known.bytes[0].size == lows.size, known.bytes[1].size == lows.size
  require known.bytes[2].size == lows.size, known.bytes[3].size == lows.size
  require missing == 0 or highs.size == lows.size
  proved require has_narrow_ranges(header)
  proved require every i in 0..lows.size { known.bits(i, width) & ~header.all_planes() == 0 }
  claim if result {
    every i, low in lows {
      header.range(known.bits(i, width), missing)
        == Range { low, high: if missing == 0 { low } else { highs[i] } }
    }
  }

  simd512.enable()
  lowest = u32.wrap(header.lowest)
  spread = header.spread
  if missing == 0 {
    var largest: u32 = 0
    for i in 0..lows.size {
      invariant every j in 0..i {
        known.bits(j, width) <= largest and lows[j] == header.lowest + known.bits(j, width)
      }

      offset = known.at(i, width)
      largest = max(largest, offset)
      lows[i] = narrow_range(lowest, spread, offset, 0).0
    }

    return largest <= spread
  }

  for i in 0..lows.size {
    proof narrow_range_is_range(header, known.bits(i, width), missing)
    (lows[i], highs[i]) = narrow_range(lowest, spread, known.at(i, width), missing)
  }

  true
}

// The loop is kept this simple so that the caller's `visit` can be vectorized with it.
simd fn visit_ranges<E>(
  first: SampleNumber,
  lows: [i32],
  highs: [i32],
  visit: fn(SampleNumber, Range) fails E,
) fails E {
  require highs.size == lows.size, first + lows.size <= block.sample_number_limit

  simd512.enable()
  for i, low in lows { report(first + i, Range { low, high: highs[i] }, visit) }
}
