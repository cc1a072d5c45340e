// Slices samples as the satellite does, for tests that need a block's planes.

import ./block { Header, InstrumentId, SampleNumber }
import ./transpose { Bit, Sample }

// It has all of its planes, bit 0 first.
pub data Block { header: Header, planes: List<List<u8>> }

pub fn block_of<T: Sample>(instrument: InstrumentId, first: SampleNumber, samples: [T]) -> Block {
  header = Header.of(instrument, first, samples)
  var planes = List<u8>()
  transpose.to_planes(samples, u32.wrap(header.lowest), header.depth(), edit planes)
  size = header.plane_size()
  Block {
    header,
    planes: List.filled_by(header.top_bit() + 1, bit => copy planes[bit * size..][..size]),
  }
}

pub fn Block.plane(self, bit: Bit) -> [u8] { @planes[bit] }
