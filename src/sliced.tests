// Slices samples as the satellite does, for tests that need a block's planes.

import ./block { Header, InstrumentId, SampleNumber }
import ./first_format { Block }
import ./transpose { Sample }

pub fn block_of<T: Sample>(instrument: InstrumentId, first: SampleNumber, samples: [T]) -> Block {
  header = Header.of(instrument, first, samples)
  var planes = List<u8>()
  transpose.to_planes(samples, u32.wrap(header.lowest), header.depth(), edit planes)
  Block { header, planes: planes[..header.depth() * header.plane_size()] }
}
