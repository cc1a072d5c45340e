// Turns the scheduler's picks into packets.

import ./backlog { Backlog }
import ./schedule { Pick }
import ./store
import ./wire { Plane }

// The planes of this many packets are looked up together, so that the waits for memory overlap.
const batch_size = 128

// A shorter pass is no faster on several cores, as its packets end up in the wrong one's cache.
const long_pass = 128 * batch_size

// Returns a packet for each pick.
pub fn write(backlogs: [Backlog], picks: [Pick]) -> List<List<u8>> {
  var packets = List.filled(picks.size, List<u8>())
  if picks.size >= long_pass {
    packets.parallel_chunks(batch_size, (start, edit batch) => {
      write_batch(backlogs, picks[start..][..batch.size], edit batch)
    })
  } else {
    for start in 0..picks.size by batch_size {
      end = min(start + batch_size, picks.size)
      write_batch(backlogs, picks[start..end], edit packets[start..end])
    }
  }

  packets
}

fn write_batch(backlogs: [Backlog], picks: [Pick], edit packets: [List<u8>]) {
  require packets.size == picks.size

  for pick in picks {
    backlog = backlogs[pick.backlog]
    backlog.store.prefetch_slot(backlog.blocks[pick.block].slot + pick.bit)
  }

  planes = picks.map(pick => {
    backlog = backlogs[pick.backlog]
    backlog.plane(backlog.blocks[pick.block], pick.bit)
  })

  for plane in planes.first_items(8) { store.prefetch(plane) }
  for i, pick in picks {
    if planes.get(i + 8) is some(ahead) { store.prefetch(ahead) }
    header = backlogs[pick.backlog].blocks[pick.block].header
    packets[i] = wire.write_plane(Plane { header, bit: pick.bit, bytes: planes[i] })
  }
}
