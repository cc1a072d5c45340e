// Turns the scheduler's picks into packets.

import ./backlog { Backlog }
import ./schedule { Pick }
import ./store
import ./wire { Plane }

// The planes of this many packets are looked up together, so that the waits for memory overlap.
const batch_size = 128

// A shorter pass is no faster on several cores, as its packets end up in the wrong one's cache.
const long_pass = 128 * batch_size

// Says whether a packet has a pick's plane, if that's held.
pub spec fn is_packet_for(packet: [u8], pick: Pick, backlogs: [Backlog]) -> Bool {
  if pick.position < backlogs.size and backlogs[pick.position].holds(pick.block, pick.bit) {
    packet == backlogs[pick.position].plane_at(pick.block, pick.bit).packet()
  }
}

// Returns a packet for each pick.
pub fn write(backlogs: [Backlog], picks: [Pick]) -> List<List<u8>> {
  claim result.size == picks.size
  claim every i, pick in picks { is_packet_for(result[i], pick, backlogs) }

  var packets = List.filled(picks.size, List<u8>())
  if picks.size >= long_pass {
    packets.parallel_chunks(batch_size, (start, edit batch) => {
      write_batch(backlogs, picks[start..][..batch.size], edit batch)
    })
  } else {
    for start in 0..picks.size by batch_size {
      end = min(start + batch_size, picks.size)
      write_batch(backlogs, picks[start..end], edit packets[start..end])
    }
  }

  packets
}

fn write_batch(backlogs: [Backlog], picks: [Pick], edit packets: [List<u8>]) {
  require packets.size == picks.size
  claim every i, pick in picks { is_packet_for(packets[i], pick, backlogs) }

  for pick in picks {
    backlog = backlogs[pick.position]
    backlog.store.prefetch_slot(backlog.blocks[pick.block].slot + pick.bit)
  }

  planes = picks.map(pick => {
    backlog = backlogs[pick.position]
    backlog.plane(backlog.blocks[pick.block], pick.bit)
  })

  for plane in planes.first_items(8) { store.prefetch(plane) }
  for i, pick in picks {
    invariant every done in 0..i { is_packet_for(packets[done], picks[done], backlogs) }

    if planes.get(i + 8) is some(ahead) { store.prefetch(ahead) }
    header = backlogs[pick.position].blocks[pick.block].header
    packets[i] = wire.write_plane(Plane { header, bit: pick.bit, bytes: planes[i] })
  }
}
