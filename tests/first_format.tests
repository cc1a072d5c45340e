// State that the first release saved has to go on opening.

import downlink { Instrument, Receiver, Request, Sender, Span }
import ./helpers { from_hex, send_receipts }

// The first release wrote these, at the end of `first_steps`.
const satellite_hex = [
  "85af077e3cceb78eb9caeb06a1035761c0abc5dc0782241ff4611f0000000000000040194001086c62020583b4166e",
  "5690c30082e83043b2850b2384495761c09045e401080205034404040002832309847b3d9300000f62020883b4166e",
  "5690c30182e83043b2850b2384495761c09045e4060002080340832309847b3d9300000162020b83b4166e5690c302",
  "82e83043b2850b2384495761c09045e40f00020b0140832309847b3d930000016207192c0183b4166e5690c30382e8",
  "3043b2850b2384495761c09045e43863182807192c010a4c00000a000006041c08081010832309847b3d93182f0f18",
  "2f620719360183b4166e5690c30482e83043b2850b2384495761c09045e438311882071936010a5000000a1f0a0c08",
  "0d160c140618080010832309847b3d93181f181f181f620719400183b4166e5690c30582e83043b2850b2384495761",
  "c09045e41864185807194001054700040214120418832309847b3d930b030b0464078257615fe9857a05d85ded771b",
  "8df2a50a07030901194501028257615fe9857a05d85ded771b8df2a503020104000c7f484738",
]

const ground_hex = [
  "81ceb76c620208826e56f3b482e83043b2850b2384495761c09045e4010802050344040000000a62020b826e56f3b4",
  "82e83043b2850b2384495761c09045e40600020803400062020c826e56f3b482e83043b2850b2384495761c09045e4",
  "0f00020b0140006207193601826e56f3b482e83043b2850b2384495761c09045e43863182807192c010a4c00000000",
  "0000000008080000182f6207194001826e56f3b482e83043b2850b2384495761c09045e438311882071936010a5000",
  "000000000000000000140618080010181f6207194501826e56f3b482e83043b2850b2384495761c09045e418641858",
  "071940010547000002001204180b82a3d5c7",
]

// It leaves planes that are acknowledged, lost, on their way and not yet sent.
fn first_steps() -> (Sender, Receiver) {
  var satellite = Sender.new([
    Instrument { id: 7, bits: 9, is_signed: true, priority: 3, block_size: 10 },
    Instrument { id: 2, bits: 4, block_size: 3 },
  ])

  var ground = Receiver.new()
  satellite.record(2, 5, [u8(1), 9, 4, 6, 6, 6, 15])
  satellite.record(7, 300, List.filled_by(25, i => i16(i * i / 2 - 100)))
  request = Request { instrument: 7, span: Span { start: 320 }, boost: 8 }
  satellite.receive(downlink.request_packet(4, [request]))
  for i, packet in satellite.plan_pass(200) {
    if i % 4 != 1 { ground.receive(packet) }
  }

  send_receipts(edit satellite, ground, 7)
  (satellite, ground)
}

test "both ends go on from what the first release saved" {
  var satellite = first_steps().0, ground = first_steps().1
  var restored_satellite = Sender.restore(from_hex(satellite_hex))
  var restored_ground = Receiver.restore(from_hex(ground_hex))
  expect restored_satellite.stored_bytes() == satellite.stored_bytes()
  expect restored_satellite.held_bytes() == satellite.held_bytes()
  expect restored_satellite.capacity() is none and restored_satellite.shed_bytes(7) == 0
  expect restored_satellite.record(2, 11, [u8(0)]) fails :number_already_used(12)
  expect restored_satellite.receive(downlink.request_packet(3, [])) fails :outdated

  satellite.record(2, 12, [u8(0), 15])
  restored_satellite.record(2, 12, [u8(0), 15])
  while not satellite.is_empty() {
    packets = satellite.plan_pass(60)
    expect restored_satellite.plan_pass(60) == packets
    for packet in packets {
      ground.receive(packet)
      restored_ground.receive(packet)
    }

    for id in [u8(2), 7] {
      expect restored_ground.receipts(id) == ground.receipts(id)
      for number in 0..330 {
        expect restored_ground.range(id, number) == ground.range(id, number)
      }

      for receipt in ground.receipts(id) {
        satellite.receive(receipt)
        restored_satellite.receive(receipt)
      }
    }
  }

  expect restored_satellite.is_empty()
}

test "what the first release saved is refused by the other end, or if it's damaged" {
  expect Sender.restore(from_hex(ground_hex)) fails :unreadable
  expect Receiver.restore(from_hex(satellite_hex)) fails :unreadable
  expect Sender.restore(from_hex(satellite_hex)[1..]) fails :damaged
  expect Receiver.restore(from_hex(ground_hex)[1..]) fails :damaged
}
