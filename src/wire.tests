import ./sliced { block_of }

fn sealed(body: [u8]) -> List<u8> {
  var packet = copy body
  add_checksum(edit packet)
  packet
}

fn example_packet() -> List<u8> {
  block = block_of(7, 300, [i16(-3), 2, 0])
  write_plane(Plane { header: block.header, bit: 2, bytes: block.plane(2) })
}

expect sealed("123456789")[9..] == [0x83, 0x92, 0x06, 0xe3]  // CRC-32C's published check value

test "a plane's packet has the documented layout" {
  expect example_packet() == sealed([2, 7, 0xac, 0x02, 3, 5, 5, 0b010])
}

test "a plane reads back, and has the size that was planned for" (first: u32, samples: List<i32>) {
  if samples.is_empty() { return }
  block = block_of(255, Int(first) << 29, samples)
  for bit in 0..=block.header.top_bit() {
    plane = Plane { header: block.header, bit, bytes: block.plane(bit) }
    packet = write_plane(plane)
    expect read_plane(packet) == plane
    expect packet.size == plane_packet_size(block.header)
  }
}

test "a flipped bit or a short packet is noticed" {
  packet = example_packet()
  for at in 0..8 * packet.size {
    var flipped = copy packet
    flipped[at / 8] ^= u8(1) << (at % 8)
    expect read_plane(flipped) fails :damaged
  }

  for size in 0..packet.size { expect read_plane(packet[..size]) fails :damaged }
}

test "an intact packet that makes no sense is refused" {
  expect read_plane(sealed([])) fails :invalid
  expect read_plane(sealed([32, 7, 0, 3, 5, 5, 0])) fails :invalid    // It's not a plane.
  expect read_plane(sealed([3, 7, 0, 3, 5, 5, 0])) fails :invalid     // The block has no such bit.
  expect read_plane(sealed([2, 7, 0, 0, 5, 5])) fails :invalid        // It has no samples.
  expect read_plane(sealed([2, 7, 0, 3, 5, 5])) fails :invalid        // The plane is missing.
  expect read_plane(sealed([2, 7, 0, 3, 5, 5, 0, 0])) fails :invalid  // The plane is too long.

  // Its samples run past the last number.
  past_the_end = concat([[2, 7], List.filled(8, u8(0x80)), [0x40, 3, 5, 5, 0]])
  expect read_plane(sealed(past_the_end)) fails :invalid
}

test "a packet that was altered before its checksum is read or refused" (changes: List<(u8, u8)>) {
  var body = copy example_packet()[..8]
  for (at, byte) in changes { body[at % 8] = byte }
  plane = read_plane(sealed(body)) catch e {
    expect e == :invalid
    return
  }

  expect read_plane(write_plane(plane)) == plane
}

test "a receipt has the documented layout" {
  runs = [
    Run { span: Span { start: 5, end: 10 }, missing: 0 },
    Run { span: Span { start: 10, end: 12 }, missing: every_plane },
    Run { span: Span { start: 12, end: 15 }, missing: 0b101 },
  ]

  packet = sealed([32, 7, 5, 5, 1, 2, 0, 3, 6])
  expect write_receipts(7, runs, 256) == [packet]
  expect read_uplink(packet) == :receipt(7, runs.list())
}

test "runs are split among packets that fit" (steps: List<(SampleNumber, u32)>, spare: u8) {
  var runs = List<Run>(), start: SampleNumber = 0
  for (end, missing) in steps.sorted() {
    runs.push(Run { span: Span { start, end }, missing })
    start = end
  }

  var read_back = List<Run>()
  for packet in write_receipts(7, runs, 29 + Int(spare)) {
    expect packet.size <= 29 + Int(spare)
    :receipt(7, part) = read_uplink(packet) else panic("it's a receipt")
    read_back.extend(part)
  }

  expect read_back == runs
}

test "the longest run fits in the smallest receipt" {
  run = Run { span: Span { start: 1 << 61 }, missing: 0xffff_fffe }
  expect write_receipts(7, [run], 29).map(packet => packet.size) == [29]
}

test "a receipt that makes no sense is refused" {
  expect read_uplink(example_packet()) fails :invalid
  expect read_uplink([32, 7, 5, 5, 1, 0, 0, 0, 0]) fails :damaged
  expect read_uplink(sealed([32, 7, 5, 5])) fails :invalid

  past_the_end = concat([[32, 7, 1], List.filled(8, u8(0x80)), [0x40, 1]])
  expect read_uplink(sealed(past_the_end)) fails :invalid
}

test "requests have the documented layout" {
  request = Request { instrument: 7, span: Span { start: 5, end: 8 }, boost: 4 }
  expect write_requests(9, [request]) == sealed([33, 9, 7, 5, 3, 4])
  expect read_uplink(sealed([33, 9, 7, 5, 3, 0])) fails :invalid  // A boost is at least 1.
  expect read_uplink(sealed([33, 9, 7, 5, 3])) fails :invalid
}

test "requests read back" (revision: u64, requests: List<Request>) {
  expect read_uplink(write_requests(revision, requests)) == :requests(revision, requests)
}
