test "finished blocks don't pile up behind one that's never finished" {
  var backlog = Backlog.new(1, 1)
  for first in 0..2000 {
    header = Header { instrument: 0, first, count: 1, lowest: 0, spread: 1 }
    plane = [u8.wrap(first + 5)]
    backlog.push(header, first, Delivery.new(1), _ => plane)
    backlog.discard(Span { start: 1 })
    expect backlog.blocks.size <= 3
  }

  expect backlog.stored_bytes == 1 and backlog.plane(backlog.blocks[0], 0) == [5]
}
