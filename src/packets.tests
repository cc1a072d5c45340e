import ./sender { Instrument, Sender }

test "a long pass has the same packets as the short ones that it could be cut into" {
  set_time_limit(120s)
  var whole = Sender.new([Instrument { id: 1, bits: 8, block_size: 2 }])
  whole.record(1, 1000, List.filled_by(long_pass / 4 + 10, i => u8(i % 2 * 200 + i % 50)))
  var cut = copy whole
  long = whole.plan_pass(1 << 40)
  expect long.size > long_pass

  for part in long.chunks(5000) {
    expect cut.plan_pass(part.sum(packet => packet.size)) == part
  }
}
