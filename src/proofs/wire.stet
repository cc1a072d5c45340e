// Why packets read back as they were written.

part of wire

proof fn checksum_comes_off(body: [u8]) {
  require body.size + checksum_size <= 1 << 48

  claim without_checksum(with_checksum(body)) == some(body)
}

spec fn starts_with_varint(bytes: [u8], n: u64) -> Bool {
  leb128.encoding(Int(n)).is_prefix_of(bytes)
}

spec fn after_varint(bytes: [u8], n: u64) -> [u8] {
  bytes[min(leb128.encoding(Int(n)).size, bytes.size)..]
}

spec fn starts_with_header(bytes: [u8], header: Header) -> Bool {
  from_first = bytes[min(1, bytes.size)..]
  from_count = after_varint(from_first, u64(header.first))
  from_lowest = after_varint(from_count, u64(header.count))
  from_spread = after_varint(from_lowest, leb128.zigzag(header.lowest))
  bytes.first() == header.instrument
    and starts_with_varint(from_first, u64(header.first))
    and starts_with_varint(from_count, u64(header.count))
    and starts_with_varint(from_lowest, leb128.zigzag(header.lowest))
    and starts_with_varint(from_spread, header.spread)
}

proof fn any_run_fits(run: Run) {
  claim 2 + leb128.encoding(run.span.start).size + run.bytes().size + checksum_size <= 29
}

// Says whether the bytes are those of runs that follow on from `start`.
spec fn are_runs(bytes: [u8], start: Int, runs: [Run]) -> Bool {
  claim if result and bytes.size == 0 { runs.size == 0 }

  bytes == runs.flat_map(run => run.bytes())
    and have_no_gaps(runs)
    and (runs.size == 0 or runs[0].span.start == start)
}

spec fn starts_with_run(bytes: [u8], start: Int, runs: [Run]) -> Bool {
  runs.first() is some(run)
    and run.span.start == start
    and run.bytes().is_prefix_of(bytes)
    and are_runs(bytes[run.bytes().size..], run.span.end, runs[1..])
}

proof fn first_run_comes_off(bytes: [u8], start: Int, runs: [Run]) {
  require are_runs(bytes, start, runs), bytes.size > 0

  claim starts_with_run(bytes, start, runs)

  prove runs == [runs[0]] + runs[1..]
}

pub proof fn some_run_covers(runs: [Run], start: Int, end: Int, number: Int) {
  require fill(runs, start, end), start <= number < end

  claim any run in runs { run.covers(number) }

  if number >= runs[0].span.end { some_run_covers(runs[1..], runs[0].span.end, end, number) }
}

pub proof fn runs_are_in_order(runs: [Run]) {
  require have_no_gaps(runs)

  claim every j in 0..runs.size {
    every i in 0..j { runs[i].span.end <= runs[j].span.start }
  }
}

pub proof fn packets_differ(a: Plane, b: Plane) {
  claim a == b or a.packet() != b.packet()

  plane_reads_back(a)
}
