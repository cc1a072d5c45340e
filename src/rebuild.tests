import random
import ./plain

// Checks both ways of reading a block's ranges, against the true samples.
fn check_ranges(edit rebuilder: Rebuilder, samples: [Int], lost: PlaneSet, span: Span = Span {}) {
  sent = plain.Block.of(0, 0, samples)
  header = sent.header
  missing = lost & header.all_planes()
  planes = List.filled_by(header.top_bit() + 1, bit => sent.plane(bit).bytes)
  var next = span.start
  rebuilder.each_range(
    header,
    missing,
    span,
    bit => planes[bit],
    (number, visited) => {
      expect number == next and visited.has(samples[number])
      expect visited == header.range(u32(sent.offsets[number]) & ~missing, missing)
      expect visited == range(header, missing, number, bit => planes[bit])
      expect range(header, 0, number, bit => planes[bit]) == exactly(samples[number])
      next += 1
    },
  )

  expect next == max(min(span.end, samples.size), span.start)
}

fn exactly(sample: Int) -> Range { Range { low: sample, high: sample } }

test "any set of planes gives ranges that hold the samples" (samples: List<i32>, lost: u32) {
  var rebuilder = Rebuilder.new()
  if not samples.is_empty() { check_ranges(edit rebuilder, samples.map(n => Int(n)), lost) }
}

test "ranges are right at every depth, on each side of the largest i32" {
  var rng = random.new(1), rebuilder = Rebuilder.new()
  for depth in 0..=31 {
    for lowest in [-(1 << 31), (1 << 31) - (1 << depth), (1 << 31) - (1 << depth) + 1] {
      samples = List.filled_by(1 + rng.below(600), _ => lowest + rng.below(1 << depth))
      for lost in [0, u32.wrap(rng.next()), u32((1 << rng.below(depth + 1)) - 1)] {
        start = rng.below(samples.size)
        check_ranges(edit rebuilder, samples, lost, Span { start, end: start + rng.below(200) })
      }
    }
  }
}
