type Id = u8 where it <= 1
type Start = Int where 0 <= it <= 20
type Length = Int where 0 <= it <= 10

type Step = add(Id, Start, Length) | discard(Id, Start, Length)

const number_count = 32

// The longest spans inside `span` whose numbers are all wanted.
fn stretches(span: Span, is_wanted: fn(Int) -> Bool) -> List<Span> {
  var found = List<Span>()
  for number in span.start..span.end {
    if not is_wanted(number) { continue }
    if edit found.last() is some(last) and last.end == number {
      last.end += 1
    } else {
      found.push(Span { start: number, end: number + 1 })
    }
  }

  found
}

test "disputes act as a flag for each number does" (steps: List<Step>, from: Start, size: Length) {
  var disputes = Disputes.new(), flags = [[false; number_count]; 2]
  everything = Span { end: number_count }
  asked = Span { start: from, end: from + size }
  for step in steps {
    match step {
      :add(id, start, length) => {
        disputes.add(id, Span { start, end: start + length + 1 })
        for number in start..=start + length { flags[id][number] = true }
      }
      :discard(id, start, length) => {
        disputes.discard(id, Span { start, end: start + length })
        for dispute in stretches(everything, number => flags[id][number]) {
          if dispute.start < start or dispute.end > start + length { continue }
          for number in dispute.start..dispute.end { flags[id][number] = false }
        }
      }
    }

    for id in [u8(0), 1] {
      expect disputes.list(id) == stretches(everything, number => flags[id][number])
      expect disputes.gaps(id, asked) == stretches(asked, number => not flags[id][number])
      expect disputes.overlaps(id, asked) == flags[id][asked.start..asked.end].has(true)
    }
  }
}

test "a dispute can take in the first and the last sample number" {
  var disputes = Disputes.new()
  ends = [Span { end: 1 }, Span { start: block.sample_number_limit - 1 }]
  for span in ends { disputes.add(255, span) }
  expect disputes.list(255) == ends
  expect disputes.gaps(255, Span {}) == [Span { start: 1, end: block.sample_number_limit - 1 }]

  disputes.add(255, Span {})
  expect disputes.list(255) == [Span {}] and disputes.gaps(255, Span {}).is_empty()
  disputes.discard(255, Span {})
  expect disputes.list(255).is_empty()
}
