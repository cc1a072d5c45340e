// The sample numbers that the ground has been sent different data for.

import sorted { SortedMap }
import ./block { InstrumentId, Span }

// A dispute is under its instrument and its end. There may be one for each block of a long backlog,
// and they can begin and end in any order, so a list would be too slow.
pub type Disputes { spans: SortedMap<(Int, Int), Span> }
  claim @spans.is_valid()
  claim every entry in @spans.entries() { entry.value.start < entry.value.end == entry.key.1 }

  // Spans that overlap or touch are one dispute.
  claim every a in @spans.entries() {
    every b in @spans.entries() {
      if a.key.0 == b.key.0 and a.key.1 < b.key.1 { a.value.end < b.value.start }
    }
  }

// Says whether a span is one whole dispute.
pub spec fn Disputes.has(self, instrument: InstrumentId, dispute: Span) -> Bool {
  opaque

  claim if result { dispute.start < dispute.end }

  any entry in @spans.entries() { entry.key.0 == instrument and entry.value == dispute }
}

pub spec fn Disputes.covers(self, instrument: InstrumentId, number: Int) -> Bool {
  any dispute: Span { @has(instrument, dispute) and dispute.covers(number) }
}

pub fn Disputes.new() -> Disputes {
  claim every instrument: InstrumentId {
    every dispute: Span { not result.has(instrument, dispute) }
  }

  Disputes { spans: SortedMap.new() }
}

// Returns an instrument's first dispute that ends after `number`.
fn Disputes.first_after(self, instrument: InstrumentId, number: Int) -> Span? {
  claim if result is some(found) { @has(instrument, found) and found.end > number }
  claim every other: Span {
    if @has(instrument, other) and other.end > number {
      result is some(found) and (found == other or found.end < other.start)
    }
  }

  var later = @spans.iter().greater_than((instrument, number))
  entry = try later.next()
  if entry.key.0 == instrument { entry.value } else { none }
}

// Says whether any number in a span is disputed. It's asked of every plane that arrives.
pub inline fn Disputes.overlaps(self, instrument: InstrumentId, span: Span) -> Bool {
  claim result == any number in span.start..span.end { @covers(instrument, number) }

  if @spans.is_empty() { return false }
  next = @first_after(instrument, span.start) else return false
  prove @covers(instrument, max(next.start, span.start))
  next.overlaps(span)
}

// Returns an instrument's disputes in order.
pub fn Disputes.list(self, instrument: InstrumentId) -> List<Span> {
  claim every dispute: Span { result.has(dispute) == @has(instrument, dispute) }
  claim every i in 1..result.size { result[i - 1].end < result[i].start }

  var found = List<Span>()
  while @first_after(instrument, found.last()?.end else 0) is some(next) {
    invariant every dispute: Span {
      found.has(dispute)
        == (@has(instrument, dispute) and dispute.end <= (found.last()?.end else 0))
    }

    found.push(next)
  }

  found
}

// Returns the parts of a span that aren't disputed, in order.
pub fn Disputes.gaps(self, instrument: InstrumentId, span: Span) -> List<Span> {
  claim every number: Int {
    (any gap in result { gap.covers(number) })
      == (span.covers(number) and not @covers(instrument, number))
  }

  var gaps = List<Span>(), start = span.start
  while @first_after(instrument, start) is some(next) and next.start < span.end {
    invariant start >= span.start and every number: Int {
      (any gap in gaps { gap.covers(number) })
        == (span.covers(number) and number < start and not @covers(instrument, number))
    }

    if start < next.start { gaps.push(Span { start, end: next.start }) }
    start = next.end
  }

  if start < span.end { gaps.push(Span { start, end: span.end }) }
  gaps
}

// Disputes every number in a span.
pub fn Disputes.add(edit self, instrument: InstrumentId, span: Span) {
  require span.start < span.end
  claim every id: InstrumentId {
    every number: Int {
      @covers(id, number)
        == ((old self).covers(id, number) or (id == instrument and span.covers(number)))
    }
  }

  var joined = span
  while @first_after(instrument, span.start - 1) is some(next) and next.start <= span.end {
    invariant every id: InstrumentId {
      every number: Int {
        (@covers(id, number) or (id == instrument and joined.covers(number)))
          == ((old self).covers(id, number) or (id == instrument and span.covers(number)))
      }
    }

    invariant every other: Span {
      if @has(instrument, other) { other.touches(joined) == other.touches(span) }
    }

    @remove(instrument, next)
    joined = Span { start: min(joined.start, next.start), end: max(joined.end, next.end) }
  }

  @insert(instrument, joined)
}

// Ends the disputes that lie wholly inside `span`.
pub fn Disputes.discard(edit self, instrument: InstrumentId, span: Span) {
  claim every id: InstrumentId {
    every dispute: Span {
      @has(id, dispute)
        == ((old self).has(id, dispute) and not (id == instrument and dispute.is_inside(span)))
    }
  }

  var done = span.start
  while @first_after(instrument, done) is some(next) and next.end <= span.end {
    invariant every id: InstrumentId {
      every dispute: Span {
        is_ended = id == instrument and span.start <= dispute.start and dispute.end <= done
        @has(id, dispute) == ((old self).has(id, dispute) and not is_ended)
      }
    }

    if span.start <= next.start { @remove(instrument, next) }
    done = next.end
  }
}

fn Disputes.insert(edit self, instrument: InstrumentId, dispute: Span) {
  proved require dispute.start < dispute.end
  proved require every other: Span { not (@has(instrument, other) and other.touches(dispute)) }
  claim every id: InstrumentId {
    every other: Span {
      @has(id, other) == ((old self).has(id, other) or (id == instrument and other == dispute))
    }
  }

  _ = @spans.put((instrument, dispute.end), dispute)
}

fn Disputes.remove(edit self, instrument: InstrumentId, dispute: Span) {
  proved require @has(instrument, dispute)
  claim every id: InstrumentId {
    every other: Span {
      @has(id, other) == ((old self).has(id, other) and (id != instrument or other != dispute))
    }
  }

  _ = @spans.remove((instrument, dispute.end))
}
