// What the backlog's loops keep true.

part of backlog

spec fn differ_only_at(waiting: [List<u64>], before: [List<u64>], index: Int) -> Bool {
  waiting.size == before.size and every rank, words in waiting {
    words.size == before[rank].size and every other: Size {
      other == index or has_flag(words, other) == has_flag(before[rank], other)
    }
  }
}

spec fn are_rising(indexes: [Size], limit: Int) -> Bool {
  every j in 0..indexes.size {
    indexes[j] < limit and every i in 0..j { indexes[i] < indexes[j] }
  }
}

spec fn is_applied(runs: [Run], before: Stored, after: Stored) -> Bool {
  (every run in runs {
    if is_run_for(run, before.header, runs) {
      after.delivery == before.delivery.after_receipt(run.missing)
    }
  })
    and (after.delivery == before.delivery
      or any run in runs { is_run_for(run, before.header, runs) })
}

pub proof fn overlapped_block_has_run(runs: [Run], header: Header) {
  require wire.have_no_gaps(runs), any run in runs { run.span.overlaps(header.span()) }

  claim any run in runs { is_run_for(run, header, runs) }

  start = runs[0].span.start
  wire.some_run_covers(runs, start, runs[runs.size - 1].span.end, max(header.first, start))
}
