// Cuts samples into blocks, and adds those to what the satellite holds.

part of sender

// Stores samples, which are numbered from `first` on. An instrument's numbers have to rise from one
// call to the next, but may leave gaps. Each call starts a new block, so record a block's worth at
// a time where you can. A call that fails stores nothing. One that succeeds then sheds planes,
// which may be its own, until it's within its capacity.
pub fn Sender.record<T: Sample>(edit self, id: InstrumentId, first: SampleNumber, samples: [T])
    fails SenderError {
  claim succeeds == (old self).can_record(id, first, samples)
  claim if succeeds { @has_recorded(old self, id, first, samples) }
  claim if fails { identical(self, old self) }
  claim if @capacity() is none { not @has_shed_since(old self) }

  @add_recording(id, first, samples)
  @shed()
}

// Adds all of a recording, whatever the capacity.
fn Sender.add_recording<T: Sample>(edit self, id: InstrumentId, first: SampleNumber, samples: [T])
    fails SenderError {
  claim succeeds == (old self).can_record(id, first, samples)
  claim if succeeds {
    @has_recorded(old self, id, first, samples)
  } else {
    identical(self, old self)
  }

  claim @total_shed() == (old self).total_shed() and @has_settings_of(old self)

  spec before = @backlogs
  position = @positions.get(id) else fail :unknown_instrument(id)
  edit stream = @ledger.streams[position]
  if first < stream.next_number { fail :number_already_used(stream.next_number) }
  if samples.size > sample_number_limit - first { fail :out_of_numbers }

  headers = stream.instrument.describe(first, samples)
  stream.next_number = first + samples.size
  edit backlog = @backlogs[position]
  backlog.tidy()
  add_blocks(edit backlog, headers, @ledger.blocks_recorded, first, samples)
  @ledger.blocks_recorded += headers.size
  if @queue.take() is some(queue) {
    @queue = queue.after_recording(
      @backlogs,
      position,
      @ledger.streams[position].recent_numbers(),
      proof_only(before),
    )
  }
}

// Slices a block for each header, and gives them serials from `serial` on.
fn add_blocks<T: Sample>(
  edit backlog: Backlog,
  headers: [Header],
  serial: Size,
  first: SampleNumber,
  samples: [T],
) {
  proved require every header in headers { describes_part(header, first, samples) }
  claim has_added(backlog, old backlog, headers, first, samples)

  var planes = List<u8>()
  for done, header in headers {
    invariant has_added(backlog, old backlog, headers[..done], first, samples)

    part = samples[header.first - first..][..header.count]
    transpose.to_planes(part, u32.wrap(header.lowest), header.depth(), edit planes)
    size = header.plane_size()
    prove every plane: Plane {
      if plane.header == header and is_slice_of(plane, planes) { plane.is_cut_from(first, samples) }
    } by {
      slice_is_true(plane, planes, first, samples)
    }

    delivery = Delivery.new(header.all_planes())
    backlog.add_with_planes(header, serial + done, delivery, bit => planes[bit * size..][..size])
  }
}

// Returns the headers of the blocks that samples are cut into.
fn Instrument.describe<T: Sample>(self, first: SampleNumber, samples: [T]) -> List<Header>
    fails SenderError {
  claim if succeeds { are_headers(result, @id, first, samples, samples.size) }
  claim if succeeds {
    every header in result { header.count <= @block_size and @has_range_of(header) }
  }

  claim succeeds == every sample in samples { @can_measure(sample.value()) }

  var headers = List<Header>(), at: Size = 0
  headers.reserve_exact(samples.size.ceil_div(@block_size))
  while at < samples.size {
    // The samples before `at` are in blocks, and fit the instrument.
    invariant at <= samples.size and are_headers(headers, @id, first, samples, at)
    invariant every i in 0..at { @can_measure(samples[i].value()) }

    header = Header.of(@id, first + at, samples[at..].first_items(@block_size))
    for value in [Int(header.lowest), header.lowest + header.spread] {
      if not @can_measure(value) { fail :sample_out_of_range(value) }
    }

    headers.push(header)
    at += header.count
  }

  headers
}

fn Instrument.can_measure(self, value: Int) -> Bool {
  claim result == @has_value(value)

  lowest = if @is_signed { -(1 << (@bits - 1)) } else { 0 }
  lowest <= value < lowest + (1 << @bits)
}

// The rest of this file has the terms that its claims use.

spec fn Sender.can_record<T: Sample>(self, id: InstrumentId, first: Int, samples: [T]) -> Bool {
  position = @positions.get(id) else return false
  stream = @ledger.streams[position]
  stream.next_number <= first <= sample_number_limit - samples.size
    and every sample in samples { stream.instrument.has_value(sample.value()) }
}

// All that a recording does to the sender's numbers and planes.
spec fn Sender.has_recorded<T: Sample>(
  self,
  before: Sender,
  id: InstrumentId,
  first: Int,
  samples: [T],
) -> Bool {
  end = first + samples.size

  // These numbers can never be recorded again, and later ones still can.
  are_used_up = every other: InstrumentId {
    @next_number(other) == if other == id { end } else { before.next_number(other) }
  }

  // No plane is lost unless it's shed, and each new one is true to the samples. Its packet fits the
  // radio frame that the instrument's block size was chosen for.
  are_true = every plane: Plane {
    @status(plane) == before.status(plane)
      or (@has_shed_since(before) and @status(plane) == :absent)
      or (before.status(plane) == :absent
        and @status(plane) == :never_sent
        and plane.header.instrument == id
        and plane.is_cut_from(first, samples)
        and plane.packet().size <= @frame_size(id))
  }

  // Each sample is in a block, all of whose planes wait to be sent.
  is_whole = @positions.get(id) is some(position)
    and every number in first..end { is_in_new_block(@backlogs[position], number) }

  are_used_up and are_true and (is_whole or @has_shed_since(before))
}

spec fn Sender.has_settings_of(self, before: Sender) -> Bool {
  @instruments() == before.instruments()
    and identical(@positions, before.positions)
    and @has_requests_of(before)
    and @capacity() == before.capacity()
    and every id: InstrumentId { @recent_count(id) == before.recent_count(id) }
}

spec fn Sender.frame_size(self, id: InstrumentId) -> Int {
  position = @positions.get(id) else return 0
  @ledger.streams[position].instrument.block_size.ceil_div(8) + 28
}

spec fn is_in_new_block(backlog: Backlog, number: Int) -> Bool {
  any stored in backlog.blocks {
    stored.header.covers(number) and stored.delivery.never_sent == stored.header.all_planes()
  }
}
