// Takes the ground's receipts and requests.

part of sender

// Takes a packet from the ground. A receipt frees the planes that have arrived, and queues again
// those that it leaves out. A list of requests replaces the one before it.
pub fn Sender.receive(edit self, packet: [u8]) fails PacketError {
  claim if fails { identical(self, old self) }
  claim if succeeds { wire.has_checksum(packet) }
  claim if wire.read_uplink(packet) returns :receipt(id, _) { succeeds == @has_instrument(id) }
  claim if wire.read_uplink(packet) returns :requests(revision, requests) {
    succeeds == (old self).can_take(revision, requests)
  }

  claim if succeeds {
    match wire.read_uplink(packet) {
      :requests(revision, requests) => @ledger.revision == revision and @ledger.requests == requests
      :receipt(_, _) => @has_requests_of(old self)
    }
  }

  // Only a receipt changes a plane, and only as it says.
  claim if succeeds {
    every plane: Plane {
      if wire.read_uplink(packet) is :receipt(id, runs) and id == plane.header.instrument {
        obeys(runs, plane, (old self).status(plane), @status(plane))
      } else {
        @status(plane) == (old self).status(plane)
      }
    }
  }

  match wire.read_uplink(packet) {
    :receipt(id, runs) => @backlogs[@positions.get(id) else fail :invalid].acknowledge(runs)
    :requests(revision, requests) => @replace_requests(revision, requests)
  }

  proof queue_stays_right(@queue, old @backlogs, @backlogs)
}

fn Sender.replace_requests(edit self, revision: u64, requests: [Request]) fails PacketError {
  if not @knows_instruments(requests) { fail :invalid }
  if @ledger.revision is some(current) {
    if revision < current { fail :outdated }
    if revision == current and requests != @ledger.requests { fail :conflict }
  }

  @ledger.revision = revision
  @ledger.requests = requests
  @queue = none  // Its weights came from the old requests. `shed` makes a new one.
}

fn Sender.knows_instruments(self, requests: [Request]) -> Bool {
  requests.all(request => @positions.has(request.instrument))
}

fn Sender.boosts(self) -> List<Boost> {
  claim @are_boosts(result, @ledger.requests)

  @ledger.requests.map(request => {
    position = @positions.get(request.instrument) else panic("a request's instrument is known")
    Boost { position, span: request.span, factor: request.boost }
  })
}

// The rest of this file has the terms that its claims use.

// A late list never undoes a newer one, and a repeat of the current one is no error.
spec fn Sender.can_take(self, revision: u64, requests: [Request]) -> Bool {
  is_newer = not (@ledger.revision is some(current) and current >= revision)
  is_repeat = @ledger.revision == revision and @ledger.requests == requests
  (is_newer or is_repeat) and every request in requests { @has_instrument(request.instrument) }
}
