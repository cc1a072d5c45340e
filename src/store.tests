import random

fn Store.bytes_in_pages(self) -> Int { @pages.sum(page => page.bytes.size) }

test "a plane reads back until it's released, whatever happens to the others" (seed: u32) {
  var rng = random.new(seed), store = Store.new(), held = List<(Slot, List<u8>)>()
  for _ in 0..120 {
    if held.is_empty() or rng.chance(0.6) {
      size = [0, 1, 224, largest_shared, largest_shared + 1, rng.below(50)][rng.below(6)]
      plane = List.filled(size, u8(rng.below(256)))
      slot = store.add_slots(2) + 1
      store.put(slot, rng.below(3), plane)
      held.push((slot, plane))
    } else {
      (slot, plane) = held.swap_remove(rng.below(held.size))
      expect store.get(slot, plane.size) == plane
      store.release(slot, plane.size)
    }

    expect store.held == held.sum(((_, plane)) => plane.size)
    expect store.bytes_in_pages() == store.held + store.stranded
  }

  for (slot, plane) in held {
    expect store.get(slot, plane.size) == plane
    store.release(slot, plane.size)
  }

  expect store.bytes_in_pages() == 0
}

test "the largest plane fits" {
  var store = Store.new()
  plane = List.filled_by(1 << 17, i => u8.wrap(i))
  for slot in store.add_slots(2)..2 { store.put(slot, 31, plane) }
  expect store.get(0, plane.size) == plane and store.get(1, plane.size) == plane
}

test "a store is wasteful when a few planes keep many pages alive" {
  var store = Store.new()
  for slot in store.add_slots(800)..800 { store.put(slot, 0, [u8(1); 224]) }
  for slot in 0..300 { store.release(slot, 224) }
  expect not store.is_wasteful()

  for slot in 300..800 {
    if slot % 8 != 0 { store.release(slot, 224) }
  }

  expect store.is_wasteful()
}
