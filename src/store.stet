// Holds planes end to end in pages, so that one costs no allocation of its own, and a plane that
// hasn't arrived, or is no longer needed, takes no room.

import ./block { PlaneSet, has_plane }
import ./transpose { Bit }

// A place for one plane. A block has one for each of its bits, in a row.
pub type Slot = Size

// That's 32 planes of the default size. The allocator has no waste at this size, and gives huge
// pages for it.
const page_size = 7168

// A plane that's larger than this has a page to itself, since it could waste much of a shared one.
const largest_shared = page_size / 8

// About the memory that a slot takes, with its share of its block's description.
const slot_cost = 16

// Planes on one shelf share pages, and a page is freed with the last of its planes. So planes that
// are likely to be released together belong on the same shelf.
pub type Shelf = Bit

// `held` counts the bytes that haven't been released, and `room` those that could still be added.
data Page { bytes: List<u8> = [], held: u32 = 0, room: u16 = 0, shelf: u8 = 0 }

data Place { page: u32 = 0, offset: u16 = 0 }

// What was put in a slot, and the page that it went to.
spec data Entry { page: Int = 0, bytes: List<u8> = [] }

pub type Store {
  pages: List<Page> = [Page {}],  // The first is always empty. It has the planes that are too.
  freed_pages: List<u32> = [],
  open_pages: [u32; 32] = [0; 32],  // Each shelf's next plane goes here, if there's room.
  places: List<Place> = [],
  held: Size = 0,
  stranded: Size = 0,  // These bytes were released, but share a page with some that weren't.
  retired_slots: Size = 0,
  entries: ProofOnly<List<Entry>> = proof_only([]),
}
  // Each plane is where its place says, and counts toward what its page holds.
  claim @entries.size == @places.size
  claim every slot, entry in @entries { is_at(entry, @places[slot], @pages) }
  claim every number, page in @pages { page.held >= bytes_on(@entries, number) }

spec fn is_at(entry: Entry, place: Place, pages: [Page]) -> Bool {
  end = place.offset + entry.bytes.size
  entry.bytes.size == 0
    or (entry.page == place.page
      and place.page < pages.size
      and end <= pages[place.page].bytes.size
      and pages[place.page].bytes[place.offset..end] == entry.bytes)
}

spec fn bytes_on(entries: [Entry], page: Int) -> Int {
  entries.sum(entry => if entry.page == page { entry.bytes.size } else { 0 })
}

pub spec fn Store.slot_count(self) -> Int { @entries.size }

// The plane that was put in a slot, or no bytes if the slot is empty.
pub spec fn Store.contents(self, slot: Int) -> [u8] {
  if 0 <= slot < @entries.size { @entries[slot].bytes } else { [] }
}

pub fn Store.new() -> Store { Store {} }

// Adds empty slots, and returns the first.
pub fn Store.add_slots(edit self, count: Size) -> Slot {
  claim result == (old self).slot_count() and @slot_count() == result + count
  claim every slot: Int { @contents(slot) == (old self).contents(slot) }

  first = @places.size
  @places.grow_by(count, Place {})
  @entries = proof_only(@entries + range_list(0, count).map(_ => Entry {}))
  first
}

// Fills a slot that's empty.
pub inline fn Store.put(edit self, slot: Slot, shelf: Shelf, plane: [u8]) {
  claim @slot_count() == (old self).slot_count()
  claim if (old self).contents(slot).size == 0 { @contents(slot) == plane }
  claim every other: Int {
    other == slot or @contents(other) == (old self).contents(other)
  }

  if plane.is_empty() { return }
  var number = @open_pages[shelf]
  if plane.size > @pages[number].room { number = @add_page(shelf, plane.size) }

  edit page = @pages[number]
  @places[slot] = Place { page: number, offset: u16(page.bytes.size) }
  page.bytes.extend(plane)
  page.held += u32(plane.size)
  page.room = u16(max(page.room - plane.size, 0))
  @held += plane.size
  for line in 1..=4 { page.bytes.prefetch(page.bytes.size + 64 * line) }  // The next goes there.
  @entries = proof_only(@entries.with_item_at(slot, Entry { page: number, bytes: plane }))
}

// Returns the number of a new page for a plane of `size` bytes.
fn Store.add_page(edit self, shelf: Shelf, size: Size) -> u32 {
  claim @entries == old @entries

  if @freed_pages.is_empty() {
    @freed_pages.push(u32(@pages.size))
    @pages.push(Page {})
  }

  number = @freed_pages.pop() else panic("there's a free page")
  edit page = @pages[number]
  if size > largest_shared {
    page.bytes.reserve_exact(size)
  } else {
    // A store that holds little gets small pages.
    page.room = u16((@held / 16).clamp(8 * size, page_size))
    page.shelf = u8(shelf)
    page.bytes.reserve_exact(page.room)
    @open_pages[shelf] = number
  }

  number
}

// Returns the plane in a slot. The caller has to know its size.
pub inline fn Store.get(self, slot: Slot, size: Size) -> [u8] {
  claim if size == @contents(slot).size { result == @contents(slot) }

  place = @places[slot]
  @pages[place.page].bytes[place.offset..][..size]
}

// Starts to load a plane into the cache. A long one only needs a start, as it's read in order.
pub inline fn prefetch(plane: [u8]) {
  for line in 0..4 { plane.prefetch(64 * line) }
}

// Starts to load some of a block's planes, given the block's first slot.
pub inline fn Store.prefetch_planes(self, first: Slot, planes: PlaneSet) {
  block.each_plane(planes, bit => prefetch(@get(first + bit, 0)))
}

// Starts to load where a slot's plane is.
pub inline fn Store.prefetch_slot(self, slot: Slot) { @places.prefetch(slot) }

// That's 8 blocks of 12-bit samples, which is how far ahead the catalog loads its blocks.
const slots_ahead = 96

// Starts to load where the planes of a block some way after this one are.
pub inline fn Store.prefetch_later_slots(self, slot: Slot) { @places.prefetch(slot + slots_ahead) }

// Empties a slot, whose plane has `size` bytes.
fn Store.release(edit self, slot: Slot, size: Size) {
  claim @slot_count() == (old self).slot_count()
  claim if (old self).contents(slot).size == size {
    every other: Int {
      other == slot or @contents(other) == (old self).contents(other)
    }
  }

  if size == 0 { return }
  number = @places[slot].page

  // With the wrong size, a page could be freed too soon, so no plane could be relied on.
  @entries = proof_only(
    if @entries[slot].bytes.size == size {
      @entries.with_item_at(slot, Entry {})
    } else {
      @entries.map(_ => Entry {})
    }
  )

  edit page = @pages[number]
  page.held -= u32(size)
  @held -= size
  @stranded += size
  if page.held > 0 { return }

  @stranded -= page.bytes.size
  if @open_pages[page.shelf] == number { @open_pages[page.shelf] = 0 }
  page = Page {}
  @freed_pages.push(number)
}

// Empties the slots of some of a block's planes, given the block's first slot.
pub fn Store.release_planes(edit self, first: Slot, planes: PlaneSet, size: Size) {
  spec is_right_size = every bit in 0..32 {
    if has_plane(planes, bit) { (old self).contents(first + bit).size == size }
  }

  claim @slot_count() == (old self).slot_count()
  claim if is_right_size { @keeps_others(old self, first, planes) }

  block.each_plane(planes, bit => {
    invariant if is_right_size {
      every later in bit..32 {
        @contents(first + later) == (old self).contents(first + later)
      }
    }

    @release(first + bit, size)
  })
}

// Every slot is as it was, apart from those of some of one block's planes.
pub spec fn Store.keeps_others(self, before: Store, first: Int, planes: PlaneSet) -> Bool {
  every slot: Int {
    (first <= slot < first + 32 and has_plane(planes, slot - first))
      or @contents(slot) == before.contents(slot)
  }
}

// Notes that some empty slots won't be used again.
pub fn Store.retire_slots(edit self, count: Size) {
  claim @slot_count() == (old self).slot_count()
  claim every slot: Int { @contents(slot) == (old self).contents(slot) }

  @retired_slots += count
}

// Gives the planes of some slots to earlier ones, without copying them.
pub fn Store.move_slots(edit self, source: Slot, target: Slot, count: Size) {
  proved require target <= source, source + count <= @slot_count()
  claim @slot_count() == (old self).slot_count()
  claim @has_moved(old self, source, target, count)

  for i in 0..count { @swap_slots(source + i, target + i) }
}

pub spec fn Store.has_moved(self, before: Store, source: Int, target: Int, count: Int) -> Bool {
  every slot: Int {
    if target <= slot < target + count {
      @contents(slot) == before.contents(slot - target + source)
    } else if slot < target or slot >= source + count {
      @contents(slot) == before.contents(slot)
    }
  }
}

inline fn Store.swap_slots(edit self, a: Slot, b: Slot) {
  proved require a < @slot_count(), b < @slot_count()
  claim @slot_count() == (old self).slot_count()
  claim every slot: Int {
    @contents(slot) == (old self).contents(if slot == a { b } else if slot == b { a } else { slot })
  }

  @places.swap(a, b)
  @entries = proof_only(@entries.with_item_at(a, @entries[b]).with_item_at(b, @entries[a]))
}

// Drops the retired slots, once the others have been moved to the first `count`.
pub fn Store.keep_slots(edit self, count: Size) {
  proved require count <= @slot_count()
  claim @slot_count() == count
  claim every slot in 0..count { @contents(slot) == (old self).contents(slot) }

  @places.truncate(count)
  @places.shrink_to_fit()
  @retired_slots = 0
  @entries = proof_only(@entries[..count])
}

// Says whether most of the memory would be freed by moving the planes to a new store. Moving them
// only then takes constant time for each byte that was released.
pub fn Store.is_wasteful(self) -> Bool {
  @stranded + slot_cost * @retired_slots > @held + slot_cost * (@places.size - @retired_slots)
}
