// Holds planes end to end in pages, so that one costs no allocation of its own, and a plane that
// hasn't arrived, or is no longer needed, takes no room.

import ./block { PlaneSet }
import ./transpose { Bit }

// A place for one plane. A block has one for each of its bits, in a row.
pub type Slot = Size

// That's 32 planes of the default size. The allocator has no waste at this size, and gives huge
// pages for it.
const page_size = 7168

// A plane that's larger than this has a page to itself, since it could waste much of a shared one.
const largest_shared = page_size / 8

// About the memory that a slot takes, with its share of its block's description.
const slot_cost = 16

// Planes on one shelf share pages, and a page is freed with the last of its planes. So planes that
// are likely to be released together belong on the same shelf.
pub type Shelf = Bit

// `held` counts the bytes that haven't been released, and `room` those that could still be added.
data Page { bytes: List<u8> = [], held: u32 = 0, room: u16 = 0, shelf: u8 = 0 }

data Place { page: u32 = 0, offset: u16 = 0 }

pub type Store {
  pages: List<Page> = [Page {}],  // The first is always empty. It has the planes that are too.
  freed_pages: List<u32> = [],
  open_pages: [u32; 32] = [0; 32],  // Each shelf's next plane goes here, if there's room.
  places: List<Place> = [],
  held: Size = 0,
  stranded: Size = 0,  // These bytes were released, but share a page with some that weren't.
  retired_slots: Size = 0,
}

pub fn Store.new() -> Store { Store {} }

// Adds empty slots, and returns the first.
pub fn Store.add_slots(edit self, count: Size) -> Slot {
  first = @places.size
  @places.grow_by(count, Place {})
  first
}

// Fills a slot that's empty.
pub inline fn Store.put(edit self, slot: Slot, shelf: Shelf, plane: [u8]) {
  if plane.is_empty() { return }
  var number = @open_pages[shelf]
  if plane.size > @pages[number].room { number = @add_page(shelf, plane.size) }

  edit page = @pages[number]
  @places[slot] = Place { page: number, offset: u16(page.bytes.size) }
  page.bytes.extend(plane)
  page.held += u32(plane.size)
  page.room = u16(max(page.room - plane.size, 0))
  @held += plane.size
  for line in 1..=4 { page.bytes.prefetch(page.bytes.size + 64 * line) }  // The next goes there.
}

// Returns the number of a new page for a plane of `size` bytes.
fn Store.add_page(edit self, shelf: Shelf, size: Size) -> u32 {
  if @freed_pages.is_empty() {
    @freed_pages.push(u32(@pages.size))
    @pages.push(Page {})
  }

  number = @freed_pages.pop() else panic("there's a free page")
  edit page = @pages[number]
  if size > largest_shared {
    page.bytes.reserve_exact(size)
  } else {
    // A store that holds little gets small pages.
    page.room = u16((@held / 16).clamp(8 * size, page_size))
    page.shelf = u8(shelf)
    page.bytes.reserve_exact(page.room)
    @open_pages[shelf] = number
  }

  number
}

// Returns the plane in a slot. The caller has to know its size.
pub inline fn Store.get(self, slot: Slot, size: Size) -> [u8] {
  place = @places[slot]
  @pages[place.page].bytes[place.offset..][..size]
}

// Starts to load a plane into the cache. A long one only needs a start, as it's read in order.
pub inline fn prefetch(plane: [u8]) {
  for line in 0..4 { plane.prefetch(64 * line) }
}

// Starts to load some of a block's planes, given the block's first slot.
pub inline fn Store.prefetch_planes(self, first: Slot, planes: PlaneSet) {
  block.each_plane(planes, bit => prefetch(@get(first + bit, 0)))
}

// Starts to load where a slot's plane is.
pub inline fn Store.prefetch_slot(self, slot: Slot) { @places.prefetch(slot) }

// Starts to load where the planes of a block some way after this one are.
pub inline fn Store.prefetch_later_slots(self, slot: Slot) { @places.prefetch(slot + 96) }

// Empties a slot, whose plane has `size` bytes.
fn Store.release(edit self, slot: Slot, size: Size) {
  if size == 0 { return }
  number = @places[slot].page
  edit page = @pages[number]
  page.held -= u32(size)
  @held -= size
  @stranded += size
  if page.held > 0 { return }

  @stranded -= page.bytes.size
  if @open_pages[page.shelf] == number { @open_pages[page.shelf] = 0 }
  page = Page {}
  @freed_pages.push(number)
}

// Empties the slots of some of a block's planes, given the block's first slot.
pub fn Store.release_planes(edit self, first: Slot, planes: PlaneSet, size: Size) {
  block.each_plane(planes, bit => @release(first + bit, size))
}

// Notes that some empty slots won't be used again.
pub fn Store.retire_slots(edit self, count: Size) { @retired_slots += count }

// Says whether most of the memory would be freed by moving the planes to a new store. Moving them
// only then takes constant time for each byte that was released.
pub fn Store.is_wasteful(self) -> Bool {
  @stranded + slot_cost * @retired_slots > @held + slot_cost * (@places.size - @retired_slots)
}
