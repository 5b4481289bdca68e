// The storage engine's operations. Each one opens the catalog in a folder, loads the few pages that
// it needs, and commits whatever it changed in one step.

import io
import ./page { Address, Description, Page, Slot }
import ./page_format
import ./pager { Bodies, Pager }
import ./records { Pages }
import ./space_map

pub data Entry { id: Address, description: Description }

// The entries are in the order of their identifiers.
pub data Listing { entries: List<Entry> = [], unreadable: List<Unreadable> = [] }

pub type Unreadable = page(u32) | entry(Address)

Unreadable is Shown {
  fn text(self) -> LogLine {
    match self {
      :page(number) => "page {number} is damaged, so any entries on it are left out"
      :entry(id) => "entry {id} is left out, as the record that it forwards to is damaged"
    }
  }
}

pub fn add(folder: Path, description: Description) -> Address {
  file = pager.open_to_write(folder)
  var pages = Pages()
  number = load_page_with_room(file, edit pages, :entry(description))

  loaded = copy pages
  id = records.add(edit pages, number, description)
  commit(file, loaded, pages)
  id
}

pub fn read(folder: Path, id: Address) -> Description {
  var pages = Pages()
  load_entry(pager.open_to_read(folder), edit pages, id)
  records.read(pages, id)
}

pub fn update(folder: Path, id: Address, description: Description) {
  file = pager.open_to_write(folder)
  var pages = Pages(), spare: u32? = none
  load_entry(file, edit pages, id)
  if records.needs_spare_page(pages, id, description) {
    spare = load_page_with_room(file, edit pages, :moved(id, description))
  }

  loaded = copy pages
  records.update(edit pages, id, description, spare)
  commit(file, loaded, pages)
}

pub fn delete(folder: Path, id: Address) {
  file = pager.open_to_write(folder)
  var pages = Pages()
  load_entry(file, edit pages, id)

  loaded = copy pages
  records.delete(edit pages, id)
  commit(file, loaded, pages)
}

// Goes on past damage, so that one bad page doesn't hide the rest of the catalog.
pub fn list(folder: Path) -> Listing {
  // A read of the disk that fails isn't damage, so it's never passed over.
  claim if succeeds { io.File.read_exact never failed }

  file = pager.open_to_read(folder)
  var listing = Listing {}
  for number in 0..file.page_count {
    var pages = Pages()
    load_page(file, edit pages, number) catch pager.Error(_) {
      listing.unreadable.push(:page(number))
      continue
    }

    for id in records.ids_on_page(pages, number) {
      if read_if_sound(file, edit pages, id) is some(description) {
        listing.entries.push(Entry { id, description })
      } else {
        listing.unreadable.push(:entry(id))
      }
    }
  }

  listing
}

fn read_if_sound(file: Pager, edit pages: Pages, id: Address) -> Description? {
  load_entry(file, edit pages, id) catch pager.Error(_) { return none }
  records.read(pages, id) catch records.Error(_) { return none }
}

// Returns every slotted page, to show where the records are.
pub fn layout(folder: Path) -> Pages {
  file = pager.open_to_read(folder)
  var pages = Pages()
  for number in 0..file.page_count { load_page(file, edit pages, number) }
  pages
}

// Loads an entry's home, and the page that it has moved to.
fn load_entry(file: Pager, edit pages: Pages, id: Address) {
  claim Pager.read.calls.size <= 2

  load_page(file, edit pages, id.page)
  load_page(file, edit pages, records.location_of(pages, id).page)
}

// If the file has no slotted page with this number, nothing is loaded, so no entry is found there.
fn load_page(file: Pager, edit pages: Pages, number: u32) {
  claim if are_slotted(old pages) { are_slotted(pages) }

  if pages.has(number) or number >= file.page_count or not space_map.is_slotted_page(number) {
    return
  }

  pages[number] = page_format.decode(file.read(number)) else fail pager.Error.damaged_page(number)
}

// Returns the page's number. It's a new page if no other has room.
fn load_page_with_room(file: Pager, edit pages: Pages, slot: Slot) -> u32 {
  claim if succeeds { records.has_room(pages, result, slot) }
  claim if are_slotted(old pages) { are_slotted(pages) }

  number = space_map.find_room(file, slot.record_size())
  if number < file.page_count {
    load_page(file, edit pages, number)
  } else {
    pages[number] = Page.empty()
  }

  if not records.has_room(pages, number, slot) {
    fail pager.Error.damaged_page(space_map.map_of(number))
  }

  number
}

// Saves each page that's no longer as it was loaded.
fn commit(take file: Pager, loaded: Pages, pages: Pages) {
  proved require are_slotted(pages)

  claim before Pager.commit(_, changes) { saves_what_changed(changes, loaded, pages) }
  claim Pager.commit.calls.size <= 1
  claim if succeeds { Pager.commit returned _ }

  var changes = Bodies()
  for number, changed in pages {
    invariant every other: u32 {
      if space_map.is_slotted_page(other) {
        if _rest.has(other) {
          not changes.has(other)
        } else {
          is_saved(changes, loaded, pages, other)
        }
      }
    }

    if loaded.get(number) == changed { continue }
    changes[number] = page_format.encode(changed)

    // Every record has at least 6 bytes, so 0 also does for a page with no room for a slot.
    space_map.set_room(file, edit changes, number, u16(max(changed.room(), 0)))
  }

  file.commit(changes)
}

// ## Proofs

spec fn are_slotted(pages: Pages) -> Bool {
  every number: u32 {
    if pages.has(number) { space_map.is_slotted_page(number) }
  }
}

// Of the slotted pages, `changes` has just those that aren't as they were loaded.
spec fn saves_what_changed(changes: Bodies, loaded: Pages, pages: Pages) -> Bool {
  every number: u32 {
    if space_map.is_slotted_page(number) { is_saved(changes, loaded, pages, number) }
  }
}

spec fn is_saved(changes: Bodies, loaded: Pages, pages: Pages, number: u32) -> Bool {
  if pages.get(number) is some(changed) and loaded.get(number) != changed {
    changes.get(number) is some(body) and page_format.decode(body) == changed
  } else {
    not changes.has(number)
  }
}
