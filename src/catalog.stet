// The storage engine's operations. Each one opens the catalog in a folder, loads the few pages that
// it needs, and commits whatever it changed in one step.

import ./page { Address, Description, Page, Slot }
import ./page_format
import ./pager { Bodies, Pager }
import ./records { Pages }
import ./space_map

pub data Entry { id: Address, description: Description }

pub fn add(folder: Path, description: Description) -> Address {
  file = pager.open_to_write(folder)
  var pages = Pages()
  number = load_page_with_room(file, edit pages, :entry(description))

  loaded = copy pages
  id = records.add(edit pages, number, description)
  commit(file, loaded, pages)
  id
}

pub fn read(folder: Path, id: Address) -> Description {
  var pages = Pages()
  load_entry(pager.open_to_read(folder), edit pages, id)
  records.read(pages, id)
}

pub fn update(folder: Path, id: Address, description: Description) {
  file = pager.open_to_write(folder)
  var pages = Pages(), spare: u32? = none
  load_entry(file, edit pages, id)
  if records.needs_spare_page(pages, id, description) {
    spare = load_page_with_room(file, edit pages, :moved(id, description))
  }

  loaded = copy pages
  records.update(edit pages, id, description, spare)
  commit(file, loaded, pages)
}

pub fn delete(folder: Path, id: Address) {
  file = pager.open_to_write(folder)
  var pages = Pages()
  load_entry(file, edit pages, id)

  loaded = copy pages
  records.delete(edit pages, id)
  commit(file, loaded, pages)
}

// Returns every entry, in the order of their identifiers.
pub fn list(folder: Path) -> List<Entry> {
  file = pager.open_to_read(folder)
  var entries = List<Entry>()
  for number in 0..file.page_count {
    var pages = Pages()
    load_page(file, edit pages, number)
    for id in records.ids_on_page(pages, number) {
      load_entry(file, edit pages, id)
      entries.push(Entry { id, description: records.read(pages, id) })
    }
  }

  entries
}

// Loads an entry's home, and the page that it has moved to.
fn load_entry(file: Pager, edit pages: Pages, id: Address) {
  claim Pager.read.calls.size <= 2

  load_page(file, edit pages, id.page)
  load_page(file, edit pages, records.location_of(pages, id).page)
}

// If the file has no slotted page with this number, nothing is loaded, so no entry is found there.
fn load_page(file: Pager, edit pages: Pages, number: u32) {
  if pages.has(number) or number >= file.page_count or not space_map.is_slotted_page(number) {
    return
  }

  pages[number] = page_format.decode(file.read(number)) else fail pager.Error.damaged_page(number)
}

// Returns the page's number. It's a new page if no other has room.
fn load_page_with_room(file: Pager, edit pages: Pages, slot: Slot) -> u32 {
  claim if succeeds { records.has_room(pages, result, slot) }

  number = space_map.find_room(file, slot.record_size())
  if number < file.page_count {
    load_page(file, edit pages, number)
  } else {
    pages[number] = Page.empty()
  }

  if not records.has_room(pages, number, slot) {
    fail pager.Error.damaged_page(space_map.map_of(number))
  }

  number
}

// Saves each page that's no longer as it was loaded.
fn commit(take file: Pager, loaded: Pages, pages: Pages) {
  var changes = Bodies()
  for number, changed in pages {
    if loaded.get(number) == changed { continue }
    changes[number] = page_format.encode(changed)
    space_map.set_room(file, edit changes, number, u16(max(changed.room(), 0)))
  }

  file.commit(changes)
}
