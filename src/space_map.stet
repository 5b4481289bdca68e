// Finds a page with room for a record without reading every page.
//
// After the header, the file is a series of groups. Each has a map page and then up to 4,094
// slotted pages. The map has two bytes for each of those, with the size of the largest record that
// it can take. It's committed along with them, so it's never out of date.

import ./page_format { body_size }
import ./pager { Bodies, Pager }

const pages_per_map = body_size / 2
const group_size = 1 + pages_per_map

pub data Full {}

Full is Shown {
  fn text(self) -> LogLine { "the catalog has run out of page numbers" }
}

pub fn is_slotted_page(number: u32) -> Bool { number > 0 and (number - 1) % group_size != 0 }

// The number of the map page that covers a slotted page.
pub fn map_of(number: u32) -> u32 {
  require is_slotted_page(number)

  number - (number - 1) % group_size
}

// Returns the first slotted page past `after` with room for a record of this size, or else the next
// new one.
pub fn find_room(file: Pager, record_size: Size, after: u32 = 0) -> u32 {
  claim if succeeds { is_slotted_page(result) }

  // The header can count it.
  claim if succeeds { result < u32.max_value() }

  page_count = Int(file.page_count)
  for map in 1..page_count by group_size {
    if map + pages_per_map <= after { continue }
    body = file.read(u32(map))
    for index in max(after - map, 0)..min(pages_per_map, page_count - map - 1) {
      if body.load_le16(2 * index) >= record_size { return u32(map + 1 + index) }
    }
  }

  // The header has to be able to count the new page, and a new map before it.
  if file.page_count > u32.max_value() - 2 { fail Full {} }
  if is_slotted_page(file.page_count) { file.page_count } else { file.page_count + 1 }
}

// Adds to `changes` the map that says how much room this page now has.
pub fn set_room(file: Pager, edit changes: Bodies, number: u32, room: u16) {
  require is_slotted_page(number)

  claim every other: u32 {
    if is_slotted_page(other) { changes.get(other) == (old changes).get(other) }
  }

  map = map_of(number)
  edit body = changes.get_or_insert_by(map, () => {
    if map < file.page_count { file.read(map) } else { List.filled(body_size, u8(0)) }
  })

  body.store_le16(2 * Int(number - map - 1), room)
}
