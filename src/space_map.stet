// Finds a page with room for a record without reading every page.
//
// A map has two bytes for each slotted page of its group, with the size of the largest record that
// it can take. It's committed along with them, so it's never out of date. A damaged one is worked
// out again from its pages. What it has for a page past the end of the file means nothing.

import io
import ./page { Page }
import ./page_format { body_size }
import ./page_groups { group_size, is_slotted_page, map_of, pages_per_map }
import ./pager { Bodies, Body, Pager }

pub data Full {}

Full is Shown {
  fn text(self) -> LogLine { "the catalog has run out of page numbers" }
}

// The damaged maps that a command has met, each as it should have been before the command.
pub type Rebuilt { pub readonly maps: Bodies }
  // A commit may write over these, so none is a page of entries.
  claim every number, _ in @maps { not is_slotted_page(number) }

pub fn Rebuilt.new() -> Rebuilt { Rebuilt { maps: Bodies() } }

// Every record has at least 6 bytes, so 0 also does for a page with no room for a slot.
pub fn room_in(page: Page) -> u16 { u16(max(page.room(), 0)) }

// Returns the first slotted page past `after` with room for a record of this size, or else the
// first one past both that and the end of the file.
pub fn find_room(file: Pager, edit rebuilt: Rebuilt, record_size: Size, after: u32 = 0) -> u32 {
  claim if succeeds { is_slotted_page(result) and result > after }

  // The header can count it.
  claim if succeeds { result < u32.max_value() }

  page_count = Int(file.page_count)
  for map in 1..page_count by group_size {
    if map + pages_per_map <= after { continue }
    body = read_map(file, edit rebuilt, u32(map))
    for index in max(after - map, 0)..min(pages_per_map, page_count - map - 1) {
      if body.load_le16(2 * index) >= record_size { return u32(map + 1 + index) }
    }
  }

  // The header has to be able to count the new page, and a new map before it.
  last = max(file.page_count - 1, after)
  if last > u32.max_value() - 3 { fail Full {} }
  if is_slotted_page(last + 1) { last + 1 } else { last + 2 }
}

// Adds to `changes` the map that says how much room this page now has.
pub fn set_room(file: Pager, edit rebuilt: Rebuilt, edit changes: Bodies, number: u32, room: u16) {
  require is_slotted_page(number)

  claim if succeeds { io.File.read_exact never failed }
  claim every other: u32 {
    if is_slotted_page(other) { changes.get(other) == (old changes).get(other) }
  }

  map = map_of(number)
  edit body = changes.get_or_insert_by(map, () => {
    if map < file.page_count {
      read_map(file, edit rebuilt, map)
    } else {
      List.filled(body_size, u8(0))
    }
  })

  body.store_le16(2 * Int(number - map - 1), room)
}

fn read_map(file: Pager, edit rebuilt: Rebuilt, map: u32) -> Body {
  require map < file.page_count
  proved require not is_slotted_page(map)

  claim if succeeds { io.File.read_exact never failed }

  if rebuilt.maps.get(map) is some(body) { return body }
  file.read(map) catch pager.Error(_) { rebuild(file, edit rebuilt, map) }
}

// Works out a damaged map from its pages. Any of those that's damaged too gets no room.
pub fn rebuild(file: Pager, edit rebuilt: Rebuilt, map: u32) -> Body {
  proved require not is_slotted_page(map)

  claim if succeeds { io.File.read_exact never failed }

  Log.line("coins: page {map} is damaged, so this map of free space is being rebuilt")
  var body = List.filled(body_size, u8(0))
  for index in 0..min(pages_per_map, Int(file.page_count) - map - 1) {
    number = u32(map + 1 + index)
    if file.read_slotted(number) is some(page) {
      body.store_le16(2 * index, room_in(page))
    } else {
      report_passed_over(number)
    }
  }

  rebuilt.maps[map] = body
  body
}

pub fn report_passed_over(number: u32) {
  Log.line("coins: page {number} is damaged, so it's passed over")
}
