// Which pages of the file are maps of free space, and which are slotted pages that hold entries.
//
// After the header, the file is a series of groups. Each has a map and then up to 4,094 slotted
// pages, which is as many as a map has room for at two bytes each.

import ./page_format

pub const pages_per_map = page_format.body_size / 2
pub const group_size = 1 + pages_per_map

pub fn is_slotted_page(number: u32) -> Bool { number > 0 and (number - 1) % group_size != 0 }

// The number of the map page that covers a slotted page.
pub fn map_of(number: u32) -> u32 {
  require is_slotted_page(number)

  number - (number - 1) % group_size
}
