// What each command does to the slots. Nothing here touches the disk: the caller first loads the
// pages that a function looks at, and afterward saves the ones that changed.

import crc
import ./page {
  Address, Content, Description, Index, Page, Part, PartAddresses, ShortDescription, Slot,
  part_header_size,
}

// Some or all of a catalog's slotted pages, by number.
pub type Pages = Map<u32, Page>

pub type Error = no_such_entry(Address) | broken_pointer(Address) | broken_parts(Address)

Error is Shown {
  fn text(self) -> LogLine {
    match self {
      :no_such_entry(id) => "there's no entry {id}"
      :broken_pointer(id) => "the forwarding pointer of entry {id} is damaged"
      :broken_parts(id) => "part of the description of entry {id} is damaged"
    }
  }
}

// What keeps an entry from being read.
pub type Damage = lost_record | lost_part

// ## The rules

// The description that an identifier stands for, if any. A long one needs all of its parts.
pub spec fn description_of(pages: Pages, id: Address) -> Description? {
  match content_of(pages, id) {
    none => none
    some(:short(description)) => description
    some(:long(index)) => {
      text = text_of(pages, index.parts)
      if has_parts(pages, id, index.parts)
          and text.size <= page.max_description_size
          and crc.crc32c(0, text) == index.checksum
          and text.utf8() is some(description) {
        description
      } else {
        none
      }
    }
  }
}

// These are the addresses of the entry's own parts, in order from the first.
pub spec fn has_parts(pages: Pages, id: Address, parts: [Address]) -> Bool {
  every i in 0..parts.size {
    slot_at(pages, parts[i]) is :part(part) and part.home == id and part.position == i
  }
}

pub spec fn text_of(pages: Pages, parts: [Address]) -> [u8] {
  last = parts.last() else return []
  text_of(pages, parts[..parts.size - 1])
    + if slot_at(pages, last) is :part(part) { part.bytes[..] } else { [] }
}

// What an identifier's record holds, if it has one. It's at most one pointer away.
pub spec fn content_of(pages: Pages, id: Address) -> Content? {
  match slot_at(pages, id) {
    :entry(content) => content
    :forward(target) => if slot_at(pages, target) is :moved(home, content) and home == id {
      content
    } else {
      none
    }
    else => none
  }
}

// Every pointer leads straight to its record, so there are no chains, and every record has its
// whole description. No moved record is left behind without a pointer, nor a part without an index.
pub spec fn is_linked(pages: Pages) -> Bool {
  every address: Address {
    match slot_at(pages, address) {
      :entry(_) | :forward(_) => description_of(pages, address) is not none
      :moved(home, _) => slot_at(pages, home) == :forward(address)
      :part(part) => parts_of(pages, part.home).has(address)
      else => true
    }
  }
}

// Every identifier but `id` stands for what it did before. Its record hasn't moved, and if it was
// deleted, it still is.
pub spec fn keeps_other_entries(before: Pages, after: Pages, id: Address) -> Bool {
  every other: Address {
    other == id
      or (description_of(after, other) == description_of(before, other)
        and (slot_at(before, other) is :vacant | :moved(_, _) | :part(_)
          or slot_at(after, other) == slot_at(before, other)))
  }
}

pub spec fn is_whole_or_deleted(pages: Pages, id: Address) -> Bool {
  description_of(pages, id) is not none or slot_at(pages, id) is :deleted
}

// ## What a change does to the slots

// Each slot that differs was vacant or the entry's own, and still is. This much holds even if the
// entry was damaged, and so couldn't free all that it had.
pub spec fn stays_in_own_slots(before: Pages, after: Pages, id: Address) -> Bool {
  opaque

  every address: Address {
    slot_at(after, address) == slot_at(before, address)
      or (is_vacant_or_own(before, id, address) and is_vacant_or_own(after, id, address))
  }
}

// The entry has freed each slot that it no longer uses, has taken only vacant ones, and has changed
// no others. That takes an entry that was whole, or is new. Unlike `is_linked`, this asks nothing
// of pointers to or from pages that aren't loaded, so it's what carries that rule from a few pages
// to the whole catalog.
pub spec fn leaves_no_strays(before: Pages, after: Pages, id: Address) -> Bool {
  opaque

  leaves_no_strays_so_far(before, after, id, parts_of(after, id)) and is_whole_or_deleted(after, id)
}

// What `leaves_no_strays` says partway through a change, when the entry has these parts, though its
// record may not list them yet.
pub spec fn leaves_no_strays_so_far(
  before: Pages,
  after: Pages,
  id: Address,
  parts: [Address],
) -> Bool {
  opaque

  (description_of(before, id) is not none or slot_at(before, id) is :vacant)
    and (content_of(after, id) is not none or slot_at(after, id) is :deleted)
    and has_parts(after, id, parts)
    and every address: Address {
      had = is_used(before, id, parts_of(before, id), address)
      if is_used(after, id, parts, address) {
        had or slot_at(before, address) is :vacant
      } else if had {
        slot_at(after, address) is :vacant
      } else {
        slot_at(after, address) == slot_at(before, address)
      }
    }
}

pub spec fn is_used(pages: Pages, id: Address, parts: [Address], address: Address) -> Bool {
  address == id or address == location_of(pages, id) or parts.has(address)
}

// Only the entry's home differs, and the slot that its record left and the one that it took.
pub spec fn rewrites_record_alone(before: Pages, after: Pages, id: Address) -> Bool {
  opaque

  from = location_of(before, id)
  to = location_of(after, id)
  content_of(before, id) is not none
    and (content_of(after, id) is not none or slot_at(after, id) is :deleted)
    and (from == id or from == to or slot_at(after, from) is :vacant)
    and (to == id or to == from or slot_at(before, to) is :vacant)
    and every address: Address {
      address == id
        or address == from
        or address == to
        or slot_at(after, address) == slot_at(before, address)
    }
}

// The entry's record is the same and in the same place, and its page is no fuller.
pub spec fn keeps_record(before: Pages, after: Pages, id: Address) -> Bool {
  location = location_of(before, id)
  slot_at(after, id) == slot_at(before, id)
    and slot_at(after, location) == slot_at(before, location)
    and space_in(after, location.page) <= space_in(before, location.page)
}

pub spec fn space_in(pages: Pages, number: u32) -> Int {
  if pages.get(number) is some(found) { page.space_used(found.slots) } else { 0 }
}

pub spec fn has_same_pages(before: Pages, after: Pages) -> Bool {
  opaque

  every number: u32 { after.has(number) == before.has(number) }
}

// With this content, the entry's record would overflow the page that it's in, even if nothing
// were wasted there.
pub spec fn outgrows_its_page(pages: Pages, id: Address, content: Content) -> Bool {
  opaque

  location = location_of(pages, id)
  needed = if location == id { content.size() } else { page.address_size + content.size() }
  pages.get(location.page) is some(found)
    and page.space_used(found.slots) - found.slot(location.slot).record_size() + needed
      > page.capacity
}

// ## Reading

pub fn slot_at(pages: Pages, address: Address) -> read Slot {
  if pages.get(address.page) is some(found) { found.slot(address.slot) } else { page.vacant_slot }
}

// Where an entry's record is. Its page has to be loaded, as well as the entry's home.
pub fn location_of(pages: Pages, id: Address) -> Address {
  if slot_at(pages, id) is :forward(target) { target } else { id }
}

// The entry's index, if its description is long.
pub fn index_of(pages: Pages, id: Address) -> Index? {
  claim result == if content_of(pages, id) is some(:long(index)) { index } else { none }

  match slot_at(pages, id) {
    :entry(:long(index)) => index
    :forward(target) if slot_at(pages, target) is :moved(home, :long(index)) and home == id => index
    else => none
  }
}

// Where a long description's parts are. Their pages have to be loaded too.
pub fn parts_of(pages: Pages, id: Address) -> PartAddresses {
  if index_of(pages, id) is some(index) { index.parts } else { [] }
}

pub fn read(pages: Pages, id: Address) -> Description {
  claim fails == (description_of(pages, id) is none)
  claim if succeeds { description_of(pages, id) == result }
  claim if is_linked(pages) and is_home(slot_at(pages, id)) { succeeds }
  claim (fails Error.no_such_entry(_)) != is_home(slot_at(pages, id))
  claim if fails Error.broken_parts(_) { content_of(pages, id) is not none }

  match take read_content(pages, id) {
    :short(description) => description
    :long(index) => join_parts(pages, id, index) else fail Error.broken_parts(id)
  }
}

// Returns none if the entry can be read.
pub fn damage_to(pages: Pages, id: Address) -> Damage? {
  claim succeeds == is_home(slot_at(pages, id))
  claim if succeeds { (result is none) == (description_of(pages, id) is not none) }
  claim if succeeds { (result == :lost_record) == (content_of(pages, id) is none) }

  content = read_content(pages, id) catch Error.broken_pointer(_) { return :lost_record }
  if content is :long(index) and join_parts(pages, id, index) is none { :lost_part } else { none }
}

fn join_parts(pages: Pages, id: Address, index: Index) -> Description? {
  claim if content_of(pages, id) == :long(index) { result == description_of(pages, id) }

  var text = List<u8>()
  for position, address in index.parts {
    invariant has_parts(pages, id, index.parts[..position])
    invariant text == text_of(pages, index.parts[..position])

    :part(part) = slot_at(pages, address) else return none
    if part.home != id or part.position != position { return none }
    text.extend(part.bytes)
  }

  if crc.crc32c(0, text) != index.checksum { return none }
  Description.of(try text.into_text())
}

fn read_content(pages: Pages, id: Address) -> Content {
  claim fails == (content_of(pages, id) is none)
  claim if succeeds { content_of(pages, id) == result }

  match slot_at(pages, id) {
    :entry(content) => content
    :forward(target) => match slot_at(pages, target) {
      :moved(home, content) if home == id => content
      else => fail Error.broken_pointer(id)
    }
    :vacant | :deleted | :moved(_, _) | :part(_) => fail Error.no_such_entry(id)
  }
}

// The identifiers of the entries whose home is this page, in order.
pub fn ids_on_page(pages: Pages, number: u32) -> List<Address> {
  claim every id: Address {
    result.has(id) == (id.page == number and is_home(slot_at(pages, id)))
  }

  claim every i in 1..result.size { result[i - 1].slot < result[i].slot }

  var ids = List<Address>()
  found = pages.get(number) else return ids
  for index, slot in found.slots {
    invariant every id: Address {
      ids.has(id) == (id.page == number and id.slot < index and is_home(slot_at(pages, id)))
    }

    if is_home(slot) { ids.push(Address { page: number, slot: u16(index) }) }
  }

  ids
}

pub fn is_home(slot: Slot) -> Bool { slot is :entry(_) | :forward(_) }

// ## Changing

// Adds an entry to a page that has room for it, and returns its identifier.
pub fn add(edit pages: Pages, number: u32, description: ShortDescription) -> Address {
  proved require has_room(pages, number, Slot.entry(:short(description)).record_size())

  claim slot_at(old pages, result) is :vacant
  claim description_of(pages, result) == description
  claim leaves_no_strays(old pages, pages, result) and has_same_pages(old pages, pages)
  claim stays_in_own_slots(old pages, pages, result)
  claim keeps_other_entries(old pages, pages, result)
  claim if is_linked(old pages) { is_linked(pages) }

  id = insert(edit pages, number, :entry(:short(description)))
  proof keeps_the_rules(old pages, pages, id)
  id
}

// Whether this update fits neither where the record is now nor at its home.
pub fn needs_spare_page(pages: Pages, id: Address, content: Content) -> Bool {
  not can_stay(pages, id, content) and not can_replace(pages, id, :entry(content))
}

// Replaces what an entry's record holds. If the record has to move, it goes back home if there's
// room, and otherwise to the spare page.
pub fn update(edit pages: Pages, id: Address, content: Content, spare: u32?) {
  proved require if needs_spare_page(pages, id, content) {
    spare is some(number) and has_room(pages, number, Slot.moved(id, content).record_size())
  }

  claim fails == (content_of(old pages, id) is none)
  claim if succeeds { content_of(pages, id) == content } else { identical(pages, old pages) }
  claim if succeeds {
    rewrites_record_alone(old pages, pages, id) and has_same_pages(old pages, pages)
  }

  claim if location_of(pages, id) != location_of(old pages, id) {
    outgrows_its_page(old pages, id, content)
  }

  _ = read_content(pages, id)
  location = location_of(pages, id)
  if can_stay(pages, id, content) {
    replace(edit pages, location, record_for(id, location, content))
    return
  }

  if can_replace(pages, id, :entry(content)) {
    replace(edit pages, id, :entry(content))
  } else {
    number = spare else panic("a record that has to move has a spare page")
    target = insert(edit pages, number, :moved(id, content))
    replace(edit pages, id, :forward(target))
  }

  // The page that it leaves keeps no pointer, so there's never a second one to follow.
  if location != id { replace(edit pages, location, :vacant) }
}

// If an entry's moved record is lost, this gives it an empty one at home, for the caller to
// replace. The slot that its pointer led to is left alone, since it may be another entry's by now.
pub fn drop_broken_pointer(edit pages: Pages, id: Address) {
  claim succeeds == is_home(slot_at(old pages, id))
  claim if fails or content_of(old pages, id) is not none { identical(pages, old pages) }
  claim if succeeds { content_of(pages, id) is not none }
  claim stays_in_own_slots(old pages, pages, id) and has_same_pages(old pages, pages)

  _ = read_content(pages, id) catch Error.broken_pointer(_) {
    replace(edit pages, id, :entry(:short("")))
  }
}

pub fn delete(edit pages: Pages, id: Address) {
  claim succeeds == is_home(slot_at(old pages, id))
  claim if succeeds { slot_at(pages, id) is :deleted } else { identical(pages, old pages) }
  claim if succeeds {
    stays_in_own_slots(old pages, pages, id) and has_same_pages(old pages, pages)
  }

  claim if description_of(old pages, id) is not none { leaves_no_strays(old pages, pages, id) }
  claim keeps_other_entries(old pages, pages, id)
  claim if is_linked(old pages) { is_linked(pages) }

  drop_broken_pointer(edit pages, id)
  free_parts(edit pages, id, kept: 0)
  location = location_of(pages, id)
  prove location == id or slot_at(pages, location) is :moved(_, _)
  spec freed = pages
  replace(edit pages, id, :deleted)
  if location != id { replace(edit pages, location, :vacant) }

  proof starts_unchanged(old pages, id)
  proof survives_new_record(old pages, freed, pages, id, parts_of(old pages, id)[..0])
  proof keeps_the_rules(old pages, pages, id)
}

// Puts as much of this text as fits into a page, as the entry's next part, and returns how many
// bytes that was. The entry's record doesn't list it yet.
pub fn add_part(
  edit pages: Pages,
  number: u32,
  id: Address,
  edit parts: List<Address>,
  text: [u8],
) -> Size {
  proved require has_room(pages, number, part_header_size + 1)

  claim result <= text.size
  claim has_same_pages(old pages, pages)
  claim if content_of(old pages, id) is not none and number != location_of(old pages, id).page {
    keeps_record(old pages, pages, id)
  }

  claim every loaded: Pages {
    if leaves_no_strays_so_far(loaded, old pages, id, old parts)
        and content_of(old pages, id) is not none {
      leaves_no_strays_so_far(loaded, pages, id, parts)
    }
  }

  claim every loaded: Pages {
    if stays_in_own_slots(loaded, old pages, id) { stays_in_own_slots(loaded, pages, id) }
  }

  claim if has_parts(old pages, id, old parts) {
    has_parts(pages, id, parts)
      and text_of(pages, parts) == text_of(old pages, old parts) + text[..result]
  }

  found = pages.get(number) else panic("a page with room is loaded")
  size = min(text.size, found.room() - part_header_size)
  position = u16.of(parts.size) else panic("a description has only a few hundred parts")
  parts.push(insert(edit pages, number, :part(Part {
    home: id,
    position,
    bytes: copy text[..size],
  })))

  prove if has_parts(old pages, id, old parts) {
    text_of(pages, old parts) == text_of(old pages, old parts)
  } by {
    same_text(old pages, pages, old parts)
  }

  size
}

// Frees all but the first `kept` of an entry's parts. Its record still lists them, so the caller
// has to replace that.
pub fn free_parts(edit pages: Pages, id: Address, kept: Size) {
  proved require content_of(pages, id) is not none, kept <= parts_of(pages, id).size
  proved require kept == 0 or description_of(pages, id) is not none

  claim has_parts(pages, id, parts_of(old pages, id)[..kept])
  claim every loaded: Pages {
    if stays_in_own_slots(loaded, old pages, id) { stays_in_own_slots(loaded, pages, id) }
  }

  claim has_same_pages(old pages, pages) and keeps_record(old pages, pages, id)
  claim every loaded: Pages {
    if leaves_no_strays(loaded, old pages, id) {
      leaves_no_strays_so_far(loaded, pages, id, parts_of(old pages, id)[..kept])
    }
  }

  claim text_of(pages, parts_of(old pages, id)[..kept])
    == text_of(old pages, parts_of(old pages, id)[..kept])

  parts = parts_of(pages, id)
  for position in kept..parts.size {
    invariant has_same_pages(old pages, pages) and keeps_record(old pages, pages, id)
    invariant has_freed(old pages, pages, id, kept, position)

    // If the entry is damaged, the slot may be out of reach, or another entry's by now.
    if slot_at(pages, parts[position]) is :part(part) and part.home == id {
      replace(edit pages, parts[position], :vacant)
    }
  }

  prove has_freed(old pages, pages, id, kept, parts.size)
  proof same_text(old pages, pages, parts[..kept])
  prove every loaded: Pages {
    if leaves_no_strays(loaded, old pages, id) {
      leaves_no_strays_so_far(loaded, pages, id, parts[..kept])
    }
  } by {
    survives_freeing(loaded, old pages, pages, id, kept)
  }
}

fn can_stay(pages: Pages, id: Address, content: Content) -> Bool {
  location = location_of(pages, id)
  can_replace(pages, location, record_for(id, location, content))
}

fn record_for(id: Address, location: Address, content: Content) -> Slot {
  if location == id { :entry(content) } else { :moved(id, content) }
}

pub fn has_room(pages: Pages, number: u32, record_size: Size) -> Bool {
  pages.get(number) is some(found) and record_size <= found.room()
}

fn can_replace(pages: Pages, address: Address, slot: Slot) -> Bool {
  pages.get(address.page) is some(found) and found.can_replace(address.slot, slot)
}

fn insert(edit pages: Pages, number: u32, take slot: Slot) -> Address {
  proved require has_room(pages, number, slot.record_size())

  claim slot_at(old pages, result) is :vacant and slot_at(pages, result) == old slot
  claim has_same_pages(old pages, pages)
  claim every other: Address {
    other == result or slot_at(pages, other) == slot_at(old pages, other)
  }

  claim every other: u32 {
    other == number or pages.get(other) == (old pages).get(other)
  }

  edit found = pages.get(number) else panic("a page with room is loaded")
  Address { page: number, slot: found.insert(slot) }
}

fn replace(edit pages: Pages, address: Address, take slot: Slot) {
  proved require can_replace(pages, address, slot)

  claim slot_at(pages, address) == old slot
  claim has_same_pages(old pages, pages)
  claim every other: Address {
    other == address or slot_at(pages, other) == slot_at(old pages, other)
  }

  claim if old slot is :vacant {
    every number: u32 { space_in(pages, number) <= space_in(old pages, number) }
  }

  edit found = pages.get(address.page) else panic("a page with room is loaded")
  found.replace(address.slot, slot)
}

// ## From the loaded pages to the whole catalog

// Each of these pages is as the catalog has it. One that the catalog doesn't have yet is empty.
pub spec fn are_loaded_from(pages: Pages, catalog: Pages) -> Bool {
  opaque

  every number: u32 {
    if pages.get(number) is some(found) { found == (catalog.get(number) else Page.empty()) }
  }
}

// `after` is the catalog `before` with these pages in place of its own.
pub spec fn is_written_back(pages: Pages, before: Pages, after: Pages) -> Bool {
  every address: Address {
    slot_at(after, address)
      == if pages.has(address.page) { slot_at(pages, address) } else { slot_at(before, address) }
  }
}

// A change to a few loaded pages keeps the rules in whatever catalog they came from.
pub proof fn holds_of_catalog(
  loaded: Pages,
  changed: Pages,
  id: Address,
  before: Pages,
  after: Pages,
) {
  require stays_in_own_slots(loaded, changed, id), has_same_pages(loaded, changed)
  require is_whole_or_deleted(changed, id)
  require are_loaded_from(loaded, before), is_written_back(changed, before, after)

  claim slot_at(before, id) == slot_at(loaded, id) and slot_at(after, id) == slot_at(changed, id)
  claim content_of(after, id) == content_of(changed, id)
  claim description_of(after, id) == description_of(changed, id)
  claim every content: Content {
    if outgrows_its_page(loaded, id, content) { outgrows_its_page(before, id, content) }
  }

  claim keeps_other_entries(before, after, id)
  claim if leaves_no_strays(loaded, changed, id) {
    content_of(before, id) == content_of(loaded, id)
      and description_of(before, id) == description_of(loaded, id)
      and (not is_linked(before) or is_linked(after))
  }

  same_description(changed, after, id)
  if leaves_no_strays(loaded, changed, id) {
    same_description(loaded, before, id)
    prove leaves_no_strays(before, after, id)
  }

  keeps_the_rules(before, after, id)
}

proof fn keeps_the_rules(before: Pages, after: Pages, id: Address) {
  require stays_in_own_slots(before, after, id)

  claim keeps_other_entries(before, after, id)
  claim if leaves_no_strays(before, after, id) and is_linked(before) { is_linked(after) }

  prove every other: Address {
    if other != id { content_of(after, other) == content_of(before, other) }
  }

  prove every other: Address {
    if other != id {
      description_of(after, other) == description_of(before, other)
    }
  } by {
    same_description(before, after, other)
  }
}

// The slot is vacant, or is this entry's own.
spec fn is_vacant_or_own(pages: Pages, id: Address, address: Address) -> Bool {
  match slot_at(pages, address) {
    :vacant => true
    :moved(home, _) => home == id
    :part(part) => part.home == id
    else => address == id
  }
}

spec fn is_own_part(pages: Pages, id: Address, address: Address) -> Bool {
  slot_at(pages, address) is :part(part) and part.home == id
}

// A description depends only on the entry's record and its own parts.
pub proof fn same_description(a: Pages, b: Pages, id: Address) {
  require content_of(a, id) == content_of(b, id)
  require every address in parts_of(a, id) {
    slot_at(a, address) == slot_at(b, address)
      or not (is_own_part(a, id, address) or is_own_part(b, id, address))
  }

  claim description_of(a, id) == description_of(b, id)

  if has_parts(a, id, parts_of(a, id)) { same_text(a, b, parts_of(a, id)) }
}

proof fn same_text(a: Pages, b: Pages, parts: [Address]) {
  require every address in parts { slot_at(a, address) == slot_at(b, address) }

  claim text_of(a, parts) == text_of(b, parts)

  if parts.size > 0 { same_text(a, b, parts[..parts.size - 1]) }
}

// ## The steps of a change

pub proof fn starts_unchanged(pages: Pages, id: Address) {
  claim stays_in_own_slots(pages, pages, id) and has_same_pages(pages, pages)
  claim if description_of(pages, id) is not none { leaves_no_strays(pages, pages, id) }
}

// The entry's own parts that are listed in `from..to` are now vacant, and nothing else differs.
spec fn has_freed(before: Pages, after: Pages, id: Address, from: Int, to: Int) -> Bool {
  every address: Address {
    slot_at(after, address)
      == if is_own_part(before, id, address)
          and any i in from..to { parts_of(before, id).get(i) == address } {
            :vacant
          } else {
            slot_at(before, address)
          }
  }
}

proof fn survives_freeing(loaded: Pages, before: Pages, after: Pages, id: Address, kept: Size) {
  require leaves_no_strays(loaded, before, id), description_of(before, id) is not none
  require kept <= parts_of(before, id).size,
    has_freed(before, after, id, kept, parts_of(before, id).size)

  claim leaves_no_strays_so_far(loaded, after, id, parts_of(before, id)[..kept])
}

pub proof fn survives_new_record(
  loaded: Pages,
  before: Pages,
  after: Pages,
  id: Address,
  parts: [Address],
) {
  require stays_in_own_slots(loaded, before, id), has_parts(before, id, parts)
  require rewrites_record_alone(before, after, id)

  claim stays_in_own_slots(loaded, after, id) and has_parts(after, id, parts)
  claim if leaves_no_strays_so_far(loaded, before, id, parts) {
    leaves_no_strays_so_far(loaded, after, id, parts)
  }

  claim text_of(after, parts) == text_of(before, parts)

  same_text(before, after, parts)
}

// Any page that's new to `after` is as it is in `source`.
pub spec fn adds_pages(before: Pages, after: Pages, source: Pages) -> Bool {
  every number: u32 {
    after.get(number) == if before.has(number) { before.get(number) } else { source.get(number) }
  }
}

pub proof fn survives_loading(
  loaded: Pages,
  pages: Pages,
  more_loaded: Pages,
  more_pages: Pages,
  id: Address,
  parts: [Address],
) {
  require stays_in_own_slots(loaded, pages, id), has_same_pages(loaded, pages)
  require content_of(pages, id) is not none, has_parts(pages, id, parts)
  require adds_pages(loaded, more_loaded, more_loaded), adds_pages(pages, more_pages, more_loaded)

  claim stays_in_own_slots(more_loaded, more_pages, id) and has_parts(more_pages, id, parts)
  claim if leaves_no_strays_so_far(loaded, pages, id, parts) {
    leaves_no_strays_so_far(more_loaded, more_pages, id, parts)
  }

  claim keeps_record(pages, more_pages, id)
  claim text_of(more_pages, parts) == text_of(pages, parts)

  if leaves_no_strays_so_far(loaded, pages, id, parts) { same_description(loaded, more_loaded, id) }
  same_text(pages, more_pages, parts)
}
