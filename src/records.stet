// What each command does to the slots. Nothing here touches the disk: the caller first loads the
// pages that a function looks at, and afterward saves the ones that changed.

import ./page { Address, Description, Page, Slot }

// Some or all of a catalog's slotted pages, by number.
pub type Pages = Map<u32, Page>

pub type Error = no_such_entry(Address)

Error is Shown {
  fn text(self) -> LogLine {
    match self {
      :no_such_entry(id) => "there's no entry {id}"
    }
  }
}

// The description that an identifier stands for, if any. The claims below are stated with this.
pub spec fn description_of(pages: Pages, id: Address) -> Description? {
  if slot_at(pages, id) is :entry(description) { description } else { none }
}

// Whether every identifier but `id` stands for what it did before.
spec fn keeps_other_entries(before: Pages, after: Pages, id: Address) -> Bool {
  every other: Address {
    other == id or description_of(after, other) == description_of(before, other)
  }
}

pub fn slot_at(pages: Pages, address: Address) -> Slot {
  if pages.get(address.page) is some(found) { found.slot(address.slot) } else { :vacant }
}

// Adds an entry to a page that has room for it, and returns its identifier.
pub fn add(edit pages: Pages, number: u32, description: Description) -> Address {
  proved require has_room(pages, number, :entry(description))

  claim slot_at(old pages, result) is :vacant
  claim description_of(pages, result) == description
  claim keeps_other_entries(old pages, pages, result)

  insert(edit pages, number, :entry(description))
}

pub fn read(pages: Pages, id: Address) -> Description {
  claim fails == (description_of(pages, id) is none)
  claim if succeeds { description_of(pages, id) == result }

  :entry(description) = slot_at(pages, id) else fail Error.no_such_entry(id)
  description
}

pub fn delete(edit pages: Pages, id: Address) {
  claim fails == (description_of(old pages, id) is none)
  claim if succeeds { slot_at(pages, id) is :deleted } else { identical(pages, old pages) }
  claim keeps_other_entries(old pages, pages, id)

  _ = read(pages, id)
  replace(edit pages, id, :deleted)
}

// The identifiers of the entries whose home is this page, in order.
pub fn ids_on_page(pages: Pages, number: u32) -> List<Address> {
  claim every id: Address {
    result.has(id) == (id.page == number and is_home(slot_at(pages, id)))
  }

  claim every i in 1..result.size { result[i - 1].slot < result[i].slot }

  var ids = List<Address>()
  found = pages.get(number) else return ids
  for index, slot in found.slots {
    invariant every id: Address {
      ids.has(id) == (id.page == number and id.slot < index and is_home(slot_at(pages, id)))
    }

    invariant every i in 1..ids.size { ids[i - 1].slot < ids[i].slot }

    if is_home(slot) { ids.push(Address { page: number, slot: u16(index) }) }
  }

  ids
}

fn is_home(slot: Slot) -> Bool { slot is :entry(_) | :forward(_) }

pub fn has_room(pages: Pages, number: u32, slot: Slot) -> Bool {
  pages.get(number) is some(found) and slot.record_size() <= found.room()
}

fn can_replace(pages: Pages, address: Address, slot: Slot) -> Bool {
  pages.get(address.page) is some(found) and found.can_replace(address.slot, slot)
}

fn insert(edit pages: Pages, number: u32, take slot: Slot) -> Address {
  proved require has_room(pages, number, slot)

  claim slot_at(old pages, result) is :vacant and slot_at(pages, result) == old slot
  claim every other: Address {
    other == result or slot_at(pages, other) == slot_at(old pages, other)
  }

  edit found = pages.get(number) else panic("a page with room is loaded")
  Address { page: number, slot: found.insert(slot) }
}

fn replace(edit pages: Pages, address: Address, take slot: Slot) {
  proved require can_replace(pages, address, slot)

  claim slot_at(pages, address) == old slot
  claim every other: Address {
    other == address or slot_at(pages, other) == slot_at(old pages, other)
  }

  edit found = pages.get(address.page) else panic("a page with room is loaded")
  found.replace(address.slot, slot)
}
