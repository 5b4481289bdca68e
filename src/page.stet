// One slotted page, as it's held in memory.
//
// A Page has no offsets. Those are chosen afresh whenever it's written, which compacts it, so all
// of its free space is always usable.

pub const page_size = 8192
pub const checksum_size = 4
pub const slot_count_size = 2
pub const directory_entry_size = 5
pub const address_size = 6
pub const part_header_size = address_size + 2

// The bytes that the slot directory and the records share.
pub const capacity = page_size - checksum_size - slot_count_size

// The most that a record can hold and still move, since it fits in an otherwise empty page along
// with the address of its home.
pub const max_content_size = capacity - directory_entry_size - address_size
pub const max_description_size = 1_000_000

pub type Description = Text where it.size <= max_description_size
pub type ShortDescription = Text where it.size <= max_content_size

pub data TooLong {}

TooLong is Shown {
  fn text(self) -> LogLine {
    "a description can have at most {max_description_size} bytes"
  }
}

// A slot in the file. An entry's identifier is the address of the slot that it was added to, which
// is called its home.
pub data Address { page: u32, slot: u16 }

pub Address is Shown {
  fn text(self) -> Text { "{@page}:{@slot}" }
}

pub Address is FromText {
  misfit = "must be a page and a slot, as in 2:0"

  fn read(text: Str) -> Address? {
    (page, some(slot)) = text.cut(':') else return none
    Address {
      page: try u32.of(try page.parse_digits(10)),
      slot: try u16.of(try slot.parse_digits(10)),
    }
  }
}

// What an entry's record holds. A description that's too long for one is cut into parts.
pub type Content = short(ShortDescription) | long(Index)

// Says where a long description's parts are, in order. The checksum is a CRC-32C of the whole text,
// so that parts from different times can't pass for one description.
pub data Index { checksum: u32, parts: PartAddresses }

pub type PartAddresses = List<Address>
  where it.size <= (max_content_size - checksum_size) / address_size

// A part may begin or end in the middle of a character. Positions count from 0.
pub data Part { home: Address, position: u16, bytes: PartBytes }

pub type PartBytes = List<u8> where it.size <= capacity - directory_entry_size - part_header_size

pub fn Content.size(self) -> Size {
  claim result <= max_content_size

  match self {
    :short(description) => description.size
    :long(index) => checksum_size + index.parts.size * address_size
  }
}

pub type Slot =
  | vacant                                  // free to use, as it's never been an identifier
  | entry(Content)                          // an entry that's at home
  | forward(Address)                        // the home of an entry that has moved
  | moved(home: Address, content: Content)  // where that entry is now
  | part(Part)                              // some of a long description
  | deleted                                 // keeps an identifier from being used again

pub const vacant_slot = Slot.vacant

// The bytes that a slot's record takes up. Even the shortest entry reserves enough for a forwarding
// pointer, or it couldn't leave a full page.
pub fn Slot.record_size(self) -> Size {
  claim result <= capacity - directory_entry_size

  match self {
    :vacant | :deleted => 0
    :entry(content) => max(content.size(), address_size)
    :forward(_) => address_size
    :moved(_, content) => address_size + content.size()
    :part(part) => part_header_size + part.bytes.size
  }
}

// The bytes that these slots take up in a compacted page.
pub fn space_used(slots: [Slot]) -> Int {
  slots.sum(slot => directory_entry_size + slot.record_size())
}

pub type Page { pub readonly slots: List<Slot> = [] }
  claim space_used(@slots) <= capacity

pub fn Page.empty() -> Page { Page {} }

// Returns none if the slots don't fit in a page.
pub fn Page.of_slots(take slots: List<Slot>) -> Page? {
  if space_used(slots) <= capacity { Page { slots } } else { none }
}

// The slots past the end of the directory are vacant.
pub fn Page.slot(self, index: u16) -> read Slot { @slots.get(index) else vacant_slot }

// A deleted entry's slot counts as use, since nothing else keeps its identifier from another coin.
pub fn Page.is_in_use(self) -> Bool { @slots.any(slot => slot is not :vacant) }

pub fn Page.free_space(self) -> Int { capacity - space_used(@slots) }

// The size of the largest record that `insert` can take. It's negative if not even a slot fits.
pub fn Page.room(self) -> Int {
  if @slots.has(:vacant) { @free_space() } else { @free_space() - directory_entry_size }
}

// Puts a record in the first vacant slot, and returns that slot's index.
pub fn Page.insert(edit self, take slot: Slot) -> u16 {
  proved require slot.record_size() <= @room()

  claim (old self).slot(result) is :vacant and @slot(result) == old slot
  claim every other: u16 { other == result or @slot(other) == (old self).slot(other) }

  if @slots.find(:vacant) is some(index) {
    @slots[index] = slot
    return u16(index)
  }

  @slots.push(slot)
  u16(@slots.size - 1)
}

// Whether the page, once it's compacted, has room for this record in place of the slot's own.
pub fn Page.can_replace(self, index: u16, slot: Slot) -> Bool {
  index < @slots.size and slot.record_size() <= @free_space() + @slots[index].record_size()
}

pub fn Page.replace(edit self, index: u16, take slot: Slot) {
  proved require @can_replace(index, slot)

  claim @slot(index) == old slot
  claim every other: u16 { other == index or @slot(other) == (old self).slot(other) }
  claim if old slot is :vacant { space_used(@slots) <= space_used(old @slots) }

  @slots[index] = slot

  // Vacant slots at the end of the directory give their space back. The others can't, since that
  // would renumber the slots after them.
  while @slots.last() is some(:vacant) { @slots.pop() }
}
