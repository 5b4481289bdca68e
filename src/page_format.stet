// A slotted page as bytes. Numbers are little-endian.
//
//   2 bytes       the number of slots
//   5 bytes each  the slot directory: a kind (1 byte), and a record's offset (2) and size (2)
//   zeros         the free space, always in one piece
//   the rest      the records, packed from the end of the page toward the directory
//
// The kinds are 0 vacant, 1 entry, 2 forward, 3 moved and 4 deleted. An entry's record is its
// description in UTF-8, and a forwarding pointer's is a page (4 bytes) and a slot (2). A moved
// record has the address of its home in that form, and then its description.
//
// Kinds 5 and 6 are like 1 and 3, with an index in place of the description: a checksum (4 bytes),
// and then the address of each part. Kind 7 is a part, which has the address of its entry's home,
// its position (2 bytes) and then its share of the text.

must not panic

import ./page {
  Address, Content, Index, Page, Part, PartAddresses, PartBytes, ShortDescription, Slot,
  address_size, directory_entry_size, part_header_size, slot_count_size, space_used,
}

// A page without its checksum.
pub const body_size = page.page_size - page.checksum_size

pub fn encode(page: Page) -> List<u8> {
  claim result.size == body_size
  claim holds_slots(result, page.slots)

  var body = List.filled(body_size, u8(0)), records_start = body_size
  body.store_le16(0, u16(page.slots.size))
  for index, slot in page.slots {
    invariant body.size == body_size and records_start <= body_size
    invariant body.le16(0) == u16(page.slots.size)
    invariant records_start >= directory_offset(index) + space_used(page.slots[index..])
    invariant every done in 0..index { holds_slot(body, done, page.slots[done], records_start) }

    prove space_used(page.slots[index + 1..])
      >= directory_entry_size * (page.slots.size - index - 1)
    spec before = body
    record = encode_record(slot)
    offset = records_start - record.size
    prove directory_offset(page.slots.size) <= offset
    write_slot(edit body, index, kind_of(slot), offset, record)
    prove every done in 0..index { holds_slot(body, done, page.slots[done], offset) } by {
      still_holds(before, body, done, page.slots[done], records_start)
    }

    records_start = offset
  }

  body
}

// Returns none if the bytes aren't a slotted page.
pub fn decode(body: [u8]) -> Page? {
  claim every page: Page {
    if holds_slots(body, page.slots) { result == page }
  }

  count = try body.le16(0)
  var slots = List<Slot>()
  for index in 0..count {
    invariant every page: Page {
      if holds_slots(body, page.slots) { slots == page.slots[..index] }
    }

    slots.push(try decode_slot(body, index))
  }

  Page.of_slots(slots)
}

// Writes a record, and the directory's entry for it.
fn write_slot(edit body: [u8], index: Size, kind: u8, offset: Size, record: [u8]) {
  require body.size == body_size,
    directory_offset(index) + directory_entry_size <= offset <= body_size - record.size

  claim body[offset..offset + record.size] == record
  claim body[directory_offset(index)] == kind
  claim body.le16(directory_offset(index) + 1) == u16(offset)
  claim body.le16(directory_offset(index) + 3) == u16(record.size)
  claim every at in 0..body_size {
    if at < directory_offset(index) or at >= offset + record.size { body[at] == (old body)[at] }
  }

  at = directory_offset(index)
  body[at] = kind
  body.store_le16(at + 1, u16(offset))
  body.store_le16(at + 3, u16(record.size))
  body[offset..offset + record.size].copy_from(record)
}

fn directory_offset(index: Size) -> Int { slot_count_size + index * directory_entry_size }

fn kind_of(slot: Slot) -> u8 {
  match slot {
    :vacant => 0
    :entry(:short(_)) => 1
    :forward(_) => 2
    :moved(_, :short(_)) => 3
    :deleted => 4
    :entry(:long(_)) => 5
    :moved(_, :long(_)) => 6
    :part(_) => 7
  }
}

fn encode_record(slot: Slot) -> List<u8> {
  claim result.size <= slot.record_size()
  claim result == record_bytes(slot)

  match slot {
    :vacant | :deleted => []
    :entry(content) => encode_content(content)
    :forward(target) => encode_address(target)
    :moved(home, content) => encode_address(home) + encode_content(content)
    :part(part) => encode_address(part.home) + part.position.le_bytes()[..] + part.bytes
  }
}

fn encode_content(content: Content) -> List<u8> {
  claim result.size == content.size()
  claim result == content_bytes(content)

  match content {
    :short(description) => copy description.bytes
    :long(index) => {
      var bytes = List<u8>()
      bytes.put_le32(index.checksum)
      for done, address in index.parts {
        invariant bytes + addresses_bytes(index.parts[done..]) == content_bytes(content)

        bytes.append(encode_address(address))
      }

      bytes
    }
  }
}

fn encode_address(address: Address) -> List<u8> {
  var bytes = List<u8>()
  bytes.put_le32(address.page)
  bytes.put_le16(address.slot)
  bytes
}

fn decode_slot(body: [u8], index: Size) -> Slot? {
  claim every slot: Slot {
    if holds_slot(body, index, slot, 0) { result == slot }
  }

  at = directory_offset(index)
  offset = Int(try body.le16(at + 1))
  size = Int(try body.le16(at + 3))
  decode_record(try body.get(at), try body.slice(offset, offset + size))
}

fn decode_record(kind: u8, record: [u8]) -> Slot? {
  claim every slot: Slot {
    if kind == kind_of(slot) and record == record_bytes(slot) { result == slot }
  }

  match kind {
    0 => :vacant
    1 => :entry(try decode_short(record))
    2 => :forward(try decode_address(record))
    3 => :moved(try decode_address(record), try decode_short(record[address_size..]))
    4 => :deleted
    5 => :entry(try decode_long(record))
    6 => :moved(try decode_address(record), try decode_long(record[address_size..]))
    7 => :part(try decode_part(record))
    else => none
  }
}

fn decode_address(record: [u8]) -> Address? {
  claim every address: Address {
    if record.starts_with(address_bytes(address)) { result == address }
  }

  Address { page: try record.le32(0), slot: try record.le16(4) }
}

fn decode_short(bytes: [u8]) -> Content? { :short(try ShortDescription.of(try bytes.utf8())) }

fn decode_long(bytes: [u8]) -> Content? {
  claim every index: Index {
    if bytes == content_bytes(:long(index)) { result == :long(index) }
  }

  checksum = try bytes.le32(0)
  var parts = List<Address>(), rest = bytes[page.checksum_size..]
  while not rest.is_empty() {
    invariant every index: Index {
      if bytes == content_bytes(:long(index)) {
        parts.size <= index.parts.size
          and parts == index.parts[..parts.size]
          and rest == addresses_bytes(index.parts[parts.size..])
      }
    }

    parts.push(try decode_address(rest))
    rest = rest[address_size..]
  }

  :long(Index { checksum, parts: try PartAddresses.of(parts) })
}

fn decode_part(record: [u8]) -> Part? {
  claim every part: Part {
    if record == record_bytes(:part(part)) { result == part }
  }

  Part {
    home: try decode_address(record),
    position: try record.le16(address_size),
    bytes: try PartBytes.of(copy record[part_header_size..]),
  }
}

// ## Proofs

// Every page reads back as it was written.
pub proof fn reads_back(page: Page) { claim decode(encode(page)) == page }

spec fn holds_slots(body: [u8], slots: [Slot]) -> Bool {
  body.le16(0) is some(count)
    and count == slots.size
    and every index in 0..slots.size { holds_slot(body, index, slots[index], 0) }
}

// Whether the directory's entry at `index` leads to this slot's record, at or after `lowest`.
spec fn holds_slot(body: [u8], index: Int, slot: Slot, lowest: Int) -> Bool {
  at = slot_count_size + index * directory_entry_size
  body.get(at) == kind_of(slot)
    and body.le16(at + 1) is some(offset)
    and body.le16(at + 3) is some(size)
    and offset >= lowest
    and offset + size <= body.size
    and body[offset..offset + size] == record_bytes(slot)
}

spec fn record_bytes(slot: Slot) -> [u8] {
  match slot {
    :vacant | :deleted => []
    :entry(content) => content_bytes(content)
    :forward(target) => address_bytes(target)
    :moved(home, content) => address_bytes(home) + content_bytes(content)
    :part(part) => address_bytes(part.home) + part.position.le_bytes()[..] + part.bytes
  }
}

spec fn content_bytes(content: Content) -> [u8] {
  match content {
    :short(description) => description.bytes
    :long(index) => index.checksum.le_bytes()[..] + addresses_bytes(index.parts)
  }
}

spec fn addresses_bytes(addresses: [Address]) -> [u8] {
  claim result.size == addresses.size * address_size

  first = addresses.first() else return []
  address_bytes(first) + addresses_bytes(addresses[1..])
}

spec fn address_bytes(address: Address) -> [u8] {
  address.page.le_bytes()[..] + address.slot.le_bytes()[..]
}

// Writing between a slot's directory entry and the lowest record leaves that slot as it was.
proof fn still_holds(before: [u8], after: [u8], index: Int, slot: Slot, lowest: Int) {
  require before.size == after.size, index >= 0, holds_slot(before, index, slot, lowest)
  require every at in 0..before.size {
    if at < slot_count_size + (index + 1) * directory_entry_size or at >= lowest {
      after[at] == before[at]
    }
  }

  claim holds_slot(after, index, slot, lowest)
}
