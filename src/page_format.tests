fn page_of(slots: List<Slot>) -> Page { Page.of_slots(slots) else panic("the slots fit") }

fn sample_page() -> Page {
  page_of([
    :entry(:short("ab")),
    :deleted,
    :forward(Address { page: 7, slot: 1 }),
    :vacant,
    :moved(Address { page: 258, slot: 3 }, :short("c")),
  ])
}

test "the format, worked by hand" {
  body = encode(sample_page())
  expect body[..2] == [5, 0]
  expect body[2..7] == [1, 0xfa, 0x1f, 2, 0]
  expect body[7..12] == [4, 0xfa, 0x1f, 0, 0]
  expect body[12..17] == [2, 0xf4, 0x1f, 6, 0]
  expect body[17..22] == [0, 0xf4, 0x1f, 0, 0]
  expect body[22..27] == [3, 0xed, 0x1f, 7, 0]
  expect body[27..0x1fed].all(byte => byte == 0)
  expect body[0x1fed..] == [2, 1, 0, 0, 3, 0, 'c', 7, 0, 0, 0, 1, 0, 'a', 'b']
}

fn page_of_long_descriptions() -> Page {
  (home, other) = (Address { page: 258, slot: 3 }, Address { page: 7, slot: 1 })
  page_of([
    :entry(:long(Index { checksum: 0x0a0b0c0d, parts: [other, home] })),
    :moved(home, :long(Index { checksum: 9, parts: [other] })),
    :part(Part { home, position: 260, bytes: [0xe2, 0x82] }),
  ])
}

test "the format of indexes and parts, worked by hand" {
  body = encode(page_of_long_descriptions())
  expect body[..17] == [3, 0, 5, 0xec, 0x1f, 16, 0, 6, 0xdc, 0x1f, 16, 0, 7, 0xd2, 0x1f, 10, 0]
  expect body[0x1fec..] == [0xd, 0xc, 0xb, 0xa, 7, 0, 0, 0, 1, 0, 2, 1, 0, 0, 3, 0]
  expect body[0x1fdc..0x1fec] == [2, 1, 0, 0, 3, 0, 9, 0, 0, 0, 7, 0, 0, 0, 1, 0]
  expect body[0x1fd2..0x1fdc] == [2, 1, 0, 0, 3, 0, 4, 1, 0xe2, 0x82]
  expect decode(body) == page_of_long_descriptions()
}

test "an index or a part that's cut short is refused" {
  (at, size) = each((5, u8(15)), (5, u8(3)), (10, u8(9)), (15, u8(7)))
  var body = encode(page_of_long_descriptions())
  body[at] = size
  expect decode(body) is none
}

test "a page reads back as it was written" (slots: List<Slot>) {
  var written = Page.empty()
  for slot in slots {
    if slot.record_size() <= written.room() { _ = written.insert(slot) }
  }

  expect decode(encode(written)) == written
}

test "a page whose records touch its directory reads back" {
  longest =
    page_of([:moved(Address { page: 1, slot: 1 }, :short("x".repeat(page.max_content_size)))])
  crowded = page_of(List.filled(1635, Slot.deleted) + [Slot.entry(:short("sixsix"))])
  for full in [longest, crowded] {
    expect full.free_space() == 0
    expect decode(encode(full)) == full
  }
}

test "bytes that aren't a page are refused" {
  (at, byte) = each(
    (2, u8(8)),                 // an unknown kind
    (4, u8(0x20)),              // a record that starts past the end
    (15, u8(5)),                // a forwarding pointer that's too short
    (body_size - 1, u8(0xff)),  // a description that isn't UTF-8
    (1, u8(7)),                 // more slots than a page can have
  )
  var body = encode(sample_page())
  body[at] = byte
  expect decode(body) is none
}

test "records that overlap can't add up to more than a page" {
  var body = encode(page_of([:entry(:short("x".repeat(5000))), :deleted]))
  body.copy_items(directory_offset(0), directory_offset(1), directory_entry_size)
  expect decode(body) is none
}
