fn empty_pages() -> Pages {
  Map.of_pairs([(u32(1), Page.empty()), (2, Page.empty()), (3, Page.empty())])
}

test "entries are read back by their page and slot" {
  var pages = empty_pages()
  cent = add(edit pages, 1, "1909-S VDB cent")
  dime = add(edit pages, 1, "1916-D dime")
  expect "{cent} {dime}" == "1:0 1:1"
  expect read(pages, cent) == "1909-S VDB cent" and read(pages, dime) == "1916-D dime"
  expect ids_on_page(pages, 1) == [cent, dime] and ids_on_page(pages, 2) == []
}

test "an identifier that was never given out finds nothing" {
  var pages = empty_pages()
  _ = add(edit pages, 1, "cent")
  id = each(Address { page: 1, slot: 1 }, Address { page: 9, slot: 0 })
  expect read(pages, id) fails :no_such_entry(_)
  expect delete(edit pages, id) fails :no_such_entry(_)
}

test "a deleted entry's identifier isn't given to another coin" {
  var pages = empty_pages()
  sold = add(edit pages, 1, "cent")
  delete(edit pages, sold)
  dime = add(edit pages, 1, "dime")
  expect read(pages, sold) fails :no_such_entry(_)
  expect ids_on_page(pages, 1) == [dime]
}

fn text_of_size(size: Size) -> page.ShortDescription { "x".repeat(size) }

fn at(number: u32, slot: u16) -> Address { Address { page: number, slot } }

const coin = Address { page: 1, slot: 0 }
const neighbor = Address { page: 1, slot: 1 }

// Page 1 has room for `coin` to grow to 176 bytes.
fn crowded_pages() -> Pages {
  var pages = empty_pages()
  expect add(edit pages, 1, "cent") == coin
  expect add(edit pages, 1, text_of_size(8000)) == neighbor
  pages
}

test "a record stays until its page is one byte short, and then leaves a pointer" {
  var pages = crowded_pages()
  update(edit pages, coin, :short(text_of_size(176)), 2)
  expect slot_at(pages, coin) == :entry(:short(text_of_size(176)))

  update(edit pages, coin, :short(text_of_size(177)), 2)
  expect slot_at(pages, coin) == :forward(at(2, 0))
  expect read(pages, coin) == text_of_size(177)
}

test "a record that moves again is still one pointer away" {
  var pages = crowded_pages()
  update(edit pages, coin, :short(text_of_size(200)), 2)
  _ = add(edit pages, 2, text_of_size(7000))
  update(edit pages, coin, :short(text_of_size(1170)), 3)
  expect slot_at(pages, coin) == :forward(at(2, 0))

  update(edit pages, coin, :short(text_of_size(1171)), 3)
  expect slot_at(pages, coin) == :forward(at(3, 0))
  expect slot_at(pages, at(2, 0)) == :vacant
  expect read(pages, coin) == text_of_size(1171)
}

test "a moved record goes back home only when it has to move anyway" {
  var pages = crowded_pages()
  update(edit pages, coin, :short(text_of_size(200)), 2)
  _ = add(edit pages, 2, text_of_size(7000))
  delete(edit pages, neighbor)
  update(edit pages, coin, :short("cent"), none)
  expect slot_at(pages, coin) == :forward(at(2, 0))

  update(edit pages, coin, :short(text_of_size(2000)), none)
  expect slot_at(pages, coin) == :entry(:short(text_of_size(2000)))
  expect slot_at(pages, at(2, 0)) == :vacant
}

test "the slot that a record has moved to isn't an identifier" {
  var pages = crowded_pages()
  update(edit pages, coin, :short(text_of_size(200)), 2)
  expect ids_on_page(pages, 1) == [coin, neighbor] and ids_on_page(pages, 2) == []
  expect read(pages, at(2, 0)) fails :no_such_entry(_)
  expect update(edit pages, at(2, 0), :short("dime"), none) fails :no_such_entry(_)
  expect delete(edit pages, at(2, 0)) fails :no_such_entry(_)
}

test "deleting a moved entry frees its record too" {
  var pages = crowded_pages()
  update(edit pages, coin, :short(text_of_size(200)), 2)
  delete(edit pages, coin)
  expect slot_at(pages, coin) == :deleted and pages.get(2) == Page.empty()
}

test "a pointer to another coin's record is reported, and deleting it spares that record" {
  var pages = crowded_pages()
  update(edit pages, coin, :short(text_of_size(200)), 2)
  replace(edit pages, neighbor, :forward(at(2, 0)))
  expect read(pages, neighbor) fails :broken_pointer(_)

  delete(edit pages, neighbor)
  expect slot_at(pages, neighbor) == :deleted and read(pages, coin) == text_of_size(200)
}

// ## Long descriptions

fn part_of(home: Address, position: u16, bytes: [u8]) -> Slot {
  :part(page.Part { home, position, bytes: copy bytes })
}

// The description of `coin` is "5 € proof", which is cut in the middle of its euro sign.
fn pages_with_parts() -> Pages {
  var pages = crowded_pages()
  text = "5 € proof".bytes
  first = insert(edit pages, 3, part_of(coin, 0, text[..3]))
  second = insert(edit pages, 2, part_of(coin, 1, text[3..]))
  index = Index { checksum: crc.crc32c(0, text), parts: [first, second] }
  update(edit pages, coin, :long(index), none)
  pages
}

test "a long description is its parts in order, and they aren't identifiers" {
  pages = pages_with_parts()
  expect read(pages, coin) == "5 € proof"
  expect read(pages, at(2, 0)) fails :no_such_entry(_)
  expect ids_on_page(pages, 2) == [] and ids_on_page(pages, 3) == []
}

test "a part that's missing, another coin's, out of place or out of date is reported" {
  var pages = pages_with_parts()
  rest = "5 € proof".bytes[3..]
  wrong = each(
    Slot.vacant,
    part_of(neighbor, 1, rest),
    part_of(coin, 0, rest),
    part_of(coin, 1, rest[..2]),
  )
  replace(edit pages, at(2, 0), wrong)
  expect read(pages, coin) fails :broken_parts(_)
}
