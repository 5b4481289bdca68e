fn entry_of_size(size: Size) -> Slot { :entry(:short("x".repeat(size))) }

const elsewhere = Address { page: 9, slot: 0 }

test "a page can be filled to its last byte" {
  var page = Page.empty()
  expect page.insert(entry_of_size(8000)) == 0
  expect page.room() == 176
  expect page.insert(entry_of_size(176)) == 1
  expect page.free_space() == 0
  expect page.can_replace(1, entry_of_size(176)) and not page.can_replace(1, entry_of_size(177))
}

test "the longest description can move to an empty page" {
  moved = Slot.moved(elsewhere, :short("x".repeat(max_content_size)))
  expect moved.record_size() == Page.empty().room()
}

test "the space that several records give up can all go to one" {
  var page = Page.empty()
  for _ in 0..4 { _ = page.insert(entry_of_size(2000)) }
  page.replace(0, :deleted)
  page.replace(2, entry_of_size(1000))
  expect page.can_replace(1, entry_of_size(5166)) and not page.can_replace(1, entry_of_size(5167))
}

test "even an empty entry in a full page can become a forwarding pointer" {
  var page = Page.empty()
  _ = page.insert(entry_of_size(0))
  _ = page.insert(entry_of_size(page.room()))
  expect page.free_space() == 0 and page.can_replace(0, :forward(elsewhere))
}

test "a vacant slot is used again, and a deleted one isn't" {
  var page = Page.empty()
  for slot in [entry_of_size(9), :moved(elsewhere, :short("guest")), entry_of_size(9)] {
    _ = page.insert(slot)
  }

  page.replace(0, :deleted)
  page.replace(1, :vacant)
  expect page.insert(entry_of_size(9)) == 1
  expect page.insert(entry_of_size(9)) == 3
}

test "vacant slots at the end of the directory give their space back" {
  var page = Page.empty()
  for _ in 0..2 { _ = page.insert(:moved(elsewhere, :short("guest"))) }
  page.replace(0, :vacant)
  page.replace(1, :vacant)
  expect page == Page.empty()
}

test "an identifier is read as it was printed" (id: Address) { expect Address.read("{id}") == id }

test "the largest identifier is read" {
  expect Address.read("4294967295:65535") == Address { page: u32.max_value(), slot: 65535 }
}
