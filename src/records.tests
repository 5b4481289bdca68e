fn empty_pages() -> Pages {
  Map.of_pairs([(u32(1), Page.empty()), (2, Page.empty()), (3, Page.empty())])
}

test "entries are read back by their page and slot" {
  var pages = empty_pages()
  cent = add(edit pages, 1, "1909-S VDB cent")
  dime = add(edit pages, 1, "1916-D dime")
  expect "{cent} {dime}" == "1:0 1:1"
  expect read(pages, cent) == "1909-S VDB cent" and read(pages, dime) == "1916-D dime"
  expect ids_on_page(pages, 1) == [cent, dime] and ids_on_page(pages, 2) == []
}

test "an identifier that was never given out finds nothing" {
  var pages = empty_pages()
  _ = add(edit pages, 1, "cent")
  id = each(Address { page: 1, slot: 1 }, Address { page: 9, slot: 0 })
  expect read(pages, id) fails :no_such_entry(_)
  expect delete(edit pages, id) fails :no_such_entry(_)
}

test "a deleted entry's identifier isn't given to another coin" {
  var pages = empty_pages()
  sold = add(edit pages, 1, "cent")
  delete(edit pages, sold)
  dime = add(edit pages, 1, "dime")
  expect read(pages, sold) fails :no_such_entry(_)
  expect ids_on_page(pages, 1) == [dime]
}
