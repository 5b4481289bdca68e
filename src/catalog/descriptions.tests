import random
import system { FakeDisk }

with Fs, Disk, FileInfo, FileControl = FakeDisk.new()

test "long and short descriptions agree with a plain map, and no room is lost" (seed: u32) {
  set_time_limit(120s)
  var history = History.begin(seed, Mix { adds: 2, updates: 3, appends: 4, deletes: 1 })
  for _ in 0..40 {
    page_count = count_pages()
    history.advance()
    history.expect_catalog_to_match()

    slots = slots_on_disk()
    expect_map_is_current(slots)
    for id, description in history.model {
      expect listed_parts(slots, id).is_empty() == (description.size <= 8175)
    }

    // The file grows only when none of its pages is empty.
    if count_pages() > page_count {
      expect layout("shop").all((_, found) => found != Page.empty())
    }
  }
}

test "a long description's room is used again, even after short entries have been through it" {
  pager.create("shop")
  coin = add("shop", "x".repeat(100_000))
  size = Fs.files["shop/pages"].size
  update("shop", coin, "y".repeat(100_000))
  if each(true, false) { delete("shop", coin) } else { update("shop", coin, "cent") }

  // Each of these leaves a retired identifier on its page.
  for id in List.filled_by(13, _ => add("shop", "s".repeat(8000))) { delete("shop", id) }
  _ = add("shop", "z".repeat(100_000))
  expect Fs.files["shop/pages"].size == size
}

test "a long description is read from the header, its home, its index and its parts" {
  pager.create("shop")
  coin = add("shop", "cent")
  for _ in 0..5 { _ = add("shop", "x".repeat(8170)) }
  update("shop", coin, "c".repeat(20_000))
  slots = slots_on_disk()
  expect place_of(slots, coin) != coin and listed_parts(slots, coin).size == 3

  reads_before = Disk.read_at.calls.size
  expect read("shop", coin) == "c".repeat(20_000)
  expect Disk.read_at.calls[reads_before..].map(call => call.args.at / 8192) == [0, 2, 9, 7, 8]
}

// Returns the number of bytes that it wrote, to the journal too.
fn append_and_count(id: Address, note: Description) -> Int {
  earlier = Disk.write_at.calls.size
  append("shop", id, note)
  Disk.write_at.calls[earlier..].sum(call => call.args.data.size)
}

test "a short note writes at most five pages twice, and a history of them is packed tightly" {
  set_time_limit(120s)
  pager.create("shop")
  coin = add("shop", "")
  notes = List.filled_by(400, number => "{number}".pad_end(100, '.'))
  for note in notes { expect 6 * 8192 <= append_and_count(coin, note) < 11 * 8192 }

  expect read("shop", coin) == notes.join("\n")

  // The header, the map, the index, and the five pages that 40,399 bytes need, or one more.
  expect Fs.files["shop/pages"].size <= 9 * 8192
}

// Each of those four may have a map of its own, and with the header that's 9 pages, or 147,456
// bytes when they're written twice.
test "a short note changes at most four pages of entries, however crowded they are" (seed: u32) {
  set_time_limit(120s)
  pager.create("shop")
  var rng = random.new(seed), history = "h".repeat([7900, 8170, 12_000, 20_000][rng.below(4)])
  for _ in 0..rng.below(4) { _ = add("shop", "x".repeat(rng.below(8176))) }
  coin = add("shop", history)
  for step in 0..50 {
    // This leaves the index, or the last part, with no room to grow.
    if rng.below(4) == 0 {
      place = place_of(slots_on_disk(), coin)
      crowded = if rng.below(2) == 0 {
        place
      } else {
        listed_parts(slots_on_disk(), coin).last() else place
      }

      _ = add("shop", "x".repeat(layout("shop")[crowded.page].room().clamp(0, 8175)))
    }

    before = layout("shop")
    note = "{step}".pad_end(100, '.')
    append("shop", coin, note)
    history.add("\n{note}")
    expect layout("shop").count((number, found) => before.get(number) != found) <= 4
  }

  expect read("shop", coin) == history
}

test "notes don't leave a trail of small parts, even if each finds the last part's page full" {
  set_time_limit(120s)
  pager.create("shop")
  coin = add("shop", "h".repeat(8176))
  for _ in 0..30 {
    last = listed_parts(slots_on_disk(), coin).last() else panic("it's long")
    _ = add("shop", "x".repeat(layout("shop")[last.page].room().clamp(0, 8175)))
    append("shop", coin, "n")
  }

  expect listed_parts(slots_on_disk(), coin).size == 2
}

// Entry 2:0 is "1804 dollar", in parts on pages 4 and 3. Entry 2:1 is short.
fn create_with_parts() -> Address {
  pager.create("shop")
  for size in [1, 1, 8175, 8175] { _ = add("shop", "x".repeat(size)) }
  id = Address { page: 2, slot: 0 }
  index = page.Index {
    checksum: crc.crc32c(0, "1804 dollar"),
    parts: [Address { page: 4, slot: 0 }, Address { page: 3, slot: 0 }],
  }

  overwrite_slots(2, [:entry(:long(index)), :entry(:short("dime"))])
  overwrite_slots(3, [:part(page.Part { home: id, position: 1, bytes: copy "dollar".bytes })])
  overwrite_slots(4, [:part(page.Part { home: id, position: 0, bytes: copy "1804 ".bytes })])
  id
}

const dime_entry = Entry { id: Address { page: 2, slot: 1 }, description: "dime" }

test "a description in parts is read and listed whole, and deleting it frees them" {
  id = create_with_parts()
  expect read("shop", id) == "1804 dollar"
  expect list("shop") == Listing { entries: [Entry { id, description: "1804 dollar" }, dime_entry] }

  delete("shop", id)
  expect layout("shop")[3] == Page.empty() and layout("shop")[4] == Page.empty()
  expect list("shop") == Listing { entries: [dime_entry] }
}

test "a record that has to move can take the room of its own old parts" {
  id = create_with_parts()
  update("shop", id, "x".repeat(8175))
  expect slots_on_disk()[id] == :forward(Address { page: 3, slot: 0 })
  expect layout("shop").size == 3 and layout("shop")[4] == Page.empty()
  expect_map_is_current(slots_on_disk())
}

test "a record doesn't move if freeing its own parts makes room for it" {
  pager.create("shop")
  id = add("shop", "")
  text = "x".repeat(8000)
  index = page.Index { checksum: crc.crc32c(0, text), parts: [Address { page: 2, slot: 1 }] }
  part = page.Part { home: id, position: 0, bytes: copy text.bytes }
  overwrite_slots(2, [:entry(:long(index)), :part(part)])

  update("shop", id, "y".repeat(8175))
  expect layout("shop")[2].slots == [:entry(:short("y".repeat(8175)))]
}

test "a description that has lost a part can only be replaced or deleted" {
  id = create_with_parts()
  overwrite_slots(each(u32(3), 4), [])
  expect read("shop", id) fails records.Error.broken_parts(_)
  expect append("shop", id, "worn") fails records.Error.broken_parts(_)
  expect list("shop") == Listing { entries: [dime_entry], faults: only_damaged(:parts(id)) }

  text: Description? = if each(true, false) { "cent" } else { none }
  replace_while_damaged(id, text, Flips()).expect_every_rule()
  expect_linked(slots_on_disk())
}
