import system { FakeDisk }

with Fs, Disk, FileInfo, FileControl = FakeDisk.new()

// The twin gets the same changes, but is never shrunk.
test "a shrink cuts just the empty pages at the end, and alters no later change" (seed: u32) {
  set_time_limit(120s)
  var history = History.begin(seed, Mix { adds: 2, updates: 6, deletes: 2 })
  pager.create("twin")
  for _ in 0..40 {
    change = history.draw_change()
    expect history.apply(change) == change.make("twin")
    expect_map_is_current(slots_on_disk())
    if history.rng.below(2) == 0 { continue }

    last = slots_on_disk().map((address, _) => address.page).max() else panic("there's been an add")
    size = 8192 * (Int(last) + 1)
    excess = Fs.files["shop/pages"].size - size
    expect shrink("shop") == excess and Fs.files["shop/pages"].size == size

    var expected = layout("twin")
    expected.retain((number, found) => number <= last or found != Page.empty())
    expect layout("shop") == expected and list("shop") == list("twin")
  }
}

test "a map goes with the last of its pages, even if it's damaged, and comes back with them" {
  set_time_limit(120s)
  create_with_full_pages(last: 4093)
  id = add("shop", "x".repeat(40_000))
  update("shop", id, "x".repeat(16_000))
  expect shrink("shop") == 3 * 8192 and count_pages() == 4098

  if each(true, false) {
    delete("shop", id)
    flip(Map.of_pairs([(u32(4096), Size(800))]))
  } else {
    update("shop", id, "cent")
  }

  expect shrink("shop") == 3 * 8192 and Fs.files["shop/pages"].size == 4095 * 8192
  again = add("shop", "y".repeat(16_000))
  expect listed_parts(slots_on_disk(), again).map(part => part.page) == [4095, 4097]
  expect read("shop", again) == "y".repeat(16_000) and Log.line never called
}
