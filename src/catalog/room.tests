import system { FakeDisk }

with Fs, Disk, FileInfo, FileControl = FakeDisk.new()

test "a page that's filled to its last byte gets no more entries" {
  pager.create("shop")
  ids = ["x".repeat(8170), "sixsix", ""].map(text => "{add("shop", text)}")
  expect ids == ["2:0", "2:1", "3:0"] and layout("shop")[2].free_space() == 0
}

test "a map that promises room that isn't there is reported, and is rebuilt" {
  pager.create("shop")
  _ = add("shop", "x".repeat(8000))
  overwrite(1, List.filled(page_format.body_size, u8(0xff)))
  expect add("shop", "y".repeat(8000)) == Address { page: 3, slot: 0 }
  expect Log.line.calls.size == 1 and "{Log.line.calls[0].args.s}".contains("page 1 is damaged")
  expect_map_is_current(slots_on_disk())
}

test "a page is passed over however it's damaged, and its identifiers aren't used again" {
  pager.create("shop")
  _ = add("shop", "x".repeat(8175))
  _ = add("shop", "cent")
  match each("zeroed", "misplaced", "malformed", "cut short", "cut off") {
    "zeroed" => Fs.files["shop/pages"][3 * 8192..].fill(0)
    "misplaced" => Fs.files["shop/pages"].copy_items(2 * 8192, 3 * 8192, 8192)
    "malformed" => overwrite(3, List.filled(page_format.body_size, u8(0xff)))
    "cut short" => Fs.files["shop/pages"].truncate(3 * 8192 + 100)
    else => Fs.files["shop/pages"].truncate(3 * 8192)
  }

  damaged_bytes = copy Fs.files["shop/pages"][3 * 8192..]
  expect add("shop", "dime") == Address { page: 4, slot: 0 }
  expect Fs.files["shop/pages"][3 * 8192..].starts_with(damaged_bytes)
  expect list("shop").faults == only_damaged(:page(3))
}

test "a long description's new pages leave a place for the second map" {
  set_time_limit(120s)
  create_with_full_pages(last: 4093)
  id = add("shop", "x".repeat(40_000))
  expect read("shop", id) == "x".repeat(40_000)
  expect listed_parts(slots_on_disk(), id).map(part => part.page) == [4095, 4097, 4098, 4099, 4100]
  expect add("shop", "y".repeat(8175)).page == 4101
}

// Every page is full but 4098, which is the second one after the second map.
fn create_with_two_maps() {
  create_with_full_pages(last: 4097)
  expect add("shop", "1909-S VDB cent") == Address { page: 4098, slot: 0 }
}

test "a change leaves sound each map that it read, even one that had no room" {
  set_time_limit(120s)
  create_with_two_maps()
  flip(Map.of_pairs([(u32(1), Size(800)), (u32(4096), Size(800))]))
  if each(true, false) {
    expect add("shop", "1916-D dime") == Address { page: 4098, slot: 1 }
    expect pager.open_to_read("shop").read(1).load_le16(2 * 4093) == 1
  } else {
    delete("shop", Address { page: 4097, slot: 0 })
    expect pager.open_to_read("shop").read(1) fails pager.Error.damaged_page(1)
  }

  map = pager.open_to_read("shop").read(4096)
  for number, found in layout("shop") {
    if number > 4096 { expect map.load_le16(2 * Int(number - 4097)) == found.room() }
  }
}

// Pages 2, 3 and 4 have 5,000 bytes each. Entry 2:1 is short, and has to move to page 4 to grow,
// because page 3 is damaged. The map may be damaged too.
fn create_with_damage(has_damaged_map: Bool) -> Flips {
  pager.create("shop")
  for letter in ["a", "b", "c"] { _ = add("shop", letter.repeat(5000)) }
  for description in ["cent", "x".repeat(3000)] { _ = add("shop", description) }

  flips = Map.of_pairs([(u32(3), Size(800))])
  flip(flips)
  if has_damaged_map { flip(Map.of_pairs([(u32(1), Size(800))])) }
  flips
}

const cent_id = Address { page: 2, slot: 1 }

test "after a power cut in a move past damage, the next change goes on with a true map" {
  set_time_limit(120s)
  flips = create_with_damage(has_damaged_map: each(false, true))
  damaged_bytes = bytes_of(flips)
  others = list("shop").entries.filter(entry => entry.id != cent_id)

  Disk.garbles_torn_writes = true
  changes_before_cut = each(0..=18)
  Disk.power_loss_after = changes_before_cut
  var is_confirmed = true
  update("shop", cent_id, "n".repeat(3000)) catch _ { is_confirmed = false }
  if changes_before_cut == 18 { expect is_confirmed }  // So no point was left out.
  Disk.restart(each(0..10))

  found = read("shop", cent_id)
  expect found == "n".repeat(3000) or (found == "cent" and not is_confirmed)
  expect list("shop").entries.filter(entry => entry.id != cent_id) == others

  // Page 4 has room for just one of the two.
  expect add("shop", "y".repeat(3000)).page == if found == "cent" { 4 } else { 5 }
  expect read("shop", cent_id) == found and bytes_of(flips) == damaged_bytes
  flip(flips)
  expect_map_is_current(slots_on_disk(), damaged: flips.keys())
}

test "a change never goes on past a failed read of the disk, as it does past damage" {
  _ = create_with_damage(has_damaged_map: each(false, true))
  pages = io.read("shop/pages")
  reads_before = Disk.read_at.calls.size
  update("shop", cent_id, "n".repeat(3000))
  read_count = Disk.read_at.calls.size - reads_before

  var failed_reads = 0
  for calls_that_pass in 0..40 {
    Fs.files["shop/pages"] = pages
    earlier_reads = Disk.read_at.calls.size
    Disk.failing_calls = [calls_that_pass]
    var is_stopped = false
    update("shop", cent_id, "n".repeat(3000)) catch io.Error(_) | FailedRead(_) {
      is_stopped = true
    }

    if not Disk.read_at.calls[earlier_reads..].any(call => call.result is :failed(_)) { continue }

    expect is_stopped and io.read("shop/pages") == pages
    failed_reads += 1
    if failed_reads == read_count { return }
  }

  panic("not every read had its turn to fail")
}
