import file_details
import random
import system { FakeDisk }
import tasks

with Fs, Disk, FileInfo, FileControl = FakeDisk.new()

// Each pair is a page's number and the byte to fill it with.
fn commit_filled(fills: [(u32, u8)]) {
  open_to_write("shop").commit(Map.of(fills, ((number, byte)) => (number, filled(byte))))
}

fn filled(byte: u8) -> Body { List.filled(body_size, byte) }

// The byte that fills each page after the header.
fn read_fills() -> List<u8> {
  pager = open_to_read("shop")
  var fills = List<u8>()
  for number in 1..pager.page_count {
    body = pager.read(u32(number))
    expect body == filled(body[0])
    fills.push(body[0])
  }

  fills
}

fn create_with_two_pages() {
  create("shop")
  commit_filled([(1, 'a'), (2, 'b')])
}

test "pages can be added and written over" {
  create_with_two_pages()
  commit_filled([(3, 'c'), (1, 'A')])
  expect read_fills() == "Abc".bytes
  expect io.read("shop/pages").size == 4 * page_size
}

test "a catalog is only made on request, and never over another" {
  expect open_to_write("shop") fails Error.no_catalog
  create_with_two_pages()
  expect create("shop") fails Error.exists
  expect read_fills() == "ab".bytes
}

test "a changed byte is caught, wherever it is" {
  create_with_two_pages()
  number = each(u32(0), 1, 2)
  at = offset_of(number) + each(0, 4096, body_size - 1, page_size - 1)
  Fs.files["shop/pages"][at] ^= 1
  expect read_fills() fails Error.damaged_page(number)
}

test "a sound page in the wrong place is caught" {
  create_with_two_pages()
  Fs.files["shop/pages"].copy_items(offset_of(1), offset_of(2), page_size)
  expect read_fills() fails Error.damaged_page(2)
}

test "a file that has lost its last page isn't taken for a smaller catalog" {
  create_with_two_pages()
  Fs.files["shop/pages"].truncate(offset_of(2))
  expect read_fills() fails Error.damaged_page(2)
}

test "another format is refused" {
  Fs.files["shop/pages"] = seal(0, filled('x'))
  expect open_to_read("shop") fails Error.unknown_format
}

test "a power cut at any point of a commit leaves all the old pages or all the new" {
  create_with_two_pages()
  Disk.garbles_torn_writes = true
  changes_before_cut = each(0..=16)
  Disk.power_loss_after = changes_before_cut
  var is_confirmed = true
  commit_filled([(1, 'A'), (3, 'C'), (2, 'B')]) catch _ { is_confirmed = false }
  if changes_before_cut == 16 { expect is_confirmed }  // So no point was left out.
  Disk.restart(each(0..10))

  found = read_fills()
  expect found == "ABC".bytes or (found == "ab".bytes and not is_confirmed)

  // A writer's recovery agrees with what the reader saw.
  _ = open_to_write("shop")
  expect read_fills() == found and not io.exists("shop/journal")
  expect io.read("shop/pages").size == (1 + found.size) * page_size
}

fn shrink_to(page_count: u32) -> Int { open_to_write("shop").shrink(page_count) }

test "pages can be cut off the end, and added again" {
  create_with_two_pages()
  expect shrink_to(3) == 0 and read_fills() == "ab".bytes
  expect shrink_to(2) == page_size and read_fills() == "a".bytes
  expect io.read("shop/pages").size == 2 * page_size

  commit_filled([(2, 'B')])
  expect read_fills() == "aB".bytes
  expect shrink_to(1) == 2 * page_size and io.read("shop/pages").size == page_size
}

test "a shrink never makes a file longer" {
  create_with_two_pages()
  Fs.files["shop/pages"].truncate(offset_of(2) + 100)
  expect shrink_to(3) == 0 and io.read("shop/pages").size == offset_of(2) + 100
}

// The second shrink may find a header, or a cut, that the first hadn't yet made durable.
test "a shrink that's killed, and then has its power cut as it's run again, damages no page" {
  set_time_limit(120s)
  create_with_two_pages()
  changes_before_kill = each(0..=20)
  Disk.snapshot_at = changes_before_kill
  _ = shrink_to(2)
  if changes_before_kill == 20 { expect not Disk.has_snapshot() }  // So no point was left out.
  if not Disk.has_snapshot() { return }

  with Fs, Disk, FileInfo, FileControl = Disk.at_snapshot() {
    Disk.garbles_torn_writes = true
    changes_before_cut = each(0..=24)
    Disk.power_loss_after = changes_before_cut
    var is_confirmed = true
    _ = shrink_to(2) catch _ { is_confirmed = false }
    if changes_before_cut == 24 { expect is_confirmed }
    Disk.restart(each(0..10))

    found = read_fills()
    size = io.read("shop/pages").size
    expect found == "a".bytes or found == "ab".bytes
    if is_confirmed { expect found == "a".bytes and size == 2 * page_size }

    expect shrink_to(2) == size - 2 * page_size
    expect read_fills() == "a".bytes and io.read("shop/pages").size == 2 * page_size
  }
}

// Leaves the files as a commit does that's killed halfway through writing page 2.
fn create_with_torn_page() {
  create_with_two_pages()
  originals = Map.of_pairs([(u32(2), filled('b')), (u32(0), open_to_read("shop").read(0))])
  save_journal("shop", Journal { originals, stamp: 7 })
  Fs.files["shop/pages"][offset_of(2)..offset_of(2) + 4096].fill('B')
}

test "a reader sees past a torn page without writing anything" {
  create_with_torn_page()
  changes_tried = Disk.changes_tried
  expect read_fills() == "ab".bytes
  expect Disk.changes_tried == changes_tried
}

test "a catalog that can't be written, such as a backup, can still be read" {
  create_with_torn_page()
  file_details.chmod("shop/pages", 0o444)
  expect open_to_write("shop") fails io.Error { reason: :denied, .. }
  expect read_fills() == "ab".bytes
}

test "whatever a killed commit leaves is open to just those who may use the pages" {
  create_with_two_pages()
  mode = each(0o600, 0o640, 0o664)
  file_details.chmod("shop/pages", mode)
  file_details.chown("shop/pages", none, 50)
  Fs.default_umask = each(0o022, 0o077)

  changes_before_kill = each(0..=24)
  Disk.snapshot_at = changes_before_kill
  commit_filled([(1, 'A')])
  if changes_before_kill == 24 { expect not Disk.has_snapshot() }  // So no point was left out.
  if not Disk.has_snapshot() { return }

  with Fs, Disk, FileInfo, FileControl = Disk.at_snapshot() {
    for name in io.list_names("shop") {
      found = file_details.metadata("shop/{name}", follow: false) else panic("it was listed")
      if found.size > 0 { expect (name, found.mode, found.group) == (name, mode, 50) }
    }
  }
}

test "a damaged journal is reported, and isn't rolled back" {
  create_with_torn_page()
  Fs.files["shop/journal"][100] ^= 1
  expect open_to_read("shop") fails Error.damaged_journal
  expect open_to_write("shop") fails Error.damaged_journal
}

test "a new catalog isn't made beside an old journal" {
  create_with_torn_page()
  io.remove("shop/pages")
  expect create("shop") fails Error.exists
}

// A copy of the catalog's folder, and the pages that it had then.
data Backup { pages: List<u8>, journal: List<u8>?, fills: List<u8> }

fn back_up() -> Backup {
  Backup {
    pages: io.read("shop/pages"),
    journal: Fs.files.get("shop/journal"),
    fills: read_fills(),
  }
}

// Like `cp -r backup/. shop`, it leaves alone a journal that the backup has none to replace with.
fn copy_in(backup: Backup) {
  io.save("shop/pages", backup.pages)
  if backup.journal is some(journal) { io.save("shop/journal", journal) }
}

// There are few bytes to choose from, so that different copies often have pages in common.
fn commit_at_random(edit rng: random.Rng) {
  page_count = read_fills().size + 1
  fills = List.filled_by(2, _ => (u32(1 + rng.below(page_count)), u8(rng.below(2))))
  if rng.below(2) == 0 { Disk.failing_changes = [rng.below(16)] }
  commit_filled(fills) catch io.Error(_) | Error.unconfirmed(_) {}
  Disk.failing_changes = []
}

test "a backup that's copied in at any time is read just as it was, or is refused" (seed: u32) {
  set_time_limit(120s)
  create("shop")
  var rng = random.new(seed), backups: List<Backup> = [back_up()]
  for _ in 0..15 {
    commit_at_random(edit rng)
    backups.push(back_up())
    if rng.below(2) == 0 { continue }

    backup = backups[rng.below(backups.size)]
    copy_in(backup)
    _ = read_fills() catch Error(refusal) {
      // Only a stray journal is refused, and deleting it is then all that it takes.
      expect backup.journal is none and io.exists("shop/journal")
      expect open_to_write("shop") fails Error(same) and same == refusal
      io.remove("shop/journal")
    }

    expect read_fills() == backup.fills
    _ = open_to_write("shop")
    expect read_fills() == backup.fills
  }
}

// Each way that the catalog's name can come to stand for other pages, or for none.
type Replacement = folder_moved_in | file_moved_in | file_written_over | folder_moved_away

// Runs a command that has to wait for its turn, and meanwhile replaces the pages "ab" with "xy".
fn while_replacing(replacement: Replacement, command: fn()) {
  create_with_two_pages()
  create("backup")
  open_to_write("backup").commit(Map.of_pairs([(u32(1), filled('x')), (u32(2), filled('y'))]))

  blocker = open_to_write("shop")
  _ = tasks.all(command, () => {
    _ = tasks.sleep(1s)
    if replacement is :folder_moved_in | :folder_moved_away { io.rename("shop", "old") }
    match replacement {
      :folder_moved_in => io.rename("backup", "shop")
      :file_moved_in => io.rename("backup/pages", "shop/pages")
      :file_written_over => blocker.file.write_at(0, io.read("backup/pages"))
      :folder_moved_away => {}
    }

    blocker.file.unlock()
  })
}

test "a command that has waited uses the catalog that's there when its turn comes" {
  replacement = each(Replacement.all)
  purpose = each(Purpose.all)
  is_writer = purpose is :write
  while_replacing(replacement, () => {
    if replacement is :folder_moved_away {
      expect open("shop", purpose) fails Error.no_catalog
    } else {
      if is_writer { commit_filled([(1, 'X')]) }
      expect read_fills() == (if is_writer { "Xy" } else { "xy" }).bytes
    }
  })
}

test "a journal is used whether its commit left the old header, the new one or a torn one" {
  create_with_torn_page()
  bytes_written = each(0, stamp_offset + 4, 4096, page_size)
  Fs.files["shop/pages"][..bytes_written].copy_from(seal(0, header(4, 7))[..bytes_written])
  expect read_fills() == "ab".bytes
  _ = open_to_write("shop")
  expect read_fills() == "ab".bytes and not io.exists("shop/journal")
}

test "a journal isn't rolled back into a file that has lost its header" {
  create_with_torn_page()
  Fs.files["shop/pages"].truncate(100)
  expect open_to_write("shop") fails Error.damaged_page(0)
}

// A later version has to read the catalogs, and the leftover journals, that this one writes.
test "the files' bytes stay as they are" {
  create_with_two_pages()
  Random.bytes.answer_next([1, 2, 3, 4, 5, 6, 7, 8])
  commit_filled([])
  pages = io.read("shop/pages")
  expect pages[..35] == concat(["coin catalog, format 1\n", [3, 0, 0, 0], [1, 2, 3, 4, 5, 6, 7, 8]])
  expect pages[35..8188].all(byte => byte == 0)
  expect (pages.load_le32(8188), pages.load_le32(8192 + 8188)) == (0x50e2da64, 0xa511f56e)

  // The journal has its checksum, what std/bytes wrote for the stamp and page 2, and that body.
  save_journal("shop", Journal { originals: Map.of_pairs([(u32(2), filled('b'))]), stamp: 7 })
  journal = io.read("shop/journal")
  expect journal.size == 15 + 8188 and journal.load_le32(0) == 0xf5445d6f
  expect journal[4..15] == [0x82, 0xc6, 0x0d, 0x18, 0x82, 0x07, 0x62, 0x02, 0x59, 0xfc, 0x1f]
  expect journal.last_items(8188) == filled('b')
}

test "a catalog and a journal from before there were stamps are still recovered" {
  create_with_torn_page()
  var first_page = concat(["coin catalog, format 1\n", [3, 0, 0, 0]])
  first_page.grow_to(8188, 0)
  first_page.put_le32(0x15d85457)
  Fs.files["shop/pages"][..8192].copy_from(first_page)
  Fs.files["shop/journal"] = concat([
    u32(0xd49a5d8d).le_bytes(),
    [0x81, 0x18, 0x82, 0x62, 0x02, 0x59, 0xfc, 0x1f],
    filled('b'),
  ])

  expect read_fills() == "ab".bytes
  commit_filled([(1, 'A')])
  expect read_fills() == "Ab".bytes
}
