import random
import system { FakeDisk, OpenFile }

with Fs, Disk, FileInfo, FileControl = FakeDisk.new()

// Its last change may fail, and leave a journal and pages that the header doesn't count. Returns
// the catalog's entries.
fn create_at_random(edit rng: random.Rng, has_long_ones: Bool) -> List<Entry> {
  var history = History.begin(u32(rng.below(1 << 32)), Mix { adds: 1, updates: 1, has_long_ones })
  history.advance(steps: 20)

  Disk.failing_changes = [rng.below(24)]
  update("shop", history.ids[0], "n".repeat(8175)) catch io.Error(_) | pager.Error.unconfirmed(_) {}

  entries = list("shop").entries
  expect entries.size == history.ids.size
  entries
}

test "damage to any one page hides no entry that's wholly on other pages" (
  seed: u32,
  has_long_ones: Bool,
) {
  set_time_limit(120s)
  var rng = random.new(seed)
  entries = create_at_random(edit rng, has_long_ones)
  slots = slots_on_disk()
  for number in 0..Fs.files["shop/pages"].size / 8192 {
    flips = Map.of_pairs([(u32(number), Size(rng.below(8 * 8192)))])
    flip(flips)
    listed = list("shop").entries
    flip(flips)

    expect listed == entries.filter(entry => {
      listed.has(entry) or not is_on_damaged_page(slots, flips, entry.id)
    })
  }
}

// A disk on which every read of these pages fails.
data BadSectors { pages: List<u32> }

BadSectors is Disk {
  fn read_at(self, file: OpenFile, at: Int, edit into: [u8]) -> Disk.read_at {
    if @pages.any(number => number == at / 8192) { return :failed(:other) }
    Disk.read_at(file, at, edit into)
  }

  forward open, open_like, open_to_change, open_above, save_target, draft, draft_in_turn, draft_like
  forward create_to_replace, publish, copy_range, read_at_yielding, write_at, sync, sync_yielding
  forward resize, reserve, truncate_and_reopen, size, stat_file, lock, is_locked, sync_parent
  forward unlink, keep_open, free_space, close, real_path
}

test "pages that can't be read hide no entry that's wholly on other pages" (
  seed: u32,
  has_long_ones: Bool,
) {
  set_time_limit(120s)
  var rng = random.new(seed)
  entries = create_at_random(edit rng, has_long_ones)
  slots = slots_on_disk()
  page_count = Fs.files["shop/pages"].size / 8192
  for number in 0..page_count {
    pages: List<u32> = [u32(number), u32(rng.below(page_count))]
    listing = with Disk = BadSectors { pages } { list("shop") }
    expect listing.entries == entries.filter(entry => {
      listing.entries.has(entry) or not addresses_of(slots, entry.id).any(at => pages.has(at.page))
    })

    // None of it is taken for damage, and no other page is blamed.
    expect listing.faults.all((_, fault) => fault is :unreadable(failed) and pages.has(failed.page))
    expect not listing.faults.has(:header) and listing.faults.has(:page(0)) == pages.has(0)
  }
}

// Every entry that's whole in the file's sound pages, whatever its header and journal say.
fn entries_as_they_stand() -> List<Entry> {
  var pages = Pages(), entries = List<Entry>()
  for number in 2..Fs.files["shop/pages"].size / 8192 {
    sealed = Fs.files["shop/pages"][8192 * number..][..8192]
    if crc.crc32c(0, concat([u32(number).le_bytes(), sealed[..8188]])) == sealed.load_le32(8188) {
      pages[u32(number)] = page_format.decode(sealed[..8188]) else panic("it was written whole")
    }
  }

  for id in pages.keys().flat_map(number => records.ids_on_page(pages, number)) {
    entries.push(Entry { id, description: records.read(pages, id) catch _ { continue } })
  }

  entries
}

test "wherever a change is killed, damage to its journal hides no entry that's whole" (seed: u32) {
  set_time_limit(120s)
  var rng = random.new(seed)
  before = create_at_random(edit rng, has_long_ones: true)
  changed = Entry {
    id: before[rng.below(before.size)].id,
    description: description_of_any_size(edit rng, 99),
  }

  _ = pager.open_to_write("shop")
  pages = io.read("shop/pages")
  for changes_before_kill in 0..100 {
    with Fs, Disk, FileInfo, FileControl = FakeDisk.new() {
      Fs.files["shop/pages"] = pages
      Disk.snapshot_at = changes_before_kill
      update("shop", changed.id, changed.description)
      if not Disk.has_snapshot() { return }

      with Fs, Disk, FileInfo, FileControl = Disk.at_snapshot() {
        if io.exists("shop/journal") {
          var journal = io.read("shop/journal")
          journal[rng.below(journal.size)] ^= 1
          io.save("shop/journal", journal)

          listing = list("shop")
          expect listing.entries == entries_as_they_stand() and not listing.faults.has(:header)
          expect listing.entries.all(entry => before.has(entry) or entry == changed)
          expect before.all(entry => listing.entries.has(entry) or entry.id == changed.id)
        }
      }
    }
  }

  panic("the update made more changes than were tried")
}
