// A catalog's file of fixed-size pages, which is `pages` in the catalog's folder.
//
// Each page is a body followed by a CRC-32C of its number and that body. Page 0 is the header,
// whose body has `magic`, the number of pages and a stamp. Callers encode the other bodies and
// interpret the maps, but slotted pages are decoded here, since one that doesn't decode is damaged.
//
// Pages are written in place, so a kill can tear one, or come between two that belong together.
// A commit therefore first saves the pages that it will overwrite in the file `journal`, and takes
// effect at the moment that it removes that file. While there's a journal, its pages are the true
// ones: a reader uses them in place of the file's, and the next writer puts them back.
//
// A journal would spoil any other copy of the file, such as a backup that's copied in beside it.
// So each commit gives the header a new stamp, which its journal has too.
//
// Without a journal, the only pages past the header's count are unused ones that a killed shrink
// left. If one of them is in use, the header is out of date, and that counts as damage to it.
//
// Every command opens the catalog by the same steps. A fault in one of them stops any command but a
// listing, which notes it and goes on (see `Pager.meet_fault`).

import bytes { Bytes }
import crc
import io
import ./faults { FailedRead, Fault, Faults, Item, has_failed_read }
import ./page { Page, page_size }
import ./page_format { body_size }
import ./page_groups { is_slotted_page }

const magic = "coin catalog, format 1\n"

const stamp_offset = magic.size + 4

// A random number that tells one commit from every other, in any copy of the catalog. It's 0 in a
// header that no commit has stamped.
type Stamp = u64

pub type Body = List<u8> where it.size == body_size

// Pages by number.
pub type Bodies = Map<u32, Body>

// The journal's file has a CRC-32C of this, and then this.
data Journal {
  originals: Bodies,
  stamp: Stamp? = none,  // of the header that its commit writes; earlier versions saved none
}

Journal is Bytes { is_saved = true }

pub type Error =
  | no_catalog
  | exists
  | unknown_format
  | damaged_page(u32)
  | damaged_journal
  | stray_journal
  | unconfirmed(io.Error)  // the only failure after which a commit may have taken effect

Error is Shown {
  fn text(self) -> LogLine {
    match self {
      :no_catalog => "there's no catalog in that folder (init makes one)"
      :exists => "there's already a catalog in that folder"
      :unknown_format => "that folder's file of pages isn't a catalog that this version can read"
      :damaged_page(number) => "page {number} is damaged"
      :damaged_journal => "the journal is damaged"
      :stray_journal => "the journal is from another copy of the catalog (after restoring a backup, delete the journal)"
      :unconfirmed(cause) => "the change may or may not have been saved: {cause}"
    }
  }
}

type Purpose = read | list | write

// An open catalog. Until it's dropped, a writer keeps out all others, and a reader keeps out
// writers.
pub type Pager {
  folder: Path,
  file: io.File,
  purpose: Purpose,
  journal: Journal?,  // of a commit that was interrupted
  pub readonly page_count: u32,
  pub readonly faults: Faults = Faults(),  // what a listing went on past as it opened it
} where page_count > 0
  claim @purpose is :list or @faults.is_empty()

// ## Opening

// Makes a catalog that has only its header.
pub fn create(folder: Path) {
  // Another catalog's journal would be rolled back into this one.
  if io.exists(journal_path(folder)) { fail Error.exists }

  io.make_folders(folder)
  io.save_new(pages_path(folder), seal(0, header(1, 0))) catch io.Error { reason: :exists, .. } {
    fail Error.exists
  }
}

// It doesn't look past the header's count, so the caller has to check the pages that matter to it.
pub fn open_to_read(folder: Path) -> Pager {
  claim if succeeds { result.faults.is_empty() and io.File.read_exact never failed }

  open(folder, :read)
}

// Opens it to read even if its header or its journal is damaged, or a page can't be read.
pub fn open_to_list(folder: Path) -> Pager {
  claim never fails FailedRead
  claim never fails Error.damaged_journal
  claim if succeeds { has_its_journal(result) and blames_no_entry(result.faults) }
  claim if succeeds and result.faults.has(:journal) {
    last io.File.size returned size and result.page_count >= size / page_size
  }

  // It goes by the file's size only if the header can't say, and leaves out no page that's in use.
  claim if succeeds and result.faults.has(:header) {
    has_every_page(result)
      and (Pager.read_header failed Error.damaged_page(_) or Pager.check_counted failed Error(_))
  }

  claim if succeeds and not result.faults.has(:header) and not result.faults.has(:journal) {
    has_counted_pages(result) or (Pager.read_header failed FailedRead(_) and has_every_page(result))
  }

  claim if succeeds and result.journal is none and not has_failed_read(result.faults) {
    is_spare_from(result.page_count)
  }

  claim if succeeds and not has_failed_read(result.faults) { io.File.read_exact never failed }

  var pager = open(folder, :list)
  pager.check_all_counted()
  pager
}

pub fn open_to_write(folder: Path) -> Pager {
  claim before io.File.lock(_, _, is_shared) { not is_shared }
  claim if succeeds { result.is_recovered() }
  claim if succeeds { io.File.read_exact never failed }
  claim if fails Error.damaged_page(number) { number == 0 }
  claim if succeeds {
    last read_journal(_) returned found
      and (found is none or any Pager.roll_back(_, journal) returned _ { found == journal })
  }

  // A commit takes whatever is past the count for new pages, and a shrink cuts it off. So either
  // that has gone with an interrupted commit, or all of it has been found to be spare.
  claim if succeeds {
    (Pager.roll_back returned _ and io.File.resize returned _) or is_spare_from(result.page_count)
  }

  var pager = open(folder, :write)
  pager.check_all_counted()
  if pager.journal.take() is some(journal) { pager.roll_back(journal) }
  io.remove(staged_journal_path(folder), durable: false)
  pager
}

fn open(folder: Path, purpose: Purpose) -> Pager {
  // Otherwise it could take a running commit's journal for an interrupted one's.
  claim before io.read(_, _) { io.File.lock returned _ }
  claim before io.File.read_exact(_, _, _) {
    read_journal returned _ or (purpose is :list and read_journal failed Error.damaged_journal)
  }

  claim if succeeds { result.purpose == purpose and has_its_journal(result) }
  claim if succeeds { blames_no_entry(result.faults) }
  claim if succeeds and not has_failed_read(result.faults) { io.File.read_exact never failed }

  // Only a listing goes past a fault. For any other command, it has as many pages as its header
  // counts, so none is left out or taken for a new one.
  claim if succeeds and purpose is not :list {
    result.faults.is_empty() and has_counted_pages(result)
  }

  claim if succeeds and not result.faults.has(:header) {
    has_counted_pages(result) or (Pager.read_header failed FailedRead(_) and has_every_page(result))
  }

  claim if fails Error.damaged_page(number) { number == 0 }

  file = lock_pages(folder, is_writer: purpose is :write)

  // This count stays only if a listing gets none from the header.
  page_count = if purpose is :list { count_whole_pages(file) } else { 1 }
  var pager = Pager { folder, file, purpose, journal: none, page_count }
  pager.load_journal()
  pager.load_header()
  pager
}

// A listing notes a fault that it meets in opening the catalog. Any other command fails with it.
fn Pager.meet_fault(edit self, item: Item, fault: Fault) {
  match fault {
    _ if @purpose is :list => faults.note(edit @faults, item, fault)
    :unreadable(failed) => fail failed
    :damaged if item is :journal => fail Error.damaged_journal
    :damaged => fail Error.damaged_page(0)
  }
}

// Starts again if the file was replaced while it waited, as by a backup.
fn lock_pages(folder: Path, is_writer: Bool) -> io.File {
  claim if succeeds { io.File.lock returned _ }
  claim before io.File.lock(_, _, is_shared) { is_shared != is_writer }

  loop {
    file = open_pages(folder, is_writer) catch io.Error { reason: :missing, .. } {
      fail Error.no_catalog
    }

    file.lock(shared: not is_writer)
    if io.stat(pages_path(folder)) is some(named) and named.is_same_file(file.stat()) {
      return file
    }
  }
}

fn open_pages(folder: Path, is_writer: Bool) -> io.File {
  path = pages_path(folder)
  if is_writer { io.open_to_write(path, create: false) } else { io.open(path) }
}

fn Pager.load_journal(edit self) {
  @journal = read_journal(@folder) catch Error.damaged_journal {
    @meet_fault(:journal, :damaged)
    none
  }

  @check_journal() catch FailedRead(failed) { @meet_fault(:page(0), :unreadable(failed)) }
}

fn Pager.check_journal(self) {
  if @journal is some(journal) and not is_journal_of(@file, journal) { fail Error.stray_journal }
}

// Whether the file's header is one that this journal's commit can have left: the old one, the new
// one or a torn one.
fn is_journal_of(file: io.File, journal: Journal) -> Bool {
  stamp = journal.stamp else return true
  sealed = read_sealed(file, 0) else fail Error.damaged_page(0)
  body = unseal(0, sealed) else return true
  body == journal.originals.get(0) or body.load_le64(stamp_offset) == stamp
}

fn Pager.load_header(edit self) {
  @page_count = @read_header() catch failure {
    match failure {
      FailedRead(failed) => @meet_fault(:page(0), :unreadable(failed))
      Error(:damaged_page(_)) => @meet_fault(:header, :damaged)
      Error(other) => fail other
    }

    return
  }
}

// Returns the number of pages.
fn Pager.read_header(self) -> u32 {
  body = @read(0)
  if not body.starts_with(magic) { fail Error.unknown_format }
  page_count = body.load_le32(magic.size)
  if page_count == 0 { fail Error.damaged_page(0) }
  page_count
}

// Fails if the header leaves out any page that's in use. A listing takes in those pages instead.
pub fn Pager.check_all_counted(edit self) {
  claim if succeeds and @journal is none and not has_failed_read(@faults) {
    is_spare_from(@page_count)
  }

  // The count changes only if a listing can't trust it.
  claim if succeeds {
    if @faults.has(:header) {
      has_every_page(self) and ((old @faults).has(:header) or Pager.check_counted failed Error(_))
    } else {
      not (old @faults).has(:header) and (@faults.has(:journal) or @page_count == old @page_count)
    }
  }

  claim Pager.read never called and keeps_earlier_faults(old @faults, @faults)
  claim if fails Error.damaged_page(number) { number == 0 }
  claim if (succeeds and not has_failed_read(@faults)) or fails Error(_) {
    io.File.read_exact never failed
  }

  whole_pages = count_whole_pages(@file)

  // The interrupted commit may have moved a record to a page that the header doesn't count yet.
  if @faults.has(:journal) { @page_count = max(@page_count, whole_pages) }

  for number in @page_count..whole_pages {
    // Every failed read is noted.
    invariant has_failed_read(@faults) or io.File.read_exact never failed
    invariant keeps_earlier_faults(old @faults, @faults)
    invariant if @journal is none and not has_failed_read(@faults) and not @faults.has(:header) {
      every done: u32 {
        if @page_count <= done < number { is_spare(done) }
      }
    }

    @check_counted(number) catch failure {
      match failure {
        FailedRead(failed) => @meet_fault(:page(number), :unreadable(failed))
        Error(_) => @meet_fault(:header, :damaged)
      }
    }
  }

  if @faults.has(:header) { @page_count = whole_pages }
}

// Fails if the header leaves out this page, though it's sound and in use. While there's a journal,
// such a page is the interrupted commit's.
pub fn Pager.check_counted(self, number: u32) {
  claim if succeeds and number >= @page_count and @journal is none { is_spare(number) }

  if number < @page_count or @journal is not none or not is_slotted_page(number) { return }

  if @read_slotted(number) is some(found) and found.is_in_use() { fail Error.damaged_page(0) }
}

// The header counts even if it's cut short. No header can be right for a file with too many pages.
fn count_whole_pages(file: io.File) -> u32 {
  u32.of(max(file.size() / page_size, 1)) else fail Error.damaged_page(0)
}

// No interrupted commit is waiting to be undone, and the header says which pages are new.
pub spec fn Pager.is_recovered(self) -> Bool { @journal is none and @faults.is_empty() }

// It has the journal that's in the folder, unless that's damaged. And that journal is this copy's,
// unless a listing couldn't read the header to tell.
spec fn has_its_journal(pager: Pager) -> Bool {
  if pager.faults.has(:journal) {
    read_journal failed Error.damaged_journal and pager.journal is none
  } else {
    (last read_journal(_) returned found and pager.journal == found)
      and if pager.journal is some(journal) {
        last is_journal_of(_, journal) returned true
          or (pager.purpose is :list and is_journal_of failed FailedRead(_))
      } else {
        true
      }
  }
}

// It names no entry, and calls no page of entries damaged.
spec fn blames_no_entry(faults: Faults) -> Bool {
  every item, fault in faults {
    item is :header | :journal or (item is :page(_) and fault is :unreadable(_))
  }
}

// `after` forgets no failed read, says the same of the journal, and blames no entry anew.
spec fn keeps_earlier_faults(before: Faults, after: Faults) -> Bool {
  (not has_failed_read(before) or has_failed_read(after))
    and after.has(:journal) == before.has(:journal)
    and (not blames_no_entry(before) or blames_no_entry(after))
}

spec fn has_counted_pages(pager: Pager) -> Bool {
  last Pager.read(_, 0) returned body and body.le32(magic.size) == pager.page_count
}

spec fn has_every_page(pager: Pager) -> Bool {
  any io.File.size returned size { pager.page_count == max(size / page_size, 1) }
}

// Each whole page from this one to the end of the file is spare.
spec fn is_spare_from(first: u32) -> Bool {
  any io.File.size returned size {
    every number: u32 {
      if first <= number < size / page_size { is_spare(number) }
    }
  }
}

// It's a map, or it was read, and isn't a sound page with something in a slot.
spec fn is_spare(number: u32) -> Bool {
  not is_slotted_page(number) or any io.File.read_exact(_, at, _) returned found {
    at == offset_of(number) and every body: Body {
      if found is some(sealed)
          and is_sealed(sealed, number, body)
          and page_format.decode(body) is some(sound) {
        every slot in sound.slots { slot is :vacant }
      }
    }
  }
}

// ## Reading

pub fn Pager.read(self, number: u32) -> Body {
  require number < @page_count

  // A page that's in the journal comes from there, whatever a kill has left in the file. Any other
  // is read from its own place, and has the right checksum.
  claim if @journal is some(journal) and journal.originals.get(number) is some(body) {
    succeeds and result == body
  } else if succeeds {
    any io.File.read_exact(_, at, _) returned some(sealed) {
      at == offset_of(number) and is_sealed(sealed, number, result)
    }
  }

  claim if succeeds or fails Error(_) { io.File.read_exact never failed }

  if @journal is some(journal) and journal.originals.get(number) is some(body) { return body }

  read_body(@file, number) else fail Error.damaged_page(number)
}

// Returns none if the page is damaged. One that's past the count is read as the file has it.
pub fn Pager.read_slotted(self, number: u32) -> Page? {
  body = if number < @page_count {
    @read(number) catch Error(_) { return none }
  } else {
    try read_body(@file, number)
  }

  page_format.decode(body)
}

// Returns none if the page is cut short, or has the wrong checksum.
fn read_body(file: io.File, number: u32) -> Body? { unseal(number, try read_sealed(file, number)) }

// Returns none if the file ends before the page does.
fn read_sealed(file: io.File, number: u32) -> List<u8>? {
  file.read_exact(offset_of(number), page_size) catch cause {
    fail FailedRead { page: number, cause }
  }
}

// ## Writing

// Writes all of these pages or none. Any that are new have to follow the last page, with no gap.
//
// A damaged page can't be journaled, so it's only written over if `rebuilt` has what it should have
// held. Undoing the commit then puts that in its place.
pub fn Pager.commit(take self, take changes: Bodies, rebuilt: Bodies = Bodies()) {
  // Or its journal would replace one that's still needed.
  proved require @is_recovered()

  claim before io.File.write_at(_, _, _) { io.rename returned _ and not io.File.sync called }
  claim before io.remove(_, _) { io.File.sync returned _ }
  claim if succeeds { io.remove returned _ }
  claim if succeeds { io.File.read_exact never failed }
  claim if fails and io.remove called { fails Error.unconfirmed(_) }

  // Each write is of one whole page. Unless that page is new, the journal has it as it was read or
  // rebuilt.
  claim before io.File.write_at(_, at, sealed) {
    at % page_size == 0
      and sealed.size == page_size
      and last save_journal(_, journal) returned _
      and (at >= offset_of(@page_count) or journal.originals.has(u32(at / page_size)))
  }

  claim before save_journal(folder, journal) {
    folder == @folder and not io.File.write_at called and every number, body in journal.originals {
      rebuilt.get(number) == body
        or any Pager.read(_, asked) returned found { asked == number and found == body }
    }
  }

  // It takes effect only when every change has been written.
  claim before io.remove(path, durable) {
    path == journal_path(@folder) and durable and has_written(old changes)
  }

  claim before io.remove(_, _) { io.File.write_at(_, 0, _) returned _ }

  // Nothing else is written, but for a header that counts the old pages and the new, and has the
  // journal's stamp.
  claim before io.File.write_at(_, at, sealed) {
    if at == 0 {
      sealed.le32(magic.size) is some(count)
        and count >= @page_count
        and last save_journal(_, journal) returned _
        and journal.stamp == sealed.le64(stamp_offset)
        and every number, _ in old changes { number < count }
    } else {
      any number, body in old changes {
        at == offset_of(number) and is_sealed(sealed, number, body)
      }
    }
  }

  claim never uses files except [
    files.read,
    save_journal,
    io.File.write_at,
    io.File.sync,
    io.remove,
  ]

  new_pages = changes.count((number, _) => number >= @page_count)
  page_count = u32.of(@page_count + new_pages) else panic("the header can count the new pages")
  if changes.any((number, _) => number == 0 or number >= page_count) {
    panic("a change is to the header, or leaves a gap in the file")
  }

  @write_with_journal(changes, page_count, rebuilt)
}

// Cuts the file down to its first pages, and returns how many bytes smaller it is.
//
// The pages aren't journaled, so they're cut off only once no header that counts them can come
// back. A kill in between leaves them uncounted at the end of the file, for the next shrink to cut.
pub fn Pager.shrink(take self, page_count: u32) -> Int {
  proved require @is_recovered(), 1 <= page_count <= @page_count

  // It writes only a header with the new count, and only once the journal has the old one.
  claim before io.File.write_at(_, at, sealed) {
    at == 0
      and sealed.size == page_size
      and sealed.le32(magic.size) == page_count
      and last save_journal(_, journal) returned _
      and journal.stamp == sealed.le64(stamp_offset)
      and any Pager.read(_, asked) returned body { asked == 0 and journal.originals.get(0) == body }
  }

  claim before io.remove(path, durable) {
    path == journal_path(@folder)
      and durable
      and io.File.write_at returned _
      and io.File.sync returned _
  }

  claim before io.File.write_at(_, _, _) { not io.File.sync called }

  // The file is cut just after those pages, and only once that header has taken effect.
  claim before io.File.resize(_, size) {
    size == offset_of(page_count)
      and last io.File.size returned found
      and found > size
      and (page_count == @page_count or io.remove returned _)
      and io.sync returned _
  }

  claim if succeeds {
    last io.File.size returned size
      and result == max(size - offset_of(page_count), 0)
      and (result == 0 or io.File.resize returned _)
      and (page_count == @page_count or io.remove returned _)
  }

  claim if succeeds { io.File.read_exact never failed }
  claim never uses files except [
    files.read,
    save_journal,
    io.File.write_at,
    io.File.resize,
    io.File.sync,
    io.sync,
    io.remove,
  ]

  if page_count < @page_count { @write_with_journal(Bodies(), page_count) }

  excess = max(@file.size() - offset_of(page_count), 0)
  if excess > 0 {
    // An earlier shrink may have been killed before its journal's removal was durable.
    io.sync(@folder)
    @file.resize(offset_of(page_count))
  }

  // Or it may have been killed before its cut was.
  @file.sync()
  excess
}

// Writes these pages and a header with this count, all or none.
fn Pager.write_with_journal(
  self,
  take changes: Bodies,
  page_count: u32,
  rebuilt: Bodies = Bodies(),
) {
  stamp = Random.bytes(8).load_le64(0)
  changes[0] = header(page_count, stamp)

  var originals = Bodies()
  for number, _ in changes {
    invariant every other: u32 {
      originals.has(other) == (other < @page_count and changes.has(other) and not _rest.has(other))
    }

    if number < @page_count { originals[number] = rebuilt.get(number) else @read(number) }
  }

  save_journal(@folder, Journal { originals, stamp })
  write_pages(@file, changes)
  @file.sync()
  io.remove(journal_path(@folder)) catch cause { fail Error.unconfirmed(cause) }
}

// Undoes an interrupted commit. If this is interrupted too, the next writer does it again.
fn Pager.roll_back(self, journal: Journal) {
  claim before io.File.write_at(_, _, _) { io.sync returned _ and not io.File.sync called }
  claim before io.remove(_, _) { io.File.sync returned _ }
  claim if succeeds { io.remove returned _ }

  // It puts back every page in the journal, and writes nothing else.
  claim before io.remove(path, _) {
    path == journal_path(@folder) and has_written(journal.originals)
  }

  claim before io.File.write_at(_, at, sealed) {
    any number, body in journal.originals {
      at == offset_of(number) and is_sealed(sealed, number, body)
    }
  }

  claim before io.File.resize(_, size) { size == offset_of(@page_count) }

  // The commit may have been killed before its journal's name was durable.
  io.sync(@folder)
  write_pages(@file, journal.originals)
  @file.resize(offset_of(@page_count))
  @file.sync()
  io.remove(journal_path(@folder))
}

// ## The files

// The journal gets its name only once it's complete, so it's never torn. It has the permissions of
// the file of pages, since it holds descriptions, and all who use the catalog may need to read it.
fn save_journal(folder: Path, journal: Journal) {
  claim before io.rename(from, to, durable) {
    to == journal_path(folder)
      and durable
      and last io.stage(like, saved, at, _) returned _
      and like == pages_path(folder)
      and at == from
      and holds_journal(saved, journal)
  }

  claim if succeeds { io.rename returned _ }

  // The rename makes it durable.
  io.stage(
    pages_path(folder),
    encode_journal(journal),
    at: staged_journal_path(folder),
    durable: false,
  )
  io.rename(staged_journal_path(folder), journal_path(folder))
}

fn read_journal(folder: Path) -> Journal? {
  claim before io.read(path, _) { path == journal_path(folder) }
  claim if succeeds {
    result is not none or io.read failed io.Error { reason: :missing, .. }
  }

  // A journal reads back as it was saved.
  claim every io.read(_, _) returned saved {
    every journal: Journal {
      if holds_journal(saved, journal) { succeeds and result == journal }
    }
  }

  saved = io.read(journal_path(folder)) catch io.Error { reason: :missing, .. } { return none }
  decode_journal(saved) else fail Error.damaged_journal
}

fn encode_journal(journal: Journal) -> List<u8> {
  claim holds_journal(result, journal)

  encoded = bytes.encode(journal)
  concat([crc.crc32c(0, encoded).le_bytes(), encoded])
}

fn decode_journal(saved: [u8]) -> Journal? {
  claim every journal: Journal {
    if holds_journal(saved, journal) { result == journal }
  }

  if saved.size < 4 or saved.load_le32(0) != crc.crc32c(0, saved[4..]) { return none }
  bytes.try_decode<Journal>(saved[4..])
}

spec fn holds_journal(saved: [u8], journal: Journal) -> Bool {
  saved.size >= 4
    and saved.le32(0) == crc.crc32c(0, saved[4..])
    and bytes.spells(saved[4..], journal)
}

fn write_pages(file: io.File, bodies: Bodies) {
  claim if succeeds { has_written(bodies) }

  for number, body in bodies { file.write_at(offset_of(number), seal(number, body)) }
}

spec fn has_written(bodies: Bodies) -> Bool {
  every number, body in bodies {
    any io.File.write_at(_, at, sealed) returned _ {
      at == offset_of(number) and is_sealed(sealed, number, body)
    }
  }
}

spec fn is_sealed(sealed: [u8], number: u32, body: Body) -> Bool {
  sealed == body + checksum(number, body).le_bytes()[..]
}

fn pages_path(folder: Path) -> Path { "{folder}/pages" }

fn journal_path(folder: Path) -> Path { "{folder}/journal" }

// Where a journal is written. A kill may leave part of one here, which the next writer removes.
fn staged_journal_path(folder: Path) -> Path { "{folder}/.journal.draft" }

fn offset_of(number: u32) -> Int { Int(number) * page_size }

fn header(page_count: u32, stamp: Stamp) -> Body {
  claim result.le32(magic.size) == page_count and result.le64(stamp_offset) == stamp

  var body = copy magic.bytes
  body.put_le32(page_count)
  body.put_le64(stamp)
  body.grow_to(body_size, 0)
  body
}

// The checksum covers the number, to catch a page that was written to the wrong place.
fn checksum(number: u32, body: [u8]) -> u32 { crc.crc32c(crc.crc32c(0, number.le_bytes()), body) }

fn seal(number: u32, body: Body) -> List<u8> {
  claim is_sealed(result, number, body)

  var sealed = copy body
  sealed.put_le32(checksum(number, body))
  sealed
}

fn unseal(number: u32, sealed: [u8]) -> Body? {
  require sealed.size == page_size

  body = sealed[..body_size]
  if sealed.load_le32(body_size) == checksum(number, body) { copy body } else { none }
}
