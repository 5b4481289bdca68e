// A catalog's file of fixed-size pages, which is `pages` in the catalog's folder.
//
// Each page is a body followed by a CRC-32C of its number and that body. Page 0 is the header,
// whose body has `magic` and then the number of pages. The other bodies belong to the caller.

import crc
import io
import ./page { page_size }
import ./page_format { body_size }

const magic = "coin catalog, format 1\n"

pub type Body = List<u8> where it.size == body_size

// Pages by number.
pub type Bodies = Map<u32, Body>

pub type Error = no_catalog | exists | unknown_format | damaged_page(u32)

Error is Shown {
  fn text(self) -> LogLine {
    match self {
      :no_catalog => "there's no catalog in that folder (init makes one)"
      :exists => "there's already a catalog in that folder"
      :unknown_format => "that folder's file of pages isn't a catalog that this version can read"
      :damaged_page(number) => "page {number} is damaged"
    }
  }
}

// An open catalog. Until it's dropped, a writer keeps out all others, and a reader keeps out
// writers.
pub type Pager { file: io.File, pub readonly page_count: u32 }

// Makes a catalog that has only its header.
pub fn create(folder: Path) {
  io.make_folders(folder)
  io.save_new(pages_path(folder), seal(0, header(1))) catch io.Error { reason: :exists, .. } {
    fail Error.exists
  }
}

pub fn open_to_read(folder: Path) -> Pager { open(folder, is_writer: false) }

pub fn open_to_write(folder: Path) -> Pager { open(folder, is_writer: true) }

fn open(folder: Path, is_writer: Bool) -> Pager {
  path = pages_path(folder)
  file = (if is_writer {
    io.open_to_write(path, create: false)
  } else {
    io.open(path)
  }) catch io.Error { reason: :missing, .. } {
    fail Error.no_catalog
  }

  file.lock(shared: not is_writer)

  var pager = Pager { file, page_count: 1 }
  pager.page_count = pager.read_header()
  pager
}

// Returns the number of pages.
fn Pager.read_header(self) -> u32 {
  body = @read(0)
  if not body.starts_with(magic) { fail Error.unknown_format }
  page_count = body.load_le32(magic.size)
  if page_count == 0 { fail Error.damaged_page(0) }
  page_count
}

pub fn Pager.read(self, number: u32) -> Body {
  require number < @page_count

  sealed = @file.read_exact(offset_of(number), page_size) else fail Error.damaged_page(number)
  unseal(number, sealed) else fail Error.damaged_page(number)
}

// Writes these pages. Any that are new have to follow the last page, with no gap.
pub fn Pager.commit(take self, take changes: Bodies) {
  page_count = @page_count + u32(changes.count((number, _) => number >= @page_count))
  if changes.any((number, _) => number == 0 or number >= page_count) {
    panic("a change is to the header, or leaves a gap in the file")
  }

  if page_count > @page_count { changes[0] = header(page_count) }
  write_pages(@file, changes)
  @file.sync()
}

fn write_pages(file: io.File, bodies: Bodies) {
  for number, body in bodies { file.write_at(offset_of(number), seal(number, body)) }
}

fn pages_path(folder: Path) -> Path { "{folder}/pages" }

fn offset_of(number: u32) -> Int { Int(number) * page_size }

fn header(page_count: u32) -> Body {
  var body = copy magic.bytes
  body.put_le32(page_count)
  body.grow_to(body_size, 0)
  body
}

// The checksum covers the number, to catch a page that was written to the wrong place.
fn checksum(number: u32, body: [u8]) -> u32 { crc.crc32c(crc.crc32c(0, number.le_bytes()), body) }

fn seal(number: u32, body: Body) -> List<u8> {
  var sealed = copy body
  sealed.put_le32(checksum(number, body))
  sealed
}

fn unseal(number: u32, sealed: [u8]) -> Body? {
  require sealed.size == page_size

  body = sealed[..body_size]
  if sealed.load_le32(body_size) == checksum(number, body) { copy body } else { none }
}
