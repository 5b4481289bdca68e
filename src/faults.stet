// What went wrong in a listing, which goes on past faults that would stop any other command.

import io
import ./page { Address }

// Each item that couldn't be used, and why, in the order that they were met.
pub type Faults = Map<Item, Fault>

// The header is an item if it's damaged or out of date. A failed read of it counts as page 0's.
pub type Item =
  | header
  | journal
  | page(u32)
  | record(Address)  // the one that this entry forwards to
  | parts(Address)   // those of this entry's long description

pub type Fault = damaged | unreadable(FailedRead)

// The disk reported an error. That isn't damage, since the page may well be sound.
pub data FailedRead { page: u32, cause: io.Error }

pub FailedRead is Shown {
  fn text(self) -> LogLine { "page {@page} couldn't be read: {@cause}" }
}

// A page may be read twice. If either read fails, that's its fault, whatever the other finds.
pub fn note(edit faults: Faults, item: Item, fault: Fault) {
  claim has_failed_read(faults) == (has_failed_read(old faults) or fault is :unreadable(_))

  if fault is :unreadable(_) or not faults.has(item) { faults[item] = fault }
}

pub fn note_all(edit faults: Faults, more: Faults) {
  claim has_failed_read(faults) == (has_failed_read(old faults) or has_failed_read(more))
  claim every item: Item {
    if more.has(item) { faults.has(item) } else { faults.get(item) == (old faults).get(item) }
  }

  for item, fault in more { note(edit faults, item, fault) }
}

pub fn has_failed_read(faults: Faults) -> Bool {
  // Other claims are written in terms of this function, so it needs one of its own.
  claim result == any _, fault in faults { fault is :unreadable(_) }

  faults.any((_, fault) => fault is :unreadable(_))
}
