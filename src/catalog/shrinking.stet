// Giving back the unused pages at the end of the file. Nothing is moved.

part of catalog

// Cuts the unused pages off the end of the file, and returns how many bytes that was.
pub fn shrink(folder: Path) -> Int {
  claim before Pager.shrink(_, page_count) {
    every before: Pages {
      every after: Pages {
        if may_hold(before) and is_cut_to(page_count, before, after) {
          loses_nothing(before, after)
        }
      }
    }
  }

  // It cuts no page that's damaged or in use, and leaves no other at the end.
  claim before Pager.shrink(file, page_count) { is_unused_from(file, page_count) }
  claim before Pager.shrink(_, page_count) {
    every catalog: Pages {
      if may_hold(catalog) and lacks_unread_pages(catalog) { has_to_stay(catalog, page_count - 1) }
    }
  }

  claim Pager.commit never called
  claim Pager.shrink.calls.size <= 1 and pager.open.calls.size <= 1
  claim if succeeds { last Pager.shrink returned result }
  claim if succeeds { io.File.read_exact never failed }

  file = pager.open_to_write(folder)
  page_count = count_pages_to_keep(file)
  prove every before: Pages {
    every after: Pages {
      if agrees_with_reads(file, before) and is_cut_to(page_count, before, after) {
        loses_nothing(before, after)
      }
    }
  } by {
    same_slots_lose_nothing(before, after)
  }

  file.shrink(page_count)
}

// The header stays, and so does every page up to the last slotted one that's in use or damaged.
fn count_pages_to_keep(file: Pager) -> u32 {
  claim if succeeds {
    1 <= result <= file.page_count and is_unused_from(file, result)
  }

  claim every catalog: Pages {
    if succeeds and has_just_readable_pages(file, catalog) { has_to_stay(catalog, result - 1) }
  }

  claim if succeeds { io.File.read_exact never failed }

  for number in reverse 0..file.page_count {
    // Every page that it has gone past can be cut off.
    invariant is_unused_from(file, number) and io.File.read_exact never failed

    if not is_slotted_page(number) { continue }

    some(sound) = file.read_slotted(number) else {
      Log.line("coins: page {number} is damaged, so it isn't cut off")
      return number + 1
    }

    if sound.is_in_use() { return number + 1 }
  }

  1
}

// ## The rules of a shrink

// `after` is the first `page_count` pages of the catalog `before`.
spec fn is_cut_to(page_count: u32, before: Pages, after: Pages) -> Bool {
  every number: u32 {
    after.get(number) == if number < page_count { before.get(number) } else { none }
  }
}

// Every identifier stands for what it did before, and one that was retired still is.
spec fn loses_nothing(before: Pages, after: Pages) -> Bool {
  (every id: Address {
    description_of(after, id) == description_of(before, id)
      and slot_at(after, id) == slot_at(before, id)
  }) and stays_linked(before, after)
}

// Each slotted page from this number on was read, and found to be sound and to hold nothing.
spec fn is_unused_from(file: Pager, first: u32) -> Bool {
  every number: u32 {
    if first <= number < file.page_count and is_slotted_page(number) {
      any Pager.read(_, asked) returned body {
        asked == number
          and page_format.decode(body) is some(found)
          and every slot in found.slots { slot is :vacant }
      }
    }
  }
}

// It's the header, or a slotted page that's damaged or has something in a slot.
spec fn has_to_stay(catalog: Pages, number: u32) -> Bool {
  number == 0
    or if catalog.get(number) is some(found) {
      any slot in found.slots { slot is not :vacant }
    } else {
      is_slotted_page(number)
    }
}

// ## Proofs

proof fn same_slots_lose_nothing(before: Pages, after: Pages) {
  require every address: Address { slot_at(after, address) == slot_at(before, address) }

  claim loses_nothing(before, after)

  prove every id: Address { description_of(after, id) == description_of(before, id) } by {
    records.same_description(before, after, id)
  }
}
