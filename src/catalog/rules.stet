// The terms in which the commands' claims are written. They're about the whole catalog, and not
// just the pages that a command loads.

part of catalog

// ## What the file holds

// The file may hold this catalog, for all that the command has seen of it. A catalog is the file's
// slotted pages, without any that are damaged.
spec fn may_hold(catalog: Pages) -> Bool {
  every pager.open(_, _) returned file { agrees_with_reads(file, catalog) }
}

spec fn agrees_with_reads(file: Pager, catalog: Pages) -> Bool {
  (every number: u32 {
    if catalog.has(number) { number < file.page_count and is_slotted_page(number) }
  })
    and every Pager.read(_, number) returned body {
      not is_slotted_page(number) or page_format.decode(body) == catalog.get(number)
    }
}

// A listing's catalog is just the pages that it can read. The rules for a change don't suppose
// this, so they hold whatever a damaged page had on it.
spec fn lacks_unread_pages(catalog: Pages) -> Bool {
  every Pager.read(_, number) failed _ { not catalog.has(number) }
}

// Of the pages that the command has tried to read, the catalog has just those that were sound.
spec fn has_just_readable_pages(file: Pager, catalog: Pages) -> Bool {
  agrees_with_reads(file, catalog) and lacks_unread_pages(catalog)
}

spec fn is_page_of(catalog: Pages, id: Address, number: u32) -> Bool {
  number == id.page
    or number == location_of(catalog, id).page
    or any part in parts_of(catalog, id) { part.page == number }
}

// ## What a change does to it

// Committing these changes turns the catalog `before` into `after`.
spec fn leads_to(changes: Bodies, before: Pages, after: Pages) -> Bool {
  opaque

  every number: u32 {
    after.get(number)
      == if is_slotted_page(number) and changes.get(number) is some(body) {
        page_format.decode(body)
      } else {
        before.get(number)
      }
  }
}

// If every pointer, index and part was in order, it still is.
spec fn stays_linked(before: Pages, after: Pages) -> Bool {
  opaque

  not records.is_linked(before) or records.is_linked(after)
}

spec fn moves_only_if_it_must(before: Pages, after: Pages, id: Address) -> Bool {
  location_of(after, id) == location_of(before, id)
    or (content_of(after, id) is some(content) and records.outgrows_its_page(before, id, content))
}

// The old text, one newline and the note, or just the note if there was no text.
spec fn with_note(history: [u8], note: [u8]) -> [u8] {
  if history.size == 0 { note } else { history + ['\n'] + note }
}

// Each slotted page that these changes write is new, or was read and found to be sound.
spec fn spares_damaged_pages(file: Pager, changes: Bodies) -> Bool {
  every number: u32 {
    if changes.has(number) and is_slotted_page(number) { is_new_or_sound(file, number) }
  }
}

spec fn is_new_or_sound(file: Pager, number: u32) -> Bool {
  number >= file.page_count
    or any Pager.read(_, asked) returned body {
      asked == number and page_format.decode(body) is not none
    }
}

// ## What a command has done

// The command locks the catalog once, and saves all that it changes in one step.
spec fn is_one_change() -> Bool { Pager.commit.calls.size <= 1 and pager.open.calls.size <= 1 }

// Its change has taken effect, and it hasn't gone on past a failed read of the disk.
spec fn has_committed() -> Bool { Pager.commit returned _ and io.File.read_exact never failed }

// `replace_entry` has succeeded with just these arguments, so its claims apply to them.
spec fn has_replaced(id: Address, replacement: Description?) -> Bool {
  any replace_entry(_, named, given) returned _ { named == id and given == replacement }
}

// The command found that the entry's old description couldn't be read.
spec fn found_entry_damaged() -> Bool { records.damage_to returned some(_) }

// The command found that the record that the entry forwards to is lost.
spec fn found_record_lost() -> Bool { records.damage_to returned some(:lost_record) }
