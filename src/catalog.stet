// The storage engine's operations. Each one opens the catalog in a folder, loads the few pages that
// it needs, and commits whatever it changed in one step.
//
// `list` and `shrink` have their own files in catalog/, beside the steps that the operations share.
// The terms in the claims are defined in catalog/rules.stet and records.stet.

part catalog/descriptions
part catalog/draft
part catalog/listing
part catalog/loading
part catalog/room
part catalog/rules
part catalog/shrinking

import crc
import io
import ./faults { FailedRead, Fault, Faults, Item, has_failed_read }
import ./page {
  Address, Content, Description, Index, Page, PartAddresses, ShortDescription, Slot, TooLong,
  part_header_size,
}
import ./page_format
import ./page_groups { is_slotted_page }
import ./pager { Bodies, Pager }
import ./records {
  Pages, adds_pages, are_loaded_from, content_of, description_of, has_parts, has_same_pages,
  keeps_other_entries, keeps_record, leaves_no_strays, leaves_no_strays_so_far, location_of,
  parts_of, slot_at, stays_in_own_slots, text_of,
}
import ./space_map { Rebuilt }

pub fn add(folder: Path, description: Description) -> Address {
  claim before Pager.commit(_, changes) {
    every before: Pages {
      every after: Pages {
        if may_hold(before) and leads_to(changes, before, after) {
          last records.add returned id
            and slot_at(before, id) is :vacant
            and description_of(after, id) == description
            and keeps_other_entries(before, after, id)
            and stays_linked(before, after)
        }
      }
    }
  }

  claim before Pager.commit(file, changes) { spares_damaged_pages(file, changes) }
  claim is_one_change()
  claim if succeeds { has_committed() }
  claim if succeeds { last records.add returned result }

  file = pager.open_to_write(folder)
  var draft = Draft(Pages())

  // A long description's parts name their entry, so it's added empty to get its identifier.
  first = ShortDescription.of(description) else ""
  number = load_page_with_room(file, edit draft, Slot.entry(:short(first)).record_size())
  prove draft.pages == draft.loaded
  id = records.add(edit draft.pages, number, first)
  prove leaves_no_strays(draft.loaded, draft.pages, id)
  if first.size < description.size { write_description(file, edit draft, id, description) }

  prove loads_soundly(file, Pages(), draft.loaded)
  prove slot_at(draft.loaded, id) is :vacant and description_of(draft.pages, id) == description
  commit(file, draft, proof_only(id))
  id
}

pub fn read(folder: Path, id: Address) -> Description {
  claim every catalog: Pages {
    if succeeds and may_hold(catalog) { description_of(catalog, id) == result }
  }

  claim every catalog: Pages {
    if fails records.Error and may_hold(catalog) { description_of(catalog, id) is none }
  }

  // The header, the entry's home, the page that it has moved to, and those of any parts.
  claim every catalog: Pages {
    if may_hold(catalog) { Pager.read.calls.size <= 3 + parts_of(catalog, id).size }
  }

  claim every catalog: Pages {
    if may_hold(catalog) {
      (every Pager.read(_, number) returned _ { number == 0 or is_page_of(catalog, id, number) })
        and every Pager.check_counted(_, number) returned _ { is_page_of(catalog, id, number) }
    }
  }

  file = pager.open_to_read(folder)
  var pages = Pages()
  _ = load_entry(file, edit pages, id, on_damage: :stop)
  file.check_counted(id.page)
  file.check_counted(location_of(pages, id).page)
  for part in parts_of(pages, id) { file.check_counted(part.page) }
  records.read(pages, id)
}

pub fn update(folder: Path, id: Address, description: Description) {
  claim is_one_change() and succeeds == has_replaced(id, description)

  replace_entry(folder, id, description)
}

pub fn delete(folder: Path, id: Address) {
  claim is_one_change() and succeeds == has_replaced(id, none)

  replace_entry(folder, id, none)
}

// Gives an entry a new description, or deletes it if there's none. Neither needs the old text, so
// only the entry's home has to be sound.
fn replace_entry(folder: Path, id: Address, replacement: Description?) {
  claim before Pager.commit(_, changes) {
    every before: Pages {
      every after: Pages {
        if may_hold(before) and leads_to(changes, before, after) {
          slot_at(before, id) is :entry(_) | :forward(_)
            and description_of(after, id) == replacement
            and (replacement is not none or slot_at(after, id) is :deleted)
            and keeps_other_entries(before, after, id)
            and (stays_linked(before, after) or found_entry_damaged())
        }
      }
    }
  }

  claim before Pager.commit(_, changes) {
    every before: Pages {
      every after: Pages {
        if replacement is not none and may_hold(before) and leads_to(changes, before, after) {
          moves_only_if_it_must(before, after, id) or found_record_lost()
        }
      }
    }
  }

  // Neither of those exceptions applies to an entry that can be read.
  claim every catalog: Pages {
    if may_hold(catalog) and lacks_unread_pages(catalog) {
      description_of(catalog, id) is none or not found_entry_damaged()
    }
  }

  claim before Pager.commit(file, changes) { spares_damaged_pages(file, changes) }
  claim is_one_change()
  claim if succeeds { has_committed() }
  claim every catalog: Pages {
    if fails records.Error and may_hold(catalog) {
      slot_at(catalog, id) is not :entry(_) | :forward(_)
    }
  }

  // Only damage to the header or the identifier's own page keeps it from its commit.
  claim if fails pager.Error.damaged_page(number) {
    number == 0 or number == id.page or Pager.commit called
  }

  file = pager.open_to_write(folder)
  var draft = draft_for(file, id, on_damage: :pass_over)
  if records.damage_to(draft.pages, id) is not none {
    Log.line(
      "coins: the old description of entry {id} is damaged, so some of its room may stay lost"
    )
  }

  if replacement is some(description) {
    proof records.starts_unchanged(draft.pages, id)
    records.drop_broken_pointer(edit draft.pages, id)
    write_description(file, edit draft, id, description)
    prove moves_only_if_it_must(draft.loaded, draft.pages, id) or found_record_lost()
  } else {
    records.delete(edit draft.pages, id)
  }

  commit(file, draft, proof_only(id))
}

// The catalog stays locked from the read to the commit, so no other command's note can be lost.
pub fn append(folder: Path, id: Address, note: Description) {
  claim before Pager.commit(_, changes) {
    every before: Pages {
      every after: Pages {
        if may_hold(before) and leads_to(changes, before, after) {
          description_of(before, id) is some(history)
            and description_of(after, id) is some(longer)
            and longer.bytes == with_note(history.bytes, note.bytes)
            and moves_only_if_it_must(before, after, id)
            and keeps_other_entries(before, after, id)
            and stays_linked(before, after)
        }
      }
    }
  }

  claim before Pager.commit(file, changes) { spares_damaged_pages(file, changes) }
  claim is_one_change()
  claim if succeeds { has_committed() }
  claim every catalog: Pages {
    if fails records.Error and may_hold(catalog) { description_of(catalog, id) is none }
  }

  file = pager.open_to_write(folder)
  var draft = draft_for(file, id, on_damage: :stop)
  history = records.read(draft.pages, id)
  proof records.starts_unchanged(draft.pages, id)
  separator = if history.is_empty() { "" } else { "\n" }
  longer = Description.of(history + separator + note) else fail TooLong {}
  kept = kept_by_append(draft.pages, id, history.size, longer.size)
  write_description(file, edit draft, id, longer, kept)
  commit(file, draft, proof_only(id))
}

// Returns every slotted page, to show where the records are.
pub fn layout(folder: Path) -> Pages {
  var file = pager.open_to_read(folder)
  file.check_all_counted()
  var pages = Pages()
  for number in 0..file.page_count { load_page(file, edit pages, number) }
  pages
}
