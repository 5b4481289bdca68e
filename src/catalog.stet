// The storage engine's operations. Each one opens the catalog in a folder, loads the few pages that
// it needs, and commits whatever it changed in one step.

part catalog/draft, catalog/listing, catalog/loading, catalog/shrinking

import crc
import io
import ./faults { FailedRead, Fault, Faults, Item, has_failed_read }
import ./page {
  Address, Content, Description, Index, Page, PartAddresses, ShortDescription, Slot, TooLong,
  part_header_size,
}
import ./page_format
import ./page_groups { is_slotted_page }
import ./pager { Bodies, Pager }
import ./records {
  Pages, adds_pages, are_loaded_from, content_of, description_of, has_parts, has_same_pages,
  keeps_other_entries, keeps_record, leaves_no_strays, leaves_no_strays_so_far, location_of,
  parts_of, slot_at, stays_in_own_slots, text_of,
}
import ./space_map { Rebuilt }

// The text in a part that takes half a page. Smaller gaps only get the end of a description, so
// that its parts are few.
const half_page_of_text = page.capacity / 2 - page.directory_entry_size - part_header_size

// The start of a long description that stays in the parts that it's in.
data Kept { parts: Size = 0, bytes: Size = 0 }

// ## The rules
//
// They're about the whole catalog, and not just the pages that a command loads.

// The file may hold this catalog, for all that the command has seen of it. A catalog is the file's
// slotted pages, without any that are damaged.
spec fn may_hold(catalog: Pages) -> Bool {
  every pager.open(_, _) returned file { agrees_with_reads(file, catalog) }
}

spec fn agrees_with_reads(file: Pager, catalog: Pages) -> Bool {
  (every number: u32 {
    if catalog.has(number) { number < file.page_count and is_slotted_page(number) }
  })
    and every Pager.read(_, number) returned body {
      not is_slotted_page(number) or page_format.decode(body) == catalog.get(number)
    }
}

// A listing's catalog is just the pages that it can read. The rules for a change don't suppose
// this, so they hold whatever a damaged page had on it.
spec fn lacks_unread_pages(catalog: Pages) -> Bool {
  every Pager.read(_, number) failed _ { not catalog.has(number) }
}

// The command locks the catalog once, and saves all that it changes in one step.
spec fn is_one_change() -> Bool { Pager.commit.calls.size <= 1 and pager.open.calls.size <= 1 }

// Its change has taken effect, and it hasn't gone on past a failed read of the disk.
spec fn has_committed() -> Bool { Pager.commit returned _ and io.File.read_exact never failed }

// The command found that the entry's old description couldn't be read.
spec fn found_entry_damaged() -> Bool { records.damage_to returned some(_) }

// And that was because the record that it forwards to is lost.
spec fn found_record_lost() -> Bool { records.damage_to returned some(:lost_record) }

// Committing these changes turns the catalog `before` into `after`.
spec fn leads_to(changes: Bodies, before: Pages, after: Pages) -> Bool {
  opaque

  every number: u32 {
    after.get(number)
      == if is_slotted_page(number) and changes.get(number) is some(body) {
        page_format.decode(body)
      } else {
        before.get(number)
      }
  }
}

// If every pointer, index and part was in order, it still is.
spec fn stays_linked(before: Pages, after: Pages) -> Bool {
  opaque

  not records.is_linked(before) or records.is_linked(after)
}

spec fn moves_only_if_it_must(before: Pages, after: Pages, id: Address) -> Bool {
  location_of(after, id) == location_of(before, id)
    or (content_of(after, id) is some(content) and records.outgrows_its_page(before, id, content))
}

// Each slotted page that these changes write is new, or was read and found to be sound.
spec fn spares_damaged_pages(file: Pager, changes: Bodies) -> Bool {
  every number: u32 {
    if changes.has(number) and is_slotted_page(number) { is_new_or_sound(file, number) }
  }
}

spec fn is_new_or_sound(file: Pager, number: u32) -> Bool {
  number >= file.page_count
    or any Pager.read(_, asked) returned body {
      asked == number and page_format.decode(body) is not none
    }
}

// The old text, one newline and the note, or just the note if there was no text.
spec fn with_note(history: [u8], note: [u8]) -> [u8] {
  if history.size == 0 { note } else { history + ['\n'] + note }
}

spec fn is_page_of(catalog: Pages, id: Address, number: u32) -> Bool {
  number == id.page
    or number == location_of(catalog, id).page
    or any part in parts_of(catalog, id) { part.page == number }
}

// ## The operations

pub fn add(folder: Path, description: Description) -> Address {
  claim before Pager.commit(_, changes) {
    every before: Pages {
      every after: Pages {
        if may_hold(before) and leads_to(changes, before, after) {
          last records.add returned id
            and slot_at(before, id) is :vacant
            and description_of(after, id) == description
            and keeps_other_entries(before, after, id)
            and stays_linked(before, after)
        }
      }
    }
  }

  claim before Pager.commit(file, changes) { spares_damaged_pages(file, changes) }
  claim is_one_change()
  claim if succeeds { has_committed() }
  claim if succeeds { last records.add returned result }

  file = pager.open_to_write(folder)
  var draft = Draft(Pages())

  // A long description's parts name their entry, so it's added empty to get its identifier.
  first = ShortDescription.of(description) else ""
  number = load_page_with_room(file, edit draft, Slot.entry(:short(first)).record_size())
  prove draft.pages == draft.loaded
  id = records.add(edit draft.pages, number, first)
  prove leaves_no_strays(draft.loaded, draft.pages, id)
  if first.size < description.size { write_description(file, edit draft, id, description) }

  prove loads_soundly(file, Pages(), draft.loaded)
  prove slot_at(draft.loaded, id) is :vacant and description_of(draft.pages, id) == description
  commit(file, draft, proof_only(id))
  id
}

pub fn read(folder: Path, id: Address) -> Description {
  claim every catalog: Pages {
    if succeeds and may_hold(catalog) { description_of(catalog, id) == result }
  }

  claim every catalog: Pages {
    if fails records.Error and may_hold(catalog) { description_of(catalog, id) is none }
  }

  // The header, the entry's home, the page that it has moved to, and those of any parts.
  claim every catalog: Pages {
    if may_hold(catalog) { Pager.read.calls.size <= 3 + parts_of(catalog, id).size }
  }

  claim every catalog: Pages {
    if may_hold(catalog) {
      (every Pager.read(_, number) returned _ { number == 0 or is_page_of(catalog, id, number) })
        and every Pager.check_counted(_, number) returned _ { is_page_of(catalog, id, number) }
    }
  }

  file = pager.open_to_read(folder)
  var pages = Pages()
  _ = load_entry(file, edit pages, id, on_damage: :stop)
  file.check_counted(id.page)
  file.check_counted(location_of(pages, id).page)
  for part in parts_of(pages, id) { file.check_counted(part.page) }
  records.read(pages, id)
}

pub fn update(folder: Path, id: Address, description: Description) {
  claim is_one_change() and succeeds == has_replaced(id, description)

  replace_entry(folder, id, description)
}

pub fn delete(folder: Path, id: Address) {
  claim is_one_change() and succeeds == has_replaced(id, none)

  replace_entry(folder, id, none)
}

spec fn has_replaced(id: Address, replacement: Description?) -> Bool {
  any replace_entry(_, named, given) returned _ { named == id and given == replacement }
}

// Gives an entry a new description, or deletes it if there's none. Neither needs the old text, so
// only the entry's home has to be sound.
fn replace_entry(folder: Path, id: Address, replacement: Description?) {
  claim before Pager.commit(_, changes) {
    every before: Pages {
      every after: Pages {
        if may_hold(before) and leads_to(changes, before, after) {
          slot_at(before, id) is :entry(_) | :forward(_)
            and description_of(after, id) == replacement
            and (replacement is not none or slot_at(after, id) is :deleted)
            and keeps_other_entries(before, after, id)
            and (stays_linked(before, after) or found_entry_damaged())
        }
      }
    }
  }

  claim before Pager.commit(_, changes) {
    every before: Pages {
      every after: Pages {
        if replacement is not none and may_hold(before) and leads_to(changes, before, after) {
          moves_only_if_it_must(before, after, id) or found_record_lost()
        }
      }
    }
  }

  // Neither of those exceptions applies to an entry that can be read.
  claim every catalog: Pages {
    if may_hold(catalog) and lacks_unread_pages(catalog) {
      description_of(catalog, id) is none or not found_entry_damaged()
    }
  }

  claim before Pager.commit(file, changes) { spares_damaged_pages(file, changes) }
  claim is_one_change()
  claim if succeeds { has_committed() }
  claim every catalog: Pages {
    if fails records.Error and may_hold(catalog) {
      slot_at(catalog, id) is not :entry(_) | :forward(_)
    }
  }

  // Only damage to the header or the identifier's own page keeps it from its commit.
  claim if fails pager.Error.damaged_page(number) {
    number == 0 or number == id.page or Pager.commit called
  }

  file = pager.open_to_write(folder)
  var draft = draft_for(file, id, on_damage: :pass_over)
  if records.damage_to(draft.pages, id) is not none {
    Log.line(
      "coins: the old description of entry {id} is damaged, so some of its room may stay lost"
    )
  }

  if replacement is some(description) {
    proof records.starts_unchanged(draft.pages, id)
    records.drop_broken_pointer(edit draft.pages, id)
    write_description(file, edit draft, id, description)
    prove moves_only_if_it_must(draft.loaded, draft.pages, id) or found_record_lost()
  } else {
    records.delete(edit draft.pages, id)
  }

  commit(file, draft, proof_only(id))
}

// The catalog stays locked from the read to the commit, so no other command's note can be lost.
pub fn append(folder: Path, id: Address, note: Description) {
  claim before Pager.commit(_, changes) {
    every before: Pages {
      every after: Pages {
        if may_hold(before) and leads_to(changes, before, after) {
          description_of(before, id) is some(history)
            and description_of(after, id) is some(longer)
            and longer.bytes == with_note(history.bytes, note.bytes)
            and moves_only_if_it_must(before, after, id)
            and keeps_other_entries(before, after, id)
            and stays_linked(before, after)
        }
      }
    }
  }

  claim before Pager.commit(file, changes) { spares_damaged_pages(file, changes) }
  claim is_one_change()
  claim if succeeds { has_committed() }
  claim every catalog: Pages {
    if fails records.Error and may_hold(catalog) { description_of(catalog, id) is none }
  }

  file = pager.open_to_write(folder)
  var draft = draft_for(file, id, on_damage: :stop)
  history = records.read(draft.pages, id)
  proof records.starts_unchanged(draft.pages, id)
  separator = if history.is_empty() { "" } else { "\n" }
  longer = Description.of(history + separator + note) else fail TooLong {}
  kept = kept_by_append(draft.pages, id, history.size, longer.size)
  write_description(file, edit draft, id, longer, kept)
  commit(file, draft, proof_only(id))
}

// Returns every slotted page, to show where the records are.
pub fn layout(folder: Path) -> Pages {
  var file = pager.open_to_read(folder)
  file.check_all_counted()
  var pages = Pages()
  for number in 0..file.page_count { load_page(file, edit pages, number) }
  pages
}

// Gives an entry a new description. Its record has to be sound, and its parts too if any is kept.
fn write_description(
  file: Pager,
  edit draft: Draft,
  id: Address,
  description: Description,
  kept: Kept = Kept {},
) {
  proved require kept.parts <= parts_of(draft.pages, id).size, kept.bytes <= description.size
  proved require content_of(draft.pages, id) is not none,
    is_start_of(draft.pages, id, kept, description)
  proved require stays_in_own_slots(draft.loaded, draft.pages, id),
    has_same_pages(draft.loaded, draft.pages)

  claim never fails records.Error
  claim if succeeds { io.File.read_exact never failed }
  claim if succeeds {
    loads_soundly(file, old draft.loaded, draft.loaded)
      and adds_pages(old draft.loaded, draft.loaded, draft.loaded)
  }

  claim if succeeds {
    stays_in_own_slots(draft.loaded, draft.pages, id) and has_same_pages(draft.loaded, draft.pages)
  }

  spec was_whole = leaves_no_strays(old draft.loaded, old draft.pages, id)
  claim if succeeds and was_whole { leaves_no_strays(draft.loaded, draft.pages, id) }

  claim if succeeds { description_of(draft.pages, id) == description }
  claim if succeeds { moves_only_if_it_must(old draft.pages, draft.pages, id) }

  content: Content = if ShortDescription.of(description) is some(short) {
    records.free_parts(edit draft.pages, id, kept: 0)
    :short(short)
  } else {
    var parts = copy parts_of(draft.pages, id)[..kept.parts]
    records.free_parts(edit draft.pages, id, kept.parts)
    add_parts(file, edit draft, id, edit parts, description.bytes[kept.bytes..])
    :long(Index {
      checksum: crc.crc32c(0, description),
      parts: PartAddresses.of(parts) else panic("a description has only a few hundred parts"),
    })
  }

  spec parts = if content is :long(index) { index.parts } else { [] }
  prove stays_in_own_slots(draft.loaded, draft.pages, id)
    and has_parts(draft.pages, id, parts)
    and keeps_record(old draft.pages, draft.pages, id)
  spec stored = draft
  var spare: u32? = none
  if records.needs_spare_page(draft.pages, id, content) {
    spare = load_page_with_room(file, edit draft, Slot.moved(id, content).record_size())
  }

  proof records.survives_loading(stored.loaded, stored.pages, draft.loaded, draft.pages, id, parts)
  spec ready = draft.pages
  records.update(edit draft.pages, id, content, spare)
  proof records.survives_new_record(draft.loaded, ready, draft.pages, id, parts)
  prove description_of(draft.pages, id) == description
}

// A note joins the last part if half a page holds both, and otherwise begins a new one. So a short
// note never does both, which bounds the pages that it writes, and any two neighbors have more than
// half a page between them, which bounds the index.
fn kept_by_append(pages: Pages, id: Address, old_size: Size, new_size: Size) -> Kept {
  proved require description_of(pages, id) is some(history) and history.size == old_size

  claim description_of(pages, id) is some(history) and is_start_of(pages, id, result, history)

  parts = parts_of(pages, id)
  last = parts.last() else return Kept {}
  :part(part) = slot_at(pages, last) else panic("a sound entry has its parts")
  last_start = old_size - part.bytes.size
  if new_size - last_start <= half_page_of_text {
    Kept { parts: parts.size - 1, bytes: last_start }
  } else {
    Kept { parts: parts.size, bytes: old_size }
  }
}

// Stores this text after the entry's other `parts`, in the first pages with room.
fn add_parts(file: Pager, edit draft: Draft, id: Address, edit parts: List<Address>, text: [u8]) {
  proved require stays_in_own_slots(draft.loaded, draft.pages, id),
    has_same_pages(draft.loaded, draft.pages)
  proved require content_of(draft.pages, id) is not none, has_parts(draft.pages, id, parts)

  claim if succeeds { io.File.read_exact never failed }
  claim if succeeds {
    loads_soundly(file, old draft.loaded, draft.loaded)
      and adds_pages(old draft.loaded, draft.loaded, draft.loaded)
  }

  claim if succeeds {
    stays_in_own_slots(draft.loaded, draft.pages, id) and has_same_pages(draft.loaded, draft.pages)
  }

  spec was_whole = leaves_no_strays_so_far(old draft.loaded, old draft.pages, id, old parts)
  claim if succeeds and was_whole {
    leaves_no_strays_so_far(draft.loaded, draft.pages, id, parts)
  }

  claim if succeeds {
    keeps_record(old draft.pages, draft.pages, id) and has_parts(draft.pages, id, parts)
  }

  claim if succeeds {
    text_of(draft.pages, parts) == text_of(old draft.pages, old parts) + text
  }

  var stored = 0, number: u32 = 0
  while stored < text.size {
    // Each new part takes a vacant slot, so no other entry is touched.
    invariant stays_in_own_slots(draft.loaded, draft.pages, id)
      and has_same_pages(draft.loaded, draft.pages)

    // If the entry was whole, nothing of it is left stray.
    invariant if was_whole {
      leaves_no_strays_so_far(draft.loaded, draft.pages, id, parts)
    }

    invariant keeps_record(old draft.pages, draft.pages, id) and has_parts(draft.pages, id, parts)

    // The new parts hold the text that has been stored so far.
    invariant 0 <= stored <= text.size
      and text_of(draft.pages, parts) == text_of(old draft.pages, old parts) + text[..stored]

    spec earlier = draft
    least = min(text.size - stored, half_page_of_text)
    number = load_page_with_room(file, edit draft, part_header_size + least, after: number)
    proof records.survives_loading(
      earlier.loaded, earlier.pages, draft.loaded, draft.pages, id, parts,
    )

    // A part mustn't crowd out its own index.
    if number == location_of(draft.pages, id).page { continue }
    stored += records.add_part(edit draft.pages, number, id, edit parts, text[stored..])
  }
}

// Returns the first sound page past `after` with room for a record of this size, which may be a new
// one. The list of failures has no pager.Error, since no damage may stop the search.
fn load_page_with_room(file: Pager, edit draft: Draft, record_size: Size, after: u32 = 0) -> u32
    fails FailedRead | space_map.Full {
  proved require has_same_pages(draft.loaded, draft.pages)

  claim if succeeds { io.File.read_exact never failed }
  claim if succeeds { records.has_room(draft.pages, result, record_size) }
  claim loads_soundly(file, old draft.loaded, draft.loaded) and only_loads(old draft, draft)

  var number = after
  loop {
    invariant io.File.read_exact never failed
    invariant loads_soundly(file, old draft.loaded, draft.loaded) and only_loads(old draft, draft)

    promised = space_map.find_room(file, edit draft.rebuilt, record_size, after: number)

    // The maps don't know of the room that this change has freed.
    freed = first_with_room(draft.pages, record_size, after: number)
    if freed is some(first) and first <= promised { return first }

    number = promised
    load_into_draft(file, edit draft, number) catch pager.Error(_) {
      pass_over(edit draft.passed_over, number)
      continue
    }

    if records.has_room(draft.pages, number, record_size) { return number }

    // Unless this change has taken the room, the map promised some that isn't there.
    if not records.has_room(draft.loaded, number, record_size) {
      _ = space_map.rebuild(file, edit draft.rebuilt, page_groups.map_of(number))
    }
  }
}

fn first_with_room(pages: Pages, record_size: Size, after: u32) -> u32? {
  claim if result is some(number) { records.has_room(pages, number, record_size) }

  pages.keys()
    .filter(number => number > after and records.has_room(pages, number, record_size))
    .min()
}

// ## Proofs

// The entry's first parts hold the start of this description.
spec fn is_start_of(pages: Pages, id: Address, kept: Kept, description: Description) -> Bool {
  kept.parts <= parts_of(pages, id).size
    and kept.bytes <= description.size
    and (kept.parts == 0 or description_of(pages, id) is not none)
    and text_of(pages, parts_of(pages, id)[..kept.parts]) == description.bytes[..kept.bytes]
}

spec fn has_just_readable_pages(file: Pager, catalog: Pages) -> Bool {
  agrees_with_reads(file, catalog) and lacks_unread_pages(catalog)
}
