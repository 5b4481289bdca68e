// Writing a description into a draft, in parts if it's too long for one record.

part of catalog

// The text in a part that takes half a page. Smaller gaps only get the end of a description, so
// that its parts are few.
const half_page_of_text = page.capacity / 2 - page.directory_entry_size - part_header_size

// The start of a long description that stays in the parts that it's in.
data Kept { parts: Size = 0, bytes: Size = 0 }

// Gives an entry a new description. Its record has to be sound, and its parts too if any is kept.
fn write_description(
  file: Pager,
  edit draft: Draft,
  id: Address,
  description: Description,
  kept: Kept = Kept {},
) {
  proved require kept.parts <= parts_of(draft.pages, id).size, kept.bytes <= description.size
  proved require content_of(draft.pages, id) is not none,
    is_start_of(draft.pages, id, kept, description)
  proved require stays_in_own_slots(draft.loaded, draft.pages, id),
    has_same_pages(draft.loaded, draft.pages)

  claim never fails records.Error
  claim if succeeds { io.File.read_exact never failed }
  claim if succeeds {
    loads_soundly(file, old draft.loaded, draft.loaded)
      and adds_pages(old draft.loaded, draft.loaded, draft.loaded)
  }

  claim if succeeds {
    stays_in_own_slots(draft.loaded, draft.pages, id) and has_same_pages(draft.loaded, draft.pages)
  }

  spec was_whole = leaves_no_strays(old draft.loaded, old draft.pages, id)
  claim if succeeds and was_whole { leaves_no_strays(draft.loaded, draft.pages, id) }

  claim if succeeds { description_of(draft.pages, id) == description }
  claim if succeeds { moves_only_if_it_must(old draft.pages, draft.pages, id) }

  content: Content = if ShortDescription.of(description) is some(short) {
    records.free_parts(edit draft.pages, id, kept: 0)
    :short(short)
  } else {
    var parts = copy parts_of(draft.pages, id)[..kept.parts]
    records.free_parts(edit draft.pages, id, kept.parts)
    add_parts(file, edit draft, id, edit parts, description.bytes[kept.bytes..])
    :long(Index {
      checksum: crc.crc32c(0, description),
      parts: PartAddresses.of(parts) else panic("a description has only a few hundred parts"),
    })
  }

  spec parts = if content is :long(index) { index.parts } else { [] }
  prove stays_in_own_slots(draft.loaded, draft.pages, id)
    and has_parts(draft.pages, id, parts)
    and keeps_record(old draft.pages, draft.pages, id)
  spec stored = draft
  var spare: u32? = none
  if records.needs_spare_page(draft.pages, id, content) {
    spare = load_page_with_room(file, edit draft, Slot.moved(id, content).record_size())
  }

  proof records.survives_loading(stored.loaded, stored.pages, draft.loaded, draft.pages, id, parts)
  spec ready = draft.pages
  records.update(edit draft.pages, id, content, spare)
  proof records.survives_new_record(draft.loaded, ready, draft.pages, id, parts)
  prove description_of(draft.pages, id) == description
}

// A note joins the last part if half a page holds both, and otherwise begins a new one. So a short
// note never does both, which bounds the pages that it writes, and any two neighbors have more than
// half a page between them, which bounds the index.
fn kept_by_append(pages: Pages, id: Address, old_size: Size, new_size: Size) -> Kept {
  proved require description_of(pages, id) is some(history) and history.size == old_size

  claim description_of(pages, id) is some(history) and is_start_of(pages, id, result, history)

  parts = parts_of(pages, id)
  last = parts.last() else return Kept {}
  :part(part) = slot_at(pages, last) else panic("a sound entry has its parts")
  last_start = old_size - part.bytes.size
  if new_size - last_start <= half_page_of_text {
    Kept { parts: parts.size - 1, bytes: last_start }
  } else {
    Kept { parts: parts.size, bytes: old_size }
  }
}

// Stores this text after the entry's other `parts`, in the first pages with room.
fn add_parts(file: Pager, edit draft: Draft, id: Address, edit parts: List<Address>, text: [u8]) {
  proved require stays_in_own_slots(draft.loaded, draft.pages, id),
    has_same_pages(draft.loaded, draft.pages)
  proved require content_of(draft.pages, id) is not none, has_parts(draft.pages, id, parts)

  claim if succeeds { io.File.read_exact never failed }
  claim if succeeds {
    loads_soundly(file, old draft.loaded, draft.loaded)
      and adds_pages(old draft.loaded, draft.loaded, draft.loaded)
  }

  claim if succeeds {
    stays_in_own_slots(draft.loaded, draft.pages, id) and has_same_pages(draft.loaded, draft.pages)
  }

  spec was_whole = leaves_no_strays_so_far(old draft.loaded, old draft.pages, id, old parts)
  claim if succeeds and was_whole {
    leaves_no_strays_so_far(draft.loaded, draft.pages, id, parts)
  }

  claim if succeeds {
    keeps_record(old draft.pages, draft.pages, id) and has_parts(draft.pages, id, parts)
  }

  claim if succeeds {
    text_of(draft.pages, parts) == text_of(old draft.pages, old parts) + text
  }

  var stored = 0, number: u32 = 0
  while stored < text.size {
    // Each new part takes a vacant slot, so no other entry is touched.
    invariant stays_in_own_slots(draft.loaded, draft.pages, id)
      and has_same_pages(draft.loaded, draft.pages)

    // If the entry was whole, nothing of it is left stray.
    invariant if was_whole {
      leaves_no_strays_so_far(draft.loaded, draft.pages, id, parts)
    }

    invariant keeps_record(old draft.pages, draft.pages, id) and has_parts(draft.pages, id, parts)

    // The new parts hold the text that has been stored so far.
    invariant 0 <= stored <= text.size
      and text_of(draft.pages, parts) == text_of(old draft.pages, old parts) + text[..stored]

    spec earlier = draft
    least = min(text.size - stored, half_page_of_text)
    number = load_page_with_room(file, edit draft, part_header_size + least, after: number)
    proof records.survives_loading(
      earlier.loaded, earlier.pages, draft.loaded, draft.pages, id, parts,
    )

    // A part mustn't crowd out its own index.
    if number == location_of(draft.pages, id).page { continue }
    stored += records.add_part(edit draft.pages, number, id, edit parts, text[stored..])
  }
}

// ## Proofs

// The entry's first parts hold the start of this description.
spec fn is_start_of(pages: Pages, id: Address, kept: Kept, description: Description) -> Bool {
  kept.parts <= parts_of(pages, id).size
    and kept.bytes <= description.size
    and (kept.parts == 0 or description_of(pages, id) is not none)
    and text_of(pages, parts_of(pages, id)[..kept.parts]) == description.bytes[..kept.bytes]
}
