// Loading the few pages that a command needs.

part of catalog

// What to do about a damaged page that should have an entry's moved record, or one of its parts.
type OnDamage = stop | pass_over

// Loads an entry's home, which has to be sound, the page that it has moved to, and those of its
// parts. Returns the damaged pages that it has named and passed over.
fn load_entry(file: Pager, edit pages: Pages, id: Address, on_damage: OnDamage) -> Set<u32> {
  claim every catalog: Pages {
    if misses_nothing(file, catalog, on_damage) and are_loaded_from(old pages, catalog) {
      Pager.read.calls.size <= 2 + parts_of(catalog, id).size
        and every Pager.read(_, number) returned _ { is_page_of(catalog, id, number) }
    }
  }

  claim loads_soundly(file, old pages, pages)
  claim if succeeds or fails pager.Error(_) { io.File.read_exact never failed }
  claim if fails pager.Error.damaged_page(number) { on_damage is :stop or number == id.page }
  claim if succeeds { pages.has(id.page) or not has_slotted_page(file, id.page) }
  claim every catalog: Pages {
    if succeeds
        and misses_nothing(file, catalog, on_damage)
        and are_loaded_from(old pages, catalog) {
      has_loaded(pages, catalog, id)
    }
  }

  claim every catalog: Pages {
    if fails and has_just_readable_pages(file, catalog) and are_loaded_from(old pages, catalog) {
      description_of(catalog, id) is none and content_of(pages, id) == content_of(catalog, id)
    }
  }

  var passed_over = Set<u32>()
  load_page(file, edit pages, id.page)
  follow(file, edit pages, location_of(pages, id), on_damage, edit passed_over)
  parts = parts_of(pages, id)
  for done, part in parts {
    invariant Pager.read.calls.size <= 2 + done and io.File.read_exact never failed
    invariant loads_soundly(file, old pages, pages)
    invariant pages.has(id.page) or not has_slotted_page(file, id.page)
    invariant every catalog: Pages {
      if misses_nothing(file, catalog, on_damage) and are_loaded_from(old pages, catalog) {
        has_loaded_record(pages, catalog, id)
          and parts_of(catalog, id) == parts
          and (every Pager.read(_, number) returned _ { is_page_of(catalog, id, number) })
          and every earlier in parts[..done] {
            slot_at(pages, earlier) == slot_at(catalog, earlier)
          }
      }
    }

    follow(file, edit pages, part, on_damage, edit passed_over)
  }

  prove every catalog: Pages {
    if misses_nothing(file, catalog, on_damage) and are_loaded_from(old pages, catalog) {
      description_of(pages, id) == description_of(catalog, id)
    }
  } by {
    records.same_description(pages, catalog, id)
  }

  passed_over
}

// Loads the page that a pointer or an index leads to.
fn follow(
  file: Pager,
  edit pages: Pages,
  to: Address,
  on_damage: OnDamage,
  edit passed_over: Set<u32>,
) {
  claim loads_soundly(file, old pages, pages) and adds_pages(old pages, pages, pages)
  claim Pager.read.calls.size <= 1 and every Pager.read(_, number) returned _ { number == to.page }
  claim if succeeds or fails pager.Error(_) { io.File.read_exact never failed }
  claim if fails pager.Error(_) { on_damage is :stop }
  claim if fails { identical(pages, old pages) }
  claim every catalog: Pages {
    if succeeds
        and misses_nothing(file, catalog, on_damage)
        and are_loaded_from(old pages, catalog) {
      slot_at(pages, to) == slot_at(catalog, to)
    }
  }

  claim every catalog: Pages {
    if fails and has_just_readable_pages(file, catalog) {
      not catalog.has(to.page) and not pages.has(to.page)
    }
  }

  load_page(file, edit pages, to.page) catch pager.Error(damage) {
    if on_damage is :stop { fail damage }
    pass_over(edit passed_over, to.page)
  }
}

// Names a damaged page, unless that has been done already.
fn pass_over(edit passed_over: Set<u32>, number: u32) {
  if passed_over.add(number) { space_map.report_passed_over(number) }
}

// If the file has no slotted page with this number, nothing is loaded, so no entry is found there.
fn load_page(file: Pager, edit pages: Pages, number: u32) {
  claim loads_no_damage(file, old pages, pages)
  claim if are_slotted(old pages) { are_slotted(pages) }
  claim every other: u32 {
    if fails or other != number or (old pages).has(other) {
      pages.get(other) == (old pages).get(other)
    }
  }

  claim every catalog: Pages {
    if agrees_with_reads(file, catalog) and are_loaded_from(old pages, catalog) {
      are_loaded_from(pages, catalog) and (fails or pages.has(number) or not catalog.has(number))
    }
  }

  claim every catalog: Pages {
    if has_just_readable_pages(file, catalog) and not (old pages).has(number) {
      fails == (has_slotted_page(file, number) and not catalog.has(number))
    }
  }

  claim if (old pages).has(number) { succeeds }

  if pages.has(number) or number >= file.page_count or not is_slotted_page(number) { return }

  pages[number] = file.read_slotted(number) else fail pager.Error.damaged_page(number)
}

// ## Proofs

// The pages that are new to `after` are as the file has them.
spec fn loads_soundly(file: Pager, before: Pages, after: Pages) -> Bool {
  loads_no_damage(file, before, after)
    and (not are_slotted(before) or are_slotted(after))
    and every catalog: Pages {
      if agrees_with_reads(file, catalog) and are_loaded_from(before, catalog) {
        are_loaded_from(after, catalog)
      }
    }
}

spec fn loads_no_damage(file: Pager, before: Pages, after: Pages) -> Bool {
  every number: u32 {
    if after.has(number) and not before.has(number) { is_new_or_sound(file, number) }
  }
}

spec fn are_slotted(pages: Pages) -> Bool {
  opaque

  every number: u32 {
    if pages.has(number) { is_slotted_page(number) }
  }
}

spec fn has_slotted_page(file: Pager, number: u32) -> Bool {
  number < file.page_count and is_slotted_page(number)
}

// The entry's home, its record and its parts are among these pages, if the catalog has them.
spec fn has_loaded(pages: Pages, catalog: Pages, id: Address) -> Bool {
  has_loaded_record(pages, catalog, id) and description_of(pages, id) == description_of(catalog, id)
}

spec fn has_loaded_record(pages: Pages, catalog: Pages, id: Address) -> Bool {
  slot_at(pages, id) == slot_at(catalog, id)
    and slot_at(pages, location_of(catalog, id)) == slot_at(catalog, location_of(catalog, id))
}

// The catalog agrees with what was read, and has none of the pages that may have been passed over.
spec fn misses_nothing(file: Pager, catalog: Pages, on_damage: OnDamage) -> Bool {
  agrees_with_reads(file, catalog) and (on_damage is :stop or lacks_unread_pages(catalog))
}
