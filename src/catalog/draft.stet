// A change is made to pages in memory, in a draft, and then committed in one step.

part of catalog

// A change that's being put together.
data Draft {
  loaded: Pages,  // as the file has them
  pages: Pages,   // the same ones, as the change has left them so far
  rebuilt: Rebuilt,
  passed_over: Set<u32>,  // damaged pages that have been named already
}

fn Draft.new(take loaded: Pages) -> Draft {
  Draft { pages: copy loaded, loaded, rebuilt: Rebuilt(), passed_over: Set() }
}

// Begins a change to an entry that's already there.
fn draft_for(file: Pager, id: Address, on_damage: OnDamage) -> Draft {
  claim if succeeds {
    identical(result.pages, result.loaded) and loads_soundly(file, Pages(), result.loaded)
  }

  claim if succeeds { io.File.read_exact never failed }
  claim if fails pager.Error.damaged_page(number) { on_damage is :stop or number == id.page }
  claim every catalog: Pages {
    if succeeds and agrees_with_reads(file, catalog) {
      slot_at(result.loaded, id) == slot_at(catalog, id)
    }
  }

  claim every catalog: Pages {
    if succeeds and misses_nothing(file, catalog, on_damage) {
      has_loaded(result.loaded, catalog, id)
    }
  }

  var pages = Pages()
  passed_over = load_entry(file, edit pages, id, on_damage)
  Draft { ..Draft(pages), passed_over }
}

// A slotted page past the end of the file starts out empty.
fn load_into_draft(file: Pager, edit draft: Draft, number: u32) {
  proved require is_slotted_page(number), has_same_pages(draft.loaded, draft.pages)

  claim loads_soundly(file, old draft.loaded, draft.loaded)
  claim only_loads(old draft, draft)

  if draft.loaded.has(number) { return }

  load_page(file, edit draft.loaded, number)
  draft.pages[number] = draft.loaded.get_or_insert(number, Page.empty())
}

// Saves each page that's no longer as it was loaded, and each map that was rebuilt. Every change to
// an entry goes through here, and has to prove that it touched only the slots of the entry `id`.
fn commit(take file: Pager, draft: Draft, id: ProofOnly<Address>) {
  spec loaded = draft.loaded
  spec pages = draft.pages
  proved require file.is_recovered(),
    are_slotted(draft.loaded),
    has_same_pages(draft.loaded, draft.pages)
  proved require stays_in_own_slots(draft.loaded, draft.pages, id),
    records.is_whole_or_deleted(draft.pages, id)

  claim before Pager.commit(_, changes) { saves_what_changed(changes, loaded, pages) }
  claim before Pager.commit(same, changes) {
    same.page_count == file.page_count and every number: u32 {
      if changes.has(number) and is_slotted_page(number) { loaded.has(number) }
    }
  }

  claim before Pager.commit(_, _, maps) {
    every number, _ in maps { not is_slotted_page(number) }
  }

  claim before Pager.commit(_, changes) {
    every before: Pages {
      every after: Pages {
        if are_loaded_from(loaded, before) and leads_to(changes, before, after) {
          carries_over(loaded, pages, id, before, after)
        }
      }
    }
  }

  claim Pager.commit.calls.size <= 1
  claim if succeeds { Pager.commit returned _ }
  claim if succeeds { io.File.read_exact never failed }

  var rebuilt = copy draft.rebuilt, changes = copy rebuilt.maps
  for number, changed in draft.pages {
    invariant every other: u32 {
      if is_slotted_page(other) {
        if _rest.has(other) {
          not changes.has(other)
        } else {
          is_saved(changes, loaded, pages, other)
        }
      }
    }

    if draft.loaded.get(number) == changed { continue }
    changes[number] = page_format.encode(changed)
    space_map.set_room(file, edit rebuilt, edit changes, number, space_map.room_in(changed))
  }

  prove saves_what_changed(changes, loaded, pages)
  prove every before: Pages {
    every after: Pages {
      if are_loaded_from(loaded, before) and leads_to(changes, before, after) {
        carries_over(loaded, pages, id, before, after)
      }
    }
  } by {
    holds_once_saved(changes, loaded, pages, id, before, after)
  }

  file.commit(changes, rebuilt.maps)
}

// ## Proofs

// The draft may have more pages, but has changed none.
spec fn only_loads(before: Draft, after: Draft) -> Bool {
  adds_pages(before.loaded, after.loaded, after.loaded)
    and adds_pages(before.pages, after.pages, after.loaded)
    and has_same_pages(after.loaded, after.pages)
}

// Of the slotted pages, `changes` has just those that aren't as they were loaded.
spec fn saves_what_changed(changes: Bodies, loaded: Pages, pages: Pages) -> Bool {
  opaque

  every number: u32 {
    if is_slotted_page(number) { is_saved(changes, loaded, pages, number) }
  }
}

spec fn is_saved(changes: Bodies, loaded: Pages, pages: Pages, number: u32) -> Bool {
  if pages.get(number) is some(changed) and loaded.get(number) != changed {
    changes.get(number) is some(body) and page_format.decode(body) == changed
  } else {
    not changes.has(number)
  }
}

// What happened to the entry `id` in the loaded pages has happened to it in the whole catalog.
spec fn carries_over(
  loaded: Pages,
  pages: Pages,
  id: Address,
  before: Pages,
  after: Pages,
) -> Bool {
  slot_at(loaded, id) == slot_at(before, id)
    and has_loaded(pages, after, id)
    and keeps_other_entries(before, after, id)
    and (not leaves_no_strays(loaded, pages, id)
      or (has_loaded(loaded, before, id) and stays_linked(before, after)))
    and every content: Content {
      if records.outgrows_its_page(loaded, id, content) {
        records.outgrows_its_page(before, id, content)
      }
    }
}

proof fn holds_once_saved(
  changes: Bodies,
  loaded: Pages,
  pages: Pages,
  id: Address,
  before: Pages,
  after: Pages,
) {
  require saves_what_changed(changes, loaded, pages), leads_to(changes, before, after)
  require stays_in_own_slots(loaded, pages, id), has_same_pages(loaded, pages)
  require records.is_whole_or_deleted(pages, id)
  require are_slotted(pages), are_loaded_from(loaded, before)

  claim carries_over(loaded, pages, id, before, after)

  records.holds_of_catalog(loaded, pages, id, before, after)
}
