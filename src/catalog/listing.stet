// Listing every entry that can be read, and the faults that hide any others.

part of catalog

pub data Entry { id: Address, description: Description }

// The entries are in the order of their identifiers.
pub data Listing { entries: List<Entry> = [], faults: Faults = Faults() }

// Goes on past damage, so that one bad page doesn't hide the rest of the catalog.
pub fn list(folder: Path) -> Listing {
  // It has every entry under its own identifier, with its description, and nothing else.
  claim every catalog: Pages {
    if succeeds and may_list(catalog) {
      every entry: Entry { result.entries.has(entry) == is_entry_of(catalog, entry) }
    }
  }

  claim if succeeds { is_in_order(result.entries) }

  // It names each slotted page and each entry that's lost, and otherwise only the faults that were
  // met in opening the catalog.
  claim every catalog: Pages {
    if succeeds and may_list(catalog) {
      any pager.open_to_list(_) returned file {
        adds_losses(file.faults, result.faults, catalog, file.page_count)
      }
    }
  }

  // Once the catalog is open, nothing stops it.
  claim if fails { pager.open_to_list failed _ }

  // A read of the disk that fails isn't damage, and is never passed over in silence.
  claim if succeeds and not has_failed_read(result.faults) { io.File.read_exact never failed }

  file = pager.open_to_list(folder)
  var listing = Listing { faults: file.faults }
  for number in 0..file.page_count {
    // Each page's entries come after all those before it, so they stay in order.
    invariant is_in_order(listing.entries)
    invariant every entry in listing.entries { entry.id.page < number }
    invariant every catalog: Pages {
      if has_just_readable_pages(file, catalog) {
        lists_entries(listing.entries, catalog, 0, number)
          and adds_losses(file.faults, listing.faults, catalog, number)
      }
    }

    on_page = list_page(file, number)
    listing.entries.append(take on_page.entries)
    faults.note_all(edit listing.faults, on_page.faults)
  }

  listing
}

// Lists the entries whose home is this page.
fn list_page(file: Pager, number: u32) -> Listing {
  require number < file.page_count

  claim is_in_order(result.entries)
  claim every entry in result.entries { entry.id.page == number }
  claim if not has_failed_read(result.faults) { io.File.read_exact never failed }
  claim every catalog: Pages {
    if has_just_readable_pages(file, catalog) { lists_page(result, catalog, number) }
  }

  var pages = Pages(), listing = Listing {}
  load_page(file, edit pages, number) catch failure {
    listing.faults[:page(number)] = if failure is FailedRead(failed) {
      :unreadable(failed)
    } else {
      :damaged
    }

    return listing
  }

  ids = records.ids_on_page(pages, number)
  prove every catalog: Pages {
    if has_just_readable_pages(file, catalog) {
      not is_lost(catalog, :page(number)) and every id: Address {
        ids.has(id) == (id.page == number and slot_at(catalog, id) is :entry(_) | :forward(_))
      }
    }
  }

  for done, id in ids {
    invariant if not has_failed_read(listing.faults) { io.File.read_exact never failed }
    invariant is_in_order(listing.entries)
    invariant every entry in listing.entries { ids[..done].has(entry.id) }
    invariant every catalog: Pages {
      if has_just_readable_pages(file, catalog) {
        are_loaded_from(pages, catalog) and lists_ids(listing, catalog, ids[..done])
      }
    }

    prove every earlier in ids[..done] { earlier.page == id.page and earlier.slot < id.slot }
    list_entry(file, edit pages, edit listing, id)
  }

  listing
}

// Adds an entry to the listing, or else notes why it's left out.
fn list_entry(file: Pager, edit pages: Pages, edit listing: Listing, id: Address) {
  claim listing.entries == old listing.entries
    or (listing.entries.last() is some(entry)
      and entry.id == id
      and listing.entries == old listing.entries + [entry])
  claim if not has_failed_read(listing.faults) {
    not has_failed_read(old listing.faults) and io.File.read_exact never failed
  }

  claim every catalog: Pages {
    if has_just_readable_pages(file, catalog)
        and are_loaded_from(old pages, catalog)
        and slot_at(catalog, id) is :entry(_) | :forward(_) {
      are_loaded_from(pages, catalog) and lists_one_more(old listing, listing, catalog, id)
    }
  }

  var fault = Fault.damaged
  found = read_if_sound(file, edit pages, id) catch failed {
    fault = :unreadable(failed)
    none
  }

  if take found is some(description) {
    listing.entries.push(Entry { id, description })
  } else if records.index_of(pages, id) is not none {
    faults.note(edit listing.faults, :parts(id), fault)
  } else {
    faults.note(edit listing.faults, :record(id), fault)
  }
}

fn read_if_sound(file: Pager, edit pages: Pages, id: Address) -> Description? {
  claim every catalog: Pages {
    if has_just_readable_pages(file, catalog) and are_loaded_from(old pages, catalog) {
      are_loaded_from(pages, catalog)
        and (if succeeds {
          result == description_of(catalog, id)
        } else {
          description_of(catalog, id) is none
        })
        and content_of(pages, id) == content_of(catalog, id)
    }
  }

  // Most entries are short and at home, and a listing is quicker if they look no further.
  if slot_at(pages, id) is :entry(:short(description)) { return description }

  _ = load_entry(file, edit pages, id, on_damage: :stop) catch pager.Error(_) { return none }
  records.read(pages, id) catch records.Error(_) { return none }
}

// ## The rules of a listing

// It may also have pages that the header doesn't count.
spec fn may_list(catalog: Pages) -> Bool {
  every pager.open_to_list(_) returned file { has_just_readable_pages(file, catalog) }
}

spec fn is_entry_of(catalog: Pages, entry: Entry) -> Bool {
  description_of(catalog, entry.id) == entry.description
}

// The identifiers rise, so none comes twice.
spec fn is_in_order(entries: [Entry]) -> Bool {
  every j in 0..entries.size {
    every i in 0..j {
      (entries[i].id.page, entries[i].id.slot) < (entries[j].id.page, entries[j].id.slot)
    }
  }
}

spec fn is_lost(catalog: Pages, item: Item) -> Bool {
  match item {
    :header | :journal => false
    :page(number) => is_slotted_page(number) and not catalog.has(number)
    :record(id) => slot_at(catalog, id) is :forward(_) and content_of(catalog, id) is none
    :parts(id) => content_of(catalog, id) is not none and description_of(catalog, id) is none
  }
}

spec fn page_of(item: Item) -> u32 {
  match item {
    :header | :journal => 0
    :page(number) => number
    :record(id) | :parts(id) => id.page
  }
}

// `after` has each item that's lost from the first `page_count` pages, and is otherwise `before`.
spec fn adds_losses(before: Faults, after: Faults, catalog: Pages, page_count: Int) -> Bool {
  every item: Item {
    if page_of(item) < page_count and is_lost(catalog, item) {
      after.has(item)
    } else {
      after.get(item) == before.get(item)
    }
  }
}

// ## Proofs

// These are the entries whose homes are the pages in `from..to`.
spec fn lists_entries(entries: [Entry], catalog: Pages, from: Int, to: Int) -> Bool {
  every entry: Entry {
    entries.has(entry) == (from <= entry.id.page < to and is_entry_of(catalog, entry))
  }
}

// The listing is that of this page.
spec fn lists_page(listing: Listing, catalog: Pages, number: u32) -> Bool {
  lists_entries(listing.entries, catalog, number, number + 1) and every item: Item {
    listing.faults.has(item) == (page_of(item) == number and is_lost(catalog, item))
  }
}

// The listing is that of these identifiers.
spec fn lists_ids(listing: Listing, catalog: Pages, ids: [Address]) -> Bool {
  (every entry: Entry {
    listing.entries.has(entry) == (ids.has(entry.id) and is_entry_of(catalog, entry))
  })
    and every item: Item {
      listing.faults.has(item)
        == (item is :record(id) | :parts(id) and ids.has(id) and is_lost(catalog, item))
    }
}

spec fn lists_one_more(before: Listing, after: Listing, catalog: Pages, id: Address) -> Bool {
  (every entry: Entry {
    after.entries.has(entry)
      == (before.entries.has(entry) or (entry.id == id and is_entry_of(catalog, entry)))
  })
    and every item: Item {
      after.faults.has(item)
        == (before.faults.has(item)
          or (item is :record(lost) | :parts(lost) and lost == id and is_lost(catalog, item)))
    }
}
