// Finding a page for a new or moving record, by the maps and by what the draft has changed.

part of catalog

// Returns the first sound page past `after` with room for a record of this size, which may be a new
// one. The list of failures has no pager.Error, since no damage may stop the search.
fn load_page_with_room(file: Pager, edit draft: Draft, record_size: Size, after: u32 = 0) -> u32
    fails FailedRead | space_map.Full {
  proved require has_same_pages(draft.loaded, draft.pages)

  claim if succeeds { io.File.read_exact never failed }
  claim if succeeds { records.has_room(draft.pages, result, record_size) }
  claim loads_soundly(file, old draft.loaded, draft.loaded) and only_loads(old draft, draft)

  var number = after
  loop {
    invariant io.File.read_exact never failed
    invariant loads_soundly(file, old draft.loaded, draft.loaded) and only_loads(old draft, draft)

    promised = space_map.find_room(file, edit draft.rebuilt, record_size, after: number)

    // The maps don't know of the room that this change has freed.
    freed = first_with_room(draft.pages, record_size, after: number)
    if freed is some(first) and first <= promised { return first }

    number = promised
    load_into_draft(file, edit draft, number) catch pager.Error(_) {
      pass_over(edit draft.passed_over, number)
      continue
    }

    if records.has_room(draft.pages, number, record_size) { return number }

    // Unless this change has taken the room, the map promised some that isn't there.
    if not records.has_room(draft.loaded, number, record_size) {
      _ = space_map.rebuild(file, edit draft.rebuilt, page_groups.map_of(number))
    }
  }
}

fn first_with_room(pages: Pages, record_size: Size, after: u32) -> u32? {
  claim if result is some(number) { records.has_room(pages, number, record_size) }

  pages.keys()
    .filter(number => number > after and records.has_room(pages, number, record_size))
    .min()
}
