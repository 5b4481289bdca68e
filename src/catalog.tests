// The tests in catalog/ use this file's models and random histories too.
import random
import system { FakeDisk }

with Fs, Disk, FileInfo, FileControl = FakeDisk.new()

// ## Models of the file

fn count_pages() -> u32 { pager.open_to_read("shop").page_count }

// Every slot in the file, as it is on the disk.
fn slots_on_disk() -> Map<Address, Slot> {
  var slots = Map<Address, Slot>()
  for number, found in layout("shop") {
    for index, slot in found.slots { slots[Address { page: number, slot: u16(index) }] = slot }
  }

  slots
}

fn place_of(slots: Map<Address, Slot>, id: Address) -> Address {
  if slots[id] is :forward(target) { target } else { id }
}

fn stored_size(content: Content) -> Int {
  match content {
    :short(text) => text.size
    :long(index) => 4 + 6 * index.parts.size
  }
}

// The size of the page at `place` with nothing wasted, if that slot had a description of this size.
// It's worked out from the format, with none of the code's sizes.
fn compacted_size(slots: Map<Address, Slot>, place: Address, new_size: Int) -> Int {
  var total = 4 + 2
  for address, slot in slots {
    if address.page != place.page { continue }
    total += 5 + match slot {
      :entry(content) => max(6, if address == place { new_size } else { stored_size(content) })
      :moved(_, content) => 6 + if address == place { new_size } else { stored_size(content) }
      :part(part) => 8 + part.bytes.size
      :forward(_) => 6
      :vacant | :deleted => 0
    }
  }

  total
}

fn listed_parts(slots: Map<Address, Slot>, id: Address) -> List<Address> {
  if slots[place_of(slots, id)] is :entry(:long(index)) | :moved(_, :long(index)) {
    index.parts
  } else {
    []
  }
}

// Pointers and moved records pair up, and each part is in its entry's index, so there are no chains
// and no strays.
fn expect_linked(slots: Map<Address, Slot>) {
  for address, slot in slots {
    if slot is :part(part) {
      expect listed_parts(slots, part.home).get(part.position) == address
    }

    if slot is :forward(target) { expect slots[target] is :moved(home, _) and home == address }
    if slot is :moved(home, _) { expect slots[home] == :forward(address) }
  }
}

// The largest record that each page could take, from the format again. The first item is page 2's.
fn rooms(slots: Map<Address, Slot>) -> List<Int> {
  List.filled_by(max(count_pages(), 2) - 2, index => {
    number = u32(2 + index)
    free = 8192 - compacted_size(slots, Address { page: number, slot: u16.max_value() }, 0)
    has_vacant_slot = slots.any((address, slot) => address.page == number and slot is :vacant)
    if has_vacant_slot { free } else { max(free - 5, 0) }
  })
}

fn first_page_with_room(slots: Map<Address, Slot>, record_size: Int, damaged: [u32] = []) -> Int {
  known = rooms(slots)
  for index, room in known {
    if room >= record_size and not damaged.has(u32(2 + index)) { return 2 + index }
  }

  2 + known.size
}

fn expect_map_is_current(slots: Map<Address, Slot>, damaged: [u32] = []) {
  map = pager.open_to_read("shop").read(1)
  for index, room in rooms(slots) {
    if not damaged.has(u32(2 + index)) { expect map.load_le16(2 * index) == room }
  }
}

// ## Writing pages by hand

// Writes over a page, with a good checksum.
fn overwrite(number: u32, body: pager.Body) {
  pager.open_to_write("shop").commit(Map.of_pairs([(number, body)]))
}

fn overwrite_slots(number: u32, slots: List<Slot>) {
  overwrite(number, page_format.encode(Page.of_slots(slots) else panic("the slots fit")))
}

fn create_with_full_pages(last: Int) {
  pager.create("shop")
  full = page_format.encode(Page.of_slots([:entry(:short("x".repeat(8175)))]) else panic("it fits"))
  var bodies = Bodies()
  for number in 1..=last {
    bodies[u32(number)] = if number is 1 | 4096 { List.filled(8188, u8(0)) } else { full }
  }

  pager.open_to_write("shop").commit(bodies)
}

// ## Random histories

// Each description has its step's number, so that a stale one can't pass for it.
fn short_description(edit rng: random.Rng, step: Int) -> Description {
  largest = [8, 300, 3000, 3000, 8175][rng.below(5)]
  "{step} ".repeat(largest).first_bytes(rng.below(largest + 1))
}

// Many are close to the most that one page holds, and cuts fall in the middle of characters.
fn description_of_any_size(edit rng: random.Rng, step: Int) -> Description {
  (least, spread) = [(1, 300), (1, 9000), (8170, 12), (8176, 30_000)][rng.below(4)]
  size = least + rng.below(spread)
  "{step} €{rng.below(1000)} ".repeat(size / 6 + 1).first_bytes(size)
}

type Action = add | update(Address) | append(Address) | delete(Address)

// A delete has no use for its text.
data Change { action: Action, text: Description }

// The entry that it names, unless it adds one.
fn Change.target(self) -> Address? {
  if @action is :update(id) | :append(id) | :delete(id) { id } else { none }
}

// Returns the identifier of the entry that it added or changed.
fn Change.make(self, folder: Path) -> Address {
  match @action {
    :add => return add(folder, @text)
    :update(id) => update(folder, id, @text)
    :append(id) => append(folder, id, @text)
    :delete(id) => delete(folder, id)
  }

  @target() else panic("only an add has no target")
}

// The changes that a history draws. Each number is a weight for that action.
data Mix {
  adds: Size = 0,
  updates: Size = 0,
  appends: Size = 0,
  deletes: Size = 0,
  has_long_ones: Bool = true,
  names_deleted_entries: Bool = false,
}

// Makes random changes to the catalog `shop`, and keeps a plain map of what that should hold.
data History {
  rng: random.Rng,
  mix: Mix,
  model: Map<Address, Description> = Map(),
  ids: List<Address> = [],  // all that have been given out
  steps: Int = 0,
}

fn History.begin(seed: u32, mix: Mix) -> History {
  pager.create("shop")
  History { rng: random.new(seed), mix }
}

fn History.draw_text(edit self) -> Description {
  @steps += 1
  if @mix.has_long_ones {
    description_of_any_size(edit @rng, @steps)
  } else {
    short_description(edit @rng, @steps)
  }
}

fn History.draw_change(edit self) -> Change {
  text = @draw_text()
  targets = if @mix.names_deleted_entries { @ids } else { @model.keys() }
  if targets.is_empty() { return Change { action: :add, text } }

  id = targets[@rng.below(targets.size)]
  actions = List.filled(@mix.adds, Action.add)
    + List.filled(@mix.updates, Action.update(id))
    + List.filled(@mix.appends, Action.append(id))
    + List.filled(@mix.deletes, Action.delete(id))
  Change { action: actions[@rng.below(actions.size)], text }
}

// Makes the change in both the catalog and the model, and returns its entry's identifier.
fn History.apply(edit self, change: Change) -> Address {
  id = change.make("shop")
  match change.action {
    :add => {
      expect not @ids.has(id)
      @ids.push(id)
      @model[id] = change.text
    }
    :update(_) => @model[id] = change.text
    :append(_) => @model[id] = "{@model[id]}\n{change.text}"
    :delete(_) => _ = @model.swap_remove(id)
  }

  id
}

fn History.advance(edit self, steps: Size = 1) {
  for _ in 0..steps {
    change = @draw_change()
    _ = @apply(change)
  }
}

fn History.expect_catalog_to_match(self) {
  expect_linked(slots_on_disk())
  expect list("shop") == Listing { entries: entries_of(@model) }
}

fn entries_of(model: Map<Address, Description>) -> List<Entry> {
  entries = model.map((id, description) => Entry { id, description })
  entries.sorted_by(entry => (entry.id.page, entry.id.slot))
}

// ## Short descriptions

test "the catalog agrees with a plain map, and moves a record just when it must" (seed: u32) {
  set_time_limit(120s)
  mix = Mix { adds: 2, updates: 7, deletes: 1, has_long_ones: false, names_deleted_entries: true }
  var history = History.begin(seed, mix)
  for _ in 0..60 {
    change = history.draw_change()
    if change.target() is some(id) and not history.model.has(id) {
      expect update("shop", id, change.text) fails records.Error.no_such_entry(_)
      expect read("shop", id) fails records.Error.no_such_entry(_)
    } else {
      before = slots_on_disk()
      id = history.apply(change)
      expect_rightly_placed(change, id, before)
      if change.action is :update(_) { expect read("shop", id) == change.text }
    }

    history.expect_catalog_to_match()
    expect_map_is_current(slots_on_disk())
  }
}

// A short description's record moves just when it must. One that's new, or can neither stay nor go
// home, gets the first sound page with room.
fn expect_rightly_placed(
  change: Change,
  id: Address,
  before: Map<Address, Slot>,
  damaged: [u32] = [],
) {
  size = change.text.size
  place = place_of(slots_on_disk(), id)
  if change.action is :add {
    expect place.page == first_page_with_room(before, max(size, 6), damaged)
  } else if change.action is :update(_) {
    old_place = place_of(before, id)
    if compacted_size(before, old_place, size) <= 8192 {
      expect place == old_place
    } else if fits_at_home(before, id, size) {
      expect place == id
    } else {
      expect place != old_place and place.page == first_page_with_room(before, 6 + size, damaged)
    }
  }
}

fn fits_at_home(take slots: Map<Address, Slot>, id: Address, size: Int) -> Bool {
  slots[id] = :entry(:short(""))
  compacted_size(slots, id, size) <= 8192
}

test "after many moves, a read takes the header, the home and one more page" {
  pager.create("shop")
  coin = add("shop", "cent")
  var places = Set<Address>()
  for move in 1..=8 {
    // Once the page that it's in is full, one more byte moves the record.
    place = place_of(slots_on_disk(), coin)
    _ = add("shop", "x".repeat(layout("shop")[place.page].room()))
    update("shop", coin, "c".repeat(100 + move))
    places.add(place_of(slots_on_disk(), coin))
  }

  expect places.size == 8

  reads_before = Disk.read_at.calls.size
  expect read("shop", coin) == "c".repeat(108)
  expect Disk.read_at.calls.size - reads_before == 3
}

test "the space of a deleted entry is used again" {
  pager.create("shop")
  for slot in 0..5 {
    id = add("shop", "x".repeat(8000))
    expect id == Address { page: 2, slot: u16(slot) }
    delete("shop", id)
  }
}

test "the header, a map and a page past the end have no entries" {
  pager.create("shop")
  _ = add("shop", "cent")
  id = Address { page: each(u32(0), 1, 3, u32.max_value()), slot: 0 }
  expect read("shop", id) fails records.Error.no_such_entry(_)
  expect update("shop", id, "dime") fails records.Error.no_such_entry(_)
  expect delete("shop", id) fails records.Error.no_such_entry(_)
}

// ## Damage

fn only_damaged(item: Item) -> Faults { Map.of_pairs([(item, Fault.damaged)]) }

test "a pointer that doesn't lead to its record is reported" {
  pager.create("shop")
  (cent, dime) = (add("shop", "cent"), add("shop", "dime"))
  target = Address { page: each(u32(0), 1, 2, 3), slot: each(u16(0), 1, 2) }
  broken = Page.of_slots([:forward(target), :entry(:short("dime"))]) else panic("the slots fit")
  overwrite(2, page_format.encode(broken))

  expect read("shop", cent) fails records.Error.broken_pointer(_)
  expect append("shop", cent, "worn") fails records.Error.broken_pointer(_)
  expect list("shop") == Listing {
    entries: [Entry { id: dime, description: "dime" }],
    faults: only_damaged(:record(cent)),
  }

  // The new record may take the very slot that the pointer led to.
  update("shop", cent, "x".repeat(8175))
  expect read("shop", cent) == "x".repeat(8175) and read("shop", dime) == "dime"
  expect_linked(slots_on_disk())
}

test "a page that has a good checksum but no slot directory is reported" {
  pager.create("shop")
  cent = add("shop", "cent")
  overwrite(2, List.filled(page_format.body_size, u8(0xff)))
  expect read("shop", cent) fails pager.Error.damaged_page(2)
}

// A bit to flip in each of these pages, by its place in the page.
type Flips = Map<u32, Size>

// Doing this a second time undoes it, which lets a test see what the damaged pages hold.
fn flip(flips: Flips) {
  for number, bit in flips {
    Fs.files["shop/pages"][8192 * Int(number) + bit / 8] ^= 1 << (bit % 8)
  }
}

fn bytes_of(flips: Flips) -> List<List<u8>> {
  flips.map((number, _) => copy Fs.files["shop/pages"][8192 * Int(number)..][..8192])
}

// Damages these pages just while the work is done, and expects it not to write over them.
fn while_damaged<T, E>(flips: Flips, work: fn() -> T fails E) -> T {
  flip(flips)
  damaged_bytes = bytes_of(flips)
  answer = work()
  expect bytes_of(flips) == damaged_bytes
  flip(flips)
  answer
}

fn listed_while_damaged(flips: Flips) -> List<Entry> {
  while_damaged(flips, () => list("shop").entries)
}

// One time in `odds`, this adds a bit in some page of entries.
fn spread_damage(edit flips: Flips, edit rng: random.Rng, odds: Size) {
  page_count = count_pages()
  if page_count > 2 and rng.below(odds) == 0 {
    flips[u32(2 + rng.below(page_count - 2))] = rng.below(8 * 8192)
  }
}

fn addresses_of(slots: Map<Address, Slot>, id: Address) -> List<Address> {
  [id, place_of(slots, id)] + listed_parts(slots, id)
}

fn is_on_damaged_page(slots: Map<Address, Slot>, flips: Flips, id: Address) -> Bool {
  addresses_of(slots, id).any(address => flips.has(address.page))
}

// Tries each command on an entry that's on one of these pages, and then puts the file back.
fn try_damaged_entry(id: Address, text: Description, flips: Flips) {
  while_damaged(flips, () => {
    expect read("shop", id) fails pager.Error.damaged_page(_)
    expect append("shop", id, text) fails pager.Error.damaged_page(_)
    if flips.has(id.page) {
      expect update("shop", id, text) fails pager.Error.damaged_page(_)
      expect delete("shop", id) fails pager.Error.damaged_page(_)
    }
  })

  if flips.has(id.page) { return }

  pages = io.read("shop/pages")
  for replacement in [some(text), none] {
    replace_while_damaged(id, replacement, flips).expect_every_rule()
    io.save("shop/pages", pages)
  }
}

// Makes the change while these pages are damaged, and returns its entry's identifier. If that entry
// is on one of them, this only tries the commands on it, and returns none.
fn History.apply_while_damaged(edit self, change: Change, flips: Flips) -> Address? {
  if change.target() is some(id) and is_on_damaged_page(slots_on_disk(), flips, id) {
    try_damaged_entry(id, change.text, flips)
    return none
  }

  while_damaged(flips, () => @apply(change))
}

// The damage hides just the entries that are on its pages, and without it nothing has been lost.
fn History.expect_damage_to_hide_no_more(self, flips: Flips) {
  slots = slots_on_disk()
  expect listed_while_damaged(flips)
    == entries_of(@model).filter(entry => not is_on_damaged_page(slots, flips, entry.id))
  @expect_catalog_to_match()
}

test "damage stops only the work on its own entries, and is never written over" (seed: u32) {
  set_time_limit(120s)
  var history = History.begin(seed, Mix { adds: 4, updates: 5, deletes: 1, has_long_ones: false })
  var flips = Flips()
  for _ in 0..40 {
    spread_damage(edit flips, edit history.rng, odds: 8)
    var map_flips = Flips()
    if count_pages() > 1 and history.rng.below(3) == 0 {
      map_flips[1] = history.rng.below(8 * 8192)
    }

    before = slots_on_disk()
    flip(map_flips)
    change = history.draw_change()
    if history.apply_while_damaged(change, flips) is some(id) {
      expect_rightly_placed(change, id, before, damaged: flips.keys())
    }

    history.expect_damage_to_hide_no_more(flips)
    after = slots_on_disk()
    if after == before { flip(map_flips) }  // With nothing to save, it had no need of the map.
    expect_map_is_current(after, damaged: flips.keys())
  }
}

test "long descriptions keep clear of damaged pages" (seed: u32) {
  set_time_limit(120s)
  var history = History.begin(seed, Mix { adds: 1, updates: 1, appends: 1 }), flips = Flips()
  for _ in 0..25 {
    spread_damage(edit flips, edit history.rng, odds: 4)
    change = history.draw_change()
    _ = history.apply_while_damaged(change, flips)
    history.expect_damage_to_hide_no_more(flips)
  }
}

// ## Replacing a damaged entry

// What the file holds, and what a listing shows of that while some pages are damaged.
data Snapshot { slots: Map<Address, Slot>, listed: List<Entry> }

fn take_snapshot(flips: Flips) -> Snapshot {
  Snapshot { slots: slots_on_disk(), listed: listed_while_damaged(flips) }
}

// An update that has been made, or a delete if there's no text.
data Replacement {
  id: Address,
  text: Description?,
  flips: Flips,
  before: Snapshot,
  after: Snapshot,
}

fn replace_while_damaged(id: Address, text: Description?, flips: Flips) -> Replacement {
  before = take_snapshot(flips)
  while_damaged(flips, () => {
    if text is some(description) { update("shop", id, description) } else { delete("shop", id) }
  })

  Replacement { id, text, flips, before, after: take_snapshot(flips) }
}

fn Replacement.expect_every_rule(self) {
  @expect_it_to_show()
  @expect_other_slots_kept()
  @expect_own_slots_freed()
}

// A listing has the new description, or none, and is otherwise as it was.
fn Replacement.expect_it_to_show(self) {
  var model = Map.of(@before.listed, entry => (entry.id, entry.description))
  if @text is some(description) {
    model[@id] = description
  } else {
    _ = model.swap_remove(@id)
    while_damaged(@flips, () => {
      expect read("shop", @id) fails records.Error.no_such_entry(_)
    })
  }

  expect @after.listed == entries_of(model)
}

fn Replacement.expect_other_slots_kept(self) {
  for address, slot in @before.slots {
    if slot is :vacant or belongs_to(@id, address, slot) { continue }
    expect @after.slots[address] == slot
  }
}

// It leaves behind neither its record nor any sound part that its index led to.
fn Replacement.expect_own_slots_freed(self) {
  place = place_of(@before.slots, @id)
  record = @before.slots.get(place) else return
  if record is :part(_) or not belongs_to(@id, place, record) or @flips.has(place.page) { return }

  for address in addresses_of(@before.slots, @id) {
    if @after.slots.get(address) is some(slot) and belongs_to(@id, address, slot) {
      if slot is :moved(_, _) and address != place { continue }  // A stray on an out-of-date page.
      expect @flips.has(address.page) or addresses_of(@after.slots, @id).has(address)
    }
  }
}

fn belongs_to(id: Address, address: Address, slot: Slot) -> Bool {
  match slot {
    :moved(home, _) => home == id
    :part(part) => part.home == id
    else => address == id
  }
}

// Pages that are out of date leave pointers and indexes that lead to other entries' slots, or to
// vacant ones that the change itself may take.
test "however an entry is damaged, it can be replaced or deleted, and no other is touched" (
  seed: u32,
) {
  set_time_limit(120s)
  var history = History.begin(seed, Mix { adds: 1 })
  history.advance(steps: 6)
  history.mix = Mix { updates: 1 }
  var versions: List<List<u8>> = [io.read("shop/pages")]
  for _ in 0..18 {
    history.advance()
    versions.push(io.read("shop/pages"))
  }

  var flips = Flips()
  for number in 2..Fs.files["shop/pages"].size / 8192 {
    edit rng = history.rng
    if rng.below(6) == 0 { flips[u32(number)] = rng.below(8 * 8192) }
    at = 8192 * number
    if rng.below(3) == 0
        and versions[rng.below(versions.size)].slice(at, at + 8192) is some(stale) {
      Fs.files["shop/pages"][at..at + 8192].copy_from(stale)
    }
  }

  pages = io.read("shop/pages")
  for id in copy history.ids {
    if flips.has(id.page) { continue }
    Fs.files["shop/pages"] = pages
    text: Description? = if history.rng.below(3) == 0 { none } else { history.draw_text() }
    replace_while_damaged(id, text, flips).expect_every_rule()
  }
}

// ## Old headers

test "no header from earlier in a catalog's life loses an entry or an identifier" (seed: u32) {
  set_time_limit(120s)
  var history = History.begin(seed, Mix { adds: 1, updates: 2, deletes: 1 })
  var headers = List<List<u8>>()
  for _ in 0..20 {
    headers.push(copy Fs.files["shop/pages"][..8192])
    history.advance()

    sound = io.read("shop/pages")
    expect_header_to_lose_nothing(headers[history.rng.below(headers.size)], history.model)
    Fs.files["shop/pages"] = sound
  }
}

// Puts an old header back into a catalog that has these entries.
fn expect_header_to_lose_nothing(header: [u8], model: Map<Address, Description>) {
  slots = slots_on_disk()
  Fs.files["shop/pages"][..8192].copy_from(header)
  page_count = header.load_le32("coin catalog, format 1\n".size)
  has_damaged_header = slots.any((address, _) => address.page >= page_count)
  faults = if has_damaged_header { only_damaged(:header) } else { Faults() }

  expect list("shop") == Listing { entries: entries_of(model), faults }
  for id, description in model {
    if addresses_of(slots, id).all(address => address.page < page_count) {
      expect read("shop", id) == description
    } else {
      expect read("shop", id) fails pager.Error.damaged_page(0)
    }
  }

  if has_damaged_header {
    changes_tried = Disk.changes_tried
    expect layout("shop") fails pager.Error.damaged_page(0)
    expect shrink("shop") fails pager.Error.damaged_page(0)
    expect add("shop", "nickel") fails pager.Error.damaged_page(0)
    for id, _ in model {
      expect update("shop", id, "cent") fails pager.Error.damaged_page(0)
      expect append("shop", id, "worn") fails pager.Error.damaged_page(0)
      expect delete("shop", id) fails pager.Error.damaged_page(0)
    }

    expect Disk.changes_tried == changes_tried
  } else {
    _ = shrink("shop")
    expect slots_on_disk() == slots
  }
}

test "a map past the header's count isn't taken for a page in use, whatever its bytes are" {
  pager.create("shop")
  header = io.read("shop/pages")
  overwrite_slots(1, [:entry(:short("cent"))])
  Fs.files["shop/pages"][..8192].copy_from(header)
  expect list("shop") == Listing {} and shrink("shop") == 8192
}
