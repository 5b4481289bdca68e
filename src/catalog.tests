import crc
import random
import system { FakeDisk, OpenFile }

with Fs, Disk, FileInfo, FileControl = FakeDisk.new()

// ## Models of the file

fn count_pages() -> u32 { pager.open_to_read("shop").page_count }

// Every slot in the file, as it is on the disk.
fn slots_on_disk() -> Map<Address, Slot> {
  var slots = Map<Address, Slot>()
  for number, found in layout("shop") {
    for index, slot in found.slots { slots[Address { page: number, slot: u16(index) }] = slot }
  }

  slots
}

fn place_of(slots: Map<Address, Slot>, id: Address) -> Address {
  if slots[id] is :forward(target) { target } else { id }
}

fn stored_size(content: Content) -> Int {
  match content {
    :short(text) => text.size
    :long(index) => 4 + 6 * index.parts.size
  }
}

// The size of the page at `place` with nothing wasted, if that slot had a description of this size.
// It's worked out from the format, with none of the code's sizes.
fn compacted_size(slots: Map<Address, Slot>, place: Address, new_size: Int) -> Int {
  var total = 4 + 2
  for address, slot in slots {
    if address.page != place.page { continue }
    total += 5 + match slot {
      :entry(content) => max(6, if address == place { new_size } else { stored_size(content) })
      :moved(_, content) => 6 + if address == place { new_size } else { stored_size(content) }
      :part(part) => 8 + part.bytes.size
      :forward(_) => 6
      :vacant | :deleted => 0
    }
  }

  total
}

fn listed_parts(slots: Map<Address, Slot>, id: Address) -> List<Address> {
  if slots[place_of(slots, id)] is :entry(:long(index)) | :moved(_, :long(index)) {
    index.parts
  } else {
    []
  }
}

// Pointers and moved records pair up, and each part is in its entry's index, so there are no chains
// and no strays.
fn expect_linked(slots: Map<Address, Slot>) {
  for address, slot in slots {
    if slot is :part(part) {
      expect listed_parts(slots, part.home).get(part.position) == address
    }

    if slot is :forward(target) { expect slots[target] is :moved(home, _) and home == address }
    if slot is :moved(home, _) { expect slots[home] == :forward(address) }
  }
}

// The largest record that each page could take, from the format again. The first item is page 2's.
fn rooms(slots: Map<Address, Slot>) -> List<Int> {
  List.filled_by(max(count_pages(), 2) - 2, index => {
    number = u32(2 + index)
    free = 8192 - compacted_size(slots, Address { page: number, slot: u16.max_value() }, 0)
    has_vacant_slot = slots.any((address, slot) => address.page == number and slot is :vacant)
    if has_vacant_slot { free } else { max(free - 5, 0) }
  })
}

fn first_page_with_room(slots: Map<Address, Slot>, record_size: Int, damaged: [u32] = []) -> Int {
  known = rooms(slots)
  for index, room in known {
    if room >= record_size and not damaged.has(u32(2 + index)) { return 2 + index }
  }

  2 + known.size
}

fn expect_map_is_current(slots: Map<Address, Slot>, damaged: [u32] = []) {
  map = pager.open_to_read("shop").read(1)
  for index, room in rooms(slots) {
    if not damaged.has(u32(2 + index)) { expect map.load_le16(2 * index) == room }
  }
}

// ## Random histories

// Each description has its step's number, so that a stale one can't pass for it.
fn short_description(edit rng: random.Rng, step: Int) -> Description {
  largest = [8, 300, 3000, 3000, 8175][rng.below(5)]
  "{step} ".repeat(largest).first_bytes(rng.below(largest + 1))
}

// Many are close to the most that one page holds, and cuts fall in the middle of characters.
fn description_of_any_size(edit rng: random.Rng, step: Int) -> Description {
  (least, spread) = [(1, 300), (1, 9000), (8170, 12), (8176, 30_000)][rng.below(4)]
  size = least + rng.below(spread)
  "{step} €{rng.below(1000)} ".repeat(size / 6 + 1).first_bytes(size)
}

type Action = add | update(Address) | append(Address) | delete(Address)

// A delete has no use for its text.
data Change { action: Action, text: Description }

// The entry that it names, unless it adds one.
fn Change.target(self) -> Address? {
  if @action is :update(id) | :append(id) | :delete(id) { id } else { none }
}

// Returns the identifier of the entry that it added or changed.
fn Change.make(self, folder: Path) -> Address {
  match @action {
    :add => return add(folder, @text)
    :update(id) => update(folder, id, @text)
    :append(id) => append(folder, id, @text)
    :delete(id) => delete(folder, id)
  }

  @target() else panic("only an add has no target")
}

// The changes that a history draws. Each number is a weight for that action.
data Mix {
  adds: Size = 0,
  updates: Size = 0,
  appends: Size = 0,
  deletes: Size = 0,
  has_long_ones: Bool = true,
  names_deleted_entries: Bool = false,
}

// Makes random changes to the catalog `shop`, and keeps a plain map of what that should hold.
data History {
  rng: random.Rng,
  mix: Mix,
  model: Map<Address, Description> = Map(),
  ids: List<Address> = [],  // all that have been given out
  steps: Int = 0,
}

fn History.begin(seed: u32, mix: Mix) -> History {
  pager.create("shop")
  History { rng: random.new(seed), mix }
}

fn History.draw_text(edit self) -> Description {
  @steps += 1
  if @mix.has_long_ones {
    description_of_any_size(edit @rng, @steps)
  } else {
    short_description(edit @rng, @steps)
  }
}

fn History.draw_change(edit self) -> Change {
  text = @draw_text()
  targets = if @mix.names_deleted_entries { @ids } else { @model.keys() }
  if targets.is_empty() { return Change { action: :add, text } }

  id = targets[@rng.below(targets.size)]
  actions = List.filled(@mix.adds, Action.add)
    + List.filled(@mix.updates, Action.update(id))
    + List.filled(@mix.appends, Action.append(id))
    + List.filled(@mix.deletes, Action.delete(id))
  Change { action: actions[@rng.below(actions.size)], text }
}

// Makes the change in both the catalog and the model, and returns its entry's identifier.
fn History.apply(edit self, change: Change) -> Address {
  id = change.make("shop")
  match change.action {
    :add => {
      expect not @ids.has(id)
      @ids.push(id)
      @model[id] = change.text
    }
    :update(_) => @model[id] = change.text
    :append(_) => @model[id] = "{@model[id]}\n{change.text}"
    :delete(_) => _ = @model.swap_remove(id)
  }

  id
}

fn History.advance(edit self, steps: Size = 1) {
  for _ in 0..steps {
    change = @draw_change()
    _ = @apply(change)
  }
}

fn History.expect_catalog_to_match(self) {
  expect_linked(slots_on_disk())
  expect list("shop") == Listing { entries: entries_of(@model) }
}

fn entries_of(model: Map<Address, Description>) -> List<Entry> {
  entries = model.map((id, description) => Entry { id, description })
  entries.sorted_by(entry => (entry.id.page, entry.id.slot))
}

// ## Short descriptions

test "the catalog agrees with a plain map, and moves a record just when it must" (seed: u32) {
  set_time_limit(120s)
  mix = Mix { adds: 2, updates: 7, deletes: 1, has_long_ones: false, names_deleted_entries: true }
  var history = History.begin(seed, mix)
  for _ in 0..60 {
    change = history.draw_change()
    if change.target() is some(id) and not history.model.has(id) {
      expect update("shop", id, change.text) fails records.Error.no_such_entry(_)
      expect read("shop", id) fails records.Error.no_such_entry(_)
    } else {
      before = slots_on_disk()
      id = history.apply(change)
      expect_rightly_placed(change, id, before)
      if change.action is :update(_) { expect read("shop", id) == change.text }
    }

    history.expect_catalog_to_match()
    expect_map_is_current(slots_on_disk())
  }
}

// A short description's record moves just when it must. One that's new, or can neither stay nor go
// home, gets the first sound page with room.
fn expect_rightly_placed(
  change: Change,
  id: Address,
  before: Map<Address, Slot>,
  damaged: [u32] = [],
) {
  size = change.text.size
  place = place_of(slots_on_disk(), id)
  if change.action is :add {
    expect place.page == first_page_with_room(before, max(size, 6), damaged)
  } else if change.action is :update(_) {
    old_place = place_of(before, id)
    if compacted_size(before, old_place, size) <= 8192 {
      expect place == old_place
    } else if fits_at_home(before, id, size) {
      expect place == id
    } else {
      expect place != old_place and place.page == first_page_with_room(before, 6 + size, damaged)
    }
  }
}

fn fits_at_home(take slots: Map<Address, Slot>, id: Address, size: Int) -> Bool {
  slots[id] = :entry(:short(""))
  compacted_size(slots, id, size) <= 8192
}

test "after many moves, a read takes the header, the home and one more page" {
  pager.create("shop")
  coin = add("shop", "cent")
  var places = Set<Address>()
  for move in 1..=8 {
    // Once the page that it's in is full, one more byte moves the record.
    place = place_of(slots_on_disk(), coin)
    _ = add("shop", "x".repeat(layout("shop")[place.page].room()))
    update("shop", coin, "c".repeat(100 + move))
    places.add(place_of(slots_on_disk(), coin))
  }

  expect places.size == 8

  reads_before = Disk.read_at.calls.size
  expect read("shop", coin) == "c".repeat(108)
  expect Disk.read_at.calls.size - reads_before == 3
}

test "the space of a deleted entry is used again" {
  pager.create("shop")
  for slot in 0..5 {
    id = add("shop", "x".repeat(8000))
    expect id == Address { page: 2, slot: u16(slot) }
    delete("shop", id)
  }
}

test "the header, a map and a page past the end have no entries" {
  pager.create("shop")
  _ = add("shop", "cent")
  id = Address { page: each(u32(0), 1, 3, u32.max_value()), slot: 0 }
  expect read("shop", id) fails records.Error.no_such_entry(_)
  expect update("shop", id, "dime") fails records.Error.no_such_entry(_)
  expect delete("shop", id) fails records.Error.no_such_entry(_)
}

fn only_damaged(item: Item) -> Faults { Map.of_pairs([(item, Fault.damaged)]) }

// Writes over a page, with a good checksum.
fn overwrite(number: u32, body: pager.Body) {
  pager.open_to_write("shop").commit(Map.of_pairs([(number, body)]))
}

test "a pointer that doesn't lead to its record is reported" {
  pager.create("shop")
  (cent, dime) = (add("shop", "cent"), add("shop", "dime"))
  target = Address { page: each(u32(0), 1, 2, 3), slot: each(u16(0), 1, 2) }
  broken = Page.of_slots([:forward(target), :entry(:short("dime"))]) else panic("the slots fit")
  overwrite(2, page_format.encode(broken))

  expect read("shop", cent) fails records.Error.broken_pointer(_)
  expect append("shop", cent, "worn") fails records.Error.broken_pointer(_)
  expect list("shop") == Listing {
    entries: [Entry { id: dime, description: "dime" }],
    faults: only_damaged(:record(cent)),
  }

  // The new record may take the very slot that the pointer led to.
  update("shop", cent, "x".repeat(8175))
  expect read("shop", cent) == "x".repeat(8175) and read("shop", dime) == "dime"
  expect_linked(slots_on_disk())
}

test "a map that promises room that isn't there is reported, and is rebuilt" {
  pager.create("shop")
  _ = add("shop", "x".repeat(8000))
  overwrite(1, List.filled(page_format.body_size, u8(0xff)))
  expect add("shop", "y".repeat(8000)) == Address { page: 3, slot: 0 }
  expect Log.line.calls.size == 1 and "{Log.line.calls[0].args.s}".contains("page 1 is damaged")
  expect_map_is_current(slots_on_disk())
}

test "a page that has a good checksum but no slot directory is reported" {
  pager.create("shop")
  cent = add("shop", "cent")
  overwrite(2, List.filled(page_format.body_size, u8(0xff)))
  expect read("shop", cent) fails pager.Error.damaged_page(2)
}

test "a page that's filled to its last byte gets no more entries" {
  pager.create("shop")
  ids = ["x".repeat(8170), "sixsix", ""].map(text => "{add("shop", text)}")
  expect ids == ["2:0", "2:1", "3:0"] and layout("shop")[2].free_space() == 0
}

// ## Long descriptions

test "long and short descriptions agree with a plain map, and no room is lost" (seed: u32) {
  set_time_limit(120s)
  var history = History.begin(seed, Mix { adds: 2, updates: 3, appends: 4, deletes: 1 })
  for _ in 0..40 {
    page_count = count_pages()
    history.advance()
    history.expect_catalog_to_match()

    slots = slots_on_disk()
    expect_map_is_current(slots)
    for id, description in history.model {
      expect listed_parts(slots, id).is_empty() == (description.size <= 8175)
    }

    // The file grows only when none of its pages is empty.
    if count_pages() > page_count {
      expect layout("shop").all((_, found) => found != Page.empty())
    }
  }
}

test "a long description's room is used again, even after short entries have been through it" {
  pager.create("shop")
  coin = add("shop", "x".repeat(100_000))
  size = Fs.files["shop/pages"].size
  update("shop", coin, "y".repeat(100_000))
  if each(true, false) { delete("shop", coin) } else { update("shop", coin, "cent") }

  // Each of these leaves a retired identifier on its page.
  for id in List.filled_by(13, _ => add("shop", "s".repeat(8000))) { delete("shop", id) }
  _ = add("shop", "z".repeat(100_000))
  expect Fs.files["shop/pages"].size == size
}

test "a long description is read from the header, its home, its index and its parts" {
  pager.create("shop")
  coin = add("shop", "cent")
  for _ in 0..5 { _ = add("shop", "x".repeat(8170)) }
  update("shop", coin, "c".repeat(20_000))
  slots = slots_on_disk()
  expect place_of(slots, coin) != coin and listed_parts(slots, coin).size == 3

  reads_before = Disk.read_at.calls.size
  expect read("shop", coin) == "c".repeat(20_000)
  expect Disk.read_at.calls[reads_before..].map(call => call.args.at / 8192) == [0, 2, 9, 7, 8]
}

// Returns the number of bytes that it wrote, to the journal too.
fn append_and_count(id: Address, note: Description) -> Int {
  earlier = Disk.write_at.calls.size
  append("shop", id, note)
  Disk.write_at.calls[earlier..].sum(call => call.args.data.size)
}

test "a short note writes at most five pages twice, and a history of them is packed tightly" {
  set_time_limit(120s)
  pager.create("shop")
  coin = add("shop", "")
  notes = List.filled_by(400, number => "{number}".pad_end(100, '.'))
  for note in notes { expect 6 * 8192 <= append_and_count(coin, note) < 11 * 8192 }

  expect read("shop", coin) == notes.join("\n")

  // The header, the map, the index, and the five pages that 40,399 bytes need, or one more.
  expect Fs.files["shop/pages"].size <= 9 * 8192
}

// Each of those four may have a map of its own, and with the header that's 9 pages, or 147,456
// bytes when they're written twice.
test "a short note changes at most four pages of entries, however crowded they are" (seed: u32) {
  set_time_limit(120s)
  pager.create("shop")
  var rng = random.new(seed), history = "h".repeat([7900, 8170, 12_000, 20_000][rng.below(4)])
  for _ in 0..rng.below(4) { _ = add("shop", "x".repeat(rng.below(8176))) }
  coin = add("shop", history)
  for step in 0..50 {
    // This leaves the index, or the last part, with no room to grow.
    if rng.below(4) == 0 {
      place = place_of(slots_on_disk(), coin)
      crowded = if rng.below(2) == 0 {
        place
      } else {
        listed_parts(slots_on_disk(), coin).last() else place
      }

      _ = add("shop", "x".repeat(layout("shop")[crowded.page].room().clamp(0, 8175)))
    }

    before = layout("shop")
    note = "{step}".pad_end(100, '.')
    append("shop", coin, note)
    history.add("\n{note}")
    expect layout("shop").count((number, found) => before.get(number) != found) <= 4
  }

  expect read("shop", coin) == history
}

test "notes don't leave a trail of small parts, even if each finds the last part's page full" {
  set_time_limit(120s)
  pager.create("shop")
  coin = add("shop", "h".repeat(8176))
  for _ in 0..30 {
    last = listed_parts(slots_on_disk(), coin).last() else panic("it's long")
    _ = add("shop", "x".repeat(layout("shop")[last.page].room().clamp(0, 8175)))
    append("shop", coin, "n")
  }

  expect listed_parts(slots_on_disk(), coin).size == 2
}

// Entry 2:0 is "1804 dollar", in parts on pages 4 and 3. Entry 2:1 is short.
fn create_with_parts() -> Address {
  pager.create("shop")
  for size in [1, 1, 8175, 8175] { _ = add("shop", "x".repeat(size)) }
  id = Address { page: 2, slot: 0 }
  index = page.Index {
    checksum: crc.crc32c(0, "1804 dollar"),
    parts: [Address { page: 4, slot: 0 }, Address { page: 3, slot: 0 }],
  }

  overwrite_slots(2, [:entry(:long(index)), :entry(:short("dime"))])
  overwrite_slots(3, [:part(page.Part { home: id, position: 1, bytes: copy "dollar".bytes })])
  overwrite_slots(4, [:part(page.Part { home: id, position: 0, bytes: copy "1804 ".bytes })])
  id
}

fn overwrite_slots(number: u32, slots: List<Slot>) {
  overwrite(number, page_format.encode(Page.of_slots(slots) else panic("the slots fit")))
}

const dime_entry = Entry { id: Address { page: 2, slot: 1 }, description: "dime" }

test "a description in parts is read and listed whole, and deleting it frees them" {
  id = create_with_parts()
  expect read("shop", id) == "1804 dollar"
  expect list("shop") == Listing { entries: [Entry { id, description: "1804 dollar" }, dime_entry] }

  delete("shop", id)
  expect layout("shop")[3] == Page.empty() and layout("shop")[4] == Page.empty()
  expect list("shop") == Listing { entries: [dime_entry] }
}

test "a record that has to move can take the room of its own old parts" {
  id = create_with_parts()
  update("shop", id, "x".repeat(8175))
  expect slots_on_disk()[id] == :forward(Address { page: 3, slot: 0 })
  expect layout("shop").size == 3 and layout("shop")[4] == Page.empty()
  expect_map_is_current(slots_on_disk())
}

test "a record doesn't move if freeing its own parts makes room for it" {
  pager.create("shop")
  id = add("shop", "")
  text = "x".repeat(8000)
  index = page.Index { checksum: crc.crc32c(0, text), parts: [Address { page: 2, slot: 1 }] }
  part = page.Part { home: id, position: 0, bytes: copy text.bytes }
  overwrite_slots(2, [:entry(:long(index)), :part(part)])

  update("shop", id, "y".repeat(8175))
  expect layout("shop")[2].slots == [:entry(:short("y".repeat(8175)))]
}

test "a description that has lost a part can only be replaced or deleted" {
  id = create_with_parts()
  overwrite_slots(each(u32(3), 4), [])
  expect read("shop", id) fails records.Error.broken_parts(_)
  expect append("shop", id, "worn") fails records.Error.broken_parts(_)
  expect list("shop") == Listing { entries: [dime_entry], faults: only_damaged(:parts(id)) }

  text: Description? = if each(true, false) { "cent" } else { none }
  replace_while_damaged(id, text, Flips()).expect_every_rule()
  expect_linked(slots_on_disk())
}

// ## Damage

// A bit to flip in each of these pages, by its place in the page.
type Flips = Map<u32, Size>

// Doing this a second time undoes it, which lets a test see what the damaged pages hold.
fn flip(flips: Flips) {
  for number, bit in flips {
    Fs.files["shop/pages"][8192 * Int(number) + bit / 8] ^= 1 << (bit % 8)
  }
}

fn bytes_of(flips: Flips) -> List<List<u8>> {
  flips.map((number, _) => copy Fs.files["shop/pages"][8192 * Int(number)..][..8192])
}

// Damages these pages just while the work is done, and expects it not to write over them.
fn while_damaged<T, E>(flips: Flips, work: fn() -> T fails E) -> T {
  flip(flips)
  damaged_bytes = bytes_of(flips)
  answer = work()
  expect bytes_of(flips) == damaged_bytes
  flip(flips)
  answer
}

fn listed_while_damaged(flips: Flips) -> List<Entry> {
  while_damaged(flips, () => list("shop").entries)
}

// One time in `odds`, this adds a bit in some page of entries.
fn spread_damage(edit flips: Flips, edit rng: random.Rng, odds: Size) {
  page_count = count_pages()
  if page_count > 2 and rng.below(odds) == 0 {
    flips[u32(2 + rng.below(page_count - 2))] = rng.below(8 * 8192)
  }
}

fn addresses_of(slots: Map<Address, Slot>, id: Address) -> List<Address> {
  [id, place_of(slots, id)] + listed_parts(slots, id)
}

fn is_on_damaged_page(slots: Map<Address, Slot>, flips: Flips, id: Address) -> Bool {
  addresses_of(slots, id).any(address => flips.has(address.page))
}

// Tries each command on an entry that's on one of these pages, and then puts the file back.
fn try_damaged_entry(id: Address, text: Description, flips: Flips) {
  while_damaged(flips, () => {
    expect read("shop", id) fails pager.Error.damaged_page(_)
    expect append("shop", id, text) fails pager.Error.damaged_page(_)
    if flips.has(id.page) {
      expect update("shop", id, text) fails pager.Error.damaged_page(_)
      expect delete("shop", id) fails pager.Error.damaged_page(_)
    }
  })

  if flips.has(id.page) { return }

  pages = io.read("shop/pages")
  for replacement in [some(text), none] {
    replace_while_damaged(id, replacement, flips).expect_every_rule()
    io.save("shop/pages", pages)
  }
}

// Makes the change while these pages are damaged, and returns its entry's identifier. If that entry
// is on one of them, this only tries the commands on it, and returns none.
fn History.apply_while_damaged(edit self, change: Change, flips: Flips) -> Address? {
  if change.target() is some(id) and is_on_damaged_page(slots_on_disk(), flips, id) {
    try_damaged_entry(id, change.text, flips)
    return none
  }

  while_damaged(flips, () => @apply(change))
}

// The damage hides just the entries that are on its pages, and without it nothing has been lost.
fn History.expect_damage_to_hide_no_more(self, flips: Flips) {
  slots = slots_on_disk()
  expect listed_while_damaged(flips)
    == entries_of(@model).filter(entry => not is_on_damaged_page(slots, flips, entry.id))
  @expect_catalog_to_match()
}

test "damage stops only the work on its own entries, and is never written over" (seed: u32) {
  set_time_limit(120s)
  var history = History.begin(seed, Mix { adds: 4, updates: 5, deletes: 1, has_long_ones: false })
  var flips = Flips()
  for _ in 0..40 {
    spread_damage(edit flips, edit history.rng, odds: 8)
    var map_flips = Flips()
    if count_pages() > 1 and history.rng.below(3) == 0 {
      map_flips[1] = history.rng.below(8 * 8192)
    }

    before = slots_on_disk()
    flip(map_flips)
    change = history.draw_change()
    if history.apply_while_damaged(change, flips) is some(id) {
      expect_rightly_placed(change, id, before, damaged: flips.keys())
    }

    history.expect_damage_to_hide_no_more(flips)
    after = slots_on_disk()
    if after == before { flip(map_flips) }  // With nothing to save, it had no need of the map.
    expect_map_is_current(after, damaged: flips.keys())
  }
}

test "long descriptions keep clear of damaged pages" (seed: u32) {
  set_time_limit(120s)
  var history = History.begin(seed, Mix { adds: 1, updates: 1, appends: 1 }), flips = Flips()
  for _ in 0..25 {
    spread_damage(edit flips, edit history.rng, odds: 4)
    change = history.draw_change()
    _ = history.apply_while_damaged(change, flips)
    history.expect_damage_to_hide_no_more(flips)
  }
}

// ## Replacing a damaged entry

// What the file holds, and what a listing shows of that while some pages are damaged.
data Snapshot { slots: Map<Address, Slot>, listed: List<Entry> }

fn take_snapshot(flips: Flips) -> Snapshot {
  Snapshot { slots: slots_on_disk(), listed: listed_while_damaged(flips) }
}

// An update that has been made, or a delete if there's no text.
data Replacement {
  id: Address,
  text: Description?,
  flips: Flips,
  before: Snapshot,
  after: Snapshot,
}

fn replace_while_damaged(id: Address, text: Description?, flips: Flips) -> Replacement {
  before = take_snapshot(flips)
  while_damaged(flips, () => {
    if text is some(description) { update("shop", id, description) } else { delete("shop", id) }
  })

  Replacement { id, text, flips, before, after: take_snapshot(flips) }
}

fn Replacement.expect_every_rule(self) {
  @expect_it_to_show()
  @expect_other_slots_kept()
  @expect_own_slots_freed()
}

// A listing has the new description, or none, and is otherwise as it was.
fn Replacement.expect_it_to_show(self) {
  var model = Map.of(@before.listed, entry => (entry.id, entry.description))
  if @text is some(description) {
    model[@id] = description
  } else {
    _ = model.swap_remove(@id)
    while_damaged(@flips, () => {
      expect read("shop", @id) fails records.Error.no_such_entry(_)
    })
  }

  expect @after.listed == entries_of(model)
}

fn Replacement.expect_other_slots_kept(self) {
  for address, slot in @before.slots {
    if slot is :vacant or belongs_to(@id, address, slot) { continue }
    expect @after.slots[address] == slot
  }
}

// It leaves behind neither its record nor any sound part that its index led to.
fn Replacement.expect_own_slots_freed(self) {
  place = place_of(@before.slots, @id)
  record = @before.slots.get(place) else return
  if record is :part(_) or not belongs_to(@id, place, record) or @flips.has(place.page) { return }

  for address in addresses_of(@before.slots, @id) {
    if @after.slots.get(address) is some(slot) and belongs_to(@id, address, slot) {
      if slot is :moved(_, _) and address != place { continue }  // A stray on an out-of-date page.
      expect @flips.has(address.page) or addresses_of(@after.slots, @id).has(address)
    }
  }
}

fn belongs_to(id: Address, address: Address, slot: Slot) -> Bool {
  match slot {
    :moved(home, _) => home == id
    :part(part) => part.home == id
    else => address == id
  }
}

// Pages that are out of date leave pointers and indexes that lead to other entries' slots, or to
// vacant ones that the change itself may take.
test "however an entry is damaged, it can be replaced or deleted, and no other is touched" (
  seed: u32,
) {
  set_time_limit(120s)
  var history = History.begin(seed, Mix { adds: 1 })
  history.advance(steps: 6)
  history.mix = Mix { updates: 1 }
  var versions: List<List<u8>> = [io.read("shop/pages")]
  for _ in 0..18 {
    history.advance()
    versions.push(io.read("shop/pages"))
  }

  var flips = Flips()
  for number in 2..Fs.files["shop/pages"].size / 8192 {
    edit rng = history.rng
    if rng.below(6) == 0 { flips[u32(number)] = rng.below(8 * 8192) }
    at = 8192 * number
    if rng.below(3) == 0
        and versions[rng.below(versions.size)].slice(at, at + 8192) is some(stale) {
      Fs.files["shop/pages"][at..at + 8192].copy_from(stale)
    }
  }

  pages = io.read("shop/pages")
  for id in copy history.ids {
    if flips.has(id.page) { continue }
    Fs.files["shop/pages"] = pages
    text: Description? = if history.rng.below(3) == 0 { none } else { history.draw_text() }
    replace_while_damaged(id, text, flips).expect_every_rule()
  }
}

// Its last change may fail, and leave a journal and pages that the header doesn't count. Returns
// the catalog's entries.
fn create_at_random(edit rng: random.Rng, has_long_ones: Bool) -> List<Entry> {
  var history = History.begin(u32(rng.below(1 << 32)), Mix { adds: 1, updates: 1, has_long_ones })
  history.advance(steps: 20)

  Disk.failing_changes = [rng.below(24)]
  update("shop", history.ids[0], "n".repeat(8175)) catch io.Error(_) | pager.Error.unconfirmed(_) {}

  entries = list("shop").entries
  expect entries.size == history.ids.size
  entries
}

test "damage to any one page hides no entry that's wholly on other pages" (
  seed: u32,
  has_long_ones: Bool,
) {
  set_time_limit(120s)
  var rng = random.new(seed)
  entries = create_at_random(edit rng, has_long_ones)
  slots = slots_on_disk()
  for number in 0..Fs.files["shop/pages"].size / 8192 {
    flips = Map.of_pairs([(u32(number), Size(rng.below(8 * 8192)))])
    flip(flips)
    listed = list("shop").entries
    flip(flips)

    expect listed == entries.filter(entry => {
      listed.has(entry) or not is_on_damaged_page(slots, flips, entry.id)
    })
  }
}

// A disk on which every read of these pages fails.
data BadSectors { pages: List<u32> }

BadSectors is Disk {
  fn read_at(self, file: OpenFile, at: Int, edit into: [u8]) -> Disk.read_at {
    if @pages.any(number => number == at / 8192) { return :failed(:other) }
    Disk.read_at(file, at, edit into)
  }

  forward open, open_like, open_to_change, open_above, save_target, draft, draft_in_turn, draft_like
  forward create_to_replace, publish, copy_range, read_at_yielding, write_at, sync, sync_yielding
  forward resize, reserve, truncate_and_reopen, size, stat_file, lock, is_locked, sync_parent
  forward unlink, keep_open, free_space, close, real_path
}

test "pages that can't be read hide no entry that's wholly on other pages" (
  seed: u32,
  has_long_ones: Bool,
) {
  set_time_limit(120s)
  var rng = random.new(seed)
  entries = create_at_random(edit rng, has_long_ones)
  slots = slots_on_disk()
  page_count = Fs.files["shop/pages"].size / 8192
  for number in 0..page_count {
    pages: List<u32> = [u32(number), u32(rng.below(page_count))]
    listing = with Disk = BadSectors { pages } { list("shop") }
    expect listing.entries == entries.filter(entry => {
      listing.entries.has(entry) or not addresses_of(slots, entry.id).any(at => pages.has(at.page))
    })

    // None of it is taken for damage, and no other page is blamed.
    expect listing.faults.all((_, fault) => fault is :unreadable(failed) and pages.has(failed.page))
    expect not listing.faults.has(:header) and listing.faults.has(:page(0)) == pages.has(0)
  }
}

// Every entry that's whole in the file's sound pages, whatever its header and journal say.
fn entries_as_they_stand() -> List<Entry> {
  var pages = Pages(), entries = List<Entry>()
  for number in 2..Fs.files["shop/pages"].size / 8192 {
    sealed = Fs.files["shop/pages"][8192 * number..][..8192]
    if crc.crc32c(0, concat([u32(number).le_bytes(), sealed[..8188]])) == sealed.load_le32(8188) {
      pages[u32(number)] = page_format.decode(sealed[..8188]) else panic("it was written whole")
    }
  }

  for id in pages.keys().flat_map(number => records.ids_on_page(pages, number)) {
    entries.push(Entry { id, description: records.read(pages, id) catch _ { continue } })
  }

  entries
}

test "wherever a change is killed, damage to its journal hides no entry that's whole" (seed: u32) {
  set_time_limit(120s)
  var rng = random.new(seed)
  before = create_at_random(edit rng, has_long_ones: true)
  changed = Entry {
    id: before[rng.below(before.size)].id,
    description: description_of_any_size(edit rng, 99),
  }

  _ = pager.open_to_write("shop")
  pages = io.read("shop/pages")
  for changes_before_kill in 0..100 {
    with Fs, Disk, FileInfo, FileControl = FakeDisk.new() {
      Fs.files["shop/pages"] = pages
      Disk.snapshot_at = changes_before_kill
      update("shop", changed.id, changed.description)
      if not Disk.has_snapshot() { return }

      with Fs, Disk, FileInfo, FileControl = Disk.at_snapshot() {
        if io.exists("shop/journal") {
          var journal = io.read("shop/journal")
          journal[rng.below(journal.size)] ^= 1
          io.save("shop/journal", journal)

          listing = list("shop")
          expect listing.entries == entries_as_they_stand() and not listing.faults.has(:header)
          expect listing.entries.all(entry => before.has(entry) or entry == changed)
          expect before.all(entry => listing.entries.has(entry) or entry.id == changed.id)
        }
      }
    }
  }

  panic("the update made more changes than were tried")
}

test "no header from earlier in a catalog's life loses an entry or an identifier" (seed: u32) {
  set_time_limit(120s)
  var history = History.begin(seed, Mix { adds: 1, updates: 2, deletes: 1 })
  var headers = List<List<u8>>()
  for _ in 0..20 {
    headers.push(copy Fs.files["shop/pages"][..8192])
    history.advance()

    sound = io.read("shop/pages")
    expect_header_to_lose_nothing(headers[history.rng.below(headers.size)], history.model)
    Fs.files["shop/pages"] = sound
  }
}

// Puts an old header back into a catalog that has these entries.
fn expect_header_to_lose_nothing(header: [u8], model: Map<Address, Description>) {
  slots = slots_on_disk()
  Fs.files["shop/pages"][..8192].copy_from(header)
  page_count = header.load_le32("coin catalog, format 1\n".size)
  has_damaged_header = slots.any((address, _) => address.page >= page_count)
  faults = if has_damaged_header { only_damaged(:header) } else { Faults() }

  expect list("shop") == Listing { entries: entries_of(model), faults }
  for id, description in model {
    if addresses_of(slots, id).all(address => address.page < page_count) {
      expect read("shop", id) == description
    } else {
      expect read("shop", id) fails pager.Error.damaged_page(0)
    }
  }

  if has_damaged_header {
    changes_tried = Disk.changes_tried
    expect layout("shop") fails pager.Error.damaged_page(0)
    expect shrink("shop") fails pager.Error.damaged_page(0)
    expect add("shop", "nickel") fails pager.Error.damaged_page(0)
    for id, _ in model {
      expect update("shop", id, "cent") fails pager.Error.damaged_page(0)
      expect append("shop", id, "worn") fails pager.Error.damaged_page(0)
      expect delete("shop", id) fails pager.Error.damaged_page(0)
    }

    expect Disk.changes_tried == changes_tried
  } else {
    _ = shrink("shop")
    expect slots_on_disk() == slots
  }
}

test "a map past the header's count isn't taken for a page in use, whatever its bytes are" {
  pager.create("shop")
  header = io.read("shop/pages")
  overwrite_slots(1, [:entry(:short("cent"))])
  Fs.files["shop/pages"][..8192].copy_from(header)
  expect list("shop") == Listing {} and shrink("shop") == 8192
}

test "a page is passed over however it's damaged, and its identifiers aren't used again" {
  pager.create("shop")
  _ = add("shop", "x".repeat(8175))
  _ = add("shop", "cent")
  match each("zeroed", "misplaced", "malformed", "cut short", "cut off") {
    "zeroed" => Fs.files["shop/pages"][3 * 8192..].fill(0)
    "misplaced" => Fs.files["shop/pages"].copy_items(2 * 8192, 3 * 8192, 8192)
    "malformed" => overwrite(3, List.filled(page_format.body_size, u8(0xff)))
    "cut short" => Fs.files["shop/pages"].truncate(3 * 8192 + 100)
    else => Fs.files["shop/pages"].truncate(3 * 8192)
  }

  damaged_bytes = copy Fs.files["shop/pages"][3 * 8192..]
  expect add("shop", "dime") == Address { page: 4, slot: 0 }
  expect Fs.files["shop/pages"][3 * 8192..].starts_with(damaged_bytes)
  expect list("shop").faults == only_damaged(:page(3))
}

fn create_with_full_pages(last: Int) {
  pager.create("shop")
  full = page_format.encode(Page.of_slots([:entry(:short("x".repeat(8175)))]) else panic("it fits"))
  var bodies = Bodies()
  for number in 1..=last {
    bodies[u32(number)] = if number is 1 | 4096 { List.filled(8188, u8(0)) } else { full }
  }

  pager.open_to_write("shop").commit(bodies)
}

// Every page is full but 4098, which is the second one after the second map.
fn create_with_two_maps() {
  create_with_full_pages(last: 4097)
  expect add("shop", "1909-S VDB cent") == Address { page: 4098, slot: 0 }
}

test "a long description's new pages leave a place for the second map" {
  set_time_limit(120s)
  create_with_full_pages(last: 4093)
  id = add("shop", "x".repeat(40_000))
  expect read("shop", id) == "x".repeat(40_000)
  expect listed_parts(slots_on_disk(), id).map(part => part.page) == [4095, 4097, 4098, 4099, 4100]
  expect add("shop", "y".repeat(8175)).page == 4101
}

test "a change leaves sound each map that it read, even one that had no room" {
  set_time_limit(120s)
  create_with_two_maps()
  flip(Map.of_pairs([(u32(1), Size(800)), (u32(4096), Size(800))]))
  if each(true, false) {
    expect add("shop", "1916-D dime") == Address { page: 4098, slot: 1 }
    expect pager.open_to_read("shop").read(1).load_le16(2 * 4093) == 1
  } else {
    delete("shop", Address { page: 4097, slot: 0 })
    expect pager.open_to_read("shop").read(1) fails pager.Error.damaged_page(1)
  }

  map = pager.open_to_read("shop").read(4096)
  for number, found in layout("shop") {
    if number > 4096 { expect map.load_le16(2 * Int(number - 4097)) == found.room() }
  }
}

// Pages 2, 3 and 4 have 5,000 bytes each. Entry 2:1 is short, and has to move to page 4 to grow,
// because page 3 is damaged. The map may be damaged too.
fn create_with_damage(has_damaged_map: Bool) -> Flips {
  pager.create("shop")
  for letter in ["a", "b", "c"] { _ = add("shop", letter.repeat(5000)) }
  for description in ["cent", "x".repeat(3000)] { _ = add("shop", description) }

  flips = Map.of_pairs([(u32(3), Size(800))])
  flip(flips)
  if has_damaged_map { flip(Map.of_pairs([(u32(1), Size(800))])) }
  flips
}

const cent_id = Address { page: 2, slot: 1 }

test "after a power cut in a move past damage, the next change goes on with a true map" {
  set_time_limit(120s)
  flips = create_with_damage(has_damaged_map: each(false, true))
  damaged_bytes = bytes_of(flips)
  others = list("shop").entries.filter(entry => entry.id != cent_id)

  Disk.garbles_torn_writes = true
  changes_before_cut = each(0..=18)
  Disk.power_loss_after = changes_before_cut
  var is_confirmed = true
  update("shop", cent_id, "n".repeat(3000)) catch _ { is_confirmed = false }
  if changes_before_cut == 18 { expect is_confirmed }  // So no point was left out.
  Disk.restart(each(0..10))

  found = read("shop", cent_id)
  expect found == "n".repeat(3000) or (found == "cent" and not is_confirmed)
  expect list("shop").entries.filter(entry => entry.id != cent_id) == others

  // Page 4 has room for just one of the two.
  expect add("shop", "y".repeat(3000)).page == if found == "cent" { 4 } else { 5 }
  expect read("shop", cent_id) == found and bytes_of(flips) == damaged_bytes
  flip(flips)
  expect_map_is_current(slots_on_disk(), damaged: flips.keys())
}

test "a change never goes on past a failed read of the disk, as it does past damage" {
  _ = create_with_damage(has_damaged_map: each(false, true))
  pages = io.read("shop/pages")
  reads_before = Disk.read_at.calls.size
  update("shop", cent_id, "n".repeat(3000))
  read_count = Disk.read_at.calls.size - reads_before

  var failed_reads = 0
  for calls_that_pass in 0..40 {
    Fs.files["shop/pages"] = pages
    earlier_reads = Disk.read_at.calls.size
    Disk.failing_calls = [calls_that_pass]
    var is_stopped = false
    update("shop", cent_id, "n".repeat(3000)) catch io.Error(_) | FailedRead(_) {
      is_stopped = true
    }

    if not Disk.read_at.calls[earlier_reads..].any(call => call.result is :failed(_)) { continue }

    expect is_stopped and io.read("shop/pages") == pages
    failed_reads += 1
    if failed_reads == read_count { return }
  }

  panic("not every read had its turn to fail")
}

// ## Shrinking

// The twin gets the same changes, but is never shrunk.
test "a shrink cuts just the empty pages at the end, and alters no later change" (seed: u32) {
  set_time_limit(120s)
  var history = History.begin(seed, Mix { adds: 2, updates: 6, deletes: 2 })
  pager.create("twin")
  for _ in 0..40 {
    change = history.draw_change()
    expect history.apply(change) == change.make("twin")
    expect_map_is_current(slots_on_disk())
    if history.rng.below(2) == 0 { continue }

    last = slots_on_disk().map((address, _) => address.page).max() else panic("there's been an add")
    size = 8192 * (Int(last) + 1)
    excess = Fs.files["shop/pages"].size - size
    expect shrink("shop") == excess and Fs.files["shop/pages"].size == size

    var expected = layout("twin")
    expected.retain((number, found) => number <= last or found != Page.empty())
    expect layout("shop") == expected and list("shop") == list("twin")
  }
}

test "a map goes with the last of its pages, even if it's damaged, and comes back with them" {
  set_time_limit(120s)
  create_with_full_pages(last: 4093)
  id = add("shop", "x".repeat(40_000))
  update("shop", id, "x".repeat(16_000))
  expect shrink("shop") == 3 * 8192 and count_pages() == 4098

  if each(true, false) {
    delete("shop", id)
    flip(Map.of_pairs([(u32(4096), Size(800))]))
  } else {
    update("shop", id, "cent")
  }

  expect shrink("shop") == 3 * 8192 and Fs.files["shop/pages"].size == 4095 * 8192
  again = add("shop", "y".repeat(16_000))
  expect listed_parts(slots_on_disk(), again).map(part => part.page) == [4095, 4097]
  expect read("shop", again) == "y".repeat(16_000) and Log.line never called
}
