import system { FakeDisk }

with Fs, Disk, FileInfo, FileControl = FakeDisk.new()

// Commits a blank page for each of these numbers, with that much room.
fn commit_rooms(rooms: [(u32, u16)]) {
  file = pager.open_to_write("shop")
  var changes = Bodies(), rebuilt = Rebuilt()
  for (number, room) in rooms {
    changes[number] = List.filled(body_size, u8(0))
    set_room(file, edit rebuilt, edit changes, number, room)
  }

  file.commit(changes)
}

fn page_for(record_size: Size, after: u32 = 0) -> u32 {
  var rebuilt = Rebuilt()
  find_room(pager.open_to_read("shop"), edit rebuilt, record_size, after)
}

test "the first page with room is chosen, and otherwise a new one" {
  pager.create("shop")
  expect page_for(6) == 2

  commit_rooms([(2, 10), (3, 500), (4, 100)])
  expect page_for(10) == 2 and page_for(11) == 3 and page_for(500) == 3 and page_for(501) == 5

  expect page_for(10, after: 2) == 3 and page_for(10, after: 3) == 4 and page_for(10, after: 4) == 5

  commit_rooms([(3, 0)])
  expect page_for(10) == 2 and page_for(11) == 4
}

test "new pages follow one another, and leave a place for each map" {
  pager.create("shop")
  expect [u32(2), 3, 4094, 4095].map(after => page_for(6, after)) == [3, 4, 4095, 4097]
  expect page_for(6, after: u32.max_value() - 2) fails Full {}
}

test "a second map begins when the first has no entries left" {
  set_time_limit(120s)
  pager.create("shop")
  commit_rooms(List.filled_by(pages_per_map, index => (u32(2 + index), u16(0))))
  expect page_for(6) == 4097

  commit_rooms([(4097, 100), (4095, 50)])
  expect page_for(50) == 4095 and page_for(100) == 4097 and page_for(101) == 4098
  expect [u32(4094), 4095, 4097].map(after => page_for(50, after)) == [4095, 4097, 4098]
}
