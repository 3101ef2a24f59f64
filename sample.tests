type Length = Int where 1 <= it <= 20
data Page { start: u8, length: Length, room: u8 }

test "a page counts just when none of its text has been counted" (pages: List<Page>) {
  var sample = Sample.new(), counted = Set<Int>(), room = 0
  for page in pages {
    sample.add(page.start, page.start + page.length, page.room)
    positions = Set.of(List.filled_by(page.length, index => page.start + index))
    if not counted.has_any(positions) {
      counted.add_all(positions)
      room += page.room
    }

    expect sample.length == counted.size and sample.room == room
  }
}

test "turning pages either way takes no more memory" {
  var sample = Sample.new()
  for page in 50..100 { sample.add(page * 10, page * 10 + 10, 1) }
  for page in reverse 0..50 { sample.add(page * 10, page * 10 + 10, 1) }
  expect sample.stretches == [Stretch { start: 0, end: 1000 }]
}
