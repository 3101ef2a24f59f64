import ./helpers { longest_book }

test "each block has a position for every offset, and one for its end" {
  book = Book.new([[3, 0, 2], [], [1]])
  expect book.position_of(Place { chapter: 0, block: 0, offset: 3 }) == 3
  expect book.position_of(Place { chapter: 0, block: 1 }) == 4
  expect book.position_of(Place { chapter: 0, block: 2, offset: 1 }) == 6
  expect book.position_of(Place { chapter: 2 }) == 0
}

test "a place outside the book has no position" {
  book = Book.new([[3, 0, 2], []])
  expect book.position_of(Place { chapter: 0, block: 0, offset: 4 }) is none
  expect book.position_of(Place { chapter: 0, block: 3 }) is none
  expect book.position_of(Place { chapter: 1 }) is none
  expect book.position_of(Place { chapter: 2 }) is none
}

test "a position's place leads back to it" (lengths: List<u8>) {
  book = Book.new([lengths.map(length => Size(length))])
  for position in 0..book.chapters[0].end() {
    expect book.position_of(book.place_at(0, position)) == position
  }
}

test "points run through the whole book, and pass over chapters that have no blocks" {
  book = Book.new([[], [1, 0], [], [], [1], []])
  expect List.filled_by(book.end(), point => book.locate(point))
    == [(1, 0), (1, 1), (1, 2), (4, 0), (4, 1)]
}

test "spans cover parts of the outer blocks, and all of those between" {
  chapter = Chapter.new(0, [3, 0, 2])
  expect chapter.spans(0, 4) == [Span { block: 0, start: 0, end: 3 }]
  expect chapter.spans(1, 6) == [
    Span { block: 0, start: 1, end: 3 },
    Span { block: 1, start: 0, end: 0 },
    Span { block: 2, start: 0, end: 1 },
  ]
}

test "lengths that are too large to count are refused" {
  expect Book.new([[longest_book - 1]]) succeeds
  expect Book.new([[longest_book]]) fails BookTooLong {}
  expect Book.new([[1 << 55], [1 << 55]]) fails BookTooLong {}
}
