// Checks that the total catches up after a look at a later page, such as an endnote.

import midpage { Book, Line, Pager, Place, Request, Screen }
import ../helpers {
  Unavailable, at, back, five_chapters, forward, jump, longest_book, one_line, open_at, refuse,
  screen, shown,
}

const start = Place { chapter: 0 }
const note = Place { chapter: 4, block: 90 }

// The first chapter is a cover that fills the screen.
fn novel_lines(request: Request) -> List<Line> {
  if request.chapter == 0 { return [Line { start: 0, height: 20 }] }
  List.filled_by(10, row => Line { start: row * 60, height: 1 })
}

test "after a look at a novel's last page, the total still improves with reading" {
  var lengths = List.filled(10, List.filled(200, Size(600)))
  lengths.insert(0, [0])
  size = Screen { width: 60, height: 20 }
  var pager = Pager.open(Book.new(lengths), start, size, novel_lines, guess: 900)
  pager.go_to(Place { chapter: 10, block: 199 }, novel_lines)
  pager.go_to(start, novel_lines)
  for _ in 0..900 { pager.next(novel_lines) }
  expect shown(pager).numbers() == (901, 1003)
}

test "each turn into a new chapter brings the total nearer, from above or below" {
  (guess, first, totals) =
    each<(Size, Int, List<Int>)>((55, 93, [62, 56, 54, 51]), (330, 21, [34, 41, 46, 48]))
  var pager = open_at(five_chapters, start, guess)
  expect jump(edit pager, note).numbers() == (first, first)
  jump(edit pager, start)
  expect forward(edit pager, 9).numbers() == (10, first)
  expect forward(edit pager).numbers() == (11, totals[0]) and pager.number_of(note) == totals[0]
  for chapter in 2..5 {
    expect forward(edit pager, 10).numbers() == (chapter * 10 + 1, totals[chapter - 1])
  }

  expect forward(edit pager, 9).numbers() == (50, 50)
}

// The reader is on the first chapter's last page, and has looked at two later ones.
fn after_two_looks() -> Pager {
  var pager = open_at(five_chapters, start, guess: 55)
  expect jump(edit pager, Place { chapter: 3 }).numbers() == (57, 91)
  expect jump(edit pager, note).numbers() == (90, 90)
  jump(edit pager, start)
  forward(edit pager, 9)
  pager
}

test "only the text up to the next remembered page is counted afresh, and later pages move alike" {
  var pager = after_two_looks()
  expect forward(edit pager).numbers() == (11, 70)
  places = [Place { chapter: 2 }, Place { chapter: 3 }, note]
  expect places.map(place => pager.number_of(place)) == [23, 37, 70]
  expect back(edit pager).numbers() == (10, 70)
  expect forward(edit pager).numbers() == (11, 70)
}

test "a turn over a chapter that has no blocks counts afresh too" {
  var pager = open_at([100, 0, 100, 100], start, guess: 55)
  expect jump(edit pager, at(3, 90)).numbers() == (55, 55)
  jump(edit pager, start)
  expect forward(edit pager, 9).numbers() == (10, 55)

  view = forward(edit pager)
  expect view.chapter == 2 and view.blocks == (0, 9) and view.numbers() == (11, 36)
}

test "a turn into a chapter whose first page is remembered counts nothing afresh" {
  var pager = open_at(five_chapters, start, guess: 55)
  expect jump(edit pager, at(1)).numbers() == (19, 89)
  expect jump(edit pager, note).numbers() == (88, 88)
  jump(edit pager, start)
  expect forward(edit pager, 10).numbers() == (11, 88)
  expect forward(edit pager, 10).numbers() == (21, 56)
}

test "the next remembered page may be in the chapter that's turned into" {
  var pager = open_at(five_chapters, start, guess: 55)
  expect jump(edit pager, at(1, 90)).numbers() == (36, 90)
  jump(edit pager, start)
  expect forward(edit pager, 9).numbers() == (10, 78)
  expect forward(edit pager).numbers() == (11, 62) and pager.number_of(at(1, 90)) == 23
}

test "a turn into a chapter that fails counts nothing afresh" {
  var pager = after_two_looks()
  expect pager.next(refuse) fails Unavailable {}
  expect shown(pager).numbers() == (10, 90) and pager.number_of(Place { chapter: 3 }) == 57
}

test "nothing before the page that was opened at is counted afresh, so a saved number lasts" {
  opened = Place { chapter: 2, block: 50 }
  var pager = open_at(five_chapters, opened, guess: 55, saved_number: 26)
  expect jump(edit pager, Place { chapter: 0, block: 90 }).numbers() == (9, 69)
  expect forward(edit pager).numbers() == (10, 67)
  expect jump(edit pager, opened).numbers() == (26, 67)
  expect jump(edit pager, note).numbers() == (66, 66)
  jump(edit pager, opened)
  expect forward(edit pager, 4).numbers() == (30, 66)
  expect forward(edit pager).numbers() == (31, 58)
}

test "after a size change, it's the page there that nothing is counted afresh before" {
  var pager = open_at(five_chapters, start, guess: 55)
  jump(edit pager, Place { chapter: 2, block: 50 })
  pager.resize(screen, one_line, guess: 55)
  jump(edit pager, Place { chapter: each(0, 1), block: 90 })
  forward(edit pager)
  expect jump(edit pager, Place { chapter: 2, block: 50 }).footer.page_number == 49
}

test "a size change that fails doesn't stop the total from catching up" {
  var pager = after_two_looks()
  jump(edit pager, note)
  expect pager.resize(screen, refuse) fails Unavailable {}
  jump(edit pager, Place { chapter: 0, block: 90 })
  expect forward(edit pager).numbers() == (11, 70)
}

test "the longest book is counted afresh at a page for each place" {
  book = Book.new([[0], [0], [longest_book - 5], [0, 0]])
  var pager = Pager.open(book, start, Screen { width: 10, height: 1 }, one_line, guess: 1)
  jump(edit pager, Place { chapter: 3, block: 1 })
  jump(edit pager, start)
  expect forward(edit pager).numbers() == (2, longest_book)
}
