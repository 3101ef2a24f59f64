// Checks the place to save, and the place that a size change keeps, in a book of one chapter.

import midpage { Book, Line, Pager, Request, Screen, Span }
import ../helpers {
  Unavailable, at, fixed_pitch, forward, jump, lengths_of, one_line, open_at, refuse, screen, shown,
}

// Jumps to the foot of a remembered page, turns back for the context, and reads on to that page.
fn back_at_search_result() -> Pager {
  var pager = open_at([100], at(0))
  for _ in 0..5 { pager.next(one_line) }
  pager.go_to(at(0, 59), one_line)
  expect shown(pager).blocks == (50, 59) and pager.anchor() == at(0, 59)
  expect pager.previous(one_line) and pager.next(one_line)
  pager
}

test "after a turn to a search result's page, the book reopens at the top of that page" {
  pager = back_at_search_result()
  expect pager.anchor() == at(0, 50)

  again = open_at([100], pager.anchor(), saved_number: 6)
  expect shown(again).blocks == (50, 59)
  expect again.footer().page_number == 6 and again.footer().page_count == 10
}

test "a size change still keeps the search result, which is then the place to save" {
  var pager = back_at_search_result()
  pager.resize(Screen { ..screen, height: 5 }, one_line)
  expect shown(pager).blocks == (59, 63) and pager.anchor() == at(0, 59)
}

test "only a turn that changes the page, or a call that succeeds, moves the place to save" {
  var pager = open_at([100], at(0, 5, 3))
  expect shown(pager).blocks == (0, 9)
  expect not pager.previous(one_line) and pager.anchor() == at(0, 5, 3)
  expect pager.next(refuse) fails Unavailable {}
  expect pager.anchor() == at(0, 5, 3)

  expect pager.next(one_line) and pager.previous(one_line) and pager.anchor() == at(0)
  expect pager.go_to(at(0, 80), refuse) fails Unavailable {}
  expect pager.resize(Screen { ..screen, height: 2 }, refuse) fails Unavailable {}
  expect pager.anchor() == at(0)

  pager.resize(Screen { ..screen, height: 2 }, one_line)
  expect shown(pager).blocks == (5, 6) and pager.anchor() == at(0, 5, 3)
}

test "a turn forward that stays at the book's end leaves the place to save" {
  var pager = open_at([100], at(0, 95, 3))
  expect not pager.next(one_line) and pager.anchor() == at(0, 95, 3)
}

test "a size change keeps the place that was jumped to, until a turn leaves it behind" {
  var pager = open_at([100], at(0, 5))
  forward(edit pager)
  expect jump(edit pager, at(0, 17, 4)).blocks == (10, 19) and pager.anchor() == at(0, 17, 4)
  pager.resize(Screen { ..screen, height: 2 }, one_line)
  expect shown(pager).blocks == (17, 18) and pager.anchor() == at(0, 17, 4)

  expect forward(edit pager).blocks == (19, 20)
  pager.resize(screen, one_line)
  expect shown(pager).blocks == (10, 19) and pager.anchor() == at(0, 19)
}

fn without_block_ten(request: Request) -> List<Line> {
  if request.block == 10 { [] } else { one_line(request) }
}

test "an empty block at the top of a page is the place to save, and to keep" {
  var lengths = lengths_of([100])
  lengths[0][10] = 0
  var pager = Pager.open(Book.new(lengths), at(0), screen, without_block_ten)
  pager.next(without_block_ten)
  expect shown(pager).blocks == (10, 20) and pager.anchor() == at(0, 10)
  pager.resize(Screen { ..screen, height: 3 }, without_block_ten)
  expect shown(pager).blocks == (10, 13) and pager.anchor() == at(0, 10)
}

fn long_block(request: Request) -> List<Line> { fixed_pitch([[250]], request) }

test "within a block, the place to save and to keep is the offset at the top of the page" {
  var pager = Pager.open(Book.new([[250]]), at(0, offset: 95), screen, long_block)
  expect pager.next(long_block) and pager.next(long_block)
  last = Span { block: 0, start: 200, end: 250 }
  expect pager.page().spans == [last] and pager.anchor() == at(0, offset: 200)
  expect not pager.next(long_block)
  expect pager.page().spans == [last] and pager.anchor() == at(0, offset: 200)

  pager.previous(long_block)
  pager.resize(Screen { width: 7, height: 3 }, long_block)
  expect pager.page().spans == [Span { block: 0, start: 98, end: 119 }]
  expect pager.anchor() == at(0, offset: 100)
}
