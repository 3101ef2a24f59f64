// Checks the place to save, in one chapter of 100 blocks that are one line each.

import midpage { Book, Line, Pager, Place, Request, Screen }

const screen = Screen { width: 10, height: 10 }

data Unavailable {}

fn one_line(_request: Request) -> List<Line> { [Line { start: 0, height: 1 }] }

fn refuse(_request: Request) -> List<Line> { fail Unavailable {} }

fn at(block: Size, offset: Size = 0) -> Place { Place { chapter: 0, block, offset } }

fn open_at(anchor: Place, saved: Int = 0) -> Pager {
  Pager.open(Book.new([List.filled(100, Size(10))]), anchor, screen, one_line, saved_number: saved)
}

// The first and last blocks on screen.
fn shown(pager: Pager) -> (Int, Int) {
  spans = pager.page().spans
  (spans[0].block, spans[spans.size - 1].block)
}

// Jumps to the foot of a remembered page, turns back for the context, and reads on to that page.
fn back_at_search_result() -> Pager {
  var pager = open_at(at(0))
  for _ in 0..5 { pager.next(one_line) }
  pager.go_to(at(59), one_line)
  expect shown(pager) == (50, 59) and pager.anchor() == at(59)
  expect pager.previous(one_line) and pager.next(one_line)
  pager
}

test "after a turn to a search result's page, the book reopens at the top of that page" {
  pager = back_at_search_result()
  expect pager.anchor() == at(50)

  again = open_at(pager.anchor(), saved: 6)
  expect shown(again) == (50, 59)
  expect again.footer().page_number == 6 and again.footer().page_count == 10
}

test "a size change still keeps the search result, which is then the place to save" {
  var pager = back_at_search_result()
  pager.resize(Screen { ..screen, height: 5 }, one_line)
  expect shown(pager) == (59, 63) and pager.anchor() == at(59)
}

test "only a turn that changes the page, or a call that succeeds, moves the place to save" {
  var pager = open_at(at(5, 3))
  expect shown(pager) == (0, 9)
  expect not pager.previous(one_line) and pager.anchor() == at(5, 3)
  expect pager.next(refuse) fails Unavailable {}
  expect pager.anchor() == at(5, 3)

  expect pager.next(one_line) and pager.previous(one_line) and pager.anchor() == at(0)
  expect pager.go_to(at(80), refuse) fails Unavailable {}
  expect pager.resize(Screen { ..screen, height: 2 }, refuse) fails Unavailable {}
  expect pager.anchor() == at(0)

  pager.resize(Screen { ..screen, height: 2 }, one_line)
  expect shown(pager) == (5, 6) and pager.anchor() == at(5, 3)
}

test "a turn forward that stays at the book's end leaves the place to save" {
  var pager = open_at(at(95, 3))
  expect not pager.next(one_line) and pager.anchor() == at(95, 3)
}
