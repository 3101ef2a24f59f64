// Checks the place to save, in one chapter of 100 blocks that are one line each.

import midpage { Pager, Screen }
import ../helpers { Unavailable, at, one_line, open_at, refuse, screen, shown }

// Jumps to the foot of a remembered page, turns back for the context, and reads on to that page.
fn back_at_search_result() -> Pager {
  var pager = open_at([100], at(0))
  for _ in 0..5 { pager.next(one_line) }
  pager.go_to(at(0, 59), one_line)
  expect shown(pager).blocks == (50, 59) and pager.anchor() == at(0, 59)
  expect pager.previous(one_line) and pager.next(one_line)
  pager
}

test "after a turn to a search result's page, the book reopens at the top of that page" {
  pager = back_at_search_result()
  expect pager.anchor() == at(0, 50)

  again = open_at([100], pager.anchor(), saved_number: 6)
  expect shown(again).blocks == (50, 59)
  expect again.footer().page_number == 6 and again.footer().page_count == 10
}

test "a size change still keeps the search result, which is then the place to save" {
  var pager = back_at_search_result()
  pager.resize(Screen { ..screen, height: 5 }, one_line)
  expect shown(pager).blocks == (59, 63) and pager.anchor() == at(0, 59)
}

test "only a turn that changes the page, or a call that succeeds, moves the place to save" {
  var pager = open_at([100], at(0, 5, 3))
  expect shown(pager).blocks == (0, 9)
  expect not pager.previous(one_line) and pager.anchor() == at(0, 5, 3)
  expect pager.next(refuse) fails Unavailable {}
  expect pager.anchor() == at(0, 5, 3)

  expect pager.next(one_line) and pager.previous(one_line) and pager.anchor() == at(0)
  expect pager.go_to(at(0, 80), refuse) fails Unavailable {}
  expect pager.resize(Screen { ..screen, height: 2 }, refuse) fails Unavailable {}
  expect pager.anchor() == at(0)

  pager.resize(Screen { ..screen, height: 2 }, one_line)
  expect shown(pager).blocks == (5, 6) and pager.anchor() == at(0, 5, 3)
}

test "a turn forward that stays at the book's end leaves the place to save" {
  var pager = open_at([100], at(0, 95, 3))
  expect not pager.next(one_line) and pager.anchor() == at(0, 95, 3)
}
