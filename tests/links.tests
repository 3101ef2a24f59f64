// Checks which page an empty block is on, since a link's target is often one just above a heading.

import midpage { Book, Line, Pager, Request }
import ../helpers { at, one_line, screen, shown }

// Each block is one line, except for an empty one that has none.
fn measure(empty_block: Size, request: Request) -> List<Line> {
  if request.block == empty_block { [] } else { one_line(request) }
}

fn open_with(empty_block: Size, block: Size) -> Pager {
  lengths = List.filled_by(
    max(100, empty_block + 1),
    index => Size(if index == empty_block { 0 } else { 10 }),
  )
  Pager.open(Book.new([lengths]), at(0, block), screen, request => measure(empty_block, request))
}

test "near a chapter's start, a link to an empty block shows the text after it" {
  var pager = open_with(empty_block: 10, block: 10)
  expect shown(pager).blocks == (10, 20)
  expect pager.previous(request => measure(10, request)) and shown(pager).blocks == (0, 9)
}

test "turning forward leaves an empty block for the next page, where a link finds it" {
  var pager = open_with(empty_block: 50, block: 0)
  for _ in 0..4 { pager.next(request => measure(50, request)) }
  expect shown(pager).blocks == (40, 49)
  expect pager.next(request => measure(50, request)) and shown(pager).blocks == (50, 60)
  pager.go_to(at(0, 50), request => measure(50, request))
  expect shown(pager).blocks == (50, 60)
}

test "an empty block just above the anchor is on the anchor's page" {
  expect shown(open_with(empty_block: 50, block: 51)).blocks == (50, 60)
}

test "an empty block that ends its chapter stays on the last page" {
  var pager = open_with(empty_block: 100, block: 0), pages = 1
  while pager.next(request => measure(100, request)) { pages += 1 }
  expect pages == 10 and shown(pager).blocks == (90, 100)
}
