// Checks which page an empty block is on, since a link's target is often one just above a heading.

import midpage { Book, Line, Pager, Place, Request, Screen }

// Each block is one line, except for an empty one that has none.
data Reader { pager: Pager, empty_block: Size }

fn measure(empty_block: Size, request: Request) -> List<Line> {
  if request.block == empty_block { [] } else { [Line { start: 0, height: 1 }] }
}

fn open_at(block: Size, empty_block: Size) -> Reader {
  lengths =
    List.filled_by(max(100, empty_block + 1), at => Size(if at == empty_block { 0 } else { 10 }))
  pager = Pager.open(
    Book.new([lengths]),
    Place { chapter: 0, block },
    Screen { width: 10, height: 10 },
    request => measure(empty_block, request),
  )
  Reader { pager, empty_block }
}

// The first and last blocks on screen.
fn Reader.shown(self) -> (Int, Int) {
  spans = @pager.page().spans
  (spans[0].block, spans[spans.size - 1].block)
}

fn Reader.next(edit self) -> ignorable Bool {
  @pager.next(request => measure(@empty_block, request))
}

test "near a chapter's start, a link to an empty block shows the text after it" {
  var reader = open_at(10, empty_block: 10)
  expect reader.shown() == (10, 20)
  expect reader.pager.previous(request => measure(10, request)) and reader.shown() == (0, 9)
}

test "turning forward leaves an empty block for the next page, where a link finds it" {
  var reader = open_at(0, empty_block: 50)
  for _ in 0..4 { reader.next() }
  expect reader.shown() == (40, 49)
  expect reader.next() and reader.shown() == (50, 60)
  reader.pager.go_to(Place { chapter: 0, block: 50 }, request => measure(50, request))
  expect reader.shown() == (50, 60)
}

test "an empty block just above the anchor is on the anchor's page" {
  expect open_at(51, empty_block: 50).shown() == (50, 60)
}

test "an empty block that ends its chapter stays on the last page" {
  var reader = open_at(0, empty_block: 100), pages = 1
  while reader.next() { pages += 1 }
  expect pages == 10 and reader.shown() == (90, 100)
}
