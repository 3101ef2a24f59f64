// Checks the pages that jumps make and keep, on books whose blocks are one line each.

import midpage { Book, Estimate, Line, Pager, Place, Request, Screen }

const screen = Screen { width: 10, height: 10 }

fn one_line(_request: Request) -> List<Line> { [Line { start: 0, height: 1 }] }

fn unused(_request: Request) -> List<Line> { panic("nothing should be measured") }

// Opens the first chapter at a block.
fn open_at(block: Size, block_counts: [Size] = [100]) -> Pager {
  book = Book.new(block_counts.map(count => List.filled(count, Size(10))))
  Pager.open(book, Place { chapter: 0, block }, screen, one_line)
}

// The first and last blocks on screen.
fn shown(pager: Pager) -> (Int, Int) {
  spans = pager.page().spans
  (spans[0].block, spans[spans.size - 1].block)
}

fn jump(edit pager: Pager, block: Size, chapter: Size = 0) -> ignorable (Int, Int) {
  pager.go_to(Place { chapter, block }, one_line)
  shown(pager)
}

// These two return each page that they turn to.
fn forward(edit pager: Pager, turns: Size) -> ignorable List<(Int, Int)> {
  List.filled_by(turns, _ => {
    expect pager.next(one_line)
    shown(pager)
  })
}

fn back(edit pager: Pager, turns: Size) -> ignorable List<(Int, Int)> {
  List.filled_by(turns, _ => {
    expect pager.previous(one_line)
    shown(pager)
  })
}

test "after a jump to the chapter's end, the pages that were read are as they were" {
  var pager = open_at(0)
  expect forward(edit pager, 3) == [(10, 19), (20, 29), (30, 39)]
  expect jump(edit pager, 95) == (95, 99)
  pager.go_to(Place { chapter: 0, block: 35 }, unused)
  expect shown(pager) == (30, 39)
  expect pager.previous(unused) and shown(pager) == (20, 29)
}

test "turning back into remembered pages shares the leftover space, and makes the count exact" {
  var pager = open_at(0)
  forward(edit pager, 4)
  expect jump(edit pager, 74) == (74, 83)
  expect forward(edit pager, 2) == [(84, 93), (94, 99)]
  expect back(edit pager, 6) == [(84, 93), (74, 83), (66, 73), (58, 65), (50, 57), (40, 49)]
  expect pager.estimate() == Estimate { page_number: 5, page_count: 11, is_exact: true }
}

test "turning forward into remembered pages shares the leftover space too" {
  var pager = open_at(74)
  jump(edit pager, 0)
  expect forward(edit pager, 8)
    == [(10, 19), (20, 29), (30, 39), (40, 49), (50, 57), (58, 65), (66, 73), (74, 83)]
}

test "a jump to just after remembered pages goes on from their end" {
  var pager = open_at(0)
  expect jump(edit pager, 25) == (20, 29)
}

test "a jump to just before remembered pages goes back from their start" {
  var pager = open_at(74)
  expect jump(edit pager, 59) == (54, 63)
  expect forward(edit pager, 2) == [(64, 73), (74, 83)]
}

test "turning back into a chapter, far from its pages, gives a full last page and keeps them" {
  var pager = open_at(33, [100, 5])
  expect shown(pager) == (33, 42)
  jump(edit pager, 0, chapter: 1)
  expect back(edit pager, 1) == [(90, 99)]
  expect jump(edit pager, 35) == (33, 42)
}

test "turning back into a chapter, near its pages, goes on from their end" {
  var pager = open_at(79, [100, 5])
  expect shown(pager) == (79, 88)
  jump(edit pager, 0, chapter: 1)
  expect back(edit pager, 3) == [(99, 99), (89, 98), (79, 88)]
}

test "a jump goes on from an edge just when the text between them fits on two pages" {
  (opened, block, page) =
    each((74, 55, (54, 63)), (74, 53, (53, 59)), (30, 59, (50, 59)), (30, 61, (61, 70)))
  var pager = open_at(opened)
  expect jump(edit pager, block) == page
}

test "at a chapter's very end, the anchor's own line counts toward those two pages" {
  (offset, page, is_certain) = each((9, (20, 20), true), (10, (14, 20), false))
  book = Book.new([List.filled(21, Size(10))])
  pager = Pager.open(book, Place { chapter: 0, block: 20, offset }, screen, one_line)
  expect shown(pager) == page and pager.footer().is_certain == is_certain
}

test "between two near edges, a jump goes on from the earlier, and a turn from its own page" {
  var pager = open_at(73)
  expect jump(edit pager, 50) == (50, 57)
  var jumper = copy pager

  // Fifteen lines are left, and the page that's cut first gets eight.
  jumper.go_to(Place { chapter: 0, block: 72, offset: each(0, 10) }, one_line)
  expect shown(jumper) == (66, 72)
  jump(edit pager, 73)
  expect back(edit pager, 2) == [(65, 72), (58, 64)]
}

type Block = Int where 0 <= it < 200

test "with lines of one height, only a chapter's last page is under two thirds full" (
  first: Block,
  jumps: List<Block>,
) {
  var pager = open_at(first, [200])
  for block in jumps { jump(edit pager, block) }
  while pager.previous(one_line) {}
  while not pager.page().ends_chapter {
    expect pager.page().height >= 7
    pager.next(one_line)
  }
}
