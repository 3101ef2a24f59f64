// Checks what README.md says of blocks that can't be measured, and of hidden ones.

import midpage { Book, Line, Pager, Place, Request }
import ../helpers { five_chapters, lengths_of, screen }

data MissingPicture {}

fn lay_out(request: Request) -> List<Line> {
  if request.block == 50 { fail MissingPicture {} }
  [Line { start: 0, height: 1 }]
}

// This is README.md's example.
fn measure(request: Request) -> List<Line> {
  lay_out(request) catch MissingPicture(_) { [Line { start: 0, height: 1 }] }
}

fn one_chapter() -> Book { Book.new(lengths_of([100])) }

test "a block that always fails stops the book from opening near it" {
  anchor = Place { chapter: 0, block: each(0..100) }
  if 40 <= anchor.block <= 71 {
    expect Pager.open(one_chapter(), anchor, screen, lay_out) fails MissingPicture {}
  } else {
    expect Pager.open(one_chapter(), anchor, screen, lay_out).shows(anchor)
  }
}

test "with a stand-in line for that block, the book opens there and can be read through" {
  spans = Pager.open(one_chapter(), Place { chapter: 0, block: 45 }, screen, measure).page().spans
  expect spans.map(span => Int(span.block)) == List.filled_by(10, index => 45 + index)

  var pager = Pager.open(one_chapter(), Place { chapter: 0 }, screen, measure), pages = 1
  while pager.next(measure) { pages += 1 }
  expect pages == 10
}

// The first chapter has no height.
fn hide_first(request: Request) -> List<Line> {
  [Line { start: 0, height: if request.chapter == 0 { 0 } else { 1 } }]
}

test "a long hidden block spoils the count, unless it's given a length of 0" {
  (length, at_first, later) = each<(Size, Int, Int)>((100_000, 6, 29), (0, 51, 51))
  var lengths = lengths_of(five_chapters)
  lengths.insert(0, [length])
  var pager = Pager.open(Book.new(lengths), Place { chapter: 0 }, screen, hide_first, guess: 110)
  expect pager.footer().page_number == 1 and pager.footer().page_count == at_first
  for _ in 0..25 { pager.next(hide_first) }
  expect pager.footer().page_number == 26 and pager.footer().page_count == later
}
