// Checks what README.md says of blocks that can't be measured, and of hidden ones.

import midpage { Book, Line, Pager, Place, Request, Screen }

const screen = Screen { width: 10, height: 10 }

data MissingPicture {}

fn lay_out(request: Request) -> List<Line> {
  if request.block == 50 { fail MissingPicture {} }
  [Line { start: 0, height: 1 }]
}

// This is README.md's example.
fn measure(request: Request) -> List<Line> {
  lay_out(request) catch MissingPicture(_) { [Line { start: 0, height: 1 }] }
}

fn one_chapter() -> Book { Book.new([List.filled(100, Size(10))]) }

test "a block that always fails stops the book from opening near it" {
  anchor = Place { chapter: 0, block: each(0..100) }
  if 40 <= anchor.block <= 71 {
    expect Pager.open(one_chapter(), anchor, screen, lay_out) fails MissingPicture {}
  } else {
    expect Pager.open(one_chapter(), anchor, screen, lay_out).shows(anchor)
  }
}

test "with a stand-in line for that block, the book opens there and can be read through" {
  spans = Pager.open(one_chapter(), Place { chapter: 0, block: 45 }, screen, measure).page().spans
  expect spans.map(span => Int(span.block)) == List.filled_by(10, index => 45 + index)

  var pager = Pager.open(one_chapter(), Place { chapter: 0 }, screen, measure), pages = 1
  while pager.next(measure) { pages += 1 }
  expect pages == 10
}
