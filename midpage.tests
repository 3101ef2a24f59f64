import ./helpers { FontMissing, fixed_pitch, one_line, short_blocks }

const screen = Screen { width: 10, height: 10 }

// Every block of this book is one line.
fn open_at(block_counts: [Size], chapter: Size, block: Size) -> Pager {
  Pager.open(Book.new(block_counts.map(short_blocks)), Place { chapter, block }, screen, one_line)
}

// The chapter on screen, with its first and last blocks there.
fn blocks_shown(pager: Pager) -> (Int, Int, Int) {
  page = pager.page()
  (page.chapter, page.spans[0].block, page.spans[page.spans.size - 1].block)
}

fn no_font(_request: Request) -> List<Line> { fail FontMissing {} }

test "a page lists the part of each block that it shows" {
  lengths: List<List<Size>> = [[500, 15, 0, 500]]
  anchor = Place { chapter: 0, block: 0, offset: 475 }
  pager = Pager.open(Book.new(lengths), anchor, screen, request => fixed_pitch(lengths, request))
  expect pager.shows(anchor) and not pager.shows(Place { ..anchor, offset: 469 })
  expect pager.page() == Page {
    chapter: 0,
    spans: [
      Span { block: 0, start: 470, end: 500 },
      Span { block: 1, start: 0, end: 15 },
      Span { block: 2, start: 0, end: 0 },
      Span { block: 3, start: 0, end: 50 },
    ],
    height: 10,
    starts_chapter: false,
    ends_chapter: false,
  }
}

test "an anchor that isn't in the book is refused" {
  expect open_at([3], 0, 3) fails NoSuchPlace { .. }
  expect open_at([], 0, 0) fails NoSuchPlace { .. }
  expect "{NoSuchPlace { place: Place { chapter: 1, block: 2, offset: 3 } }}"
    == "the book has no offset 3 in block 2 of chapter 1"
}

test "turning passes over empty chapters, and stops at each end of the book" {
  var pager = open_at([0, 4, 0, 0, 12, 0], 1, 2)
  expect not pager.previous(one_line) and blocks_shown(pager) == (1, 0, 3)
  expect pager.next(one_line) and blocks_shown(pager) == (4, 0, 9)
  expect pager.next(one_line) and blocks_shown(pager) == (4, 10, 11)
  expect not pager.next(one_line) and blocks_shown(pager) == (4, 10, 11)
}

test "turning forward and then back shows the same page, across a chapter's end too" {
  var pager = open_at([100, 100], 0, 83)
  first = pager.page()
  for _ in 0..4 { pager.next(one_line) }
  expect blocks_shown(pager) == (1, 20, 29)
  for _ in 0..4 { pager.previous(no_font) }
  expect pager.page() == first
}

test "opening measures a few screens, and turning back measures only the end of the chapter before" {
  outline = Book.new(List.filled(9, short_blocks(1000)))
  var asked = List<Request>()
  var pager = Pager.open(outline, Place { chapter: 5, block: each(0, 500) }, screen, request => {
    asked.push(request)
    one_line(request)
  })

  expect asked.size <= 32 and asked.all(request => request.chapter == 5)
  while not pager.page().starts_chapter { pager.previous(one_line) }
  asked.clear()
  pager.previous(request => {
    asked.push(request)
    one_line(request)
  })

  expect blocks_shown(pager) == (4, 990, 999)
  expect asked.size == 31 and asked.all(request => request.chapter == 4)
}

test "if measuring fails, the page stays, and the turn can be tried again" {
  var pager = open_at([100, 100], 1, each(0, 50))
  page = pager.page()
  expect pager.next(no_font) fails FontMissing {}
  expect pager.previous(no_font) fails FontMissing {}
  expect pager.page() == page
  expect pager.previous(one_line) and pager.next(no_font) and pager.page() == page
}
