// Checks opening, turning, jumping and resizing, with one plain case for each rule.

import ./estimate { Density }
import ./helpers {
  Unavailable, at, fixed_pitch, one_line, open_at, refuse, screen, short_blocks, shown,
}
import ./number_model { Range }

test "a page lists the part of each block that it shows" {
  lengths: List<List<Size>> = [[500, 15, 0, 500]]
  anchor = Place { chapter: 0, block: 0, offset: 475 }
  pager = Pager.open(Book.new(lengths), anchor, screen, request => fixed_pitch(lengths, request))
  expect pager.shows(anchor) and not pager.shows(Place { ..anchor, offset: 469 })
  expect pager.page() == Page {
    chapter: 0,
    spans: [
      Span { block: 0, start: 470, end: 500 },
      Span { block: 1, start: 0, end: 15 },
      Span { block: 2, start: 0, end: 0 },
      Span { block: 3, start: 0, end: 50 },
    ],
    height: 10,
    starts_chapter: false,
    ends_chapter: false,
  }
}

test "an anchor that isn't in the book is refused" {
  expect open_at([3], at(0, 3)) fails NoSuchPlace { .. }
  expect open_at([], at(0)) fails NoSuchPlace { .. }
  expect "{NoSuchPlace { place: Place { chapter: 1, block: 2, offset: 3 } }}"
    == "the book has no offset 3 in block 2 of chapter 1"
}

test "turning passes over empty chapters, and stops at each end of the book" {
  var pager = open_at([0, 4, 0, 0, 12, 0], at(1, 2))
  expect not pager.previous(one_line)
    and shown(pager).chapter == 1
    and shown(pager).blocks == (0, 3)
  expect pager.next(one_line) and shown(pager).chapter == 4 and shown(pager).blocks == (0, 9)
  expect pager.next(one_line) and shown(pager).chapter == 4 and shown(pager).blocks == (10, 11)
  expect not pager.next(one_line) and shown(pager).chapter == 4 and shown(pager).blocks == (10, 11)
}

test "turning forward and then back shows the same page, across a chapter's end too" {
  var pager = open_at([100, 100], at(0, 83))
  first = pager.page()
  for _ in 0..4 { pager.next(one_line) }
  expect shown(pager).chapter == 1 and shown(pager).blocks == (20, 29)
  for _ in 0..4 { pager.previous(refuse) }
  expect pager.page() == first
}

test "opening measures a few screens, and turning back measures only the end of the chapter before" {
  outline = Book.new(List.filled(9, short_blocks(1000)))
  var asked = List<Request>()
  var pager = Pager.open(outline, Place { chapter: 5, block: each(0, 500) }, screen, request => {
    asked.push(request)
    one_line(request)
  })

  expect asked.size <= 32 and asked.all(request => request.chapter == 5)
  while not pager.page().starts_chapter { pager.previous(one_line) }
  asked.clear()
  pager.previous(request => {
    asked.push(request)
    one_line(request)
  })

  expect shown(pager).chapter == 4 and shown(pager).blocks == (990, 999)
  expect asked.size == 31 and asked.all(request => request.chapter == 4)
}

test "if measuring fails, the page stays, and the turn can be tried again" {
  var pager = open_at([100, 100], at(1, each(0, 50)))
  page = pager.page()
  expect pager.next(refuse) fails Unavailable {}
  expect pager.previous(refuse) fails Unavailable {}
  expect pager.page() == page
  expect pager.previous(one_line) and pager.next(refuse) and pager.page() == page
}

test "bad lines are reported with their chapter and block, and the page stays" {
  var pager = open_at([5, 0, 100], at(0))
  page = pager.page()
  problem = BadLines { chapter: 2, block: 7, flaw: :past_the_end(1) }
  expect pager.next(request => {
    one_line(request)
      + if request.block == 7 { [Line { start: 11, height: 1 }] } else { List<Line>() }
  }) fails problem

  expect "{problem}"
    == "block 7 of chapter 2 was measured wrongly: line 1 starts past the end of the block"
  expect pager.page() == page
  expect pager.next(one_line) and shown(pager).chapter == 2 and shown(pager).blocks == (0, 9)
}

fn long_blocks(request: Request) -> List<Line> { fixed_pitch([[5000, 5000]], request) }

fn open_long_blocks(anchor: Place) -> Pager {
  Pager.open(Book.new([[5000, 5000]]), anchor, screen, long_blocks)
}

test "the anchor stays on screen through many size changes, and its page comes back" {
  anchor = Place { chapter: 0, block: each(0, 1), offset: each(0, 155, 2345, 5000) }
  var pager = open_long_blocks(anchor)
  first = pager.page()
  for change in 0..200 {
    pager.resize(Screen { width: 1 + change * 7 % 61, height: change * 5 % 23 }, long_blocks)
    expect pager.shows(anchor) and pager.anchor() == anchor
  }

  pager.resize(screen, long_blocks)
  expect pager.page() == first
}

fn large_type(_request: Request) -> List<Line> { [Line { start: 0, height: 2 }] }

test "a new type size on the same screen makes new pages, in every chapter" {
  var pager = open_at([10, 10], at(0))
  pager.next(one_line)
  pager.resize(screen, large_type)
  expect shown(pager).chapter == 1
    and shown(pager).blocks == (0, 4)
    and not pager.estimate().is_exact
  expect pager.previous(large_type) and shown(pager).chapter == 0 and shown(pager).blocks == (5, 9)
}

test "after a turn, a size change keeps the top of the new page" {
  var pager = open_long_blocks(Place { chapter: 0, offset: 2345 })
  pager.next(long_blocks)
  pager.resize(Screen { width: 7, height: 1 }, long_blocks)
  expect pager.anchor() == Place { chapter: 0, offset: 2440 }
  expect pager.page().spans == [Span { block: 0, start: 2436, end: 2443 }]
}

test "after turning away and back, a size change keeps the place that was opened at" {
  anchor = Place { chapter: 0, offset: 155 }
  var pager = open_long_blocks(anchor)
  pager.next(long_blocks)
  pager.previous(long_blocks)
  expect pager.anchor() == Place { chapter: 0, offset: 100 }
  pager.resize(screen, long_blocks)
  expect pager.anchor() == anchor
}

test "a jump to another chapter and back shows the same page, without measuring it again" {
  var pager = open_at([100, 100, 100], at(0, 55))
  pager.previous(one_line)
  (page, place) = (pager.page(), pager.anchor())
  pager.go_to(Place { chapter: 2, block: 42 }, one_line)
  expect shown(pager).chapter == 2 and shown(pager).blocks == (42, 51)
  pager.go_to(place, refuse)
  expect pager.page() == page
}

test "a far jump within a chapter doesn't measure what it passes over" {
  var pager = open_at([1000], at(0))
  pager.go_to(Place { chapter: 0, block: 900 }, request => {
    expect request.block >= 879
    one_line(request)
  })

  expect shown(pager).chapter == 0 and shown(pager).blocks == (900, 909)
}

test "a size change or a jump that fails changes nothing" {
  var pager = open_at([100, 100], at(0, 55))
  (page, place) = (pager.page(), pager.anchor())
  expect pager.resize(Screen { width: 20, height: 3 }, refuse) fails Unavailable {}
  expect pager.go_to(Place { chapter: each(0, 1) }, refuse) fails Unavailable {}
  expect pager.go_to(Place { chapter: 2 }, one_line) fails NoSuchPlace { .. }
  expect pager.page() == page and pager.anchor() == place and pager.screen == screen
}

// These three are for numbering.tests, which can't see a pager's fields.

// The remembered pages, and the index of the one on screen.
pub fn remembered_pages(pager: Pager) -> (List<Range>, Int) {
  var ranges = List<Range>(), origin = 0, on_screen = 0
  for number, chapter in pager.outline.chapters {
    if number == pager.chapter { on_screen = ranges.size + pager.current }
    if pager.layouts.get(number) is some(layout) {
      for index in 0..layout.pages.count() {
        page = layout.pages.at(index)
        ranges.push(Range { first: origin + page.start, end: origin + page.end })
      }
    }

    origin += chapter.end()
  }

  (ranges, on_screen)
}

pub fn density_of(pager: Pager) -> Density { Density.of(pager.layouts, pager.screen, pager.guess) }

pub fn never_counting_afresh(pager: Pager) -> Pager {
  Pager { ..pager, opened_chapter: pager.outline.chapters.size }
}
