// Reads long chapters from end to end, on screens that are hundreds or thousands of pixels tall.

import midpage { Book, Line, Pager, Place, Request, Screen }
import random

type Pixels = Int where 300 <= it <= 3000

// A chapter's lines. Each has one character, and `firsts` has the first line of each block, and
// then the number of lines.
data Layout { heights: List<Int>, firsts: List<Int> }

// About 20 screens of paragraphs, with some headings and pictures. No line is taller than 300.
fn layout_for(seed: u64, screen_height: Pixels) -> Layout {
  var rng = random.new(seed), layout = Layout { heights: [], firsts: [0] }, total = 0
  line_height = 14 + screen_height / 100 + rng.below(30)
  while total < 20 * screen_height {
    (count, height) = match rng.below(20) {
      0 => (1, 100 + rng.below(200))
      1 => (1, 2 * line_height)
      else => (1 + rng.below(6), line_height)
    }

    layout.heights.grow_by(count, height)
    layout.firsts.push(layout.heights.size)
    total += count * height
  }

  layout
}

fn Layout.block_count(self) -> Int { @firsts.size - 1 }

// The book has this chapter three times.
fn Layout.book(self) -> Book {
  lengths = List.filled_by(@block_count(), block => Size(@firsts[block + 1] - @firsts[block]))
  Book.new(List.filled(3, lengths))
}

fn Layout.measure(self, request: Request) -> List<Line> {
  first = @firsts[request.block]
  List.filled_by(@firsts[request.block + 1] - first, row => {
    Line { start: row, height: @heights[first + row] }
  })
}

// The range of lines that's on screen.
fn Layout.lines_shown(self, pager: Pager) -> (Int, Int) {
  spans = pager.page().spans
  (top, bottom) = (spans[0], spans[spans.size - 1])
  (@firsts[top.block] + top.start, @firsts[bottom.block] + bottom.end)
}

// The height of the lines in this range, which is 0 if it's empty.
fn Layout.height_of(self, first: Int, end: Int) -> Int { @heights[first..max(first, end)].sum() }

fn Layout.measure_noting(self, request: Request, edit asked: List<Request>) -> List<Line> {
  asked.push(request)
  @measure(request)
}

// Checks and forgets the blocks that were measured for the page on screen.
fn Layout.check_near(self, pager: Pager, edit asked: List<Request>, has_later_pages: Bool = false) {
  (first, end) = @lines_shown(pager)
  for request in asked {
    expect request.chapter == pager.page().chapter
    expect @height_of(@firsts[request.block + 1], end) <= 3 * pager.screen.height
    if has_later_pages {
      expect @height_of(first, @firsts[request.block]) <= 3 * pager.screen.height
    } else {
      expect @height_of(end, @firsts[request.block]) <= pager.screen.height
    }
  }

  asked.clear()
}

test "however far one reads, only blocks near the page are measured" (
  seed: u64,
  height: Pixels,
  pick: u16,
) {
  (layout, screen) = (layout_for(seed, height), Screen { width: 600, height })
  anchor = Place { chapter: 1, block: pick % layout.block_count() }
  var asked = List<Request>()
  var pager =
    Pager.open(layout.book(), anchor, screen, request => layout.measure_noting(request, edit asked))
  layout.check_near(pager, edit asked)

  while pager.previous(request => layout.measure_noting(request, edit asked)) {
    layout.check_near(pager, edit asked)
  }

  while pager.next(request => layout.measure_noting(request, edit asked)) {
    layout.check_near(pager, edit asked)
  }

  // Having made many pages is no reason to measure more for a new size or a jump.
  pager.resize(screen, request => layout.measure_noting(request, edit asked))
  layout.check_near(pager, edit asked)
  pager.go_to(Place { ..anchor, chapter: 0 }, request => layout.measure_noting(request, edit asked))
  layout.check_near(pager, edit asked)

  // The size change made this chapter's last page, so going forward may look further ahead.
  pager.go_to(Place { ..anchor, chapter: 2 }, request => layout.measure_noting(request, edit asked))
  layout.check_near(pager, edit asked, has_later_pages: true)
  while pager.next(request => layout.measure_noting(request, edit asked)) {
    layout.check_near(pager, edit asked, has_later_pages: true)
  }
}

// Opens the chapter at a block, and returns the range of lines on each of its pages.
fn Layout.pages_around(self, block: Size, screen: Screen) -> List<(Int, Int)> {
  var pager = Pager.open(@book(), Place { chapter: 1, block }, screen, request => @measure(request))
  while not pager.page().starts_chapter { pager.previous(request => @measure(request)) }
  var pages: List<(Int, Int)> = [@lines_shown(pager)]
  while not pager.page().ends_chapter {
    pager.next(request => @measure(request))
    pages.push(@lines_shown(pager))
  }

  pages
}

// The least height that holds the lines before `end` on this many pages, found by trying every way
// to split them.
fn Layout.best_height(self, end: Int, pages: Int) -> Int {
  var best = @height_of(0, end)
  if pages == 1 { return best }
  for last in 1..end {
    best = min(best, max(@height_of(last, end), @best_height(last, pages - 1)))
  }

  best
}

test "pages are full in both directions, but for the first three, which are as even as can be" (
  seed: u64,
  height: Pixels,
  pick: u16,
) {
  layout = layout_for(seed, height)
  block = pick % layout.block_count()
  anchor_line = layout.firsts[block]
  pages = layout.pages_around(block, Screen { width: 600, height })

  // An anchor in the first two pages has no pages made backward from it.
  is_near_start = anchor_line <= pages[1].1
  for index, (first, end) in pages {
    expect layout.height_of(first, end) <= height
    if is_near_start or first >= anchor_line {
      expect end == layout.heights.size or layout.height_of(first, end + 1) > height
    } else if index >= 3 {
      expect layout.height_of(first - 1, end) > height
    } else {
      tallest = pages[..=index].map(page => layout.height_of(page.0, page.1)).max()
      expect tallest == layout.best_height(end, index + 1)
    }
  }
}

test "on a phone's screen, a chapter's first three pages share the leftover space" {
  layout = Layout { heights: List.filled(400, 24), firsts: List.filled_by(401, block => block) }
  pages = layout.pages_around(166, Screen { width: 390, height: 800 })
  expect pages.map(page => page.1 - page.0).first_items(7) == [22, 22, 23, 33, 33, 33, 33]
}
