// Reads long chapters from end to end, on screens that are hundreds or thousands of pixels tall.

import midpage { Book, Line, Pager, Place, Request, Screen }
import random

type Pixels = Int where 300 <= it <= 3000

// A chapter's lines. Each has one character, and `firsts` has the first line of each block, and
// then the number of lines.
data Layout { heights: List<Int>, firsts: List<Int> }

// About 20 screens of paragraphs, with some headings and pictures. No line is taller than 300.
fn layout_for(seed: u64, screen_height: Pixels) -> Layout {
  var rng = random.new(seed), layout = Layout { heights: [], firsts: [0] }, total = 0
  line_height = 14 + screen_height / 100 + rng.below(30)
  while total < 20 * screen_height {
    (count, height) = match rng.below(20) {
      0 => (1, 100 + rng.below(200))
      1 => (1, 2 * line_height)
      else => (1 + rng.below(6), line_height)
    }

    layout.heights.grow_by(count, height)
    layout.firsts.push(layout.heights.size)
    total += count * height
  }

  layout
}

fn Layout.block_count(self) -> Int { @firsts.size - 1 }

// The book has this chapter three times.
fn Layout.book(self) -> Book {
  lengths = List.filled_by(@block_count(), block => Size(@firsts[block + 1] - @firsts[block]))
  Book.new(List.filled(3, lengths))
}

fn Layout.measure(self, request: Request) -> List<Line> {
  first = @firsts[request.block]
  List.filled_by(@firsts[request.block + 1] - first, row => {
    Line { start: row, height: @heights[first + row] }
  })
}

// The range of lines that's on screen.
fn Layout.lines_shown(self, pager: Pager) -> (Int, Int) {
  spans = pager.page().spans
  (top, bottom) = (spans[0], spans[spans.size - 1])
  (@firsts[top.block] + top.start, @firsts[bottom.block] + bottom.end)
}

// The height of the lines in this range, which is 0 if it's empty.
fn Layout.height_of(self, first: Int, end: Int) -> Int { @heights[first..max(first, end)].sum() }

fn Layout.measure_noting(self, request: Request, edit asked: List<Request>) -> List<Line> {
  asked.push(request)
  @measure(request)
}

// Checks and forgets the blocks that were measured for the page on screen.
fn Layout.check_near(self, pager: Pager, edit asked: List<Request>) {
  (_, end) = @lines_shown(pager)
  for request in asked {
    expect request.chapter == pager.page().chapter
    expect @height_of(@firsts[request.block + 1], end) <= 3 * pager.screen.height
    expect @height_of(end, @firsts[request.block]) <= pager.screen.height
  }

  asked.clear()
}

test "however far one reads, only blocks near the page are measured" (
  seed: u64,
  height: Pixels,
  pick: u16,
) {
  (layout, screen) = (layout_for(seed, height), Screen { width: 600, height })
  anchor = Place { chapter: 1, block: pick % layout.block_count() }
  var asked = List<Request>()
  var pager =
    Pager.open(layout.book(), anchor, screen, request => layout.measure_noting(request, edit asked))
  layout.check_near(pager, edit asked)

  while pager.previous(request => layout.measure_noting(request, edit asked)) {
    layout.check_near(pager, edit asked)
  }

  while pager.next(request => layout.measure_noting(request, edit asked)) {
    layout.check_near(pager, edit asked)
  }

  // Having made many pages is no reason to measure more for a new size or a jump.
  pager.resize(screen, request => layout.measure_noting(request, edit asked))
  layout.check_near(pager, edit asked)
  pager.go_to(Place { ..anchor, chapter: 2 }, request => layout.measure_noting(request, edit asked))
  layout.check_near(pager, edit asked)
}
