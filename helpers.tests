// What the test files share. Unless a test says otherwise, each block of its book has a length of
// 10 and is one line, so ten blocks fill the screen.

import ./stretch { Cut }
import ./midpage { Book, Footer, Line, Pager, Place, Request, Screen }

pub const screen = Screen { width: 10, height: 10 }

// Functions that measure.

pub fn one_line(_request: Request) -> List<Line> { [Line { start: 0, height: 1 }] }

// Measures as if every character were one unit wide and one high.
pub fn fixed_pitch(block_lengths: [List<Size>], request: Request) -> List<Line> {
  width = request.screen.width
  length = block_lengths[request.chapter][request.block]
  List.filled_by(length.ceil_div(width), row => Line { start: row * width, height: 1 })
}

pub data Unavailable {}

pub fn refuse(_request: Request) -> List<Line> { fail Unavailable {} }

pub fn unused(_request: Request) -> List<Line> { panic("nothing should be measured") }

// Books, and moving through them.

pub fn at(chapter: Size, block: Size = 0, offset: Size = 0) -> Place {
  Place { chapter, block, offset }
}

// The lengths of a book whose chapters have this many blocks.
pub fn lengths_of(block_counts: [Size]) -> List<List<Size>> {
  block_counts.map(count => List.filled(count, Size(10)))
}

// The README's limit on a book. It's spelled out again, so that a slip in the code's would show.
pub const longest_book = 1 << 56

pub const five_chapters: List<Size> = [100, 100, 100, 100, 100]

// A guess of 110 would be right.
pub fn open_at(
  block_counts: [Size],
  anchor: Place,
  guess: Size = 0,
  saved_number: Int = 0,
) -> Pager {
  Pager.open(Book.new(lengths_of(block_counts)), anchor, screen, one_line, guess, saved_number)
}

// What a reader sees. `blocks` has the first and the last on screen.
pub data View { chapter: Size, blocks: (Int, Int), footer: Footer }

pub fn shown(pager: Pager) -> View {
  page = pager.page()
  View {
    chapter: page.chapter,
    blocks: (page.spans[0].block, page.spans[page.spans.size - 1].block),
    footer: pager.footer(),
  }
}

// The footer's number and its total.
pub fn View.numbers(self) -> (Int, Int) { (@footer.page_number, @footer.page_count) }

// These three return what's shown at the end.
pub fn jump(edit pager: Pager, anchor: Place) -> ignorable View {
  pager.go_to(anchor, one_line)
  shown(pager)
}

pub fn forward(edit pager: Pager, turns: Size = 1) -> ignorable View {
  for _ in 0..turns { expect pager.next(one_line) }
  shown(pager)
}

pub fn back(edit pager: Pager, turns: Size = 1) -> ignorable View {
  for _ in 0..turns { expect pager.previous(one_line) }
  shown(pager)
}

// For tests that count positions.

// A chapter whose blocks take ten positions each, and one line on a screen that's nine or more
// wide.
pub fn short_blocks(count: Size) -> List<Size> { List.filled(count, Size(9)) }

// A page's start, end and height.
pub fn extent(page: Cut) -> (Int, Int, Int) { (page.start, page.end, page.height) }
