// Checks the estimate in cases that were worked out by hand. tests/estimate_learning.tests checks
// it in drawn sessions.

import random
import ./helpers {
  Unavailable, at, fixed_pitch, longest_book, one_line, open_at, refuse, screen, short_blocks,
}
import ./midpage { Line, Pager, Place, Request }

test "even text is estimated rightly from one page" {
  expect open_at([95, 0, 200, 1], at(2, 50)).estimate()
    == Estimate { page_number: 16, page_count: 31, is_exact: false }
}

// Three of these fit on the screen, with blank space below them.
fn tall_line(_request: Request) -> List<Line> { [Line { start: 0, height: 3 }] }

test "the blank space at the foot of a full page counts, whichever way the page was made" {
  outline = Book.new([short_blocks(300)])
  var pager = Pager.open(outline, Place { chapter: 0, block: 150 }, screen, tall_line)
  expect pager.estimate() == Estimate { page_number: 51, page_count: 100, is_exact: false }
  for _ in 0..10 { pager.previous(tall_line) }
  expect pager.estimate() == Estimate { page_number: 41, page_count: 100, is_exact: false }
}

test "short pages at either end of a chapter don't inflate the estimate" {
  expect open_at([1, 1000], at(0)).estimate().page_count == 101
  var pager = open_at([31, 1000], at(0, 21))
  while pager.previous(one_line) {}
  expect pager.estimate() == Estimate { page_number: 1, page_count: 104, is_exact: false }
}

test "the count isn't exact while pages are missing from either end of a chapter" {
  var pager = open_at([100], at(0, 50))
  is_forward_first = each(false, true)
  while if is_forward_first { pager.next(one_line) } else { pager.previous(one_line) } {}
  expect not pager.estimate().is_exact
  while if is_forward_first { pager.previous(one_line) } else { pager.next(one_line) } {}
  expect pager.estimate().is_exact and pager.estimate().page_count == 10
}

test "the stretches of a chapter that was left still count" {
  var pager = open_at([100, 100, 100], at(0, 50))
  pager.go_to(Place { chapter: 2, block: 70 }, one_line)
  pager.go_to(Place { chapter: 1, block: 30 }, one_line)
  expect pager.estimate() == Estimate { page_number: 14, page_count: 30, is_exact: false }
}

// The reader jumps to this block of the chapter, if there is one.
data Visit { block_count: u8, block: u8? }

test "even text is counted rightly wherever its chapters were entered" (visits: List<Visit>) {
  var pager = open_at([Size(1)] + visits.map(visit => Size(visit.block_count)), at(0))
  var page_count = 1, page_number = 1
  for index, visit in visits {
    var break_at = 0
    if visit.block is some(block) and block < visit.block_count {
      pager.go_to(Place { chapter: index + 1, block }, one_line)
      if block > 20 { break_at = block }
      page_number = page_count + break_at.ceil_div(10) + (block - break_at) / 10 + 1
    }

    page_count += break_at.ceil_div(10) + (visit.block_count - break_at).ceil_div(10)
  }

  expect pager.estimate().page_count == page_count and pager.estimate().page_number == page_number
}

test "a page with nothing visible on it still gives an estimate" {
  pager = Pager.open(Book.new([[0], [99]]), Place { chapter: 0 }, screen, _ => [])
  expect pager.estimate() == Estimate { page_number: 1, page_count: 2, is_exact: false }
}

test "the longest book can be estimated on the tallest screen" {
  tallest = Screen { width: 1, height: 0xffff_ffff }
  outline = Book.new([[0], [longest_book - 2]])
  pager = Pager.open(outline, Place { chapter: 0 }, tallest, _ => [
    Line { start: 0, height: tallest.height },
  ])
  expect pager.estimate().page_count == longest_book
}

// No test could make this many pages, so it starts from their totals.
test "billions of pages on the tallest screen don't overflow the estimate" {
  (length, page_room) = (each(1 << 32, 1 << 55), 0xffff_ffff)
  room = i128(length) * i128(page_room)
  expect Density { length, room, page_room }.pages_for(1 << 55) == 1 << 55
  expect Density { length, room: room / 4 + 1, page_room }.pages_for(1 << 20) == (1 << 18) + 1
}

// Some chapters have short paragraphs, which take more lines for their length, and some have long
// ones.
fn uneven_book(seed: u64) -> List<List<Size>> {
  var rng = random.new(seed)
  List.filled_by(20, _ => {
    longest = 10 + rng.below(300)
    List.filled_by(50 + rng.below(100), _ => Size(1 + rng.below(longest)))
  })
}

test "the estimate improves as more is read, and ends exact" {
  var errors = [0; 5]
  for seed in 0..20 {
    lengths = uneven_book(u64(seed))
    wide = Screen { width: 60, height: 20 }
    var pager = Pager.open(
      Book.new(lengths),
      Place { chapter: 0 },
      wide,
      request => fixed_pitch(lengths, request),
    )
    var guesses: List<Estimate> = [pager.estimate()]
    while pager.next(request => fixed_pitch(lengths, request)) { guesses.push(pager.estimate()) }
    for index, guess in guesses {
      expect guess.page_number == index + 1 and guess.is_exact == (index == guesses.size - 1)
    }

    for quarter in 0..=4 {
      errors[quarter] += (guesses[(guesses.size - 1) * quarter / 4].page_count - guesses.size).abs()
    }
  }

  expect errors[0] > errors[1] > errors[2] > errors[3] > errors[4] and errors[4] == 0
}

// An empty block is a picture that fills the screen.
fn illustrated(lengths: [Size], request: Request) -> List<Line> {
  [Line { start: 0, height: if lengths[request.block] == 0 { screen.height } else { 1 } }]
}

test "a jump to a picture doesn't undo what was learned from the pages before it" {
  lengths = short_blocks(990) + [Size(0)]
  var pager = Pager.open(
    Book.new([lengths]),
    Place { chapter: 0 },
    screen,
    request => illustrated(lengths, request),
  )
  for _ in 0..90 { pager.next(request => illustrated(lengths, request)) }
  expect pager.estimate().page_count == 100
  pager.go_to(Place { chapter: 0, block: 990 }, request => illustrated(lengths, request))

  // The 92 remembered pages have 9,101 positions, and 800 before the picture are unread.
  expect pager.estimate().page_count == 92 + (800 * 92).ceil_div(9101)
}

const cover_screen = Screen { width: 60, height: 20 }

// The first chapter is a cover that fills the screen. Ten chapters of 100 pages follow it.
fn open_on_cover(guess: Size) -> Pager {
  lengths = List.filled(1, List.filled(1, Size(1))) + List.filled(10, List.filled(400, Size(300)))
  Pager.open(Book.new(lengths), Place { chapter: 0 }, cover_screen, with_cover, guess)
}

fn with_cover(request: Request) -> List<Line> {
  if request.chapter == 0 { return [Line { start: 0, height: 20 }] }
  List.filled_by(5, row => Line { start: row * 60, height: 1 })
}

test "a guess gives a sane count on a cover" {
  expect open_on_cover(1200).estimate()
    == Estimate { page_number: 1, page_count: 1111, is_exact: false }
  expect open_on_cover(0).estimate().page_count == 602_001
}

test "with any guess or none, the count ends exact" {
  var pager = open_on_cover(each(0, 1, 1200, longest_book))
  while pager.next(with_cover) {}
  expect pager.estimate() == Estimate { page_number: 1001, page_count: 1001, is_exact: true }
}

test "a guess lasts until the next size change that succeeds" {
  var pager = open_on_cover(1200)
  estimate = pager.estimate()
  expect pager.resize(cover_screen, refuse, guess: 600) fails Unavailable {}
  expect pager.estimate() == estimate
  pager.resize(cover_screen, with_cover, guess: 600)
  expect pager.estimate().page_count == 2211
  pager.resize(cover_screen, with_cover)
  expect pager.estimate().page_count == 602_001
}

test "the largest guess doesn't overflow the estimate of the longest book" {
  tallest = Screen { width: 1, height: 0xffff_ffff }
  outline = Book.new([[0], [longest_book - 2]])
  pager = Pager.open(outline, Place { chapter: 0 }, tallest, _ => [], guess: longest_book)
  expect pager.estimate().page_count == 2
}
