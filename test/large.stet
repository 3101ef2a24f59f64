// Pages through very large books, where any work that grew with the book for each page would never
// finish. It prints how long each part takes.

import midpage { Book, Line, Pager, Place, Request, Screen }
import random

const screen = Screen { width: 60, height: 40 }

fn measure(lengths: [List<Size>], request: Request) -> List<Line> {
  width = request.screen.width
  List.filled_by(lengths[request.chapter][request.block].ceil_div(width), row => {
    Line { start: row * width, height: 1 }
  })
}

fn ensure(is_right: Bool, rule: Str) {
  if not is_right { panic("broken: {rule}") }
}

fn timed<T, E>(label: Str, work: fn() -> T fails E) -> T fails E {
  started = Clock.monotonic()
  value = work()
  Console.print("  {label}: {Clock.monotonic() - started}")
  value
}

fn read_through(title: Str, lengths: [List<Size>], anchor: Place) {
  Console.print(title)
  book = timed("outline", () => Book.new(lengths))
  var pager =
    timed("open", () => Pager.open(book, anchor, screen, request => measure(lengths, request)))
  timed("10 size changes", () => {
    for change in reverse 0..10 {
      pager.resize(
        Screen { width: 60 + change, height: 40 + change },
        request => measure(lengths, request),
      )
      ensure(pager.shows(anchor), "the anchor is on screen")
    }
  })

  ask(pager)
  read_all(edit pager, lengths)
  reopen(book, lengths, anchor, pager.number_of(anchor))
}

// Opens the book again at the anchor's true number.
fn reopen(book: Book, lengths: [List<Size>], anchor: Place, saved_number: Int) {
  var pager = timed("open at page {saved_number}", () => {
    Pager.open(
      book,
      anchor,
      screen,
      request => measure(lengths, request),
      saved_number: saved_number,
    )
  })

  ensure(pager.footer().page_number == saved_number, "the footer has the saved number")
  read_all(edit pager, lengths)
}

fn read_all(edit pager: Pager, lengths: [List<Size>]) {
  var pages = 0, characters = 0
  timed("back to the start, and on to the end", () => {
    while pager.previous(request => measure(lengths, request)) {}
    loop {
      pages += 1
      characters += pager.page().spans.sum(span => span.end - span.start)
      if not pager.next(request => measure(lengths, request)) { break }
    }
  })

  estimate = timed("estimate of {pages} pages", () => pager.estimate())
  ensure(characters == lengths.sum(blocks => blocks.sum()), "all the text is shown once")
  ensure(estimate.is_exact and estimate.page_count == pages, "the count is exact")

  footer = pager.footer()
  ensure(footer.is_certain and footer.page_number == pages, "the last page's number is true")
  ensure(footer.page_count == pages, "the total is true")
}

// Asks each question 100 times.
fn ask(pager: Pager) {
  footer = pager.footer()
  timed("100 estimates", () => {
    for _ in 0..100 {
      ensure(pager.estimate().page_count >= 1, "the book has a page")
    }
  })

  timed("100 footers", () => {
    for _ in 0..100 { ensure(pager.footer() == footer, "asking changes nothing") }
  })

  numbers = List.filled_by(100, step => 1 + (footer.page_count - 1) * step / 99)
  places = timed("100 places", () => numbers.map(number => pager.place_for(number)))
  found = timed("100 numbers", () => places.map(place => pager.number_of(place)))
  for step, number in numbers {
    ensure(found[step] >= number, "a place has reached its number")
  }
}

fn jump_around(
  title: Str,
  lengths: [List<Size>],
  anchor: Place = Place { chapter: 0 },
  guess: Size = 0,
  saved_number: Int = 0,
) {
  Console.print(title)
  var rng = random.new(1)
  book = Book.new(lengths)
  var pager =
    Pager.open(book, anchor, screen, request => measure(lengths, request), guess, saved_number)
  timed("20,000 jumps", () => {
    for _ in 0..20_000 {
      chapter = rng.below(lengths.size)
      block = rng.below(lengths[chapter].size)
      place = Place { chapter, block, offset: rng.below(lengths[chapter][block] + 1) }
      pager.go_to(place, request => measure(lengths, request))
      ensure(pager.shows(place), "a jump shows its place")
    }
  })

  ask(pager)
  read_all(edit pager, lengths)
}

// Looks at the book's last page, and then reads from its start. Each new chapter is counted afresh.
fn read_after_endnote(title: Str, lengths: [List<Size>]) {
  Console.print(title)
  (start, chapter) = (Place { chapter: 0 }, lengths.size - 1)
  var pager = Pager.open(Book.new(lengths), start, screen, request => measure(lengths, request), 1)
  for place in [Place { chapter, block: lengths[chapter].size - 1 }, start] {
    pager.go_to(place, request => measure(lengths, request))
  }

  timed("on to the middle", () => {
    while not pager.shows(Place { chapter: chapter / 2 }) {
      pager.next(request => measure(lengths, request))
    }
  })

  ensure(pager.footer().page_count == pager.estimate().page_count, "the total has caught up")
  ask(pager)
  read_all(edit pager, lengths)
}

fn paragraphs(count: Size) -> List<Size> {
  List.filled_by(count, block => Size(block * 7919 % 1000))
}

fn main() {
  read_through("2,000 chapters of 1,000 paragraphs", List.filled(2000, paragraphs(1000)), Place {
    chapter: 1000,
    block: 501,
  })

  read_through("One chapter of 2,000,000 paragraphs", [paragraphs(2_000_000)], Place {
    chapter: 0,
    block: 1_000_001,
  })

  jump_around("The same chapter, at random", [paragraphs(2_000_000)])

  // A huge guess leaves no spare numbers, so each new page moves all those after it.
  last = Place { chapter: 0, block: 1_999_999 }
  jump_around("The same, with numbers that are too low", [paragraphs(2_000_000)], last, 1 << 40)
  jump_around("The same, with numbers that are too high", [paragraphs(2_000_000)], last, 1)

  // Any higher number would count as none.
  highest = paragraphs(1_999_999).sum(length => length + 1) + 1
  jump_around("The same, from a saved {highest}", [paragraphs(2_000_000)], last, 0, highest)

  jump_around("100,000 chapters, at random", List.filled(100_000, paragraphs(20)))
  read_after_endnote("2,000 chapters, after an endnote", List.filled(2000, paragraphs(1000)))

  read_through("One block of 1,000,000 lines", [[60_000_000]], Place {
    chapter: 0,
    offset: 30_000_000,
  })

  jump_around("The same block, at random", [[60_000_000]])

  read_through("500,000 invisible blocks", [List.filled(500_000, Size(0))], Place {
    chapter: 0,
    block: 250_000,
  })
}
