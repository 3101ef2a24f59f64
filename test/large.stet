// Pages through very large books, where any work that grew with the book for each page would never
// finish. It prints how long each part takes.

import midpage { Book, Line, Pager, Place, Request, Screen }
import random

const screen = Screen { width: 60, height: 40 }

fn measure(lengths: [List<Size>], request: Request) -> List<Line> {
  width = request.screen.width
  List.filled_by(lengths[request.chapter][request.block].ceil_div(width), row => {
    Line { start: row * width, height: 1 }
  })
}

fn ensure(is_right: Bool, rule: Str) {
  if not is_right { panic("broken: {rule}") }
}

fn timed<T, E>(label: Str, work: fn() -> T fails E) -> T fails E {
  started = Clock.monotonic()
  value = work()
  Console.print("  {label}: {Clock.monotonic() - started}")
  value
}

fn read_through(title: Str, lengths: [List<Size>], anchor: Place) {
  Console.print(title)
  book = timed("outline", () => Book.new(lengths))
  var pager =
    timed("open", () => Pager.open(book, anchor, screen, request => measure(lengths, request)))
  timed("10 size changes", () => {
    for change in reverse 0..10 {
      pager.resize(
        Screen { width: 60 + change, height: 40 + change },
        request => measure(lengths, request),
      )
      ensure(pager.shows(anchor), "the anchor is on screen")
    }
  })

  read_all(edit pager, lengths)
}

fn read_all(edit pager: Pager, lengths: [List<Size>]) {
  var pages = 0, characters = 0
  timed("back to the start, and on to the end", () => {
    while pager.previous(request => measure(lengths, request)) {}
    loop {
      pages += 1
      characters += pager.page().spans.sum(span => span.end - span.start)
      if not pager.next(request => measure(lengths, request)) { break }
    }
  })

  estimate = timed("estimate of {pages} pages", () => pager.estimate())
  ensure(characters == lengths.sum(blocks => blocks.sum()), "all the text is shown once")
  ensure(estimate.is_exact and estimate.page_count == pages, "the count is exact")
}

fn jump_around(title: Str, lengths: [List<Size>]) {
  Console.print(title)
  var rng = random.new(1)
  var pager = Pager.open(
    Book.new(lengths),
    Place { chapter: 0 },
    screen,
    request => measure(lengths, request),
  )
  timed("20,000 jumps", () => {
    for _ in 0..20_000 {
      block = rng.below(lengths[0].size)
      place = Place { chapter: 0, block, offset: rng.below(lengths[0][block] + 1) }
      pager.go_to(place, request => measure(lengths, request))
      ensure(pager.shows(place), "a jump shows its place")
    }
  })

  _ = timed("estimate", () => pager.estimate())
  read_all(edit pager, lengths)
}

fn paragraphs(count: Size) -> List<Size> {
  List.filled_by(count, block => Size(block * 7919 % 1000))
}

fn main() {
  read_through("2,000 chapters of 1,000 paragraphs", List.filled(2000, paragraphs(1000)), Place {
    chapter: 1000,
    block: 501,
  })

  read_through("One chapter of 2,000,000 paragraphs", [paragraphs(2_000_000)], Place {
    chapter: 0,
    block: 1_000_001,
  })

  jump_around("The same chapter, at random", [paragraphs(2_000_000)])

  read_through("One block of 1,000,000 lines", [[60_000_000]], Place {
    chapter: 0,
    offset: 30_000_000,
  })

  jump_around("The same block, at random", [[60_000_000]])

  read_through("500,000 invisible blocks", [List.filled(500_000, Size(0))], Place {
    chapter: 0,
    block: 250_000,
  })
}
