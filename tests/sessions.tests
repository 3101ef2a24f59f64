// Reads generated books through the public interface, and checks each page against a plain layout
// of the whole book.

import midpage { Book, Line, Page, Pager, Place, Request, Screen, Span }
import random
import ../helpers { Unavailable, refuse }

data Block { length: Size, line_height: Size }
type Chapters = List<List<Block>>

// A line of the plain layout, with the text that it covers.
data Row { chapter: Size, span: Span, height: Int }

// It has empty and tiny chapters, and blocks that are empty, invisible or taller than the screen.
fn book_for(seed: u64) -> Chapters {
  var rng = random.new(seed)
  var chapters = List.filled_by(rng.below(5), _ => {
    List.filled_by(rng.below([1, 3, 25, 25][rng.below(4)]), _ => Block {
      length: rng.below([1, 10, 60][rng.below(3)]),
      line_height: [0, 1, 1, 1, 1, 2, 3, 14][rng.below(8)],
    })
  })

  chapters.insert(rng.below(chapters.size + 1), [Block { length: rng.below(200), line_height: 1 }])
  chapters
}

fn outline_of(chapters: Chapters) -> Book {
  Book.new(chapters.map(blocks => blocks.map(block => block.length)))
}

fn lines_of(block: Block, width: Size) -> List<Line> {
  List.filled_by(max(block.length.ceil_div(width), 1), row => {
    Line { start: row * width, height: block.line_height }
  })
}

fn measure(chapters: Chapters, request: Request) -> List<Line> {
  lines_of(chapters[request.chapter][request.block], request.screen.width)
}

fn rows_of(chapters: Chapters, width: Size) -> List<Row> {
  var rows = List<Row>()
  for chapter, blocks in chapters {
    for number, block in blocks {
      for line in lines_of(block, width) {
        span = Span { block: number, start: line.start, end: min(line.start + width, block.length) }
        rows.push(Row { chapter, span, height: line.height })
      }
    }
  }

  rows
}

// The row that has a place, which is the last one that starts at or before it.
fn row_at(rows: [Row], place: Place) -> Int {
  rows.find_last_where(row => {
    (row.chapter, row.span.block) == (place.chapter, place.block) and row.span.start <= place.offset
  }) else panic("the place is in the book")
}

fn start_of(row: Row) -> Place {
  Place { chapter: row.chapter, block: row.span.block, offset: row.span.start }
}

fn place_in(chapters: Chapters, pick: u16) -> Place {
  rows = rows_of(chapters, 1)
  row = rows[Int(pick) % rows.size]
  Place {
    chapter: row.chapter,
    block: row.span.block,
    offset: if pick % 3 == 0 { row.span.end } else { row.span.start },
  }
}

// The page that would show the rows from `first` up to but not including `end`.
fn page_of(rows: [Row], first: Int, end: Int) -> Page {
  chapter = rows[first].chapter
  var spans = List<Span>()
  for row in rows[first..end] {
    if edit spans.last() is some(span) and span.block == row.span.block {
      span.end = row.span.end
    } else {
      spans.push(row.span)
    }
  }

  Page {
    chapter,
    spans,
    height: rows[first..end].sum(row => row.height),
    starts_chapter: rows.get(first - 1)?.chapter != chapter,
    ends_chapter: rows.get(end)?.chapter != chapter,
  }
}

fn is_page_sized(rows: [Row], screen: Screen) -> Bool {
  rows.all(row => row.chapter == rows[0].chapter)
    and (rows.sum(row => row.height) <= screen.height or rows.count(row => row.height > 0) == 1)
}

// Checks that the page on screen is made of whole rows that fit, and returns their range.
fn rows_shown(pager: Pager, rows: [Row]) -> (Int, Int) {
  page = pager.page()
  first = row_at(rows, Place {
    chapter: page.chapter,
    block: page.spans[0].block,
    offset: page.spans[0].start,
  })

  var end = first
  for index, row in rows {
    if pager.shows(Place { chapter: row.chapter, block: row.span.block, offset: row.span.start }) {
      expect index == end
      end += 1
    }
  }

  expect page == page_of(rows, first, end) and is_page_sized(rows[first..end], pager.screen)
  expect page.height > 0 or (page.starts_chapter and page.ends_chapter)

  // Each row is on the same page as the next visible one in its chapter, if there is one.
  for index in first..end {
    next = rows[index..].find_where(row => row.chapter == page.chapter and row.height > 0)
    expect index + (next else 0) < end
  }

  (first, end)
}

// A count that's called exact has to be what a reader would get by turning every page.
fn check_estimate(pager: Pager) {
  estimate = pager.estimate()
  expect 1 <= estimate.page_number <= estimate.page_count
  if not estimate.is_exact { return }

  var backward = copy pager, forward = copy pager, before = 0, after = 0
  while backward.previous(refuse) { before += 1 }
  while forward.next(refuse) { after += 1 }
  expect estimate.page_number == before + 1 and estimate.page_count == before + 1 + after
}

type Extent = Int where 0 <= it <= 12
type Action = next | previous | resize(Extent, Extent) | go_to(u16)

// Measuring fails once a step has asked for `blocks_available` blocks.
data Step { action: Action, repeats: Extent, blocks_available: Extent? }

// Returns false if there was no page to turn to, and notes each block that was measured.
fn act(
  edit pager: Pager,
  chapters: Chapters,
  step: Step,
  edit asked: List<Request>,
  guess: Size = 0,
) -> Bool {
  match step.action {
    :next => return pager.next(request => supply(chapters, request, step, edit asked))
    :previous => return pager.previous(request => supply(chapters, request, step, edit asked))
    :resize(width, height) => {
      pager.resize(
        Screen { width: width + 1, height },
        request => supply(chapters, request, step, edit asked),
        guess,
      )
    }
    :go_to(pick) => {
      pager.go_to(place_in(chapters, pick), request => supply(chapters, request, step, edit asked))
    }
  }

  true
}

fn supply(
  chapters: Chapters,
  request: Request,
  step: Step,
  edit asked: List<Request>,
) -> List<Line> {
  if step.blocks_available == asked.size { fail Unavailable {} }
  expect not asked.has(request)
  asked.push(request)
  measure(chapters, request)
}

test "every rule holds after each step of a session" (seed: u64, pick: u16, steps: List<Step>) {
  chapters = book_for(seed)
  var anchor = place_in(chapters, pick), rows = rows_of(chapters, 5)
  var pager = Pager.open(
    outline_of(chapters),
    anchor,
    Screen { width: 5, height: 6 },
    request => measure(chapters, request),
  )
  var shown = rows_shown(pager, rows), to_save = anchor
  var remembered: List<(Int, Int)> = [shown]  // Since the last size change.
  expect shown.0 <= row_at(rows, anchor) < shown.1 and pager.anchor() == anchor

  for step in steps {
    for _ in 0..=step.repeats {
      (first, end) = shown
      kept = if first <= row_at(rows, anchor) < end { anchor } else { start_of(rows[first]) }

      var asked = List<Request>()
      has_turned = act(edit pager, chapters, step, edit asked) catch Unavailable(_) {
        expect rows_shown(pager, rows) == shown and pager.anchor() == to_save
        continue
      }

      if step.action is :resize(width, _) { rows = rows_of(chapters, width + 1) }
      shown = rows_shown(pager, rows)
      expect asked.all(
        request => request.chapter == rows[shown.0].chapter and request.screen == pager.screen
      )
      match step.action {
        :next => expect if has_turned { shown.0 == end } else { shown == (first, rows.size) }
        :previous => expect if has_turned { shown.1 == first } else { shown == (0, end) }
        :resize(_, _) => {
          anchor = kept
          remembered.clear()
        }
        :go_to(target) => anchor = place_in(chapters, target)
      }

      if step.action is :resize(_, _) | :go_to(_) {
        expect shown.0 <= row_at(rows, anchor) < shown.1
        to_save = anchor
      } else if has_turned {
        to_save = start_of(rows[shown.0])
      }

      expect pager.anchor() == to_save
      expect remembered.all(other => other == shown or other.1 <= shown.0 or shown.1 <= other.0)
      expect asked.is_empty() or not remembered.has(shown)
      remembered.push_unique(shown)
      if remembered.sum(page => page.1 - page.0) == rows.size {
        expect pager.estimate().is_exact and pager.estimate().page_count == remembered.size
      }

      check_estimate(pager)
    }
  }
}

test "a guess changes no page, nothing that's measured and no exact count" (
  seed: u64,
  pick: u16,
  guess: Size,
  actions: List<Action>,
) {
  chapters = book_for(seed)
  (anchor, screen) = (place_in(chapters, pick), Screen { width: 5, height: 6 })
  var asked = List<Request>(), asked_with_guess = List<Request>()
  step = Step { action: :next, repeats: 0, blocks_available: none }
  var plain = Pager.open(
    outline_of(chapters),
    anchor,
    screen,
    request => supply(chapters, request, step, edit asked),
  )
  var guessing = Pager.open(
    outline_of(chapters),
    anchor,
    screen,
    request => supply(chapters, request, step, edit asked_with_guess),
    guess,
  )
  for action in actions {
    expect guessing.page() == plain.page() and asked_with_guess == asked
    expect guessing.estimate().is_exact == plain.estimate().is_exact
    expect guessing.estimate() == plain.estimate() or not plain.estimate().is_exact

    asked.clear()
    asked_with_guess.clear()
    _ = act(edit plain, chapters, Step { ..step, action }, edit asked)
    _ = act(edit guessing, chapters, Step { ..step, action }, edit asked_with_guess, guess)
  }
}

test "read from its start, a book has the pages of a plain layout" (seed: u64, height: Extent) {
  chapters = book_for(seed)
  (rows, screen) = (rows_of(chapters, 5), Screen { width: 5, height })
  var pager = Pager.open(
    outline_of(chapters),
    Place { chapter: rows[0].chapter },
    screen,
    request => measure(chapters, request),
  )
  var first = 0
  while first < rows.size {
    var end = first + 1
    while end < rows.size and is_page_sized(rows[first..end + 1], screen) { end += 1 }
    while rows.get(end)?.chapter == rows[first].chapter and rows[end - 1].height == 0 { end -= 1 }
    expect pager.page() == page_of(rows, first, end)
    expect pager.next(request => measure(chapters, request)) == (end < rows.size)
    first = end
  }
}

test "a whole book is shown once and counted exactly, and no block is measured twice" (
  seed: u64,
  pick: u16,
) {
  chapters = book_for(seed)
  var rng = random.new(seed), measured = Set<(Size, Size)>()
  var pager = Pager.open(
    outline_of(chapters),
    place_in(chapters, pick),
    Screen { width: 5, height: 6 },
    request => { measure_once(chapters, request, edit rng, edit measured) },
  )

  while pager.previous(request => measure_once(chapters, request, edit rng, edit measured)) {}
  var pages: List<Page> = [pager.page()]
  while pager.next(request => measure_once(chapters, request, edit rng, edit measured)) {
    pages.push(pager.page())
  }

  characters = pages.flat_map(page => page.spans.flat_map(span => {
    List.filled_by(span.end - span.start, index => (page.chapter, span.block, span.start + index))
  }))

  expect characters == rows_of(chapters, 1)
    .filter(row => row.span.end > 0)
    .map(row => (row.chapter, row.span.block, Int(row.span.start)))
  for index, page in reverse pages {
    estimate = pager.estimate()
    expect estimate.is_exact
      and estimate.page_count == pages.size
      and estimate.page_number == index + 1
    expect pager.page() == page
    pager.previous(request => measure_once(chapters, request, edit rng, edit measured))
  }
}

test "jumping to every place, in any order, measures each block once and makes the count exact" (
  seed: u64,
) {
  chapters = book_for(seed)
  var rng = random.new(seed), measured = Set<(Size, Size)>()
  var places = rows_of(chapters, 1).map(row => {
    Place { chapter: row.chapter, block: row.span.block, offset: row.span.start }
  })

  rng.shuffle(edit places)
  var pager = Pager.open(
    outline_of(chapters),
    places[0],
    Screen { width: 5, height: 6 },
    request => measure_once(chapters, request, edit rng, edit measured),
  )
  pages = places.map(place => {
    pager.go_to(place, request => measure_once(chapters, request, edit rng, edit measured))
    pager.page()
  })

  expect pager.estimate().is_exact
  check_estimate(pager)
  for index, place in places {
    pager.go_to(place, refuse)
    expect pager.page() == pages[index]
  }
}

fn measure_once(
  chapters: Chapters,
  request: Request,
  edit rng: random.Rng,
  edit measured: Set<(Size, Size)>,
) -> List<Line> {
  expect not measured.has((request.chapter, request.block))
  measured.add((request.chapter, request.block))
  lines_of(chapters[request.chapter][request.block], 1 + rng.below(9))
}
