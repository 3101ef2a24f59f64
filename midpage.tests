import random
import ./helpers {
  Unavailable, at, fixed_pitch, one_line, open_at, refuse, screen, short_blocks, shown,
}
import ./number_model { Model, Range, Rule }

test "a page lists the part of each block that it shows" {
  lengths: List<List<Size>> = [[500, 15, 0, 500]]
  anchor = Place { chapter: 0, block: 0, offset: 475 }
  pager = Pager.open(Book.new(lengths), anchor, screen, request => fixed_pitch(lengths, request))
  expect pager.shows(anchor) and not pager.shows(Place { ..anchor, offset: 469 })
  expect pager.page() == Page {
    chapter: 0,
    spans: [
      Span { block: 0, start: 470, end: 500 },
      Span { block: 1, start: 0, end: 15 },
      Span { block: 2, start: 0, end: 0 },
      Span { block: 3, start: 0, end: 50 },
    ],
    height: 10,
    starts_chapter: false,
    ends_chapter: false,
  }
}

test "an anchor that isn't in the book is refused" {
  expect open_at([3], at(0, 3)) fails NoSuchPlace { .. }
  expect open_at([], at(0)) fails NoSuchPlace { .. }
  expect "{NoSuchPlace { place: Place { chapter: 1, block: 2, offset: 3 } }}"
    == "the book has no offset 3 in block 2 of chapter 1"
}

test "turning passes over empty chapters, and stops at each end of the book" {
  var pager = open_at([0, 4, 0, 0, 12, 0], at(1, 2))
  expect not pager.previous(one_line)
    and shown(pager).chapter == 1
    and shown(pager).blocks == (0, 3)
  expect pager.next(one_line) and shown(pager).chapter == 4 and shown(pager).blocks == (0, 9)
  expect pager.next(one_line) and shown(pager).chapter == 4 and shown(pager).blocks == (10, 11)
  expect not pager.next(one_line) and shown(pager).chapter == 4 and shown(pager).blocks == (10, 11)
}

test "turning forward and then back shows the same page, across a chapter's end too" {
  var pager = open_at([100, 100], at(0, 83))
  first = pager.page()
  for _ in 0..4 { pager.next(one_line) }
  expect shown(pager).chapter == 1 and shown(pager).blocks == (20, 29)
  for _ in 0..4 { pager.previous(refuse) }
  expect pager.page() == first
}

test "opening measures a few screens, and turning back measures only the end of the chapter before" {
  outline = Book.new(List.filled(9, short_blocks(1000)))
  var asked = List<Request>()
  var pager = Pager.open(outline, Place { chapter: 5, block: each(0, 500) }, screen, request => {
    asked.push(request)
    one_line(request)
  })

  expect asked.size <= 32 and asked.all(request => request.chapter == 5)
  while not pager.page().starts_chapter { pager.previous(one_line) }
  asked.clear()
  pager.previous(request => {
    asked.push(request)
    one_line(request)
  })

  expect shown(pager).chapter == 4 and shown(pager).blocks == (990, 999)
  expect asked.size == 31 and asked.all(request => request.chapter == 4)
}

test "if measuring fails, the page stays, and the turn can be tried again" {
  var pager = open_at([100, 100], at(1, each(0, 50)))
  page = pager.page()
  expect pager.next(refuse) fails Unavailable {}
  expect pager.previous(refuse) fails Unavailable {}
  expect pager.page() == page
  expect pager.previous(one_line) and pager.next(refuse) and pager.page() == page
}

test "bad lines are reported with their chapter and block, and the page stays" {
  var pager = open_at([5, 0, 100], at(0))
  page = pager.page()
  problem = BadLines { chapter: 2, block: 7, flaw: :past_the_end(1) }
  expect pager.next(request => {
    one_line(request)
      + if request.block == 7 { [Line { start: 11, height: 1 }] } else { List<Line>() }
  }) fails problem

  expect "{problem}"
    == "block 7 of chapter 2 was measured wrongly: line 1 starts past the end of the block"
  expect pager.page() == page
  expect pager.next(one_line) and shown(pager).chapter == 2 and shown(pager).blocks == (0, 9)
}

fn long_blocks(request: Request) -> List<Line> { fixed_pitch([[5000, 5000]], request) }

fn open_long_blocks(anchor: Place) -> Pager {
  Pager.open(Book.new([[5000, 5000]]), anchor, screen, long_blocks)
}

test "the anchor stays on screen through many size changes, and its page comes back" {
  anchor = Place { chapter: 0, block: each(0, 1), offset: each(0, 155, 2345, 5000) }
  var pager = open_long_blocks(anchor)
  first = pager.page()
  for change in 0..200 {
    pager.resize(Screen { width: 1 + change * 7 % 61, height: change * 5 % 23 }, long_blocks)
    expect pager.shows(anchor) and pager.anchor() == anchor
  }

  pager.resize(screen, long_blocks)
  expect pager.page() == first
}

fn large_type(_request: Request) -> List<Line> { [Line { start: 0, height: 2 }] }

test "a new type size on the same screen makes new pages, in every chapter" {
  var pager = open_at([10, 10], at(0))
  pager.next(one_line)
  pager.resize(screen, large_type)
  expect shown(pager).chapter == 1
    and shown(pager).blocks == (0, 4)
    and not pager.estimate().is_exact
  expect pager.previous(large_type) and shown(pager).chapter == 0 and shown(pager).blocks == (5, 9)
}

test "after a turn, a size change keeps the top of the new page" {
  var pager = open_long_blocks(Place { chapter: 0, offset: 2345 })
  pager.next(long_blocks)
  pager.resize(Screen { width: 7, height: 1 }, long_blocks)
  expect pager.anchor() == Place { chapter: 0, offset: 2440 }
  expect pager.page().spans == [Span { block: 0, start: 2436, end: 2443 }]
}

test "after turning away and back, a size change keeps the original anchor" {
  anchor = Place { chapter: 0, offset: 155 }
  var pager = open_long_blocks(anchor)
  pager.next(long_blocks)
  pager.previous(long_blocks)
  expect pager.anchor() == Place { chapter: 0, offset: 100 }
  pager.resize(screen, long_blocks)
  expect pager.anchor() == anchor
}

test "a jump to another chapter and back shows the same page, without measuring it again" {
  var pager = open_at([100, 100, 100], at(0, 55))
  pager.previous(one_line)
  (page, place) = (pager.page(), pager.anchor())
  pager.go_to(Place { chapter: 2, block: 42 }, one_line)
  expect shown(pager).chapter == 2 and shown(pager).blocks == (42, 51)
  pager.go_to(place, refuse)
  expect pager.page() == page
}

test "a far jump within a chapter doesn't measure what it passes over" {
  var pager = open_at([1000], at(0))
  pager.go_to(Place { chapter: 0, block: 900 }, request => {
    expect request.block >= 879
    one_line(request)
  })

  expect shown(pager).chapter == 0 and shown(pager).blocks == (900, 909)
}

test "a size change or a jump that fails changes nothing" {
  var pager = open_at([100, 100], at(0, 55))
  (page, place) = (pager.page(), pager.anchor())
  expect pager.resize(Screen { width: 20, height: 3 }, refuse) fails Unavailable {}
  expect pager.go_to(Place { chapter: each(0, 1) }, refuse) fails Unavailable {}
  expect pager.go_to(Place { chapter: 2 }, one_line) fails NoSuchPlace { .. }
  expect pager.page() == page and pager.anchor() == place and pager.screen == screen
}

// Every place in a book, in order.
fn places_in(lengths: [List<Size>]) -> List<Place> {
  var places = List<Place>()
  for chapter, blocks in lengths {
    for block, length in blocks {
      for offset in 0..=length { places.push(Place { chapter, block, offset }) }
    }
  }

  places
}

// Tells the model which pages there are now, and returns their ranges.
fn follow(edit model: Model, pager: Pager, rule: Rule) -> List<Range> {
  var ranges = List<Range>(), origin = 0, on_screen = 0
  for number, chapter in pager.outline.chapters {
    if number == pager.chapter { on_screen = ranges.size + pager.current }
    if pager.layouts.get(number) is some(layout) {
      for index in 0..layout.pages.count() {
        page = layout.pages.at(index)
        ranges.push(Range { first: origin + page.start, end: origin + page.end })
      }
    }

    origin += chapter.end()
  }

  model.show(ranges, on_screen, rule, Density.of(pager.layouts, pager.screen, pager.guess))
  ranges
}

// Checks each question's answers, and returns the number of each place.
fn check_numbers(pager: Pager, model: Model, places: [Place], pages: [Range]) -> List<Int> {
  (numbers, page_count) = model.numbers(Density.of(pager.layouts, pager.screen, pager.guess))
  expect places.map(place => pager.number_of(place)) == numbers

  top = places.find_where(place => pager.shows(place)) else panic("a page has a place")
  is_certain = pages.filter(page => page.end <= top).sum(page => page.end - page.first) == top
  expect pager.footer() == Footer { page_number: numbers[top], page_count, is_certain }

  for wanted in 1..=page_count {
    expect pager.place_for(wanted) == places[numbers.partition_point(number => number < wanted)]
  }

  expect pager.place_for(0) fails NoSuchPage { .. }
  expect pager.place_for(page_count + 1) fails NoSuchPage { .. }
  numbers
}

// Its lines' heights vary widely, so that the estimate is often far off. Measuring may fail.
fn uneven(lengths: [List<Size>], request: Request, bad_block: Int?) -> List<Line> {
  if request.block == bad_block { fail Unavailable {} }

  height = [1, 1, 2, 0, 5][(request.chapter + request.block / 8) % 5]
  fixed_pitch(lengths, request).map(line => Line { ..line, height })
}

type Call = next | previous | go_to | resize

// A number to save with an anchor that has this many places before it. It's often near a limit.
fn draw_saved(places_before: Int, edit rng: random.Rng) -> Int {
  [rng.below(12) - 2, 1 + rng.below(places_before + 1), places_before + rng.below(3)][rng.below(3)]
}

fn check_session(
  lengths: [List<Size>],
  first: Screen,
  guess: Size,
  edit rng: random.Rng,
  has_saved: Bool = false,
) {
  places = places_in(lengths)
  anchor = rng.below(places.size)
  saved = if has_saved { draw_saved(anchor, edit rng) } else { 0 }
  var pager = Pager.open(
    Book.new(lengths),
    places[anchor],
    first,
    request => uneven(lengths, request, none),
    guess,
    saved,
  )
  var model = Model.new(places)
  var rule = if 1 <= saved <= anchor + 1 {
    Rule.nearest(saved)
  } else {
    Rule.exactly(pager.estimate().page_number)
  }

  var call = Call.go_to
  for _ in 0..100 {
    pages = follow(edit model, pager, rule)
    numbers = check_numbers(pager, model, places, pages)

    // Turns come in runs, so that they use up numbers and reach other pages.
    if call is :go_to | :resize or rng.below(3) == 0 {
      call = if rng.below(80) == 0 { :resize } else { Call.all[rng.below(3)] }
    }

    number = pager.footer().page_number
    bad: Int? = if rng.below(4) == 0 { rng.below(10) } else { none }
    rule = match call {
      :next => {
        has_turned = pager.next(request => uneven(lengths, request, bad))
        if has_turned { Rule.forward(number + 1) } else { Rule.exactly(number) }
      }
      :previous => {
        Rule.nearest(number - Int(pager.previous(request => uneven(lengths, request, bad))))
      }
      :go_to => {
        pick = rng.below(places.size)
        pager.go_to(places[pick], request => uneven(lengths, request, bad))
        Rule.jump(numbers[pick])
      }
      :resize => {
        size = Screen { width: 1 + rng.below(4), height: rng.below(7) }
        pager.resize(size, request => uneven(lengths, request, bad), rng.below(30))
        model = Model.new(places)
        Rule.exactly(pager.estimate().page_number)
      }
    } catch Unavailable(_) {
      expect places.map(place => pager.number_of(place)) == numbers
      Rule.exactly(number)
    }
  }
}

// A book with some text, whose other chapters may be empty, tiny or long.
fn draw_lengths(edit rng: random.Rng) -> List<List<Size>> {
  var lengths = List.filled_by(rng.below(7), _ => {
    List.filled_by(rng.below([1, 3, 9, 40][rng.below(4)]), _ => Size(rng.below(7)))
  })

  lengths.insert(rng.below(lengths.size + 1), List.filled(1 + rng.below(40), Size(2)))
  lengths
}

fn draw_short_chapters(edit rng: random.Rng) -> List<List<Size>> {
  List.filled_by(30, _ => List.filled(1 + rng.below(6), Size(rng.below(3))))
}

test "every number of a session is the model's" (seed: u64) {
  var rng = random.new(seed)
  lengths = draw_lengths(edit rng)
  size = Screen { width: 3, height: 1 + rng.below(6) }
  check_session(lengths, size, [0, 1, 6, 20, 200][rng.below(5)], edit rng)
}

test "so is every number when short pages leave many holes, with few numbers to spare" (seed: u64) {
  var rng = random.new(seed)
  lengths = List.filled_by(1 + rng.below(3), _ => List.filled(50 + rng.below(50), Size(1)))
  check_session(lengths, Screen { width: 3, height: 1 }, 2 + rng.below(12), edit rng)
}

test "so is every number after opening with a saved one, which may be damaged" (seed: u64) {
  var rng = random.new(seed)
  lengths = draw_lengths(edit rng)
  size = Screen { width: 3, height: 1 + rng.below(6) }
  check_session(lengths, size, [0, 1, 6, 20, 200][rng.below(5)], edit rng, has_saved: true)
}

test "so is every number in a book of many short chapters, where turns often count afresh" (
  seed: u64,
) {
  var rng = random.new(seed)
  lengths = draw_short_chapters(edit rng)
  size = Screen { width: 3, height: 1 + rng.below(2) }
  check_session(lengths, size, [0, 1, 6, 200][rng.below(4)], edit rng, has_saved: true)
}

test "whichever page was looked at, reading into a new chapter leaves the estimate's total" (
  seed: u64,
) {
  var rng = random.new(seed)
  lengths = draw_lengths(edit rng)
  places = places_in(lengths)
  var pager = Pager.open(
    Book.new(lengths),
    places[0],
    Screen { width: 3, height: 1 + rng.below(6) },
    request => uneven(lengths, request, none),
    [0, 1, 6, 20, 200][rng.below(5)],
  )

  later = places[rng.below(places.size)]
  for place in [later, places[0]] {
    pager.go_to(place, request => uneven(lengths, request, none))
  }

  while pager.next(request => uneven(lengths, request, none)) {
    if pager.page().starts_chapter {
      expect pager.footer().page_count == pager.estimate().page_count
    }
  }
}

// All that one call measured, and all but the steady numbers of what it left on screen.
data Sight { asked: List<Request>, has_moved: Bool?, page: Page, anchor: Place, estimate: Estimate }

// Opens a book and makes some calls, which only the seed chooses.
fn sights(lengths: [List<Size>], anchor: Place, saved: Int, seed: u64) -> List<Sight> {
  var rng = random.new(seed), asked = List<Request>(), seen = List<Sight>()
  places = places_in(lengths)
  size = Screen { width: 3, height: 1 + rng.below(6) }
  var pager = Pager.open(
    Book.new(lengths),
    anchor,
    size,
    request => noted(edit asked, lengths, request, none),
    rng.below(3) * 10,
    saved,
  )

  var has_moved: Bool? = true
  for _ in 0..60 {
    seen.push(Sight {
      asked,
      has_moved,
      page: pager.page(),
      anchor: pager.anchor(),
      estimate: pager.estimate(),
    })

    asked.clear()
    call = if rng.below(80) == 0 { Call.resize } else { Call.all[rng.below(3)] }
    bad: Int? = if rng.below(4) == 0 { rng.below(10) } else { none }
    has_moved = match call {
      :next => pager.next(request => noted(edit asked, lengths, request, bad))
      :previous => pager.previous(request => noted(edit asked, lengths, request, bad))
      :go_to => {
        place = places[rng.below(places.size)]
        pager.go_to(place, request => noted(edit asked, lengths, request, bad))
        true
      }
      :resize => {
        pager.resize(size, request => noted(edit asked, lengths, request, bad))
        true
      }
    } catch Unavailable(_) {
      none
    }
  }

  seen
}

fn noted(
  edit asked: List<Request>,
  lengths: [List<Size>],
  request: Request,
  bad_block: Int?,
) -> List<Line> {
  asked.push(request)
  uneven(lengths, request, bad_block)
}

test "a saved number changes no page, anchor or estimate, and nothing that's measured" (seed: u64) {
  var rng = random.new(seed)
  lengths = draw_lengths(edit rng)
  places = places_in(lengths)
  anchor = rng.below(places.size)
  saved = draw_saved(anchor, edit rng)
  expect sights(lengths, places[anchor], saved, seed) == sights(lengths, places[anchor], 0, seed)
}

test "counting afresh moves no earlier number, and changes no page, estimate or request" (
  seed: u64,
) {
  var rng = random.new(seed)
  lengths = draw_short_chapters(edit rng)
  places = places_in(lengths)
  var pager = Pager.open(
    Book.new(lengths),
    places[0],
    Screen { width: 3, height: 1 + rng.below(2) },
    request => uneven(lengths, request, none),
    rng.below(30),
  )

  for _ in 0..40 {
    if rng.below(4) == 0 {
      pager.go_to(places[rng.below(places.size)], request => uneven(lengths, request, none))
    }

    // This copy makes the same turn, but never counts afresh.
    var plain = Pager { ..pager, opened_chapter: lengths.size }
    var asked = List<Request>(), asked_plainly = List<Request>()
    pager.next(request => noted(edit asked, lengths, request, none))
    plain.next(request => noted(edit asked_plainly, lengths, request, none))
    expect pager.page() == plain.page() and pager.estimate() == plain.estimate()
    expect asked == asked_plainly

    top = places.find_where(place => pager.shows(place)) else panic("a page has a place")
    expect places[..=top].all(place => pager.number_of(place) == plain.number_of(place))
  }
}
