// Laws about several calls, and about what's measured. This file is only here for its proofs, and
// the package's users can't import it.

import ./stretch { Stretch }
import ./midpage {
  Book, Estimate, Footer, Line, NoSuchPlace, PageId, Pager, Place, Request, Screen,
}

// Stands for any caller's function. It may fail, or return any lines, and needn't repeat itself.
pub port Typesetter {
  lines(request: Request) -> List<Line>?
}

pub data Unavailable {}

fn measure(request: Request) -> List<Line> { Typesetter.lines(request) else fail Unavailable {} }

// The turn back can't fail, so it measures nothing.
fn refuse(_request: Request) -> List<Line> { fail Unavailable {} }

pub fn forward_then_back(edit pager: Pager) {
  claim succeeds and pager.has_page_of(old pager)

  has_turned = pager.next(measure) catch _ { false }
  if has_turned { pager.previous(refuse) }
}

pub fn back_then_forward(edit pager: Pager) {
  claim succeeds and pager.has_page_of(old pager)

  has_turned = pager.previous(measure) catch _ { false }
  if has_turned { pager.next(refuse) }
}

pub type Turn = forward | back

// A turn to a page that was passed on the way returned false.
pub data Stuck {}

// Makes any turns in any order, and returns how many more of those that were made went forward than
// back. A turn to a new page may fail, but one to a page that was passed can't, and measures
// nothing.
pub fn wander(edit pager: Pager, turns: [Turn]) -> Int {
  claim succeeds and if result == 0 { pager.has_page_of(old pager) }

  // The pages from `first` to `last` have been passed, counting from the one that was on screen.
  var at = 0, first = 0, last = 0
  spec var passed: List<PageId> = [pager.page_id()]
  for turn in turns {
    invariant first <= 0 <= last and first <= at <= last and passed.size == last - first + 1
    invariant passed[at - first] == pager.page_id() and passed[-first] == (old pager).page_id()
    invariant every page in passed { pager.remembers(page) }
    invariant every page in passed {
      passed[0].chapter <= page.chapter <= passed[passed.size - 1].chapter
    }

    invariant every index in 1..passed.size {
      (old pager).are_neighbors(passed[index - 1], passed[index])
    }

    match turn {
      :forward if at < last => {
        prove pager.remembers(passed[at - first + 1])
          and pager.are_neighbors(pager.page_id(), passed[at - first + 1])
        if not pager.next(refuse) { fail Stuck {} }
        at += 1
      }
      :back if at > first => {
        prove pager.remembers(passed[at - first - 1])
          and pager.are_neighbors(passed[at - first - 1], pager.page_id())
        if not pager.previous(refuse) { fail Stuck {} }
        at -= 1
      }
      :forward => if pager.next(measure) catch _ { false } {
        at += 1
        last = at
        spec passed = passed + [pager.page_id()]
      }
      :back => if pager.previous(measure) catch _ { false } {
        at -= 1
        first = at
        spec passed = [pager.page_id()] + passed
      }
    }
  }

  at
}

// Turns the page, closes the book and opens it again, at any size. Returns none if there was no
// page to turn to.
pub fn turn_then_reopen(
  edit pager: Pager,
  turn: Turn,
  take book: Book,
  screen: Screen,
  guess: Size,
  saved_number: Int,
) -> Pager? {
  // The start of the page that was turned to is on screen, so no unread line is skipped.
  claim if succeeds and result is some(again) {
    pager.starts_at(again.anchor()) and again.shows(again.anchor())
  }

  has_turned = match turn {
    :forward => pager.next(measure)
    :back => pager.previous(measure)
  }

  if not has_turned { return none }
  Pager.open(book, pager.anchor(), screen, measure, guess, saved_number)
}

// Makes any turns and jumps, any of which may fail.
pub fn roam(edit pager: Pager, moves: [Move], place: Place) {
  require moves.all(how => how is not :resize(_, _))
  claim pager.keeps_pages_of(old pager) and pager.remembers(pager.page_id())

  // A place that was on screen before is still on the same page.
  claim if (old pager).shows(place) and pager.shows(place) {
    pager.page_id() == (old pager).page_id()
  } by {
    midpage.place_has_one_page(old pager, pager, place)
  }

  for how in moves {
    move(edit pager, how) catch _ {}
  }
}

// The footer before and after a turn forward, if there's a page to turn to.
pub fn footers_of_a_turn(edit pager: Pager) -> (Footer, Footer)? {
  claim if succeeds and result is some((before, after)) {
    after.page_number == before.page_number + 1
  }

  before = pager.footer()
  if pager.next(measure) { (before, pager.footer()) } else { none }
}

// Turns back to the book's first page and on to its last, and counts the pages on the way.
pub fn count_pages(edit pager: Pager) -> (Int, Estimate) {
  claim if succeeds {
    result.1.is_exact and result.1.page_count == result.0 and result.1.page_number == result.0
  }

  while pager.previous(measure) {}
  proof midpage.first_page_is_one(pager)

  var count = 1
  loop {
    // Every page up to this one is remembered, and counted once.
    invariant pager.remembers_text_so_far() and pager.pages_so_far() == count

    spec earlier = pager
    if not pager.next(measure) { break }
    proof midpage.turn_counts_one(earlier, pager)
    count += 1
  }

  proof midpage.last_page_ends_the_count(pager)
  (count, pager.estimate())
}

// Any of the size changes may fail.
pub fn open_then_resize(
  take book: Book,
  anchor: Place,
  first: Screen,
  screens: [Screen],
  guess: Size,
  saved_number: Int,
) -> Pager {
  claim if succeeds { result.shows(anchor) and result.anchor() == anchor }
  claim before Typesetter.lines(request) { request.chapter == anchor.chapter }

  var pager = Pager.open(book, anchor, first, measure, guess, saved_number)
  for screen in screens {
    invariant pager.anchor() == anchor and pager.place_to_keep() == anchor

    pager.resize(screen, measure, guess) catch _ {}
  }

  pager
}

// What each call measures. Lines are only used for the block and the screen that they were measured
// for, and a call succeeds if its anchor is in the book and every block gets good lines. The five
// calls have these laws separately, since one search for all of them is too long for the prover.

spec fn were_measured_for_first(state: Stretch, lines: [Line]) -> Bool {
  last measure(request) returned answer and answer == lines and state.wants_first(request)
}

spec fn were_measured_for_last(state: Stretch, lines: [Line]) -> Bool {
  last measure(request) returned answer and answer == lines and state.wants_last(request)
}

spec fn had_no_good_lines() -> Bool { measure failed _ or stretch.checked_strips failed _ }

pub fn open_book(
  take book: Book,
  anchor: Place,
  screen: Screen,
  guess: Size,
  saved_number: Int,
) -> Pager {
  claim before Stretch.add_first(state, lines) { were_measured_for_first(state, lines) }
  claim before Stretch.add_last(state, lines) { were_measured_for_last(state, lines) }
  claim if fails { (fails NoSuchPlace) or had_no_good_lines() }

  Pager.open(book, anchor, screen, measure, guess, saved_number)
}

pub fn resize(edit pager: Pager, screen: Screen, guess: Size) {
  claim before Typesetter.lines(request) { request.chapter == (old pager).anchor().chapter }
  claim before Stretch.add_first(state, lines) { were_measured_for_first(state, lines) }
  claim before Stretch.add_last(state, lines) { were_measured_for_last(state, lines) }
  claim if fails { had_no_good_lines() }

  pager.resize(screen, measure, guess)
}

pub fn jump(edit pager: Pager, anchor: Place) {
  claim before Typesetter.lines(request) { request.chapter == anchor.chapter }
  claim before Stretch.add_first(state, lines) { were_measured_for_first(state, lines) }
  claim before Stretch.add_last(state, lines) { were_measured_for_last(state, lines) }
  claim if fails { (fails NoSuchPlace) or had_no_good_lines() }

  pager.go_to(anchor, measure)
}

pub fn turn_forward(edit pager: Pager) {
  claim before Typesetter.lines(request) { (old pager).has_next_page_in(request.chapter) }
  claim before Stretch.add_first(state, lines) { were_measured_for_first(state, lines) }
  claim Stretch.add_last never called  // A turn forward only measures onward from its page.
  claim if fails { had_no_good_lines() }

  pager.next(measure)
}

pub fn turn_back(edit pager: Pager) {
  claim before Typesetter.lines(request) { (old pager).has_previous_page_in(request.chapter) }
  claim before Stretch.add_first(state, lines) { were_measured_for_first(state, lines) }
  claim before Stretch.add_last(state, lines) { were_measured_for_last(state, lines) }
  claim if fails { had_no_good_lines() }

  pager.previous(measure)
}

// No call panics or runs forever, as long as the caller's function doesn't.

pub fn outline(block_lengths: [List<Size>]) -> Book {
  claim never panics
  claim terminates

  Book.new(block_lengths)
}

pub fn open(
  take book: Book,
  anchor: Place,
  screen: Screen,
  guess: Size,
  saved_number: Int,
) -> Pager {
  claim never panics
  claim terminates

  Pager.open(book, anchor, screen, measure, guess, saved_number)
}

pub type Move = next | previous | go_to(Place) | resize(Screen, Size)

pub fn move(edit pager: Pager, how: Move) {
  claim never panics
  claim terminates

  match how {
    :next => _ = pager.next(measure)
    :previous => _ = pager.previous(measure)
    :go_to(anchor) => pager.go_to(anchor, measure)
    :resize(screen, guess) => pager.resize(screen, measure, guess)
  }
}

pub fn look(pager: Pager, place: Place) -> (midpage.Page, Place, Bool, Estimate) {
  claim never panics
  claim terminates

  (pager.page(), pager.anchor(), pager.shows(place), pager.estimate())
}

pub fn ask(pager: Pager, place: Place, page_number: Int) -> (Footer, Int, Place) {
  claim never panics
  claim terminates

  (pager.footer(), pager.number_of(place), pager.place_for(page_number))
}
