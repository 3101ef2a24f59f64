// Checks the steady numbers in drawn sessions. tests/numbers.tests and tests/endnotes.tests have
// cases that were worked out by hand.

import random
import ./drawn_session {
  Outcome, Session, Setup, Step, draw_mixed_book, draw_setup, draw_short_chapters,
}
import ./midpage {
  Estimate, NoSuchPage, Page, Place, Request, density_of, never_counting_afresh, remembered_pages,
}
import ./number_model { Model, Range, Rule }

// Checks each question's answers, and returns the number of each place.
fn check_numbers(session: Session, model: Model, pages: [Range]) -> List<Int> {
  (pager, places, top) = (session.pager, session.setup.places, session.top())
  (numbers, page_count) = model.numbers(density_of(pager))
  expect session.numbers() == numbers

  is_certain = pages.filter(page => page.end <= top).sum(page => page.end - page.first) == top
  expect pager.footer() == Footer { page_number: numbers[top], page_count, is_certain }

  for wanted in 1..=page_count {
    expect pager.place_for(wanted) == places[numbers.partition_point(number => number < wanted)]
  }

  expect pager.place_for(0) fails NoSuchPage { .. }
  expect pager.place_for(page_count + 1) fails NoSuchPage { .. }
  numbers
}

fn check_against_model(setup: Setup, edit rng: random.Rng) {
  var session = setup.open(), model = Model.new(setup.places)
  var rule = if 1 <= setup.saved_number <= setup.anchor + 1 {
    Rule.nearest(setup.saved_number)
  } else {
    Rule.exactly(session.pager.estimate().page_number)
  }

  for step in setup.draw_steps(100, edit rng) {
    (pages, on_screen) = remembered_pages(session.pager)
    model.show(pages, on_screen, rule, density_of(session.pager))
    numbers = check_numbers(session, model, pages)

    number = session.pager.footer().page_number
    if session.make(step.call, step.bad_block) is not :moved {
      expect session.numbers() == numbers
      rule = Rule.exactly(number)
      continue
    }

    rule = match step.call {
      :next => Rule.forward(number + 1)
      :previous => Rule.nearest(number - 1)
      :go_to(index) => Rule.jump(numbers[index])
      :resize(_, _) => {
        model = Model.new(setup.places)
        Rule.exactly(session.pager.estimate().page_number)
      }
    }
  }
}

test "every number of a session is the model's" (seed: u64) {
  var rng = random.new(seed)
  setup = draw_mixed_book(edit rng)
  check_against_model(setup, edit rng)
}

test "so is every number when short pages leave many holes, with few numbers to spare" (seed: u64) {
  var rng = random.new(seed)
  lengths = List.filled_by(1 + rng.below(3), _ => List.filled(50 + rng.below(50), Size(1)))
  guess = 2 + rng.below(12)
  setup = draw_setup(lengths, screen_height: 1, guess, edit rng)
  check_against_model(setup, edit rng)
}

test "so is every number after opening with a saved one, which may be damaged" (seed: u64) {
  var rng = random.new(seed)
  setup = draw_mixed_book(edit rng).with_saved_number(edit rng)
  check_against_model(setup, edit rng)
}

test "so is every number in a book of many short chapters, where turns often count afresh" (
  seed: u64,
) {
  var rng = random.new(seed)
  setup = draw_short_chapters(edit rng).with_saved_number(edit rng)
  check_against_model(setup, edit rng)
}

test "whichever page was looked at, reading into a new chapter leaves the estimate's total" (
  seed: u64,
) {
  var rng = random.new(seed)
  setup = Setup { ..draw_mixed_book(edit rng), anchor: 0 }
  var session = setup.open()
  for index in [rng.below(setup.places.size), 0] { session.make(:go_to(index)) }

  while session.make(:next) is :moved {
    if session.pager.page().starts_chapter {
      expect session.pager.footer().page_count == session.pager.estimate().page_count
    }
  }
}

// All that one call measured, and all but the steady numbers of what it left on screen.
data Sight { outcome: Outcome, asked: List<Request>, page: Page, anchor: Place, estimate: Estimate }

fn sight_of(session: Session, outcome: Outcome) -> Sight {
  Sight {
    outcome,
    asked: session.asked,
    page: session.pager.page(),
    anchor: session.pager.anchor(),
    estimate: session.pager.estimate(),
  }
}

// Makes the same call in two sessions, which may differ only in their steady numbers.
fn make_in_both(edit one: Session, edit other: Session, step: Step) {
  outcomes = (one.make(step.call, step.bad_block), other.make(step.call, step.bad_block))
  expect sight_of(one, outcomes.0) == sight_of(other, outcomes.1)
}

test "a saved number changes no page, anchor or estimate, and nothing that's measured" (seed: u64) {
  var rng = random.new(seed)
  setup = draw_mixed_book(edit rng)
  var saved = setup.with_saved_number(edit rng).open(), plain = setup.open()
  expect sight_of(saved, :moved) == sight_of(plain, :moved)
  for step in setup.draw_steps(60, edit rng) { make_in_both(edit saved, edit plain, step) }
}

test "counting afresh moves no earlier number, and changes no page, estimate or request" (
  seed: u64,
) {
  var rng = random.new(seed)
  setup = Setup { ..draw_short_chapters(edit rng), anchor: 0, guess: rng.below(30) }
  var session = setup.open()
  for _ in 0..40 {
    if rng.below(4) == 0 { session.make(:go_to(rng.below(setup.places.size))) }

    var plain = Session { ..session, pager: never_counting_afresh(session.pager) }
    make_in_both(edit session, edit plain, Step { call: :next })
    expect session.numbers()[..=session.top()] == plain.numbers()[..=session.top()]
  }
}
