// Estimates a book's page count. Pages that were made are counted, and the rest of the text is
// taken to be as dense as all that's been visited at this size.

import ./book { Book, Chapter }
import ./gap { Screen }
import ./lines { Height }
import ./run { Run }

pub data Estimate {
  page_number: Int,  // Of the page on screen, counting from 1.
  page_count: Int,
  is_exact: Bool,  // Whether every page of the book has been made, so that nothing was guessed.
}

// The text that's been visited has `length` positions, and takes `room` of height.
type Density { length: Size, room: i128, page_room: Height }
  where length >= 1 and page_room >= 1 and 0 <= room <= i128(length) * i128(page_room)

fn Density.of(runs: Map<Size, Run>, screen: Screen) -> Density {
  spec total = runs.entry_list().sum(entry => entry.value.sample.length)
  spec have_this_screen = every _, run in runs { run.after.screen == screen }
  claim result.length == total

  var length = 0, room: i128 = 0
  for _, run in runs {
    invariant length + _rest.entry_list().sum(entry => entry.value.sample.length) == total
    invariant length >= runs.size - _rest.size()

    // The runs that are left can't bring the total down, so adding the next can't overflow.
    invariant 0 <= length <= total
    invariant if have_this_screen { 0 <= room <= length * screen.page_room() }

    length += run.sample.length
    room += run.sample.room
  }

  Density { length, room, page_room: screen.page_room() }
}

// It rounds up, since this text won't share a page with any other.
fn Density.pages_for(self, length: Size) -> Int {
  claim never panics
  claim min(length, 1) <= result <= length
  claim length * @room <= result * @length * @page_room
  claim result <= 1 or (result - 1) * @length * @page_room < length * @room

  if length == 0 { return 0 }

  // `length * @room` could overflow even an i128, so whole screens are taken out of the room first.
  (text, page_room) = (i128(length), i128(@page_room))
  (screens, rest) = (@room / page_room, @room % page_room)
  needed = text * screens + divide_up(text * rest, page_room)
  max(Int(divide_up(needed, i128(@length))), 1)
}

fn divide_up(amount: i128, divisor: i128) -> i128 {
  require 0 <= amount and 1 <= divisor
  claim (result - 1) * divisor < amount <= result * divisor and 0 <= result <= amount

  if amount == 0 { 0 } else { (amount - 1) / divisor + 1 }
}

// `runs` has to have the chapter that's on screen. Pager.estimate claims more about this.
pub fn of(outline: Book, runs: Map<Size, Run>, on_screen: Size, screen: Screen) -> Estimate {
  spec is_valid = runs.has(on_screen) and are_runs_of(runs, outline, screen)
  claim if is_valid { 1 <= result.page_number <= result.page_count }

  prove if is_valid {
    runs.entry_list().sum(entry => entry.value.sample.length) <= 1 << 56
  } by {
    samples_are_no_longer(runs.entry_list(), outline.chapters.map(chapter => Int(chapter.end())))
  }

  density = Density.of(runs, screen)
  var page_number = 0, page_count = 0, is_exact = true
  for number, chapter in outline.chapters {
    invariant if is_valid {
      0 <= page_count <= outline.chapters[..number].sum(each => each.end())
    }

    invariant if is_valid { page_count >= least_before(outline, runs, number) }
    invariant if is_valid { is_exact == is_made_before(outline, runs, number) }
    invariant if is_valid and is_exact { page_count == made_before(runs, number) }
    invariant if is_valid and on_screen < number { 1 <= page_number <= page_count }
    invariant if is_valid and on_screen < number and is_exact {
      page_number == made_before(runs, on_screen) + runs[on_screen].current + 1
    }

    if runs.get(number) is some(run) {
      (before, after) = (run.before.end, chapter.end() - run.after.start)
      page_count += density.pages_for(before)
      if number == on_screen { page_number = page_count + run.current + 1 }
      page_count += run.pages.size + density.pages_for(after)
      if before > 0 or after > 0 { is_exact = false }
    } else if chapter.end() > 0 {
      page_count += density.pages_for(chapter.end())
      is_exact = false
    }
  }

  Estimate { page_number, page_count, is_exact }
}

spec fn made_in(runs: Map<Size, Run>, chapter: Size) -> Int {
  if runs.get(chapter) is some(run) { run.pages.size } else { 0 }
}

// How many stretches of a chapter have no pages yet.
pub spec fn gaps_in(runs: Map<Size, Run>, chapter: Chapter) -> Int {
  run = runs.get(chapter.number) else return min(chapter.end(), 1)
  min(run.pages[0].start, 1) + if run.pages[run.pages.size - 1].end < chapter.end() { 1 } else { 0 }
}

// These three are about the chapters before `end`.
pub spec fn is_made_before(outline: Book, runs: Map<Size, Run>, end: Int) -> Bool {
  every chapter in outline.chapters { chapter.number >= end or gaps_in(runs, chapter.value) == 0 }
}

pub spec fn made_before(runs: Map<Size, Run>, end: Size) -> Int {
  if end == 0 { 0 } else { made_before(runs, end - 1) + made_in(runs, end - 1) }
}

pub spec fn least_before(outline: Book, runs: Map<Size, Run>, end: Size) -> Int {
  if end == 0 or end > outline.chapters.size { return 0 }
  least_before(outline, runs, end - 1)
    + made_in(runs, end - 1)
    + gaps_in(runs, outline.chapters[end - 1].value)
}

// Whether each run is of the chapter that has its number, and was cut for this screen.
pub spec fn are_runs_of(runs: Map<Size, Run>, outline: Book, screen: Screen) -> Bool {
  every number, run in runs {
    number < outline.chapters.size
      and identical(run.after.chapter, outline.chapters[number])
      and run.after.screen == screen
  }
}

// The samples of different chapters are together no longer than all the chapters.
proof fn samples_are_no_longer(runs: [MapEntry<Size, Run>], lengths: [Int]) {
  require every length in lengths { length >= 0 }
  require every run in runs {
    run.key < lengths.size and run.value.sample.length <= lengths[run.key]
  }

  require every later in 0..runs.size {
    every earlier in 0..later { runs[earlier].key != runs[later].key }
  }

  claim runs.sum(run => run.value.sample.length) <= lengths.sum()

  if runs.last() is some(last) {
    samples_are_no_longer(runs[..runs.size - 1], lengths.with_item_at(last.key, 0))
  }
}
