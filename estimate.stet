// Estimates a book's page count. The remembered pages are counted, and the rest of the text is
// taken to be as dense as they are, along with any guess.

import ./book { Book, Chapter, max_points }
import ./stretch { Screen }
import ./layout { Layout, pages_fit_their_room }
import ./lines { Height }

pub data Estimate {
  page_number: Int,  // Of the page on screen, counting from 1.
  page_count: Int,
  is_exact: Bool,  // Whether all the text is on remembered pages, so that nothing was guessed.
}

// The caller's guess at how much text fills a page weighs as much as this many remembered pages.
const guessed_pages = 10

// The text that's remembered or guessed has `length` positions, and takes `room` of height.
pub type Density { length: Int, room: i128, page_room: Height }
  where length >= 1 and page_room >= 1 and 0 <= room <= i128(length) * i128(page_room)

pub fn Density.of(layouts: Map<Size, Layout>, screen: Screen, guess: Size) -> Density {
  spec total = layouts.entry_list().sum(entry => entry.value.pages.length)
  proved require has_density(layouts, screen)
  claim never panics
  claim result.length == total + 10 * guess

  var length = 0, room: i128 = 0
  for _, layout in layouts {
    invariant length + _rest.entry_list().sum(entry => entry.value.pages.length) == total

    // The layouts that are left can't bring the total down, so adding the next can't overflow.
    invariant 0 <= length <= total
    invariant 0 <= room <= length * screen.page_room()

    proof pages_fit_their_room(layout)
    length += layout.pages.length
    room += layout.pages.room
  }

  if guess > 0 {
    length += guessed_pages * guess
    room += guessed_pages * screen.page_room()
  }

  Density { length, room, page_room: screen.page_room() }
}

// It rounds up, since this text won't share a page with any other.
pub fn Density.pages_for(self, length: Size) -> Int {
  claim never panics
  claim min(length, 1) <= result <= length
  claim length * @room <= result * @length * @page_room
  claim result <= 1 or (result - 1) * @length * @page_room < length * @room

  if length == 0 { return 0 }

  // `length * @room` could overflow even an i128, so whole screens are taken out of the room first.
  (text, page_room) = (i128(length), i128(@page_room))
  (screens, rest) = (@room / page_room, @room % page_room)
  needed = text * screens + divide_up(text * rest, page_room)
  max(Int(divide_up(needed, i128(@length))), 1)
}

// The pages for a chapter's stretches that are before a position, and for those after it.
fn Density.pages_in_stretches(self, layout: Layout, position: Size) -> (Int, Int) {
  claim never panics
  claim 0 <= result.0 and 0 <= result.1 and if layout.stretches.is_empty() { result == (0, 0) }
  claim layout.stretches.size <= result.0 + result.1 <= layout.chapter.end() - layout.pages.length

  var before = 0, after = 0
  for index, stretch in layout.stretches {
    invariant 0 <= before and 0 <= after
    invariant index
      <= before + after
      <= layout.stretches[..index].sum(each => each.end - each.start)

    pages = @pages_for(stretch.length())
    if stretch.start < position { before += pages } else { after += pages }
  }

  (before, after)
}

fn divide_up(amount: i128, divisor: i128) -> i128 {
  require 0 <= amount and 1 <= divisor
  claim (result - 1) * divisor < amount <= result * divisor and 0 <= result <= amount

  if amount == 0 { 0 } else { (amount - 1) / divisor + 1 }
}

// The page on screen is at the index `current` of its chapter's pages. Pager.estimate claims more
// about this.
pub fn of(
  outline: Book,
  layouts: Map<Size, Layout>,
  on_screen: Size,
  current: Size,
  screen: Screen,
  guess: Size,
) -> Estimate {
  proved require are_layouts_of(layouts, outline, screen)
    and current < remembered_in(layouts, on_screen)
  claim 1 <= result.page_number <= result.page_count

  proof remembered_text_fits(outline, layouts, screen, on_screen)
  density = Density.of(layouts, screen, guess)
  var page_number = 0, page_count = 0, is_exact = true
  for number, chapter in outline.chapters {
    invariant 0 <= page_count <= outline.chapters[..number].sum(each => each.end())
    invariant page_count >= least_before(outline, layouts, number)
    invariant is_exact == remembers_chapters_before(outline, layouts, number)
    invariant if is_exact { page_count == remembered_before(layouts, number) }
    invariant if on_screen < number { 1 <= page_number <= page_count }
    invariant if on_screen < number and is_exact {
      page_number == remembered_before(layouts, on_screen) + current + 1
    }

    if layouts.get(number) is some(layout) {
      top = if number == on_screen { layout.pages.at(current).start } else { 0 }
      (before, after) = density.pages_in_stretches(layout, top)
      if number == on_screen { page_number = page_count + before + current + 1 }
      page_count += before + layout.pages.count() + after
      if not layout.stretches.is_empty() { is_exact = false }
    } else if chapter.end() > 0 {
      page_count += density.pages_for(chapter.end())
      is_exact = false
    }
  }

  Estimate { page_number, page_count, is_exact }
}

pub spec fn remembered_in(layouts: Map<Size, Layout>, chapter: Size) -> Int {
  if layouts.get(chapter) is some(layout) { layout.pages.items().size } else { 0 }
}

// How many stretches of a chapter have no pages yet.
pub spec fn stretches_in(layouts: Map<Size, Layout>, chapter: Chapter) -> Int {
  if layouts.get(chapter.number) is some(layout) {
    layout.stretches.size
  } else {
    min(chapter.end(), 1)
  }
}

// These three are about the chapters before `end`.
pub spec fn remembers_chapters_before(outline: Book, layouts: Map<Size, Layout>, end: Int) -> Bool {
  every chapter in outline.chapters {
    chapter.number >= end or stretches_in(layouts, chapter.value) == 0
  }
}

pub spec fn remembered_before(layouts: Map<Size, Layout>, end: Size) -> Int {
  if end == 0 {
    0
  } else {
    remembered_before(layouts, end - 1) + remembered_in(layouts, end - 1)
  }
}

pub spec fn least_before(outline: Book, layouts: Map<Size, Layout>, end: Size) -> Int {
  if end == 0 or end > outline.chapters.size { return 0 }
  least_before(outline, layouts, end - 1)
    + remembered_in(layouts, end - 1)
    + stretches_in(layouts, outline.chapters[end - 1].value)
}

// Whether each layout is of the chapter that has its number, and was cut for this screen.
pub spec fn are_layouts_of(layouts: Map<Size, Layout>, outline: Book, screen: Screen) -> Bool {
  every number, layout in layouts {
    number < outline.chapters.size
      and identical(layout.chapter, outline.chapters[number])
      and layout.screen == screen
  }
}

// Whether the layouts have some pages for this screen, and no more text than a book can.
pub spec fn has_density(layouts: Map<Size, Layout>, screen: Screen) -> Bool {
  1 <= layouts.entry_list().sum(entry => entry.value.pages.length) <= max_points
    and every _, layout in layouts { layout.screen == screen }
}

pub proof fn remembered_text_fits(
  outline: Book,
  layouts: Map<Size, Layout>,
  screen: Screen,
  with_pages: Size,
) {
  require are_layouts_of(layouts, outline, screen) and remembered_in(layouts, with_pages) > 0
  claim has_density(layouts, screen)

  pages_are_no_longer(layouts.entry_list(), outline.chapters.map(chapter => Int(chapter.end())))
}

// The pages of different chapters are together no longer than all the chapters.
proof fn pages_are_no_longer(layouts: [MapEntry<Size, Layout>], lengths: [Int]) {
  require every length in lengths { length >= 0 }
  require every layout in layouts {
    layout.key < lengths.size and layout.value.pages.length <= lengths[layout.key]
  }

  require every later in 0..layouts.size {
    every earlier in 0..later { layouts[earlier].key != layouts[later].key }
  }

  claim layouts.sum(layout => layout.value.pages.length) <= lengths.sum()

  if layouts.last() is some(last) {
    pages_are_no_longer(layouts[..layouts.size - 1], lengths.with_item_at(last.key, 0))
  }
}
