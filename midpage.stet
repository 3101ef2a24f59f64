// Makes screen-sized pages forward and backward from any place in a long text, without laying out
// everything that comes before it.
//
// Each call that may need a new page takes `measure`, which returns the lines of one block. If that
// fails, or its lines don't cover the block, the call fails and the same page stays on screen.

pub module

part target, proofs/counting, proofs/keeping

import ./book
import ./estimate
import ./holes { Aim, Holes }
import ./layout { Approach, Found, Layout, first_pages_are_all, only_page_with, pages_at_the_ends }
import ./lines
import ./numbering { Numbering, Survey, added_text_was_pageless, pages_are_tracked }
import ./stretch

pub type Book = book.Book
pub type BookTooLong = book.BookTooLong
pub type Place = book.Place
pub type Span = book.Span
pub type BadLines = stretch.BadLines
pub type Request = stretch.Request
pub type Screen = stretch.Screen
pub type Estimate = estimate.Estimate
pub type Flaw = lines.Flaw
pub type Height = lines.Height
pub type Line = lines.Line
pub type Footer = numbering.Footer

// What to draw. A page has text from only one chapter, and a span for each block that it touches.
pub data Page {
  chapter: Size,
  spans: List<Span>,
  height: Height,  // Of its lines. It's only more than the screen's if one line is.
  starts_chapter: Bool,
  ends_chapter: Bool,
}

pub data NoSuchPlace { place: Place }

NoSuchPlace is Shown {
  fn text(self) -> Text {
    "the book has no offset {@place.offset} in block {@place.block} of chapter {@place.chapter}"
  }
}

pub data NoSuchPage { page_number: Int, page_count: Int }

NoSuchPage is Shown {
  fn text(self) -> Text {
    "the book has no page {@page_number}, only 1 to {@page_count}"
  }
}

// A book that's open at a page.
pub type Pager {
  outline: Book,
  pub readonly screen: Screen,
  guess: Size,                 // At how much text fills a page at this size, or 0 if there's none.
  layouts: Map<Size, Layout>,  // The remembered pages, by chapter.
  holes: Holes,                // Between those pages, which is what keeps their numbers steady.
  opened_chapter: Size,        // Where the book was opened or last resized.
  chapter: Size,               // The one on screen.
  current: Size,               // The index of the page on screen, among that chapter's.
  target: Target,              // Decides which place is saved, and which a size change keeps.
} where chapter < outline.chapters.size
  claim @layouts.has(@chapter) and @current < @layouts[@chapter].pages.items().size
  claim estimate.are_layouts_of(@layouts, @outline, @screen)
  claim numbering.are_holes_of(@holes, @outline, @layouts)

// Opens a book at a page that shows the anchor. Only the blocks around it are measured.
//
// `guess` is about how much text fills a page, in the unit of the blocks' lengths, and 0 is none.
// It only steadies the estimate, which can otherwise be hundreds of times too high on a cover.
//
// `saved_number` is the footer's number when the anchor was saved, if the screen and the type size
// are still the same. The steady numbers start from it, as nearly as their order allows. One that's
// below 1, or too high for the text before the anchor, is none.
pub fn Pager.open<E>(
  take outline: Book,
  anchor: Place,
  screen: Screen,
  measure: fn(Request) -> List<Line> fails E,
  guess: Size = 0,
  saved_number: Int = 0,
) -> Pager fails E | NoSuchPlace | BadLines {
  claim if succeeds {
    identical(result.outline, old outline) and result.screen == screen and result.guess == guess
  }

  claim if succeeds {
    result.shows(anchor) and result.anchor() == anchor and result.place_to_keep() == anchor
  }

  claim (fails NoSuchPlace) == not (old outline).has_place(anchor)

  // The page has the saved number, unless that's damaged or the order needs another.
  claim if succeeds
      and result.can_save(anchor, saved_number)
      and not result.remembers_earlier_text() {
    result.number_shown() == max(saved_number, result.lowest_number())
  }

  if outline.position_of(anchor) is none { fail NoSuchPlace { place: anchor } }

  FirstPages { layouts, holes, current } =
    first_pages(outline, anchor, screen, measure, guess, saved_number)
  Pager {
    outline,
    screen,
    guess,
    layouts,
    holes,
    opened_chapter: anchor.chapter,
    chapter: anchor.chapter,
    current,
    target: Target { place: anchor },
  }
}

// The page that's on screen.
pub fn Pager.page(self) -> Page {
  // It has just the characters that `shows` says are on screen, with each block's in one span.
  claim result.chapter == @chapter
  claim every index, span in result.spans { span.block == result.spans[0].block + index }
  claim every place: Place {
    if place.chapter == @chapter and @outline.has_character_at(place) {
      @shows(place) == book.includes(result.spans, place.block, place.offset)
    }
  }

  // A block has a span just when some of it is on screen, even a picture that has no characters.
  claim every place: Place {
    if @shows(place) { 0 <= place.block - result.spans[0].block < result.spans.size }
  }

  claim every span in result.spans {
    @shows(Place { chapter: @chapter, block: span.block, offset: span.start })
      and span.start <= span.end
      and @outline.has_place(Place { chapter: @chapter, block: span.block, offset: span.end })
  }

  claim result.starts_chapter == @shows(Place { chapter: @chapter })
  claim every place: Place {
    if place.chapter == @chapter and @outline.ends_chapter_at(place) {
      result.ends_chapter == @shows(place)
    }
  }

  // Its height is that of its lines. They fit the screen, unless only one of them has any height.
  claim result.height == @lines_shown().sum(line => line.height)
  claim result.height <= @screen.height or @lines_shown().count(line => line.height > 0) == 1

  // A line with no height is never parted from the line after it, so it's with the next visible
  // one.
  claim result.ends_chapter or lines.ends_visibly(@lines_shown())

  chapter = @outline.chapters[@chapter]
  cut = @cut()
  Page {
    chapter: @chapter,
    spans: chapter.spans(cut.start, cut.end),
    height: cut.height,
    starts_chapter: cut.start == 0,
    ends_chapter: cut.end == chapter.end(),
  }
}

// Whether a place is on the page that's on screen. Each place in the book is on exactly one page.
pub fn Pager.shows(self, place: Place) -> Bool {
  place.chapter == @chapter
    and @outline.position_of(place) is some(position)
    and @cut().start <= position < @cut().end
}

// Which page is on screen, and how many the book has. It measures nothing, and takes time in
// proportion to the number of chapters, and of stretches between their pages.
pub fn Pager.estimate(self) -> Estimate {
  claim never panics
  claim terminates
  spec chapter_count = @outline.chapters.size

  // It's exact just when all the text is on pages, and then counts those. Until then, it also
  // counts at least a page for each stretch of text that has none.
  claim result.is_exact == estimate.remembers_chapters_before(@outline, @layouts, chapter_count)
  claim result.is_exact == @remembers_all_text() by { no_stretches_means_all_text(self) }
  claim if result.is_exact {
    result.page_count == estimate.remembered_before(@layouts, chapter_count)
      and result.page_number == @pages_so_far()
  }

  claim result.page_count >= estimate.least_before(@outline, @layouts, chapter_count)
  claim 1 <= result.page_number <= result.page_count

  estimate.of(@outline, @layouts, @chapter, @current, @screen, @guess)
}

// The number of the page on screen, and the book's last one. Unlike the estimate's, this number
// rises by one with each turn forward. It measures nothing, and takes about as long as the
// estimate.
pub fn Pager.footer(self) -> Footer {
  claim never panics
  claim terminates
  spec chapter_count = @outline.chapters.size

  claim result.page_number == @number_shown()
  claim result.page_count == @numbers().numbers_before(chapter_count, 0)

  // A certain number counts the pages up to this one, and with all the text remembered, the total
  // counts them all.
  claim result.is_certain
    == numbering.remembers_text_before(@outline, @layouts, @chapter, @cut().start)
  claim if result.is_certain { result.page_number == @pages_so_far() }
  claim if @remembers_all_text() {
    result.page_count == estimate.remembered_before(@layouts, chapter_count)
  }

  numbers = @numbers()
  proof numbering.certain_number_is_true(@outline, @layouts, @holes, @chapter, @current)
  prove if @remembers_all_text() {
    numbers.numbers_before(chapter_count, 0) == estimate.remembered_before(@layouts, chapter_count)
  } by {
    no_stretches_means_all_text(self)
    numbering.exact_total_is_true(numbers)
  }

  top = @cut().start
  Footer {
    page_number: numbers.number_at(@chapter, top),
    page_count: numbers.total(),
    is_certain: @holes.index_for(@outline.starts[@chapter] + top) == 0,
  }
}

// A place's number, as for a table of contents. Every place on screen has the footer's.
pub fn Pager.number_of(self, place: Place) -> Int fails NoSuchPlace {
  claim never panics
  claim terminates
  claim fails == not @outline.has_place(place)
  claim if @shows(place) { succeeds and result == @number_shown() }
  claim if succeeds and @outline.position_of(place) is some(position) {
    @numbers().is_number_at(place.chapter, position, result)
  }

  position = @outline.position_of(place) else fail NoSuchPlace { place }
  @numbers().number_at(place.chapter, position)
}

// The first place whose number is at least this one, to preview or to jump to.
pub fn Pager.place_for(self, page_number: Int) -> Place fails NoSuchPage {
  claim never panics
  claim terminates
  claim succeeds == (1 <= page_number <= @footer().page_count)
  claim if succeeds { @outline.has_place(result) }

  numbers = @numbers()
  page_count = numbers.total()
  if not (1 <= page_number <= page_count) { fail NoSuchPage { page_number, page_count } }

  (chapter, position) = @outline.locate(numbers.first_point_with(page_number))
  @outline.place_at(chapter, position)
}

// Turns to the next page. On the book's last page, it returns false and stays there.
//
// A turn that makes a chapter's first page may count the text up to the next remembered page
// afresh, and then takes about as long as the estimate.
pub fn Pager.next<E>(edit self, measure: fn(Request) -> List<Line> fails E) -> ignorable Bool
    fails E | BadLines {
  claim if succeeds { result == not (old self).is_on_last_page() }
  claim if succeeds and result { @follows(old self) } else { @has_page_of(old self) }
  claim if succeeds and result { @starts_at(@anchor()) } else { @anchor() == (old self).anchor() }
  claim if succeeds and result { @number_shown() == (old self).number_shown() + 1 }

  // If the next page is remembered, it's shown again, whatever `measure` would do.
  claim @keeps_pages_of(old self)
  claim every page: PageId {
    if (old self).remembers(page) and (old self).are_neighbors((old self).page_id(), page) {
      succeeds and result and @page_id() == page
    }
  }

  claim if succeeds {
    if result { @is_one_step_from(old self) } else { identical(self, old self) }
  }

  proof numbering.page_is_in_no_hole(@outline, @layouts, @holes, @chapter, @current)
  end = @cut().end
  if end < @outline.chapters[@chapter].end() {
    prove @has_next_page_in(@chapter)  // For the law about what a turn measures.
    @move_to(@chapter, end, :turn_forward, measure)
  } else {
    chapter = @outline.chapter_after(@chapter) else return false
    prove @has_next_page_in(chapter)  // Likewise.
    proof numbering.empty_chapters_have_no_numbers(
      @outline, @layouts, @holes.list, @chapter, chapter,
    )
    prove every page: PageId {
      if @remembers(page) and @are_neighbors(@page_id(), page) { page.chapter == chapter }
    }

    @move_to(chapter, 0, :turn_forward, measure)
  }

  @target.has_turned = true
  proof next_page_has_next_number(old self, self)
  true
}

// Turns to the previous page. On the book's first page, it returns false and stays there.
pub fn Pager.previous<E>(edit self, measure: fn(Request) -> List<Line> fails E) -> ignorable Bool
    fails E | BadLines {
  claim if succeeds { result == not (old self).is_on_first_page() }
  claim if succeeds and result { (old self).follows(self) } else { @has_page_of(old self) }
  claim if succeeds and result { @starts_at(@anchor()) } else { @anchor() == (old self).anchor() }

  // If the previous page is remembered, it's shown again, whatever `measure` would do.
  claim @keeps_pages_of(old self)
  claim every page: PageId {
    if (old self).remembers(page) and (old self).are_neighbors(page, (old self).page_id()) {
      succeeds and result and @page_id() == page
    }
  }

  proof numbering.page_is_in_no_hole(@outline, @layouts, @holes, @chapter, @current)
  start = @cut().start
  if start > 0 {
    prove @has_previous_page_in(@chapter)  // For the law about what a turn measures.
    @move_to(@chapter, start - 1, :turn_back, measure)
  } else {
    chapter = @outline.chapter_before(@chapter) else return false
    prove @has_previous_page_in(chapter)  // Likewise.
    proof numbering.empty_chapters_have_no_numbers(
      @outline, @layouts, @holes.list, chapter, @chapter,
    )
    @move_to(chapter, @outline.chapters[chapter].end() - 1, :turn_back, measure)
  }

  @target.has_turned = true
  true
}

// Jumps to a page that shows the anchor, as for a link or a search result.
pub fn Pager.go_to<E>(edit self, anchor: Place, measure: fn(Request) -> List<Line> fails E)
    fails E | NoSuchPlace | BadLines {
  claim if succeeds {
    @shows(anchor) and @anchor() == anchor and @place_to_keep() == anchor
  }

  claim if fails { @has_page_of(old self) and @anchor() == (old self).anchor() }
  claim (fails NoSuchPlace) == not @outline.has_place(anchor)
  claim identical(@outline, old @outline) and @screen == old @screen and @guess == old @guess

  // If a remembered page has the anchor, it's shown again, whatever `measure` would do.
  claim @keeps_pages_of(old self)
  claim every page: PageId {
    if (old self).remembers(page)
        and page.chapter == anchor.chapter
        and @outline.position_of(anchor) is some(position)
        and page.cut.start <= position < page.cut.end {
      succeeds and @page_id() == page
    }
  }

  position = @outline.position_of(anchor) else fail NoSuchPlace { place: anchor }
  @move_to(anchor.chapter, position, :jump, measure)
  @target = Target { place: anchor }
}

// Forgets every page, and makes a new one around the reader's place. That's the last place that was
// opened at, jumped to or kept, if it's on screen, and otherwise the start of the page.
//
// Call it when the screen changes, and also when `measure` would give new answers, as it does for
// another type size or font. `guess` is as for `open`, and takes the place of the last one even if
// it's left out.
pub fn Pager.resize<E>(
  edit self,
  screen: Screen,
  measure: fn(Request) -> List<Line> fails E,
  guess: Size = 0,
) fails E | BadLines {
  claim @place_to_keep() == (old self).place_to_keep() and identical(@outline, old @outline)
  claim if succeeds { @anchor() == @place_to_keep() }
  claim if succeeds { @screen == screen and @guess == guess } else { identical(self, old self) }
  claim if succeeds {
    every number, _ in @layouts { number == @chapter }
  }

  kept = @place_to_keep()
  FirstPages { layouts, holes, current } = first_pages(@outline, kept, screen, measure, guess)
  @layouts = layouts
  @holes = holes
  @current = current
  @opened_chapter = @chapter
  @screen = screen
  @guess = guess

  // The target isn't moved to the top of its new page, or it would drift with each change.
  @target = Target { place: kept }
}

// All that a book has at a new size. `current` is the index of the page to show.
data FirstPages { layouts: Map<Size, Layout>, holes: Holes, current: Size }

// Makes the pages around a place that's in the book, and numbers them. The other parameters are
// as for `open`.
fn first_pages<E>(
  outline: Book,
  place: Place,
  screen: Screen,
  measure: fn(Request) -> List<Line> fails E,
  guess: Size,
  saved_number: Int = 0,
) -> FirstPages {
  require outline.position_of(place) is not none
  claim if succeeds {
    every number, _ in result.layouts { number == place.chapter }
  }

  position = outline.position_of(place) else panic("the place is in the book")
  var layout = Layout.new(outline.chapters[place.chapter], screen), layouts = Map<Size, Layout>()

  // This spares each law about what's measured a search.
  prove layout.chapter.number == place.chapter
  spec empty = layout
  Found { index: current, added } = layout.page_for(position, :nearest, measure)
  proof first_pages_are_all(empty, layout, position, added)
  layouts[place.chapter] = layout

  proof estimate.remembered_text_fits(outline, layouts, screen, place.chapter)
  survey = Survey.of(outline, layouts, screen, guess)
  saved = numbering.saved_page(outline, place.chapter, position, saved_number)
  holes = numbering.first_holes(survey, place.chapter, added, saved)
  FirstPages { layouts, holes, current }
}

fn Pager.cut(self) -> stretch.Cut { @layouts[@chapter].pages.at(@current) }

fn Pager.numbers(self) -> Numbering {
  claim never panics
  claim terminates
  claim result.is_of(@outline, @layouts, @holes)

  Numbering.of(@survey(), @holes)
}

fn Pager.survey(self) -> Survey {
  claim never panics
  claim identical(result.outline, @outline) and identical(result.layouts, @layouts)

  proof estimate.remembered_text_fits(@outline, @layouts, @screen, @chapter)
  Survey.of(@outline, @layouts, @screen, @guess)
}

// How the reader gets to another page.
type Motion = turn_forward | turn_back | jump

// Shows the page that has this position. If there's none yet, it makes and numbers one.
fn Pager.move_to<E>(
  edit self,
  chapter: Size,
  position: Size,
  motion: Motion,
  measure: fn(Request) -> List<Line> fails E,
) {
  require chapter < @outline.chapters.size and position < @outline.chapters[chapter].end()
  proved require @can_reach(motion, chapter, position)
  claim @has_settings_of(old self)
  claim if fails { @has_page_of(old self) }
  claim if succeeds {
    @chapter == chapter and @cut().start <= position < @cut().end
  }

  claim if succeeds and chapter == old @chapter {
    (if position == (old self).cut().end { @cut().start == position })
      and if position == (old self).cut().start - 1 { @cut().end == position + 1 }
  }

  // A page that has the position is shown again as it was. No page is forgotten.
  claim @keeps_pages_of(old self)
  claim every page: PageId {
    if (old self).remembers(page)
        and page.chapter == chapter
        and page.cut.start <= position < page.cut.end {
      succeeds and @page_id() == page
    }
  }

  claim if succeeds
      and position == (if chapter == old @chapter { (old self).cut().end } else { 0 }) {
    @is_one_step_from(old self)
  }

  claim if succeeds
      and motion is :turn_forward
      and numbering.follows_page(@outline, old @holes, chapter, position) {
    @counts_as_many_before(old self, chapter, position)
  }

  approach = @approach_for(motion, chapter)
  aim = @aim_for(motion, chapter, position)
  is_afresh = @counts_afresh(motion, chapter)

  edit layout =
    @layouts.get_or_insert_by(chapter, () => Layout.new(@outline.chapters[chapter], @screen))
  prove layout.chapter.number == chapter  // This spares each law about what's measured a search.
  spec (text, known, stored, before) = (@outline, old @layouts, @holes, layout)
  found = layout.page_for(position, approach, measure)
  if found.added is some(added) {
    spec after = @layouts[chapter]
    proof added_text_was_pageless(text, known, stored, chapter, before, after, position, added, aim)
    if is_afresh {
      proof estimate.remembered_text_fits(@outline, @layouts, @screen, chapter)
      survey = Survey.of(@outline, @layouts, @screen, @guess)
      numbering.number_afresh(edit @holes, survey, chapter, added)
    } else {
      numbering.number_pages(edit @holes, @outline.starts[chapter], added, aim)
    }

    proof pages_are_tracked(text, known, @layouts, stored, @holes, chapter, before, position, added)
  }

  @current = found.index
  @chapter = chapter
}

// A turn back within a chapter goes on from the page that it leaves. Any other turn makes the page
// that a jump would.
fn Pager.approach_for(self, motion: Motion, chapter: Size) -> Approach {
  if motion is :turn_back and chapter == @chapter { :from_next_page } else { :nearest }
}

// Which numbers the new pages should take.
fn Pager.aim_for(self, motion: Motion, chapter: Size, position: Size) -> Aim {
  require chapter < @outline.chapters.size and position < @outline.chapters[chapter].end()
  proved require @can_reach(motion, chapter, position)
  claim never panics
  claim terminates
  claim (result is :forward) == (motion is :turn_forward)
  claim numbering.is_in_reach(result, @holes, @outline.starts[chapter] + position)

  match motion {
    :turn_forward => :forward
    :turn_back => :back
    :jump => numbering.aim_at(@survey(), @holes, chapter, position)
  }
}

// Whether a new page has the text after it counted afresh, up to the next remembered page. That
// lets the total catch up after a look at an endnote. It costs about as much as an estimate, so
// it's only done on turning forward into another chapter. It isn't done before the page that the
// book was opened or resized at, where it would move a saved number.
fn Pager.counts_afresh(self, motion: Motion, chapter: Size) -> Bool {
  motion is :turn_forward and chapter != @chapter and chapter > @opened_chapter
}

// The claims above are written in terms of these definitions, which are never compiled.

// Whether a turn's position is next to a remembered page. Going back within a chapter, that's the
// one on screen.
spec fn Pager.can_reach(self, motion: Motion, chapter: Size, position: Size) -> Bool {
  @outline.starts.get(chapter) is some(origin) and match motion {
    :turn_forward => not @holes.is_pageless(origin + position - 1)
    :turn_back => {
      not @holes.is_pageless(origin + position + 1)
        and if chapter == @chapter { position == @cut().start - 1 }
    }
    :jump => true
  }
}

spec fn Pager.lines_shown(self) -> [lines.Strip] { @cut().lines }

internal spec fn Pager.has_book_of(self, other: Pager) -> Bool {
  identical(@outline, other.outline)
}

internal spec fn Pager.has_settings_of(self, other: Pager) -> Bool {
  identical(@outline, other.outline)
    and @screen == other.screen
    and @guess == other.guess
    and @target.place == other.target.place
}

// Whether the two show the same page, and a size change would keep the same place.
internal spec fn Pager.has_page_of(self, other: Pager) -> Bool {
  @has_settings_of(other) and @chapter == other.chapter and @cut() == other.cut()
}

// How many numbers come before a position that's at one end of a page.
spec fn Pager.numbers_before(self, chapter: Size, position: Int) -> Int {
  numbering.numbers_before(@outline, @layouts, @holes.list, chapter, position)
}

// The number that follows those of all the pages and stretches before the page on screen.
internal spec fn Pager.number_shown(self) -> Int {
  opaque
  @numbers_before(@chapter, @cut().start) + 1
}

// The number that the page on screen would have, if each stretch before it had only one.
spec fn Pager.lowest_number(self) -> Int {
  numbering.lowest_number(@outline, @layouts, @chapter, @cut().start)
}

spec fn Pager.remembers_earlier_text(self) -> Bool {
  numbering.remembers_text_before(@outline, @layouts, @chapter, @cut().start)
}

// Whether a number is from 1 up to one more than the length of the text before the anchor.
spec fn Pager.can_save(self, anchor: Place, number: Int) -> Bool {
  @outline.position_of(anchor) is some(position)
    and 1 <= number <= @outline.starts[anchor.chapter] + position + 1
}

// How many pages are remembered, from the start of the book through the one on screen.
internal spec fn Pager.pages_so_far(self) -> Int {
  estimate.remembered_before(@layouts, @chapter) + @current + 1
}

// Whether no other chapter's pages changed, and a turn within this one counted one page and left
// no new stretch behind it.
internal spec fn Pager.is_one_step_from(self, earlier: Pager) -> Bool {
  (every other: Size {
    other == @chapter or identical(@layouts.get(other), earlier.layouts.get(other))
  })
    and if @chapter != earlier.chapter {
      @current == 0 and @layouts[@chapter].remembers_text_before(@cut().end)
    } else {
      @current == earlier.current + 1
        and if earlier.layouts[@chapter].remembers_text_before(earlier.cut().end) {
          @layouts[@chapter].remembers_text_before(@cut().end)
        }
    }
}

internal spec data PageId { chapter: Size, cut: stretch.Cut }

internal spec fn Pager.page_id(self) -> PageId { PageId { chapter: @chapter, cut: @cut() } }

internal spec fn Pager.remembers(self, page: PageId) -> Bool {
  claim if result {
    page.chapter < @outline.chapters.size
      and page.cut.start < page.cut.end <= @outline.chapters[page.chapter].end()
  }

  @layouts.get(page.chapter) is some(layout) and layout.has(page.cut)
}

// Whether each position of each chapter is on a remembered page.
spec fn Pager.remembers_all_text(self) -> Bool {
  opaque
  every number, chapter in @outline.chapters {
    chapter.end() == 0 or (@layouts.get(number) is some(layout) and layout.remembers_all_text())
  }
}

// Whether no page was forgotten.
internal spec fn Pager.keeps_pages_of(self, earlier: Pager) -> Bool {
  every page: PageId {
    if earlier.remembers(page) { @remembers(page) }
  }
}

// Whether the later page begins exactly where the earlier one ends.
internal spec fn Pager.are_neighbors(self, earlier: PageId, later: PageId) -> Bool {
  if later.chapter == earlier.chapter {
    later.cut.start == earlier.cut.end
  } else {
    earlier.chapter < later.chapter < @outline.chapters.size
      and earlier.cut.end == @outline.chapters[earlier.chapter].end()
      and @outline.is_empty_between(earlier.chapter, later.chapter)
      and later.cut.start == 0
  }
}

internal spec fn Pager.follows(self, earlier: Pager) -> Bool {
  @has_settings_of(earlier) and @are_neighbors(earlier.page_id(), @page_id())
}

spec fn Pager.is_at_chapter_end(self) -> Bool { @cut().end == @outline.chapters[@chapter].end() }

spec fn Pager.is_on_first_page(self) -> Bool {
  @cut().start == 0 and @outline.is_empty_between(-1, @chapter)
}

spec fn Pager.is_on_last_page(self) -> Bool {
  @is_at_chapter_end() and @outline.is_empty_between(@chapter, @outline.chapters.size)
}

internal spec fn Pager.has_next_page_in(self, chapter: Int) -> Bool {
  opaque
  if @is_at_chapter_end() {
    @chapter < chapter and @outline.is_empty_between(@chapter, chapter)
  } else {
    chapter == @chapter
  }
}

internal spec fn Pager.has_previous_page_in(self, chapter: Int) -> Bool {
  opaque
  if @cut().start == 0 {
    chapter < @chapter and @outline.is_empty_between(chapter, @chapter)
  } else {
    chapter == @chapter
  }
}
