// Works out the steady page numbers. holes.stet says how they're kept, and the laws of their order
// are `numbers_keep_the_order` and `chapters_keep_the_order`, in proofs/ordering.stet.

part proofs/certainty, proofs/ordering, proofs/tracking

import ./book { Book, chapters_are_in_order, max_points }
import ./estimate { Density, has_density, least_before, remembered_before, remembered_in }
import ./stretch { Cut, Screen }
import ./holes {
  Aim, Hole, Holes, one_hole_has, share, spare_in, spares_keep_pace, spare_of_whole_holes,
  spare_up_to,
}
import ./layout {
  Added, Layout, Part, remembered_text_has_no_stretches, is_on, nothing_is_on_no_pages,
  page_is_a_part, parts_at_the_ends,
}

pub data Footer {
  page_number: Int,  // Of the page on screen, counting from 1.
  page_count: Int,   // The book's last number.
  is_certain: Bool,  // Whether all the text before the page is on remembered pages.
}

// Running totals, from which any number can be found by a few searches. They're made afresh for
// each question, since the tail's change with the estimate.
pub type Numbering {
  outline: read Book,
  layouts: read Map<Size, Layout>,
  parts: List<Int>,   // The pages and stretches before each chapter, and then in the whole book.
  holes: List<Hole>,  // The stored ones, and then the tail's.
  spares: List<Int>,  // The spare numbers before each hole, and then in the whole book.
  stored: ProofOnly<Holes>,
}
  claim are_holes_of(@stored, @outline, @layouts) and add_tail_to(@holes, @stored, @outline)
  claim are_part_totals(@parts, @outline, @layouts) and are_spare_totals(@spares, @holes)

pub fn Numbering.of(
  outline: Book,
  layouts: Map<Size, Layout>,
  stored: Holes,
  density: Density,
) -> Numbering {
  proved require are_holes_of(stored, outline, layouts)
  claim never panics
  claim terminates
  claim result.is_of(outline, layouts, stored)

  holes = stored.list + estimated_holes(outline, density, stored.tail_start, outline.end())
  Numbering {
    outline,
    layouts,
    parts: count_parts(outline, layouts),
    spares: count_spares(holes),
    holes,
    stored: proof_only(stored),
  }
}

fn count_parts(outline: Book, layouts: Map<Size, Layout>) -> List<Int> {
  proved require fit(layouts, outline)
  claim never panics
  claim are_part_totals(result, outline, layouts)

  var totals = List.filled(outline.starts.size, 0)
  for number, chapter in outline.chapters {
    invariant every at in 0..=number {
      totals[at] == least_before(outline, layouts, at) and 0 <= totals[at] <= outline.starts[at]
    }

    parts = if layouts.get(number) is some(layout) {
      layout.part_count()
    } else {
      min(chapter.end(), 1)
    }

    totals[number + 1] = totals[number] + parts
  }

  totals
}

fn count_spares(holes: [Hole]) -> List<Int> {
  proved require spare_in(holes) <= max_points
  claim never panics
  claim are_spare_totals(result, holes)

  var totals = List.filled(holes.size + 1, 0)
  for index, hole in holes {
    invariant every at in 0..=index {
      totals[at] == spare_in(holes[..at]) and 0 <= totals[at] <= max_points
    }

    totals[index + 1] = totals[index] + hole.spare
  }

  totals
}

// Makes a hole of each stretch of this pageless text, with as many numbers as the estimate gives it
// pages.
fn estimated_holes(outline: Book, density: Density, start: Size, end: Size) -> List<Hole> {
  require start <= end <= outline.end()
  claim never panics
  claim terminates
  claim are_between(result, start, end) and 0 <= spare_in(result) <= end - start

  var holes = List<Hole>()
  if start == end { return holes }

  var done = start
  for chapter in outline.locate(start).0..=outline.locate(end - 1).0 {
    invariant start <= done <= end and are_between(holes, start, done)
    invariant 0 <= spare_in(holes) <= done - start

    next = min(outline.starts[chapter + 1], end)
    if done < next {
      holes.push(Hole { start: done, end: next, spare: density.pages_for(next - done) - 1 })
      done = next
    }
  }

  holes
}

fn estimated_spare(outline: Book, density: Density, start: Size, end: Size) -> Size {
  require start <= end <= outline.end()
  claim never panics
  claim terminates
  claim result <= end - start

  holes = estimated_holes(outline, density, start, end)
  count_spares(holes)[holes.size]
}

// The book's last number.
pub fn Numbering.total(self) -> Int {
  claim never panics
  claim result == @numbers_before(@outline.chapters.size, 0)

  @parts[@outline.chapters.size] + @spares[@holes.size]
}

pub fn Numbering.number_at(self, chapter: Size, position: Size) -> Int {
  require chapter < @outline.chapters.size and position < @outline.chapters[chapter].end()
  claim never panics
  claim @is_number_at(chapter, position, result)

  part = part_at(@outline, @layouts, chapter, position)
  origin = @outline.starts[chapter]
  proof spares_only_grow(@holes, origin + part.start, origin + part.end)
  (before, through) = (@spare_before(origin + part.start), @spare_before(origin + part.end))
  number =
    @parts[chapter] + part.index + before + 1 + numbers_into(part, position, through - before)
  proof part_has_number(self, chapter, position, part, number)
  number
}

// The first point whose number is at least this one.
pub fn Numbering.first_point_with(self, number: Int) -> Size {
  require 1 <= number <= @total()
  claim never panics
  claim terminates
  claim result < @outline.end()

  // The book's last point has its last number.
  var low: Size = 0, high: Size = @outline.end() - 1
  while low < high {
    middle = low + (high - low) / 2
    (chapter, position) = @outline.locate(middle)
    if @number_at(chapter, position) < number { low = middle + 1 } else { high = middle }
  }

  low
}

fn Numbering.spare_before(self, point: Size) -> Int {
  claim never panics
  claim result == spare_up_to(@holes, point) and 0 <= result <= max_points

  proof holes_can_be_searched(@holes, @stored, @outline)
  at = @holes.partition_point(hole => hole.end <= point)
  if @holes.get(at) is some(hole) and hole.start <= point {
    @spares[at] + hole.spare_before(point)
  } else {
    @spares[at]
  }
}

// The page or the stretch that has a position.
fn part_at(outline: Book, layouts: Map<Size, Layout>, chapter: Size, position: Size) -> Part {
  require chapter < outline.chapters.size and position < outline.chapters[chapter].end()
  proved require fit(layouts, outline)
  claim never panics
  claim is_part_at(outline, layouts, chapter, position, result)

  layout = layouts.get(chapter)
    else return Part { start: 0, end: outline.chapters[chapter].end(), index: 0 }
  layout.part_at(position)
}

// How far a position's number is past the first one of its part, which has this many spare ones.
fn numbers_into(part: Part, position: Size, spare: Int) -> Int {
  require part.start <= position < part.end and 0 <= spare <= max_points
  claim never panics
  claim 0 <= result <= spare
  claim if spare < part.end - part.start { result <= position - part.start }

  // If the part has at most a spare number for each place, or at least one, then so does each side
  // of the position, give or take one.
  spec before = position - part.start
  spec after = part.end - position
  claim if spare <= before + after { result <= before + 1 and spare - result <= after }
  claim if spare >= before + after { result >= before and spare - result >= after - 1 }

  share(spare + 1, position - part.start, part.end - part.start)
}

// The number that the caller saved for the page that has this position.
pub data SavedPage { position: Size, number: Int } where number >= 1

// Returns none if the number is damaged. Each earlier page has at least one of the earlier points.
pub fn saved_page(outline: Book, chapter: Size, position: Size, number: Int) -> SavedPage? {
  require chapter < outline.chapters.size

  if not (1 <= number <= outline.starts[chapter] + position + 1) { return none }
  SavedPage { position, number }
}

// The holes of a book whose only pages are the ones added to this chapter. Those take their numbers
// from the saved one, as nearly as the order allows, or else from the estimate.
pub fn first_holes(
  outline: Book,
  layouts: Map<Size, Layout>,
  chapter: Size,
  added: Added?,
  screen: Screen,
  guess: Size,
  saved: SavedPage? = none,
) -> Holes {
  proved require estimate.are_layouts_of(layouts, outline, screen)
    and has_only(layouts, chapter, added)
  proved require if saved is some(page) {
    added is some(pages)
      and pages.start <= page.position < pages.end
      and page.number <= outline.starts[chapter] + page.position + 1
  }

  claim never panics
  claim terminates
  claim are_holes_of(result, outline, layouts)
  claim if saved is some(page) { has_saved_number(outline, layouts, result, chapter, page) }

  pages = added else panic("a new layout had no pages")
  (start, end) = (outline.starts[chapter] + pages.start, outline.starts[chapter] + pages.end)
  spare = if saved is some(page) {
    page.number - lowest_at_first(outline, layouts, chapter, page.position)
  } else {
    estimated_spare(outline, Density.of(layouts, screen, guess), 0, start)
  }

  var holes = Holes.new()
  spec empty = holes
  holes.fill(start, end, 0, :near(spare))
  proof first_pages_are_tracked(outline, layouts, chapter, pages, empty, holes)
  if saved is some(page) {
    proof first_hole_makes_up_the_rest(outline, layouts, holes, chapter, pages, page, spare)
  }

  holes
}

// The lowest number that the order allows for the page that has this position, while no other
// chapter has pages.
fn lowest_at_first(
  outline: Book,
  layouts: Map<Size, Layout>,
  chapter: Size,
  position: Size,
) -> Int {
  require chapter < outline.chapters.size and position < outline.chapters[chapter].end()
  proved require fit(layouts, outline) and every number, _ in layouts { number == chapter }
  claim never panics
  claim result >= 1 and every cut in pages_in(layouts, chapter) {
    if cut.start <= position < cut.end {
      result == lowest_number(outline, layouts, chapter, cut.start)
    }
  }

  // Each earlier chapter that has any text is one stretch.
  stretches = outline.chapters[..chapter].count(earlier => earlier.end() > 0)
  stretches + part_at(outline, layouts, chapter, position).index + 1
}

// The aim of a jump that would give its page the number that this position has now. It only looks
// at the position's own hole, so that a jump doesn't cost as much as a question.
pub fn aim_at(
  outline: Book,
  layouts: Map<Size, Layout>,
  holes: Holes,
  chapter: Size,
  position: Size,
  screen: Screen,
  guess: Size,
) -> Aim {
  require chapter < outline.chapters.size and position < outline.chapters[chapter].end()
  proved require are_holes_of(holes, outline, layouts) and has_density(layouts, screen)
  claim never panics
  claim terminates
  claim result is :near(_) and is_in_reach(result, holes, outline.starts[chapter] + position)

  part = part_at(outline, layouts, chapter, position)
  proof part_is_all_alike(outline, layouts, holes, chapter, position, part)
  (start, end) = (outline.starts[chapter] + part.start, outline.starts[chapter] + part.end)
  if start >= holes.tail_start {
    density = Density.of(layouts, screen, guess)
    before = estimated_spare(outline, density, holes.tail_start, start)
    :near(before + numbers_into(part, position, density.pages_for(end - start) - 1))
  } else if holes.list.get(holes.index_for(start)) is some(hole) and hole.start <= start {
    proof one_hole_has(holes, start, end, holes.index_for(start))

    // The hole's numbers are shared by length before the part, within it and after it.
    proof spares_keep_pace(hole, hole.start, start)
    proof spares_keep_pace(hole, start, end)
    proof spares_keep_pace(hole, end, hole.end)
    before = hole.spare_before(start)
    :near(before + numbers_into(part, position, hole.spare_before(end) - before))
  } else {
    :near(0)  // The position is on a remembered page, so the jump adds none.
  }
}

// Numbers the pages that were added to the chapter that starts at the point `origin`.
pub fn number_pages(edit holes: Holes, origin: Size, added: Added, aim: Aim) {
  spec start = origin + added.start
  spec end = origin + added.end

  proved require can_number(holes, start, end, aim)
  claim never panics
  claim terminates
  claim holes.is_rest_of(old holes, start, end)
  claim if aim is :forward and (start == 0 or not (old holes).is_pageless(start - 1)) {
    spare_up_to(holes.list, start) == spare_up_to(old holes.list, start)
  }

  // The new parts before the wanted page use up some of the numbers that were before it.
  rest = if aim is :near(spare) { Aim.near(spare - added.parts_before) } else { aim }
  holes.fill(origin + added.start, origin + added.end, added.parts, rest)
}

// Numbers the page that a turn forward added to this chapter, and gives any text between it and the
// next remembered page as many numbers as the estimate now does.
pub fn number_afresh(
  edit holes: Holes,
  outline: Book,
  layouts: Map<Size, Layout>,
  chapter: Size,
  added: Added,
  screen: Screen,
  guess: Size,
) {
  require chapter < outline.chapters.size
  spec start = outline.starts[chapter] + added.start

  proved require can_number(holes, start, outline.starts[chapter] + added.end, :forward)
  proved require has_density(layouts, screen) and holes.tail_start <= outline.end()
  claim never panics
  claim terminates
  claim holes.is_rest_of(old holes, start, outline.starts[chapter] + added.end)
  claim spare_up_to(holes.list, start) == spare_up_to(old holes.list, start)

  origin = outline.starts[chapter]
  (at, end) = (holes.index_for(origin + added.start), origin + added.end)
  if holes.list.get(at)?.end is some(next_page) and end < next_page {
    proof one_hole_has(holes, start, end, at)
    spare = estimated_spare(outline, Density.of(layouts, screen, guess), end, next_page)
    holes.fill_afresh(at, end, spare)
  } else {
    number_pages(edit holes, origin, added, :forward)
  }
}

// The claims above are written in terms of these definitions, which are never compiled.

pub spec fn pages_in(layouts: Map<Size, Layout>, chapter: Size) -> [Cut] {
  if layouts.get(chapter) is some(layout) { layout.pages.items() } else { [] }
}

// Whether each layout is of the chapter that has its number.
pub spec fn fit(layouts: Map<Size, Layout>, outline: Book) -> Bool {
  every number, layout in layouts {
    number < outline.chapters.size and identical(layout.chapter, outline.chapters[number])
  }
}

// Whether the stored holes and the tail have just the text that's on no page.
pub spec fn are_holes_of(holes: Holes, outline: Book, layouts: Map<Size, Layout>) -> Bool {
  fit(layouts, outline)
    and holes.tail_start <= outline.end()
    and every number in 0..outline.chapters.size {
      match_pages(holes, outline, number, pages_in(layouts, number))
    }
}

pub spec fn match_pages(holes: Holes, outline: Book, chapter: Size, pages: [Cut]) -> Bool {
  opaque
  chapter < outline.chapters.size and every position in 0..outline.chapters[chapter].end() {
    holes.is_pageless(outline.starts[chapter] + position) != is_on(pages, position)
  }
}

// Whether the added pages are the only ones.
pub spec fn has_only(layouts: Map<Size, Layout>, chapter: Size, added: Added?) -> Bool {
  (every number, _ in layouts { number == chapter })
    and layouts.get(chapter) is some(layout)
    and added is some(pages)
    and layout.has_only(pages)
}

// Whether the aim suits this point. A jump there would leave no more spare numbers than it passes
// points of the tail.
pub spec fn is_in_reach(aim: Aim, holes: Holes, point: Int) -> Bool {
  holes.keeps_bound(aim, point, point + 1, 0)
    and if aim is :near(spare) {
      spare >= 0 and if point >= holes.tail_start { spare <= point - holes.tail_start }
    }
}

// Whether this text had no pages, and the aim is for a point in it.
pub spec fn can_number(holes: Holes, start: Int, end: Int, aim: Aim) -> Bool {
  opaque
  start < end <= max_points
    and holes.are_pageless(start, end)
    and holes.keeps_bound(aim, start, end, 0)
    and if aim is :near(spare) {
      spare >= 0 and if start >= holes.tail_start { spare <= end - holes.tail_start }
    }
}

// How many of a chapter's pages and stretches are wholly before a position.
pub spec fn parts_before(
  outline: Book,
  layouts: Map<Size, Layout>,
  chapter: Size,
  position: Int,
) -> Int {
  if layouts.get(chapter) is some(layout) { return layout.parts_before(position) }
  Int(outline.chapters.get(chapter) is some(text) and 0 < text.end() <= position)
}

// How many numbers come before a position where a page or a stretch starts or ends.
pub spec fn numbers_before(
  outline: Book,
  layouts: Map<Size, Layout>,
  holes: [Hole],
  chapter: Size,
  position: Int,
) -> Int {
  least_before(outline, layouts, chapter)
    + parts_before(outline, layouts, chapter, position)
    + spare_up_to(holes, (outline.starts.get(chapter) else 0) + position)
}

// The lowest number that the order allows for a page that starts at this position.
pub spec fn lowest_number(
  outline: Book,
  layouts: Map<Size, Layout>,
  chapter: Size,
  position: Int,
) -> Int {
  least_before(outline, layouts, chapter) + parts_before(outline, layouts, chapter, position) + 1
}

// Whether the saved page has its number, or else the lowest that the order allows. That doesn't go
// for a page whose number is certain.
pub spec fn has_saved_number(
  outline: Book,
  layouts: Map<Size, Layout>,
  holes: Holes,
  chapter: Size,
  saved: SavedPage,
) -> Bool {
  every cut in pages_in(layouts, chapter) {
    if cut.start <= saved.position < cut.end
        and not remembers_text_before(outline, layouts, chapter, cut.start) {
      numbers_before(outline, layouts, holes.list, chapter, cut.start) + 1
        == max(saved.number, lowest_number(outline, layouts, chapter, cut.start))
    }
  }
}

pub spec fn Numbering.numbers_before(self, chapter: Size, position: Int) -> Int {
  numbers_before(@outline, @layouts, @holes, chapter, position)
}

pub spec fn Numbering.is_of(
  self,
  outline: Book,
  layouts: Map<Size, Layout>,
  stored: Holes,
) -> Bool {
  identical(@outline, outline) and identical(@layouts, layouts) and identical(@stored, stored)
}

// Whether a number is one of those of the page or the stretch that has the position. A page has
// just one, which doesn't depend on the tail.
pub spec fn Numbering.is_number_at(self, chapter: Size, position: Size, number: Int) -> Bool {
  (any part: Part {
    is_part_at(@outline, @layouts, chapter, position, part)
      and @numbers_before(chapter, part.start) < number <= @numbers_before(chapter, part.end)
  })
    and every page in pages_in(@layouts, chapter) {
      if page.start <= position < page.end {
        number == numbers_before(@outline, @layouts, @stored.list, chapter, page.start) + 1
      }
    }
}

// Whether the part is the page or the stretch that has the position.
pub spec fn is_part_at(
  outline: Book,
  layouts: Map<Size, Layout>,
  chapter: Size,
  position: Size,
  part: Part,
) -> Bool {
  chapter < outline.chapters.size
    and part.start <= position < part.end
    and if layouts.get(chapter) is some(layout) {
      layout.has_part(part) and every page in layout.pages.items() {
        if page.start <= position < page.end { part.start == page.start and part.end == page.end }
      }
    } else {
      part.start == 0 and part.end == outline.chapters[chapter].end() and part.index == 0
    }
}

// Whether the holes are in order, from `start` up to `end`.
spec fn are_between(holes: [Hole], start: Int, end: Int) -> Bool {
  (every hole in holes { start <= hole.start and hole.end <= end })
    and every later in 0..holes.size {
      every earlier in 0..later { holes[earlier].end <= holes[later].start }
    }
}

spec fn add_tail_to(holes: [Hole], stored: Holes, outline: Book) -> Bool {
  opaque
  stored.list.size <= holes.size
    and holes[..stored.list.size] == stored.list
    and are_between(holes[stored.list.size..], stored.tail_start, outline.end())
}

spec fn are_part_totals(totals: [Int], outline: Book, layouts: Map<Size, Layout>) -> Bool {
  totals.size == outline.starts.size and every at, total in totals {
    total == least_before(outline, layouts, at) and 0 <= total <= outline.starts[at]
  }
}

spec fn are_spare_totals(totals: [Int], holes: [Hole]) -> Bool {
  totals.size == holes.size + 1
    and every at, total in totals { total == spare_in(holes[..at]) and 0 <= total <= max_points }
}
