// Works out the steady page numbers, from the holes that holes.stet stores. Each of its three jobs
// has a file in numbering/, and this one has what they share. The laws of the numbers' order are
// `numbers_keep_the_order` and `chapters_keep_the_order`, in proofs/ordering.stet.

part numbering/changes, numbering/first, numbering/questions
part proofs/certainty, proofs/ordering, proofs/tracking

import ./book { Book, chapters_are_in_order, max_points }
import ./estimate {
  Density, are_layouts_of, has_density, least_before, remembered_before, remembered_in,
}
import ./holes {
  Aim, Hole, Holes, one_hole_has, share, spare_in, spares_keep_pace, spare_of_whole_holes,
  spare_up_to,
}
import ./layout {
  Added, Layout, Part, is_on, nothing_is_on_no_pages, page_is_a_part, parts_at_the_ends,
  remembered_text_has_no_stretches,
}
import ./stretch { Cut, Screen }

// What's known of the book at this size. With the stored holes, it decides every number. It borrows
// the pager's outline and layouts, so it costs nothing to make one for each call.
pub type Survey {
  pub readonly outline: read Book,
  pub readonly layouts: read Map<Size, Layout>,
  screen: Screen,
  guess: Size,
}
  claim fit(@layouts, @outline) and has_density(@layouts, @screen)

pub fn Survey.of(outline: Book, layouts: Map<Size, Layout>, screen: Screen, guess: Size) -> Survey {
  proved require are_layouts_of(layouts, outline, screen) and has_density(layouts, screen)
  claim never panics
  claim identical(result.outline, outline) and identical(result.layouts, layouts)

  Survey { outline, layouts, screen, guess }
}

// It takes time in proportion to the chapters that have pages, so it's only worked out if needed.
fn Survey.density(self) -> Density {
  claim never panics
  claim terminates

  Density.of(@layouts, @screen, @guess)
}

// The page or the stretch that has a position.
fn part_at(outline: Book, layouts: Map<Size, Layout>, chapter: Size, position: Size) -> Part {
  require chapter < outline.chapters.size and position < outline.chapters[chapter].end()
  proved require fit(layouts, outline)
  claim never panics
  claim is_part_at(outline, layouts, chapter, position, result)

  layout = layouts.get(chapter)
    else return Part { start: 0, end: outline.chapters[chapter].end(), index: 0 }
  layout.part_at(position)
}

// How far a position's number is past the first one of its part, which has this many spare ones.
fn numbers_into(part: Part, position: Size, spare: Int) -> Int {
  require part.start <= position < part.end and 0 <= spare <= max_points
  claim never panics
  claim 0 <= result <= spare
  claim if spare < part.end - part.start { result <= position - part.start }

  // If the part has at most a spare number for each place, or at least one, then so does each side
  // of the position, give or take one.
  spec before = position - part.start
  spec after = part.end - position
  claim if spare <= before + after { result <= before + 1 and spare - result <= after }
  claim if spare >= before + after { result >= before and spare - result >= after - 1 }

  share(spare + 1, position - part.start, part.end - part.start)
}

// Makes a hole of each stretch of this pageless text, with as many numbers as the estimate gives it
// pages.
fn estimated_holes(outline: Book, density: Density, start: Size, end: Size) -> List<Hole> {
  require start <= end <= outline.end()
  claim never panics
  claim terminates
  claim are_between(result, start, end) and 0 <= spare_in(result) <= end - start

  var holes = List<Hole>()
  if start == end { return holes }

  var done = start
  for chapter in outline.locate(start).0..=outline.locate(end - 1).0 {
    invariant start <= done <= end and are_between(holes, start, done)
    invariant 0 <= spare_in(holes) <= done - start

    next = min(outline.starts[chapter + 1], end)
    if done < next {
      holes.push(Hole { start: done, end: next, spare: density.pages_for(next - done) - 1 })
      done = next
    }
  }

  holes
}

fn estimated_spare(outline: Book, density: Density, start: Size, end: Size) -> Size {
  require start <= end <= outline.end()
  claim never panics
  claim terminates
  claim result <= end - start

  holes = estimated_holes(outline, density, start, end)
  count_spares(holes)[holes.size]
}

fn count_spares(holes: [Hole]) -> List<Int> {
  proved require spare_in(holes) <= max_points
  claim never panics
  claim are_spare_totals(result, holes)

  var totals = List.filled(holes.size + 1, 0)
  for index, hole in holes {
    invariant every at in 0..=index {
      totals[at] == spare_in(holes[..at]) and 0 <= totals[at] <= max_points
    }

    totals[index + 1] = totals[index] + hole.spare
  }

  totals
}

// The claims of all three jobs are written in terms of these definitions, which are never compiled.

pub spec fn pages_in(layouts: Map<Size, Layout>, chapter: Size) -> [Cut] {
  if layouts.get(chapter) is some(layout) { layout.pages.items() } else { [] }
}

// Whether each layout is of the chapter that has its number.
pub spec fn fit(layouts: Map<Size, Layout>, outline: Book) -> Bool {
  every number, layout in layouts {
    number < outline.chapters.size and identical(layout.chapter, outline.chapters[number])
  }
}

// Whether the stored holes and the tail have just the text that's on no page.
pub spec fn are_holes_of(holes: Holes, outline: Book, layouts: Map<Size, Layout>) -> Bool {
  fit(layouts, outline)
    and holes.tail_start <= outline.end()
    and every number in 0..outline.chapters.size {
      match_pages(holes, outline, number, pages_in(layouts, number))
    }
}

pub spec fn match_pages(holes: Holes, outline: Book, chapter: Size, pages: [Cut]) -> Bool {
  opaque
  chapter < outline.chapters.size and every position in 0..outline.chapters[chapter].end() {
    holes.is_pageless(outline.starts[chapter] + position) != is_on(pages, position)
  }
}

// How many of a chapter's pages and stretches are wholly before a position.
pub spec fn parts_before(
  outline: Book,
  layouts: Map<Size, Layout>,
  chapter: Size,
  position: Int,
) -> Int {
  if layouts.get(chapter) is some(layout) { return layout.parts_before(position) }
  Int(outline.chapters.get(chapter) is some(text) and 0 < text.end() <= position)
}

// How many numbers come before a position where a page or a stretch starts or ends.
pub spec fn numbers_before(
  outline: Book,
  layouts: Map<Size, Layout>,
  holes: [Hole],
  chapter: Size,
  position: Int,
) -> Int {
  least_before(outline, layouts, chapter)
    + parts_before(outline, layouts, chapter, position)
    + spare_up_to(holes, (outline.starts.get(chapter) else 0) + position)
}

// Whether the part is the page or the stretch that has the position.
pub spec fn is_part_at(
  outline: Book,
  layouts: Map<Size, Layout>,
  chapter: Size,
  position: Size,
  part: Part,
) -> Bool {
  chapter < outline.chapters.size
    and part.start <= position < part.end
    and if layouts.get(chapter) is some(layout) {
      layout.has_part(part) and every page in layout.pages.items() {
        if page.start <= position < page.end { part.start == page.start and part.end == page.end }
      }
    } else {
      part.start == 0 and part.end == outline.chapters[chapter].end() and part.index == 0
    }
}

// Whether the holes are in order, from `start` up to `end`.
spec fn are_between(holes: [Hole], start: Int, end: Int) -> Bool {
  (every hole in holes { start <= hole.start and hole.end <= end })
    and every later in 0..holes.size {
      every earlier in 0..later { holes[earlier].end <= holes[later].start }
    }
}

spec fn are_spare_totals(totals: [Int], holes: [Hole]) -> Bool {
  totals.size == holes.size + 1
    and every at, total in totals { total == spare_in(holes[..at]) and 0 <= total <= max_points }
}
