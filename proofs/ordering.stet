// Why the numbers keep their order.

part of numbering

proof fn hole_spares_only_grow(hole: Hole, start: Int, end: Int) {
  require start <= end
  claim hole.spare_up_to(start) <= hole.spare_up_to(end)
}

proof fn spares_only_grow(holes: [Hole], start: Int, end: Int) {
  require start <= end
  claim spare_up_to(holes, start) <= spare_up_to(holes, end)

  if holes.last() is some(last) {
    hole_spares_only_grow(last, start, end)
    spares_only_grow(holes[..holes.size - 1], start, end)
  }
}

proof fn holes_can_be_searched(holes: [Hole], kept: Holes, outline: Book) {
  require add_tail_to(holes, kept, outline) and kept.tail_start <= outline.end()
  claim are_between(holes, 0, outline.end())
  claim kept.list.size <= holes.size and every at, hole in holes {
    if at < kept.list.size { hole == kept.list[at] } else { hole.start >= kept.tail_start }
  }
}

proof fn spare_at_a_point(holes: [Hole], point: Size, at: Size) {
  require are_between(holes, 0, 1 << 56) and at <= holes.size
  require every index, hole in holes { (hole.end <= point) == (index < at) }
  claim spare_up_to(holes, point)
    == spare_in(holes[..at]) + if at < holes.size { holes[at].spare_up_to(point) } else { 0 }

  if at + 1 < holes.size {
    spare_at_a_point(holes[..holes.size - 1], point, at)
  } else {
    spare_of_whole_holes(holes[..at], point, at)
  }
}

proof fn nothing_is_after_the_end(numbers: Numbering) {
  spec count = numbers.outline.chapters.size

  claim numbers.numbers_before(count, 0)
    == numbers.parts[count] + numbers.spares[numbers.holes.size]

  holes_can_be_searched(numbers.holes, numbers.kept, numbers.outline)
  spare_of_whole_holes(numbers.holes, numbers.outline.end(), numbers.holes.size)
}

proof fn numbers_need_text(numbers: Numbering) {
  claim if numbers.outline.end() == 0 { numbers.holes.is_empty() }

  holes_can_be_searched(numbers.holes, numbers.kept, numbers.outline)
  if numbers.holes.first() is some(hole) { prove hole.end <= numbers.outline.end() }
}

// No spare number falls on a page, and none of the tail's is before one.
proof fn page_has_no_spares(
  outline: Book,
  layouts: Map<Size, Layout>,
  kept: Holes,
  holes: [Hole],
  chapter: Size,
  index: Size,
) {
  require are_holes_of(kept, outline, layouts) and add_tail_to(holes, kept, outline)
  require chapter < outline.chapters.size and index < pages_in(layouts, chapter).size

  spec page = pages_in(layouts, chapter)[index]
  spec start = outline.starts[chapter] + page.start
  spec end = outline.starts[chapter] + page.end

  claim spare_up_to(holes, start) == spare_up_to(kept.list, start)
  claim spare_up_to(holes, end) == spare_up_to(kept.list, start)

  page_is_seen(outline, layouts, kept, chapter, index)
  holes_can_be_searched(holes, kept, outline)
  count = kept.list.find_where(hole => hole.end > start) else kept.list.size
  spare_of_whole_holes(kept.list, start, count)
  spare_of_whole_holes(holes, start, count)
  spare_of_whole_holes(holes, end, count)
  prove holes[..count] == kept.list[..count]
}

proof fn part_has_number(
  numbers: Numbering,
  chapter: Size,
  position: Size,
  part: Part,
  number: Int,
) {
  require is_part_at(numbers.outline, numbers.layouts, chapter, position, part)
  require numbers.numbers_before(chapter, part.start)
    < number
    <= numbers.numbers_before(chapter, part.end)
  claim numbers.is_number_at(chapter, position, number)

  pages = pages_in(numbers.layouts, chapter)
  prove every index, page in pages {
    if page.start <= position < page.end {
      number
        == numbers_before(numbers.outline, numbers.layouts, numbers.kept.list, chapter, page.start)
          + 1
    }
  } by {
    page_has_no_spares(
      numbers.outline, numbers.layouts, numbers.kept, numbers.holes, chapter, index,
    )
  }
}

// The numbers start at 1, and run on from each chapter to the next. A page has one, and a stretch
// has one or more.
pub proof fn numbers_keep_the_order(numbers: Numbering, chapter: Size, position: Size, part: Part) {
  require is_part_at(numbers.outline, numbers.layouts, chapter, position, part)

  spec count =
    numbers.numbers_before(chapter, part.end) - numbers.numbers_before(chapter, part.start)

  claim count >= 1 and if is_on(pages_in(numbers.layouts, chapter), part.start) { count == 1 }

  origin = numbers.outline.starts[chapter]
  spares_only_grow(numbers.holes, origin + part.start, origin + part.end)
  pages = pages_in(numbers.layouts, chapter)
  if pages.is_empty() { nothing_is_on_no_pages(pages) }
  if pages.find_where(page => page.start == part.start and page.end == part.end) is some(index) {
    page_has_no_spares(
      numbers.outline, numbers.layouts, numbers.kept, numbers.holes, chapter, index,
    )
  }
}

pub proof fn chapters_keep_the_order(numbers: Numbering, chapter: Size) {
  require chapter < numbers.outline.chapters.size
  claim numbers.numbers_before(0, 0) == 0
  claim numbers.numbers_before(chapter, numbers.outline.chapters[chapter].end())
    == numbers.numbers_before(chapter + 1, 0)

  chapters_meet(numbers.outline, numbers.layouts, numbers.holes, chapter)
  spare_of_whole_holes(numbers.holes, 0, 0)
  chapters_are_in_order(numbers.outline, chapter)
  if numbers.layouts.get(0) is some(layout) { parts_at_the_ends(layout) }
}

proof fn chapters_meet(outline: Book, layouts: Map<Size, Layout>, holes: [Hole], chapter: Size) {
  require chapter < outline.chapters.size and fit(layouts, outline)
  claim numbers_before(outline, layouts, holes, chapter, outline.chapters[chapter].end())
    == numbers_before(outline, layouts, holes, chapter + 1, 0)

  chapters_are_in_order(outline, chapter)
  if layouts.get(chapter) is some(layout) { parts_at_the_ends(layout) }
  if layouts.get(chapter + 1) is some(layout) { parts_at_the_ends(layout) }
}

// The number after a page's is the first of whatever comes next in its chapter.
pub proof fn page_has_one_number(
  outline: Book,
  layouts: Map<Size, Layout>,
  holes: Holes,
  chapter: Size,
  index: Size,
) {
  require are_holes_of(holes, outline, layouts) and index < pages_in(layouts, chapter).size

  spec page = pages_in(layouts, chapter)[index]

  claim follows_page(outline, holes, chapter, page.end)
  claim numbers_before(outline, layouts, holes.list, chapter, page.end)
    == numbers_before(outline, layouts, holes.list, chapter, page.start) + 1

  page_is_seen(outline, layouts, holes, chapter, index)
  page_is_a_part(layouts[chapter], index)
  page_has_no_spares(outline, layouts, holes, holes.list, chapter, index)
}

pub proof fn empty_chapters_have_no_numbers(
  outline: Book,
  layouts: Map<Size, Layout>,
  holes: [Hole],
  earlier: Size,
  later: Size,
) {
  require fit(layouts, outline) and earlier < later <= outline.chapters.size
  require outline.is_empty_between(earlier, later)

  spec end = outline.chapters[earlier].end()

  claim outline.starts[earlier] + end == outline.starts[later]
  claim numbers_before(outline, layouts, holes, earlier, end)
    == numbers_before(outline, layouts, holes, later, 0)

  chapters_are_in_order(outline, later - 1)
  chapters_meet(outline, layouts, holes, later - 1)
  if earlier + 1 < later {
    empty_chapters_have_no_numbers(outline, layouts, holes, earlier, later - 1)
  }
}
