// Why the numbers keep their order.

part of numbering

proof fn spares_only_grow(holes: [Hole], start: Int, end: Int) {
  require start <= end
  claim spare_up_to(holes, start) <= spare_up_to(holes, end)

  if holes.last() is some(last) { spares_only_grow(holes[..holes.size - 1], start, end) }
}

proof fn holes_can_be_searched(holes: [Hole], stored: Holes, outline: Book) {
  require add_tail_to(holes, stored, outline) and stored.tail_start <= outline.end()
  claim are_between(holes, 0, outline.end())
  claim stored.list.size <= holes.size and every at, hole in holes {
    if at < stored.list.size { hole == stored.list[at] } else { hole.start >= stored.tail_start }
  }
}

// No spare number falls on a page, and none of the tail's is before one.
proof fn page_has_no_spares(
  outline: Book,
  layouts: Map<Size, Layout>,
  stored: Holes,
  holes: [Hole],
  chapter: Size,
  index: Size,
) {
  require are_holes_of(stored, outline, layouts) and add_tail_to(holes, stored, outline)
  require chapter < outline.chapters.size and index < pages_in(layouts, chapter).size

  spec page = pages_in(layouts, chapter)[index]
  spec start = outline.starts[chapter] + page.start
  spec end = outline.starts[chapter] + page.end

  claim spare_up_to(holes, start) == spare_up_to(stored.list, start)
  claim spare_up_to(holes, end) == spare_up_to(stored.list, start)

  page_is_in_no_hole(outline, layouts, stored, chapter, index)
  count = stored.list.find_where(hole => hole.end > start) else stored.list.size
  spare_of_whole_holes(stored.list, start, count)
  spare_of_whole_holes(holes, start, count)
}

proof fn part_has_number(
  numbers: Numbering,
  chapter: Size,
  position: Size,
  part: Part,
  number: Int,
) {
  require is_part_at(numbers.outline, numbers.layouts, chapter, position, part)
  require numbers.numbers_before(chapter, part.start)
    < number
    <= numbers.numbers_before(chapter, part.end)
  claim numbers.is_number_at(chapter, position, number)

  pages = pages_in(numbers.layouts, chapter)
  prove every index, page in pages {
    if page.start <= position < page.end {
      number
        == numbers_before(
          numbers.outline, numbers.layouts, numbers.stored.list, chapter, page.start,
        ) + 1
    }
  } by {
    page_has_no_spares(
      numbers.outline, numbers.layouts, numbers.stored, numbers.holes, chapter, index,
    )
  }
}

// The numbers start at 1, and run on from each chapter to the next. A page has one, and a stretch
// has one or more.
pub proof fn numbers_keep_the_order(numbers: Numbering, chapter: Size, position: Size, part: Part) {
  require is_part_at(numbers.outline, numbers.layouts, chapter, position, part)

  spec count =
    numbers.numbers_before(chapter, part.end) - numbers.numbers_before(chapter, part.start)

  claim count >= 1 and if is_on(pages_in(numbers.layouts, chapter), part.start) { count == 1 }

  origin = numbers.outline.starts[chapter]
  spares_only_grow(numbers.holes, origin + part.start, origin + part.end)
  pages = pages_in(numbers.layouts, chapter)
  if pages.find_where(page => page.start == part.start and page.end == part.end) is some(index) {
    page_has_no_spares(
      numbers.outline, numbers.layouts, numbers.stored, numbers.holes, chapter, index,
    )
  }
}

pub proof fn chapters_keep_the_order(numbers: Numbering, chapter: Size) {
  require chapter < numbers.outline.chapters.size
  claim numbers.numbers_before(0, 0) == 0
  claim numbers.numbers_before(chapter, numbers.outline.chapters[chapter].end())
    == numbers.numbers_before(chapter + 1, 0)

  chapters_meet(numbers.outline, numbers.layouts, numbers.holes, chapter)
  if numbers.layouts.get(0) is some(layout) { parts_at_the_ends(layout) }
}

proof fn chapters_meet(outline: Book, layouts: Map<Size, Layout>, holes: [Hole], chapter: Size) {
  require chapter < outline.chapters.size and fit(layouts, outline)
  claim numbers_before(outline, layouts, holes, chapter, outline.chapters[chapter].end())
    == numbers_before(outline, layouts, holes, chapter + 1, 0)

  chapters_are_in_order(outline, chapter)
  if layouts.get(chapter) is some(layout) { parts_at_the_ends(layout) }
}

// The number after a page's is the first of whatever comes next in its chapter.
pub proof fn page_has_one_number(
  outline: Book,
  layouts: Map<Size, Layout>,
  holes: Holes,
  chapter: Size,
  index: Size,
) {
  require are_holes_of(holes, outline, layouts) and index < pages_in(layouts, chapter).size

  spec page = pages_in(layouts, chapter)[index]

  claim follows_page(outline, holes, chapter, page.end)
  claim numbers_before(outline, layouts, holes.list, chapter, page.end)
    == numbers_before(outline, layouts, holes.list, chapter, page.start) + 1

  page_is_in_no_hole(outline, layouts, holes, chapter, index)
  page_is_a_part(layouts[chapter], index)
}

pub proof fn empty_chapters_have_no_numbers(
  outline: Book,
  layouts: Map<Size, Layout>,
  holes: [Hole],
  earlier: Size,
  later: Size,
) {
  require fit(layouts, outline) and earlier < later <= outline.chapters.size
  require outline.is_empty_between(earlier, later)

  spec end = outline.chapters[earlier].end()

  claim outline.starts[earlier] + end == outline.starts[later]
  claim numbers_before(outline, layouts, holes, earlier, end)
    == numbers_before(outline, layouts, holes, later, 0)

  chapters_meet(outline, layouts, holes, later - 1)
  if earlier + 1 < later {
    empty_chapters_have_no_numbers(outline, layouts, holes, earlier, later - 1)
  }
}
