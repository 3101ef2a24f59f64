// Why the stored holes and the tail always have just the text that's on no page.

part of numbering

pub proof fn page_is_in_no_hole(
  outline: Book,
  layouts: Map<Size, Layout>,
  holes: Holes,
  chapter: Size,
  index: Size,
) {
  require are_holes_of(holes, outline, layouts)
  require chapter < outline.chapters.size and index < pages_in(layouts, chapter).size

  spec page = pages_in(layouts, chapter)[index]
  spec start = outline.starts[chapter] + page.start
  spec end = outline.starts[chapter] + page.end

  claim end <= holes.tail_start
    and every hole in holes.list { hole.end <= start or end <= hole.start }
  claim not holes.is_pageless(start) and not holes.is_pageless(end - 1)

  page_is_a_part(layouts[chapter], index)
  point_matches(outline, layouts, holes, chapter, page.end - 1)
  prove every hole in holes.list { hole.end <= start or end <= hole.start } by {
    point = max(hole.start, start)
    if point < end {
      point_matches(outline, layouts, holes, chapter, point - outline.starts[chapter])
    }
  }
}

proof fn point_matches(
  outline: Book,
  layouts: Map<Size, Layout>,
  holes: Holes,
  chapter: Size,
  position: Size,
) {
  require are_holes_of(holes, outline, layouts)
  require chapter < outline.chapters.size and position < outline.chapters[chapter].end()
  claim holes.is_pageless(outline.starts[chapter] + position)
    != is_on(pages_in(layouts, chapter), position)
}

// A page is in no hole, and a stretch is all in one stored hole or all in the tail.
proof fn part_is_all_alike(
  outline: Book,
  layouts: Map<Size, Layout>,
  holes: Holes,
  chapter: Size,
  position: Size,
  part: Part,
) {
  require are_holes_of(holes, outline, layouts)
    and is_part_at(outline, layouts, chapter, position, part)

  spec start = outline.starts[chapter] + part.start
  spec end = outline.starts[chapter] + part.end

  claim holes.are_pageless(start, end)
    or every hole in holes.list { hole.end <= start or end <= hole.start }
  claim if start < holes.tail_start { end <= holes.tail_start }

  pages = pages_in(layouts, chapter)
  if pages.is_empty() { nothing_is_on_no_pages(pages) }
  if pages.find_where(page => page.start == part.start and page.end == part.end) is some(index) {
    page_is_in_no_hole(outline, layouts, holes, chapter, index)
  } else {
    if start < holes.tail_start {
      at = holes.list.find_where(hole => hole.end > start) else holes.list.size
      one_hole_has(holes, start, end, at)
    }
  }
}

proof fn first_pages_are_tracked(
  outline: Book,
  layouts: Map<Size, Layout>,
  chapter: Size,
  added: Added,
  empty: Holes,
  holes: Holes,
) {
  require fit(layouts, outline) and has_only(layouts, chapter, added) and empty.tail_start == 0
  require holes.is_rest_of(
    empty,
    outline.starts[chapter] + added.start,
    outline.starts[chapter] + added.end,
  )
  claim are_holes_of(holes, outline, layouts)
}

// The hole before a book's first pages has the numbers that a saved one is above the lowest.
proof fn first_hole_makes_up_the_rest(
  outline: Book,
  layouts: Map<Size, Layout>,
  holes: Holes,
  chapter: Size,
  added: Added,
  saved: SavedPage,
  spare: Int,
) {
  require are_holes_of(holes, outline, layouts) and has_only(layouts, chapter, added)

  spec start = outline.starts[chapter] + added.start

  require holes.list.size == Int(start > 0)
  require every hole in holes.list { hole.end == start and hole.spare == max(spare, 0) }
  require every cut in pages_in(layouts, chapter) {
    if cut.start <= saved.position < cut.end {
      spare == saved.number - lowest_number(outline, layouts, chapter, cut.start)
    }
  }

  claim has_saved_number(outline, layouts, holes, chapter, saved)

  prove every index, cut in pages_in(layouts, chapter) {
    if not remembers_text_before(outline, layouts, chapter, cut.start) {
      spare_up_to(holes.list, outline.starts[chapter] + cut.start) == max(spare, 0)
    }
  } by {
    certain_number_is_true(outline, layouts, holes, chapter, index)
  }
}

pub proof fn added_text_was_pageless(
  outline: Book,
  layouts: Map<Size, Layout>,
  holes: Holes,
  chapter: Size,
  before: Layout,
  after: Layout,
  position: Size,
  added: Added,
  aim: Aim,
) {
  require are_holes_of(holes, outline, layouts) and chapter < outline.chapters.size
  require is_in_reach(aim, holes, outline.starts[chapter] + position)
  require identical(before.pages.items(), pages_in(layouts, chapter))
  require identical(after.chapter, outline.chapters[chapter])
    and after.has_added(added, position, before)

  spec origin = outline.starts[chapter]

  claim can_number(holes, origin + added.start, origin + added.end, aim)
}

// Whether a position is just after a page, which may be in an earlier chapter.
pub spec fn follows_page(outline: Book, holes: Holes, chapter: Size, position: Size) -> Bool {
  outline.starts.get(chapter) is some(origin) and not holes.is_pageless(origin + position - 1)
}

pub proof fn pages_are_tracked(
  outline: Book,
  earlier: Map<Size, Layout>,
  layouts: Map<Size, Layout>,
  stored: Holes,
  holes: Holes,
  chapter: Size,
  before: Layout,
  position: Size,
  added: Added,
) {
  require are_holes_of(stored, outline, earlier) and fit(layouts, outline) and layouts.has(chapter)
  require every other: Size {
    other == chapter or identical(layouts.get(other), earlier.get(other))
  }

  require if earlier.has(chapter) {
    identical(before, earlier[chapter])
  } else {
    before.pages.items().is_empty()
  }

  require layouts[chapter].has_added(added, position, before)

  spec origin = outline.starts[chapter]

  require holes.is_rest_of(stored, origin + added.start, origin + added.end)

  claim are_holes_of(holes, outline, layouts)

  // Going on from a page makes no pages or stretches before it.
  claim if follows_page(outline, stored, chapter, position) {
    added.start == position
      and least_before(outline, layouts, chapter) == least_before(outline, earlier, chapter)
      and parts_before(outline, layouts, chapter, position)
        == parts_before(outline, earlier, chapter, position)
  } by {
    earlier_chapters_count_the_same(outline, earlier, layouts, chapter)
    parts_at_the_ends(before)
    if not earlier.has(chapter) { nothing_is_on_no_pages(pages_in(earlier, chapter)) }
  }

  // Chapters share no points, so each of the others matches the holes as it did.
  prove every number in 0..outline.chapters.size {
    match_pages(holes, outline, number, pages_in(layouts, number))
  } by {
    chapters_are_in_order(outline, chapter)
  }
}

proof fn earlier_chapters_count_the_same(
  outline: Book,
  one: Map<Size, Layout>,
  other: Map<Size, Layout>,
  end: Size,
) {
  require every number in 0..end { identical(one.get(number), other.get(number)) }
  claim least_before(outline, one, end) == least_before(outline, other, end)

  if end > 0 {
    earlier_chapters_count_the_same(outline, one, other, end - 1)
  }
}
