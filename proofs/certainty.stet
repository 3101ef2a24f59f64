// Why a number that's called certain is the true one.

part of numbering

// Whether all the book's text before this position of this chapter is on pages.
pub spec fn remembers_text_before(
  outline: Book,
  layouts: Map<Size, Layout>,
  chapter: Size,
  end: Size,
) -> Bool {
  every number, text in outline.chapters {
    every position in 0..text.end() {
      if number < chapter or (number == chapter and position < end) {
        is_on(pages_in(layouts, number), position)
      }
    }
  }
}

// Where all the text is on pages, none is in a stored hole or in the tail.
proof fn remembered_text_has_no_holes(
  outline: Book,
  layouts: Map<Size, Layout>,
  holes: Holes,
  chapter: Size,
  end: Size,
  point: Size,
) {
  require are_holes_of(holes, outline, layouts)
    and remembers_text_before(outline, layouts, chapter, end)
  require chapter < outline.chapters.size and end <= outline.chapters[chapter].end()
  require point < outline.starts[chapter] + end
  claim not holes.is_pageless(point)
  decreases chapter

  if point < outline.starts[chapter] {
    remembered_text_has_no_holes(
      outline,
      layouts,
      holes,
      chapter - 1,
      outline.chapters[chapter - 1].end(),
      point,
    )
  }
}

proof fn remembered_chapters_are_counted(
  outline: Book,
  layouts: Map<Size, Layout>,
  chapter: Size,
  end: Size,
) {
  require fit(layouts, outline) and chapter <= outline.chapters.size
  require remembers_text_before(outline, layouts, chapter, end)
  claim least_before(outline, layouts, chapter) == remembered_before(layouts, chapter)

  if chapter > 0 {
    remembered_chapters_are_counted(outline, layouts, chapter - 1, 0)
    if layouts.get(chapter - 1) is some(layout) {
      remembered_text_has_no_stretches(layout, layout.chapter.end())
    } else {
      nothing_is_on_no_pages(pages_in(layouts, chapter - 1))
    }
  }
}

pub proof fn certain_number_is_true(
  outline: Book,
  layouts: Map<Size, Layout>,
  holes: Holes,
  chapter: Size,
  index: Size,
) {
  require are_holes_of(holes, outline, layouts) and index < pages_in(layouts, chapter).size

  spec top = pages_in(layouts, chapter)[index].start
  spec point = outline.starts[chapter] + top
  spec is_certain = holes.list.is_empty() or holes.list[0].end > point

  claim point < outline.end()
    and is_certain == remembers_text_before(outline, layouts, chapter, top)
  claim if is_certain {
    numbers_before(outline, layouts, holes.list, chapter, top)
      == remembered_before(layouts, chapter) + index
  }

  chapters_are_in_order(outline, chapter)
  page_is_in_no_hole(outline, layouts, holes, chapter, index)
  if is_certain {
    prove every hole in holes.list { point <= hole.start }
    prove every number, text in outline.chapters {
      every position in 0..text.end() {
        if number < chapter or (number == chapter and position < top) {
          is_on(pages_in(layouts, number), position)
        }
      }
    } by {
      point_matches(outline, layouts, holes, number, position)
      prove if number < chapter or (number == chapter and position < top) {
        not holes.is_pageless(outline.starts[number] + position)
      }
    }

    remembered_chapters_are_counted(outline, layouts, chapter, top)
    page_is_a_part(layouts[chapter], index)
    remembered_text_has_no_stretches(layouts[chapter], top)
  } else if remembers_text_before(outline, layouts, chapter, top) {
    remembered_text_has_no_holes(outline, layouts, holes, chapter, top, holes.list[0].start)
  }
}

pub proof fn exact_total_is_true(numbers: Numbering) {
  spec outline = numbers.outline
  spec count = outline.chapters.size

  require count > 0 and estimate.remembers_chapters_before(outline, numbers.layouts, count)

  claim numbers.numbers_before(count, 0) == remembered_before(numbers.layouts, count)

  if numbers.holes.first() is some(hole) {
    remembered_text_has_no_holes(
      outline,
      numbers.layouts,
      numbers.stored,
      count - 1,
      outline.chapters[count - 1].end(),
      hole.start,
    )
  }
}
