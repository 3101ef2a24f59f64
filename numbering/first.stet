// Gives the first pages their numbers, when a book is opened or resized.

part of numbering

// The number that the caller saved for the page that has this position.
pub data SavedPage { position: Size, number: Int } where number >= 1

// Returns none if the number is damaged. Each earlier page has at least one of the earlier points.
pub fn saved_page(outline: Book, chapter: Size, position: Size, number: Int) -> SavedPage? {
  require chapter < outline.chapters.size

  if not (1 <= number <= outline.starts[chapter] + position + 1) { return none }
  SavedPage { position, number }
}

// The holes of a book whose only pages are the ones added to this chapter. Those take their numbers
// from the saved one, as nearly as the order allows, or else from the estimate.
pub fn first_holes(survey: Survey, chapter: Size, added: Added?, saved: SavedPage?) -> Holes {
  proved require has_only(survey.layouts, chapter, added)
  proved require if saved is some(page) {
    added is some(pages)
      and pages.start <= page.position < pages.end
      and page.number <= survey.outline.starts[chapter] + page.position + 1
  }

  claim never panics
  claim terminates
  claim are_holes_of(result, survey.outline, survey.layouts)
  claim if saved is some(page) {
    has_saved_number(survey.outline, survey.layouts, result, chapter, page)
  }

  (outline, layouts) = (survey.outline, survey.layouts)
  pages = added else panic("a new layout had no pages")
  (start, end) = (outline.starts[chapter] + pages.start, outline.starts[chapter] + pages.end)
  spare = if saved is some(page) {
    page.number - lowest_at_first(survey, chapter, page.position)
  } else {
    estimated_spare(outline, survey.density(), 0, start)
  }

  var holes = Holes.new()
  spec empty = holes
  holes.fill(start, end, 0, :near(spare))
  proof first_pages_are_tracked(outline, layouts, chapter, pages, empty, holes)
  if saved is some(page) {
    proof first_hole_makes_up_the_rest(outline, layouts, holes, chapter, pages, page, spare)
  }

  holes
}

// The lowest number that the order allows for the page that has this position, while no other
// chapter has pages.
fn lowest_at_first(survey: Survey, chapter: Size, position: Size) -> Int {
  require chapter < survey.outline.chapters.size
    and position < survey.outline.chapters[chapter].end()
  proved require every number, _ in survey.layouts { number == chapter }
  claim never panics
  claim result >= 1 and every cut in pages_in(survey.layouts, chapter) {
    if cut.start <= position < cut.end {
      result == lowest_number(survey.outline, survey.layouts, chapter, cut.start)
    }
  }

  // Each earlier chapter that has any text is one stretch.
  stretches = survey.outline.chapters[..chapter].count(earlier => earlier.end() > 0)
  stretches + part_at(survey.outline, survey.layouts, chapter, position).index + 1
}

// The claims above are written in terms of these definitions, which are never compiled.

// Whether the added pages are the only ones.
pub spec fn has_only(layouts: Map<Size, Layout>, chapter: Size, added: Added?) -> Bool {
  (every number, _ in layouts { number == chapter })
    and layouts.get(chapter) is some(layout)
    and added is some(pages)
    and layout.has_only(pages)
}

// The lowest number that the order allows for a page that starts at this position.
pub spec fn lowest_number(
  outline: Book,
  layouts: Map<Size, Layout>,
  chapter: Size,
  position: Int,
) -> Int {
  least_before(outline, layouts, chapter) + parts_before(outline, layouts, chapter, position) + 1
}

// Whether the saved page has its number, or else the lowest that the order allows. That doesn't go
// for a page whose number is certain.
pub spec fn has_saved_number(
  outline: Book,
  layouts: Map<Size, Layout>,
  holes: Holes,
  chapter: Size,
  saved: SavedPage,
) -> Bool {
  every cut in pages_in(layouts, chapter) {
    if cut.start <= saved.position < cut.end
        and not remembers_text_before(outline, layouts, chapter, cut.start) {
      numbers_before(outline, layouts, holes.list, chapter, cut.start) + 1
        == max(saved.number, lowest_number(outline, layouts, chapter, cut.start))
    }
  }
}
