// How a chapter's pages and stretches are counted together, and what new pages change of that.

part of layout

proof fn pages_ending_by(pages: [Cut], position: Int, count: Size) {
  require count <= pages.size and every at, page in pages { (page.end <= position) == (at < count) }
  claim pages.count(page => page.end <= position) == count

  if pages.size > 0 {
    pages_ending_by(pages[..pages.size - 1], position, min(count, pages.size - 1))
  }
}

proof fn stretches_ending_by(stretches: [Stretch], position: Int, count: Size) {
  require count <= stretches.size
    and every at, stretch in stretches { (stretch.end <= position) == (at < count) }
  claim stretches.count(stretch => stretch.end <= position) == count

  if stretches.size > 0 {
    stretches_ending_by(stretches[..stretches.size - 1], position, min(count, stretches.size - 1))
  }
}

pub proof fn parts_at_the_ends(layout: Layout) {
  spec count = layout.pages.items().size + layout.stretches.size

  claim layout.parts_before(0) == 0 and layout.parts_before(layout.chapter.end()) == count
  claim count <= layout.chapter.end()

  pages_ending_by(layout.pages.items(), layout.chapter.end(), layout.pages.items().size)
}

pub proof fn page_is_a_part(layout: Layout, index: Size) {
  require index < layout.pages.items().size

  spec page = layout.pages.items()[index]

  claim every at in page.start..page.end { is_on(layout.pages.items(), at) }
  claim layout.parts_before(page.start)
    == index + layout.stretches.count(stretch => stretch.end <= page.start)
  claim layout.parts_before(page.end) == layout.parts_before(page.start) + 1

  pages_are_apart_from_stretches(layout)
  pages_ending_by(layout.pages.items(), page.start, index)
  pages_ending_by(layout.pages.items(), page.end, index + 1)
  prove every stretch in layout.stretches {
    (stretch.end <= page.start) == (stretch.end <= page.end)
  }
}

proof fn stretch_is_a_part(layout: Layout, index: Size, at: Size) {
  require layout.has_stretch_at(index, at)

  spec stretch = layout.stretches[at]

  claim every position in stretch.start..stretch.end { not is_on(layout.pages.items(), position) }
  claim layout.parts_before(stretch.start) == index + at
  claim layout.parts_before(stretch.end) == index + at + 1

  pages_ending_by(layout.pages.items(), stretch.start, index)
  stretches_ending_by(layout.stretches, stretch.start, at)
  stretches_ending_by(layout.stretches, stretch.end, at + 1)
}

// If a chapter's text is on pages up to a position, it has no stretches before that.
pub proof fn remembered_text_has_no_stretches(layout: Layout, end: Size) {
  require end <= layout.chapter.end()
  require every position in 0..end { is_on(layout.pages.items(), position) }
  claim layout.stretches.count(stretch => stretch.end <= end) == 0
  claim if end == layout.chapter.end() { layout.stretches.is_empty() }

  stretches_have_no_pages(layout)
}

pub proof fn nothing_is_on_no_pages(pages: [Cut]) {
  require pages.is_empty()
  claim every position: Size { not is_on(pages, position) }
}

proof fn pages_are_added(earlier: Layout, later: Layout, index: Size, pages: [Cut], added: Added) {
  spec known = earlier.pages.items()

  require index <= known.size
    and identical(later.pages.items(), known[..index] + pages + known[index..])
  require tile(pages, added.start, added.end)

  claim every at: Size {
    is_on(later.pages.items(), at) == (is_on(known, at) or added.start <= at < added.end)
  } by {
    tiles_have_each_position(pages, added.start, added.end)
    prove pages_with(later.pages.items(), at) == pages_with(known, at) + pages_with(pages, at)
  }
}

proof fn turn_adds_its_page(
  earlier: Layout,
  later: Layout,
  position: Size,
  index: Size,
  at: Size,
  page: Cut,
  rest: Stretch,
  added: Added,
) {
  spec known = earlier.pages.items()

  require earlier.has_stretch_at(index, at) and identical(later.chapter, earlier.chapter)
  require earlier.stretches[at].start
    <= page.start
    <= position
    < page.end
    <= earlier.stretches[at].end
  require rest.start >= earlier.stretches[at].start
  require identical(later.pages.items(), known[..index] + [page] + known[index..])
  require identical(later.stretches, spliced(earlier.stretches, at, unless_empty(rest)))
  require added.start == page.start and added.end == page.end

  claim later.has_added(added, position, earlier)

  stretch_is_a_part(earlier, index, at)
  pages_are_added(earlier, later, index, [page], added)
  if position == earlier.stretches[at].start {
    pages_ending_by(later.pages.items(), position, index)
    stretches_ending_by(later.stretches, position, at)
  }
}

proof fn run_adds_its_pages(
  earlier: Layout,
  later: Layout,
  position: Size,
  index: Size,
  at: Size,
  run: Run,
  added: Added,
) {
  spec known = earlier.pages.items()

  require earlier.has_stretch_at(index, at) and run.fills(earlier.stretches[at])
  require identical(later.chapter, earlier.chapter)
  require identical(later.pages.items(), known[..index] + run.pages + known[index..])
  require added.start == run.before.end and added.end == run.after.start
  require added.start <= position < added.end
  require earlier.stretches[at].start < position

  claim later.has_added(added, position, earlier)

  pages_are_added(earlier, later, index, run.pages, added)
}

pub proof fn first_pages_are_all(earlier: Layout, later: Layout, position: Size, added: Added?) {
  require earlier.pages.items().is_empty() and later.pages.items().size > 0
  require if added is some(pages) {
    later.has_added(pages, position, earlier)
  } else {
    identical(later, earlier)
  }

  claim added is some(pages) and later.has_only(pages)
}
