// Why cutting pages from a stretch leaves each position on just one page or in just one stretch.
// These are lemmas so that they're proved just once, and not for each function that measures.

part of layout

// Whether a search for this position may end at this index.
spec fn is_index_for(pages: [Cut], position: Int, index: Size) -> Bool {
  index <= pages.size
    and (index == 0 or pages[index - 1].end <= position)
    and (index == pages.size or position < pages[index].end)
}

// Whether the stretch at `at` lies between the page at `index` and the one before it.
spec fn Layout.has_stretch_at(self, index: Size, at: Size) -> Bool {
  (pages, stretches) = (@pages.items(), @stretches)
  at < stretches.size and index <= pages.size and every number, page in pages {
    if number < index { page.end <= stretches[at].start } else { stretches[at].end <= page.start }
  }
}

proof fn pages_are_apart_from_stretches(layout: Layout) {
  claim every page in layout.pages.items() {
    every stretch in layout.stretches { page.end <= stretch.start or stretch.end <= page.start }
  } by {
    position = max(page.start, stretch.start)
    prove pages_with(layout.pages.items(), position) >= 1
      and stretches_with(layout.stretches, position) >= 1
  }
}

proof fn stretches_have_no_pages(layout: Layout) {
  claim if layout.stretches.first() is some(stretch) {
    stretch.start < layout.chapter.end() and pages_with(layout.pages.items(), stretch.start) == 0
  } else {
    every position in 0..layout.chapter.end() { pages_with(layout.pages.items(), position) > 0 }
  }
}

pub proof fn only_page_with(layout: Layout, position: Size, index: Size) {
  require is_index_for(layout.pages.items(), position, index)

  spec pages = layout.pages.items()
  claim every number, page in pages {
    if page.start <= position < page.end { number == index }
  }

  claim layout.has_every_page_of(layout)
  claim if index < pages.size and pages[index].start <= position {
    layout.finds(position, index, layout)
  }

  pages_are_apart_from_stretches(layout)
}

proof fn stretches_can_be_searched(layout: Layout) {
  claim every later in 0..layout.stretches.size {
    every earlier in 0..later { layout.stretches[earlier].end <= layout.stretches[later].end }
  }
}

proof fn only_stretch_with(layout: Layout, position: Size, index: Size, at: Size) {
  require position < layout.chapter.end() and is_index_for(layout.pages.items(), position, index)
  require index == layout.pages.items().size or position < layout.pages.items()[index].start
  require at <= layout.stretches.size
  require every number, stretch in layout.stretches { (stretch.end <= position) == (number < at) }
  claim layout.has_stretch_at(index, at)
    and layout.stretches[at].start <= position < layout.stretches[at].end

  // It stays so while more of that stretch is measured.
  claim every stretch: Stretch {
    if stretch.has_text_of(layout.stretches[at]) {
      are_parts_of(
        layout.pages.items(),
        layout.stretches.with_item_at(at, stretch),
        layout.chapter,
        layout.screen,
      )
    }
  }

  pages_are_apart_from_stretches(layout)
  prove pages_with(layout.pages.items(), position) == 0
}

// Whether these are still a chapter's parts, with new pages and stretches in place of one stretch.
spec fn Layout.can_splice(self, index: Size, at: Size, pages: [Cut], stretches: [Stretch]) -> Bool {
  at < @stretches.size
    and index <= @pages.items().size
    and are_parts_of(
      @pages.items()[..index] + pages + @pages.items()[index..],
      spliced(@stretches, at, stretches),
      @chapter,
      @screen,
    )
    and all_belong_in(
      @pages.items()[..index] + pages + @pages.items()[index..],
      @chapter.end(),
      @screen,
    )
    and spliced(@stretches, at, stretches).sum(stretch => stretch.end - stretch.start)
        + length_of(pages)
      == @stretches.sum(stretch => stretch.end - stretch.start)
    and every stretch in spliced(@stretches, at, stretches) { stretch.start >= @stretches[0].start }
}

proof fn parts_fill_stretch(
  layout: Layout,
  index: Size,
  at: Size,
  pages: [Cut],
  stretches: [Stretch],
) {
  require layout.has_stretch_at(index, at)

  spec whole = layout.stretches[at]

  require all_belong_in(pages, layout.chapter.end(), layout.screen) and pages_are_in_order(pages)
  require every page in pages { whole.start <= page.start and page.end <= whole.end }
  require stretches_are_in_order(stretches)
  require every stretch in stretches {
    whole.start <= stretch.start < stretch.end <= whole.end
      and stretch.has_job_of(whole)
      and stretch.ends_well()
  }

  require every position: Int {
    pages_with(pages, position) + stretches_with(stretches, position)
      == Int(whole.start <= position < whole.end)
  }

  require length_of(pages) + stretches.sum(stretch => stretch.end - stretch.start)
    == whole.end - whole.start

  claim layout.can_splice(index, at, pages, stretches)

  known = layout.pages.items()
  all_pages = known[..index] + pages + known[index..]
  all_stretches = spliced(layout.stretches, at, stretches)
  prove pages_are_in_order(all_pages)
  prove stretches_are_in_order(all_stretches)
  prove every position in 0..layout.chapter.end() {
    pages_with(all_pages, position) + stretches_with(all_stretches, position) == 1
  } by {
    prove pages_with(all_pages, position)
      == pages_with(known, position) + pages_with(pages, position)
    prove stretches_with(all_stretches, position)
      == stretches_with(layout.stretches, position)
        + stretches_with(stretches, position)
        - Int(whole.start <= position < whole.end)
  }
}

proof fn turn_fills_stretch(layout: Layout, index: Size, at: Size, page: Cut, rest: Stretch) {
  require layout.has_stretch_at(index, at)
  require rest.is_rest_after(page, layout.stretches[at])
    or rest.is_rest_before(page, layout.stretches[at])
  claim layout.can_splice(index, at, [page], unless_empty(rest))

  parts_fill_stretch(layout, index, at, [page], unless_empty(rest))
}

proof fn run_fills_stretch(layout: Layout, index: Size, at: Size, run: Run) {
  require layout.has_stretch_at(index, at) and run.fills(layout.stretches[at])
  claim layout.can_splice(index, at, run.pages, unless_empty(run.before) + unless_empty(run.after))
  claim every position in run.before.end..run.after.start { pages_with(run.pages, position) == 1 }

  tiles_have_each_position(run.pages, run.before.end, run.after.start)
  parts_fill_stretch(
    layout,
    index,
    at,
    run.pages,
    unless_empty(run.before) + unless_empty(run.after),
  )
}

proof fn tiles_have_each_position(pages: [Cut], start: Int, end: Int) {
  require tile(pages, start, end)
  claim length_of(pages) == end - start
  claim every position: Int { pages_with(pages, position) == Int(start <= position < end) }

  if pages.last() is some(last) {
    tiles_have_each_position(pages[..pages.size - 1], start, last.start)
  }
}

proof fn new_pages_are_found(
  earlier: Layout,
  later: Layout,
  position: Size,
  index: Size,
  pages: [Cut],
  found: Size,
) {
  spec known = earlier.pages.items()

  require is_index_for(known, position, index)
    and is_index_for(later.pages.items(), position, found)
  require identical(later.pages.items(), known[..index] + pages + known[index..])
  require pages_with(pages, position) == 1
  require earlier.stretches.size > 0
    and every stretch in later.stretches { stretch.start >= earlier.stretches[0].start }

  claim later.has_every_page_of(earlier) and later.finds(position, found, earlier)

  only_page_with(later, position, found)
}

pub proof fn pages_fit_their_room(layout: Layout) {
  claim 0 <= layout.pages.room <= layout.pages.length * layout.screen.page_room()

  all = layout.pages.items()
  prove every page in all { page.room <= layout.screen.page_room() }
  prove room_of(all) <= all.size * layout.screen.page_room()
}

// What it means for the page at this index to be at one end of its chapter.
pub proof fn pages_at_the_ends(layout: Layout, index: Size) {
  spec pages = layout.pages.items()

  require index < pages.size

  claim if pages[index].start == 0 {
    index == 0 and layout.remembers_text_before(pages[index].end)
  }

  claim if pages[index].end == layout.chapter.end() {
    index == pages.size - 1
      and if layout.remembers_text_before(pages[index].end) { layout.stretches.is_empty() }
  }

  pages_are_apart_from_stretches(layout)
}
