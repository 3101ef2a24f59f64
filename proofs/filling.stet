// Why cutting pages from a gap leaves each position on just one page or in just one gap. These are
// lemmas so that they're proved just once, and not for each function that measures.

part of layout

// Whether a search for this position may end at this index.
spec fn is_index_for(pages: [Cut], position: Int, index: Size) -> Bool {
  index <= pages.size
    and (index == 0 or pages[index - 1].end <= position)
    and (index == pages.size or position < pages[index].end)
}

// Whether the gap at `at` lies between the page at `index` and the one before it.
spec fn Layout.has_gap_at(self, index: Size, at: Size) -> Bool {
  (pages, gaps) = (@pages.items(), @gaps)
  at < gaps.size and index <= pages.size and every number, page in pages {
    if number < index { page.end <= gaps[at].start } else { gaps[at].end <= page.start }
  }
}

proof fn pages_are_apart_from_gaps(layout: Layout) {
  claim every page in layout.pages.items() {
    every gap in layout.gaps { page.end <= gap.start or gap.end <= page.start }
  } by {
    position = max(page.start, gap.start)
    prove pages_with(layout.pages.items(), position) >= 1 and gaps_with(layout.gaps, position) >= 1
  }
}

proof fn gaps_have_no_pages(layout: Layout) {
  claim if layout.gaps.first() is some(gap) {
    gap.start < layout.chapter.end() and pages_with(layout.pages.items(), gap.start) == 0
  } else {
    every position in 0..layout.chapter.end() { pages_with(layout.pages.items(), position) > 0 }
  }
}

pub proof fn only_page_with(layout: Layout, position: Size, index: Size) {
  require is_index_for(layout.pages.items(), position, index)

  spec pages = layout.pages.items()
  claim every number, page in pages {
    if page.start <= position < page.end { number == index }
  }

  claim layout.has_every_page_of(layout)
  claim if index < pages.size and pages[index].start <= position {
    layout.finds(position, index, layout)
  }

  pages_are_apart_from_gaps(layout)
}

proof fn gaps_can_be_searched(layout: Layout) {
  claim every later in 0..layout.gaps.size {
    every earlier in 0..later { layout.gaps[earlier].end <= layout.gaps[later].end }
  }
}

proof fn only_gap_with(layout: Layout, position: Size, index: Size, at: Size) {
  require position < layout.chapter.end() and is_index_for(layout.pages.items(), position, index)
  require index == layout.pages.items().size or position < layout.pages.items()[index].start
  require at <= layout.gaps.size
  require every number, gap in layout.gaps { (gap.end <= position) == (number < at) }
  claim layout.has_gap_at(index, at) and layout.gaps[at].start <= position < layout.gaps[at].end

  // It stays so while more of that gap is measured.
  claim every gap: Gap {
    if gap.has_text_of(layout.gaps[at]) {
      are_parts_of(
        layout.pages.items(),
        layout.gaps.with_item_at(at, gap),
        layout.chapter,
        layout.screen,
      )
    }
  }

  pages_are_apart_from_gaps(layout)
  prove pages_with(layout.pages.items(), position) == 0
}

// Whether these are still a chapter's parts, with new pages and gaps in place of one gap.
spec fn Layout.can_splice(self, index: Size, at: Size, pages: [Cut], gaps: [Gap]) -> Bool {
  at < @gaps.size
    and index <= @pages.items().size
    and are_parts_of(
      @pages.items()[..index] + pages + @pages.items()[index..],
      spliced(@gaps, at, gaps),
      @chapter,
      @screen,
    )
    and all_belong_in(
      @pages.items()[..index] + pages + @pages.items()[index..],
      @chapter.end(),
      @screen,
    )
    and spliced(@gaps, at, gaps).sum(gap => gap.end - gap.start) + length_of(pages)
      == @gaps.sum(gap => gap.end - gap.start)
    and every gap in spliced(@gaps, at, gaps) { gap.start >= @gaps[0].start }
}

proof fn parts_fill_gap(layout: Layout, index: Size, at: Size, pages: [Cut], gaps: [Gap]) {
  require layout.has_gap_at(index, at)

  spec whole = layout.gaps[at]

  require all_belong_in(pages, layout.chapter.end(), layout.screen) and pages_are_in_order(pages)
  require every page in pages { whole.start <= page.start and page.end <= whole.end }
  require gaps_are_in_order(gaps)
  require every gap in gaps {
    whole.start <= gap.start < gap.end <= whole.end and gap.has_job_of(whole) and gap.ends_well()
  }

  require every position: Int {
    pages_with(pages, position) + gaps_with(gaps, position)
      == Int(whole.start <= position < whole.end)
  }

  require length_of(pages) + gaps.sum(gap => gap.end - gap.start) == whole.end - whole.start

  claim layout.can_splice(index, at, pages, gaps)

  known = layout.pages.items()
  all_pages = known[..index] + pages + known[index..]
  all_gaps = spliced(layout.gaps, at, gaps)
  prove pages_are_in_order(all_pages)
  prove gaps_are_in_order(all_gaps)
  prove every position in 0..layout.chapter.end() {
    pages_with(all_pages, position) + gaps_with(all_gaps, position) == 1
  } by {
    prove pages_with(all_pages, position)
      == pages_with(known, position) + pages_with(pages, position)
    prove gaps_with(all_gaps, position)
      == gaps_with(layout.gaps, position)
        + gaps_with(gaps, position)
        - Int(whole.start <= position < whole.end)
  }
}

proof fn turn_fills_gap(layout: Layout, index: Size, at: Size, page: Cut, rest: Gap) {
  require layout.has_gap_at(index, at)
  require rest.is_rest_after(page, layout.gaps[at]) or rest.is_rest_before(page, layout.gaps[at])
  claim layout.can_splice(index, at, [page], unless_empty(rest))

  parts_fill_gap(layout, index, at, [page], unless_empty(rest))
}

proof fn run_fills_gap(layout: Layout, index: Size, at: Size, run: Run) {
  require layout.has_gap_at(index, at) and run.fills(layout.gaps[at])
  claim layout.can_splice(index, at, run.pages, unless_empty(run.before) + unless_empty(run.after))
  claim every position in run.before.end..run.after.start { pages_with(run.pages, position) == 1 }

  tiles_have_each_position(run.pages, run.before.end, run.after.start)
  parts_fill_gap(layout, index, at, run.pages, unless_empty(run.before) + unless_empty(run.after))
}

proof fn tiles_have_each_position(pages: [Cut], start: Int, end: Int) {
  require tile(pages, start, end)
  claim length_of(pages) == end - start
  claim every position: Int { pages_with(pages, position) == Int(start <= position < end) }

  if pages.last() is some(last) {
    tiles_have_each_position(pages[..pages.size - 1], start, last.start)
  }
}

proof fn new_pages_are_found(
  earlier: Layout,
  later: Layout,
  position: Size,
  index: Size,
  pages: [Cut],
  found: Size,
) {
  spec known = earlier.pages.items()

  require is_index_for(known, position, index)
    and is_index_for(later.pages.items(), position, found)
  require identical(later.pages.items(), known[..index] + pages + known[index..])
  require pages_with(pages, position) == 1
  require earlier.gaps.size > 0 and every gap in later.gaps { gap.start >= earlier.gaps[0].start }

  claim later.has_every_page_of(earlier) and later.finds(position, found, earlier)

  only_page_with(later, position, found)
}

pub proof fn pages_fit_their_room(layout: Layout) {
  claim 0 <= layout.pages.room <= layout.pages.length * layout.screen.page_room()

  all = layout.pages.items()
  prove every page in all { page.room <= layout.screen.page_room() }
  prove room_of(all) <= all.size * layout.screen.page_room()
}

// What it means for the page at this index to be at one end of its chapter.
pub proof fn pages_at_the_ends(layout: Layout, index: Size) {
  spec pages = layout.pages.items()

  require index < pages.size

  claim if pages[index].start == 0 { index == 0 and layout.is_made_before(pages[index].end) }
  claim if pages[index].end == layout.chapter.end() {
    index == pages.size - 1
      and if layout.is_made_before(pages[index].end) { layout.gaps.is_empty() }
  }

  pages_are_apart_from_gaps(layout)
}
