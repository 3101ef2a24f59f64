// Why reading a book from its first page to its last makes the page count exact.

part of midpage

// Whether all the text before the page on screen is on pages.
internal spec fn Pager.remembers_text_so_far(self) -> Bool {
  estimate.remembers_chapters_before(@outline, @layouts, @chapter)
    and @layouts[@chapter].remembers_text_before(@cut().end)
}

internal proof fn first_page_is_one(pager: Pager) {
  require pager.is_on_first_page()
  claim pager.remembers_text_so_far() and pager.pages_so_far() == 1

  pages_at_the_ends(pager.layouts[pager.chapter], pager.current)
  empty_chapters_add_nothing(pager, 0, pager.chapter)
}

internal proof fn last_page_ends_the_count(pager: Pager) {
  require pager.is_on_last_page() and pager.remembers_text_so_far()
  claim estimate.remembers_chapters_before(
    pager.outline, pager.layouts, pager.outline.chapters.size,
  )
  claim estimate.remembered_before(pager.layouts, pager.outline.chapters.size)
    == pager.pages_so_far()

  pages_at_the_ends(pager.layouts[pager.chapter], pager.current)
  empty_chapters_add_nothing(pager, pager.chapter + 1, pager.outline.chapters.size)
}

internal proof fn turn_counts_one(earlier: Pager, later: Pager) {
  require earlier.remembers_text_so_far()
    and later.follows(earlier)
    and later.is_one_step_from(earlier)
  claim later.remembers_text_so_far() and later.pages_so_far() == earlier.pages_so_far() + 1

  same_layouts_count_the_same(earlier, later, later.chapter)
  if later.chapter != earlier.chapter {
    empty_chapters_add_nothing(earlier, earlier.chapter + 1, later.chapter)
    pages_at_the_ends(earlier.layouts[earlier.chapter], earlier.current)
  }
}

proof fn same_layouts_count_the_same(one: Pager, other: Pager, end: Size) {
  require identical(one.outline, other.outline)
  require every number in 0..end {
    identical(one.layouts.get(number), other.layouts.get(number))
  }

  claim estimate.remembered_before(one.layouts, end)
    == estimate.remembered_before(other.layouts, end)
  claim estimate.remembers_chapters_before(one.outline, one.layouts, end)
    == estimate.remembers_chapters_before(other.outline, other.layouts, end)

  if end > 0 { same_layouts_count_the_same(one, other, end - 1) }
}

proof fn empty_chapters_add_nothing(pager: Pager, start: Size, end: Size) {
  require start <= end <= pager.outline.chapters.size
    and pager.outline.is_empty_between(start - 1, end)
  claim estimate.remembered_before(pager.layouts, end)
    == estimate.remembered_before(pager.layouts, start)
  claim every number in start..end {
    estimate.stretches_in(pager.layouts, pager.outline.chapters[number].value) == 0
  }

  if end > start { empty_chapters_add_nothing(pager, start, end - 1) }
}

proof fn no_stretches_means_all_text(pager: Pager) {
  claim pager.remembers_all_text()
    == estimate.remembers_chapters_before(pager.outline, pager.layouts, pager.outline.chapters.size)
}

// Whether as many numbers come before this position as did `earlier`.
spec fn Pager.counts_as_many_before(self, earlier: Pager, chapter: Size, position: Size) -> Bool {
  @numbers_before(chapter, position) == earlier.numbers_before(chapter, position)
}

proof fn next_page_has_next_number(earlier: Pager, later: Pager) {
  require later.follows(earlier)
  require if numbering.follows_page(
    earlier.outline,
    earlier.holes,
    later.chapter,
    later.cut().start,
  ) {
    later.counts_as_many_before(earlier, later.chapter, later.cut().start)
  }

  claim later.number_shown() == earlier.number_shown() + 1

  numbering.page_has_one_number(
    earlier.outline, earlier.layouts, earlier.holes, earlier.chapter, earlier.current,
  )
  if later.chapter != earlier.chapter {
    numbering.empty_chapters_have_no_numbers(
      earlier.outline, earlier.layouts, earlier.holes.list, earlier.chapter, later.chapter,
    )
  }
}
