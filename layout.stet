// The remembered pages of one chapter, and the stretches between them. New pages are
// only ever cut from a stretch, so none changes or overlaps another.

part proofs/filling, proofs/parts

import ./book { Chapter }
import ./stretch { Cut, Stretch, Request, Screen }
import ./lines { Line }
import ./pages { Pages, length_of, room_of }
import ./run { Run, tile }

pub type Layout {
  pub readonly chapter: Frozen<Chapter>,
  pub readonly screen: Screen,
  pub readonly pages: Pages = Pages.new(),
  pub readonly stretches: List<Stretch>,  // In reading order. None is empty.
}
  claim are_parts_of(@pages.items(), @stretches, @chapter, @screen)
  claim all_belong_in(@pages.items(), @chapter.end(), @screen)
  claim @pages.length + @stretches.sum(stretch => stretch.end - stretch.start) == @chapter.end() > 0

// Whether the pages and the stretches are each in order, and have each position just once between
// them.
spec fn are_parts_of(
  pages: [Cut],
  stretches: [Stretch],
  chapter: Frozen<Chapter>,
  screen: Screen,
) -> Bool {
  opaque
  all_belong_in(pages, chapter.end(), screen)
    and (every stretch in stretches {
      stretch.start < stretch.end
        and identical(stretch.chapter, chapter)
        and stretch.screen == screen
        and stretch.ends_well()
    })
    and pages_are_in_order(pages)
    and stretches_are_in_order(stretches)
    and every position in 0..chapter.end() {
      pages_with(pages, position) + stretches_with(stretches, position) == 1
    }
}

spec fn all_belong_in(pages: [Cut], chapter_end: Int, screen: Screen) -> Bool {
  every page in pages {
    page.end <= chapter_end and page.is_for(screen) and page.ends_well(chapter_end)
  }
}

spec fn pages_are_in_order(pages: [Cut]) -> Bool {
  every later in 0..pages.size {
    every earlier in 0..later { pages[earlier].end <= pages[later].start }
  }
}

spec fn stretches_are_in_order(stretches: [Stretch]) -> Bool {
  every later in 0..stretches.size {
    every earlier in 0..later { stretches[earlier].end <= stretches[later].start }
  }
}

spec fn pages_with(pages: [Cut], position: Int) -> Int {
  pages.count(page => page.start <= position < page.end)
}

spec fn stretches_with(stretches: [Stretch], position: Int) -> Int {
  stretches.count(stretch => stretch.start <= position < stretch.end)
}

pub spec fn is_on(pages: [Cut], position: Int) -> Bool {
  opaque
  pages_with(pages, position) > 0
}

// How many pages and stretches are wholly before a position.
pub spec fn Layout.parts_before(self, position: Int) -> Int {
  opaque
  @pages.items().count(page => page.end <= position)
    + @stretches.count(stretch => stretch.end <= position)
}

// Whether it has just this text on pages that `earlier` didn't. If that goes on from a page or the
// chapter's start, there are no new parts before it.
pub spec fn Layout.has_added(self, added: Added, position: Int, earlier: Layout) -> Bool {
  opaque
  (pages, known) = (@pages.items(), earlier.pages.items())
  added.start <= position < added.end <= @chapter.end()
    and (every at in added.start..added.end { not is_on(known, at) })
    and (every at: Size {
      is_on(pages, at) == (is_on(known, at) or added.start <= at < added.end)
    })
    and if position == 0 or is_on(known, position - 1) {
      added.start == position and @parts_before(position) == earlier.parts_before(position)
    }
}

// Whether just this text is on pages.
pub spec fn Layout.has_only(self, added: Added) -> Bool {
  added.start < added.end <= @chapter.end()
    and @pages.items().size > 0
    and every at: Size { is_on(@pages.items(), at) == (added.start <= at < added.end) }
}

pub spec fn Layout.has(self, page: Cut) -> Bool { @pages.items().has(page) }

pub spec fn Layout.has_every_page_of(self, earlier: Layout) -> Bool {
  opaque
  every page in earlier.pages.items() { @has(page) }
}

pub spec fn Layout.remembers_all_text(self) -> Bool {
  opaque

  claim result == @stretches.is_empty() by { stretches_have_no_pages(self) }

  every position in 0..@chapter.end() { pages_with(@pages.items(), position) > 0 }
}

// Whether all the text before this position is on pages.
pub spec fn Layout.remembers_text_before(self, position: Int) -> Bool {
  opaque
  every stretch in @stretches { stretch.start >= position }
}

// Whether the page at this index has the position, and meets any page that was next to that
// `earlier`. A step forward counts one page, and leaves no new stretch behind it.
pub spec fn Layout.finds(self, position: Int, index: Size, earlier: Layout) -> Bool {
  @pages.items().get(index) is some(found)
    and found.start <= position < found.end
    and (if position == 0 { index == 0 and @remembers_text_before(found.end) })
    and (if earlier.remembers_text_before(position) { @remembers_text_before(found.end) })
    and every at, page in earlier.pages.items() {
      (if page.end == position { found.start == position and index == at + 1 })
        and if page.start == position + 1 { found.end == position + 1 }
    }
}

// A chapter that has no pages yet.
pub fn Layout.new(take chapter: Frozen<Chapter>, screen: Screen) -> Layout {
  require chapter.end() > 0
  claim identical(result.chapter, old chapter) and result.screen == screen
  claim result.pages.items().is_empty()

  Layout { stretches: [Stretch.whole(chapter, screen)], chapter, screen }
}

// A page or a stretch. `index` counts both kinds, from the start of the chapter.
pub data Part { start: Size, end: Size, index: Size } where start < end

pub fn Layout.part_count(self) -> Size {
  claim never panics
  claim result == @pages.items().size + @stretches.size and result <= @chapter.end()

  @pages.count() + @stretches.size
}

// Whether the part is one of the pages or the stretches, and has its index among them.
pub spec fn Layout.has_part(self, part: Part) -> Bool {
  part.end <= @chapter.end()
    and part.index < @pages.items().size + @stretches.size
    and @parts_before(part.start) == part.index
    and @parts_before(part.end) == part.index + 1
    and if is_on(@pages.items(), part.start) {
      any page in @pages.items() { page.start == part.start and page.end == part.end }
    } else {
      (any stretch in @stretches { stretch.start == part.start and stretch.end == part.end })
        and every at in part.start..part.end { not is_on(@pages.items(), at) }
    }
}

pub fn Layout.part_at(self, position: Size) -> Part {
  require position < @chapter.end()
  claim never panics
  claim result.start <= position < result.end and @has_part(result)
  claim every page in @pages.items() {
    if page.start <= position < page.end { result.start == page.start and result.end == page.end }
  }

  index = @pages.index_for(position)
  proof only_page_with(self, position, index)
  proof stretches_can_be_searched(self)
  proof parts_at_the_ends(self)
  at = @stretches.partition_point(stretch => stretch.end <= position)
  if index < @pages.count() and @pages.at(index).start <= position {
    proof page_is_a_part(self, index)
    prove @stretches.count(stretch => stretch.end <= @pages.at(index).start) == at by {
      pages_are_apart_from_stretches(self)
    }

    Part { start: @pages.at(index).start, end: @pages.at(index).end, index: index + at }
  } else {
    proof only_stretch_with(self, position, index, at)
    proof stretch_is_a_part(self, index, at)
    Part { start: @stretches[at].start, end: @stretches[at].end, index: index + at }
  }
}

// Where a new page for a position is cut from.
pub type Approach =
  // Whichever edge of its stretch is near, with the earlier one first, or else the position itself.
  | nearest
  // The page that starts just after the position, even if an earlier edge is near too.
  | from_next_page

// A page's index among its chapter's, and the pages that had to be made to reach it.
pub data Found { index: Size, added: Added? = none }

// New pages, which have the positions from `start` up to but not including `end`. Counting both
// pages and stretches, the chapter has gained `parts`, and `parts_before` are before the page that
// was wanted.
pub data Added { start: Size, end: Size, parts: Size, parts_before: Size }
  where parts_before <= parts

// Finds the page that has this position, and cuts it if it's new. A call that fails makes no pages.
pub fn Layout.page_for<E>(
  edit self,
  position: Size,
  approach: Approach,
  measure: fn(Request) -> List<Line> fails E,
) -> Found {
  require position < @chapter.end()
  proved require if approach is :from_next_page {
    any page in @pages.items() { page.start == position + 1 }
  }

  claim identical(@chapter, old @chapter) and @screen == old @screen
  claim if succeeds {
    @finds(position, result.index, old self)
  } else {
    identical(@pages, old @pages)
  }

  claim if succeeds {
    if result.added is some(added) {
      @has_added(added, position, old self)
    } else {
      identical(self, old self)
    }
  }

  // No page is forgotten, and one that has the position is found again as it was.
  claim @has_every_page_of(old self)
  claim every index, page in (old @pages).items() {
    if page.start <= position < page.end {
      succeeds and result.index == index and identical(self, old self)
    }
  }

  index = @pages.index_for(position)
  proof only_page_with(self, position, index)
  if index < @pages.count() and @pages.at(index).start <= position { return Found { index } }

  proof stretches_can_be_searched(self)
  at = @stretches.partition_point(stretch => stretch.end <= position)
  proof only_stretch_with(self, position, index, at)
  is_at_start = position == @stretches[at].start
  if not is_at_start and approach is :nearest {
    // The run is cut from a copy of the stretch, in case measuring fails partway.
    return @add_run(Run.around(@stretches[at], position, measure), position, index, at)
  }

  spec earlier = self
  page = if is_at_start {
    @stretches[at].cut_first(measure)
  } else {
    @stretches[at].cut_last(measure)
  }

  proof turn_fills_stretch(earlier, index, at, page, @stretches[at])
  spec rest = @stretches[at]
  parts = min(@stretches[at].length(), 1)
  @pages.insert(index, [page])
  drop_if_empty(edit @stretches, at)
  proof new_pages_are_found(earlier, self, position, index, [page], index)
  parts_before = if is_at_start { 0 } else { parts }
  added = Added { start: page.start, end: page.end, parts, parts_before }
  proof turn_adds_its_page(earlier, self, position, index, at, page, rest, added)
  Found { index, added }
}

// Puts a run in place of the stretch at `at`, with its pages at `index`. Finds the one that has the
// position.
fn Layout.add_run(edit self, take run: Run, position: Size, index: Size, at: Size) -> Found {
  proved require @has_stretch_at(index, at) and run.fills(@stretches[at])
  proved require run.before.end <= position < run.after.start and @stretches[at].start < position
  claim result.added is some(added) and @has_added(added, position, old self)
  claim never panics
  claim identical(@chapter, old @chapter) and @screen == old @screen
  claim @has_every_page_of(old self) and @finds(position, result.index, old self)

  proof run_fills_stretch(self, index, at, run)
  (start, end) = (run.before.end, run.after.start)
  stretches_before = min(run.before.length(), 1)
  parts = stretches_before + run.pages.size + min(run.after.length(), 1) - 1
  @pages.insert(index, run.pages)
  replace_stretch(edit @stretches, at, run.before, run.after)
  found = @pages.index_for(position)
  proof new_pages_are_found(old self, self, position, index, (old run).pages, found)
  parts_before = stretches_before + found - index
  added = Added { start, end, parts, parts_before }
  proof run_adds_its_pages(old self, self, position, index, at, old run, added)
  Found { index: found, added }
}

fn drop_if_empty(edit stretches: List<Stretch>, at: Size) {
  require at < stretches.size
  claim never panics
  claim identical(stretches, spliced(old stretches, at, unless_empty((old stretches)[at])))

  if stretches[at].length() == 0 { stretches.remove(at) }
}

fn replace_stretch(
  edit stretches: List<Stretch>,
  at: Size,
  take before: Stretch,
  take after: Stretch,
) {
  require at < stretches.size
  claim never panics
  claim identical(
    stretches,
    spliced(old stretches, at, unless_empty(old before) + unless_empty(old after)),
  )

  if before.length() == 0 {
    stretches[at] = after
    drop_if_empty(edit stretches, at)
  } else {
    stretches[at] = before
    if after.length() > 0 { stretches.insert(at + 1, after) }
  }
}

spec fn unless_empty(stretch: Stretch) -> [Stretch] {
  if stretch.start == stretch.end { [] } else { [stretch] }
}

// The stretches, with `parts` in place of the one at this index.
spec fn spliced(stretches: [Stretch], at: Size, parts: [Stretch]) -> [Stretch] {
  require at < stretches.size

  stretches[..at] + parts + stretches[at + 1..]
}
