// All the pages that have been made in one chapter, and the gaps between them. New pages are only
// ever cut from a gap, so none changes or overlaps another.

import ./book { Chapter }
import ./gap { Cut, Gap, Request, Screen }
import ./lines { Line }
import ./pages { Pages }
import ./run { Run }

pub type Layout {
  pub readonly chapter: Frozen<Chapter>,
  pub readonly screen: Screen,
  pub readonly pages: Pages = Pages.new(),
  pub readonly gaps: List<Gap>,  // In reading order. None is empty.
}
  claim are_parts_of(@pages.items(), @gaps, @chapter, @screen)

// Whether the pages and the gaps are each in order, and have each position just once between them.
spec fn are_parts_of(pages: [Cut], gaps: [Gap], chapter: Frozen<Chapter>, screen: Screen) -> Bool {
  opaque
  (every page in pages {
    page.end <= chapter.end() and page.is_for(screen) and page.ends_well(chapter.end())
  })
    and (every gap in gaps {
      gap.start < gap.end
        and identical(gap.chapter, chapter)
        and gap.screen == screen
        and gap.ends_well()
    })
    and (every later in 0..pages.size {
      every earlier in 0..later { pages[earlier].end <= pages[later].start }
    })
    and (every later in 0..gaps.size {
      every earlier in 0..later { gaps[earlier].end <= gaps[later].start }
    })
    and every position in 0..chapter.end() {
      pages.count(page => page.start <= position < page.end)
          + gaps.count(gap => gap.start <= position < gap.end)
        == 1
    }
}

pub spec fn Layout.has(self, page: Cut) -> Bool { @pages.items().has(page) }

// A chapter that has no pages yet.
pub fn Layout.new(take chapter: Frozen<Chapter>, screen: Screen) -> Layout {
  require chapter.end() > 0
  claim identical(result.chapter, old chapter) and result.screen == screen

  Layout { gaps: [Gap.whole(chapter, screen)], chapter, screen }
}

// How the reader comes to a position. A jump may go on from an earlier page, even to just before a
// later one, but a turn back within the chapter goes on from the page that it leaves.
pub type Approach = jump | turn_back

// Returns the index of the page that has this position, and cuts it if it's new. A call that fails
// makes no pages.
pub fn Layout.page_for<E>(
  edit self,
  position: Size,
  approach: Approach,
  measure: fn(Request) -> List<Line> fails E,
) -> Size {
  require position < @chapter.end()
  claim identical(@chapter, old @chapter) and @screen == old @screen

  index = @pages.index_for(position)
  if index < @pages.count() and @pages.at(index).start <= position { return index }

  at = @gaps.partition_point(gap => gap.end <= position)
  if position == @gaps[at].start {
    @pages.insert(index, [@gaps[at].cut_first(measure)])
    drop_if_empty(edit @gaps, at)
    index
  } else if approach is :turn_back {
    @pages.insert(index, [@gaps[at].cut_last(measure)])
    drop_if_empty(edit @gaps, at)
    index
  } else {
    // The run is cut from a copy of the gap, in case measuring fails partway.
    run = Run.around(@gaps[at], position, measure)
    @pages.insert(index, run.pages)
    replace_gap(edit @gaps, at, run.before, run.after)
    @pages.index_for(position)
  }
}

fn drop_if_empty(edit gaps: List<Gap>, at: Size) {
  if gaps[at].length() == 0 { gaps.remove(at) }
}

fn replace_gap(edit gaps: List<Gap>, at: Size, take before: Gap, take after: Gap) {
  if before.length() == 0 {
    gaps[at] = after
    drop_if_empty(edit gaps, at)
  } else {
    gaps[at] = before
    if after.length() > 0 { gaps.insert(at + 1, after) }
  }
}
