// The pages that one jump makes in a stretch, and what's left of the stretch on each side of them.

import ./stretch { Cut, Stretch, Request }
import ./lines { Line }

pub data Run { before: Stretch, pages: List<Cut>, after: Stretch }

// Whether the run's three parts have just the text of this stretch.
pub spec fn Run.fills(self, stretch: Stretch) -> Bool {
  stretch.has_ends_of(@before, @after)
    and tile(@pages, @before.end, @after.start)
    and every page in @pages { page.is_for(stretch.screen) }
    and if stretch.ends_well() {
      @before.ends_well()
        and @after.ends_well()
        and every page in @pages { page.ends_well(stretch.chapter.end()) }
    }
}

// Whether the pages have each position from `start` up to `end` exactly once, in order.
pub spec fn tile(pages: [Cut], start: Int, end: Int) -> Bool {
  (if pages.size == 0 {
    start == end
  } else {
    pages[0].start == start and pages[pages.size - 1].end == end
  })
    and (every page in pages { start <= page.start < page.end <= end })
    and (every index in 1..pages.size { pages[index - 1].end == pages[index].start })
    and every later in 0..pages.size {
      every earlier in 0..later { pages[earlier].end <= pages[later].start }
    }
}

// Cuts pages until one has this position.
pub fn Run.around<E>(
  take stretch: Stretch,
  position: Size,
  measure: fn(Request) -> List<Line> fails E,
) -> Run {
  require stretch.start <= position < stretch.end
  claim if succeeds {
    result.fills(old stretch) and result.before.end <= position < result.after.start
  }

  var (before, after) = stretch.split_for(position, measure)
  var pages = List<Cut>()
  while position < before.end {
    // The pages stay unbroken, and meet both stretches.
    invariant Run { before, pages, after }.fills(old stretch)
    decreases before.end

    pages.insert(0, before.cut_last(measure))
  }

  while position >= after.start {
    // The same holds going forward.
    invariant Run { before, pages, after }.fills(old stretch)
    decreases after.length()

    pages.push(after.cut_first(measure))
  }

  // A huge block's lines may have passed through any of the queues, and these stretches may last.
  before.shrink_to_fit()
  after.shrink_to_fit()
  Run { before, pages, after }
}
