// The pages that have been made in one chapter. They form one unbroken run, which only grows, and a
// page never changes once it's in it.

import ./book { Chapter }
import ./gap { Cut, Gap, Request, Screen }
import ./lines { Line }
import ./sample { Sample }

pub type Run {
  pub readonly before: Gap,
  pub readonly pages: Deque<Cut>,
  pub readonly after: Gap,
  pub readonly current: Size,
  // Of these pages, and of any that the chapter had before them at this size.
  pub readonly sample: Sample,
} where current < pages.size
  claim tile(@pages.items(), @before.end, @after.start)
  claim @before.start == 0 and @after.end == @after.chapter.end() and @before.has_job_of(@after)
  claim every page in @pages { page.is_for(@after.screen) }
  claim @sample.is_within(@after.end, @after.screen.page_room()) and @sample.length > 0

// Whether the pages have each position from `start` up to `end` exactly once, in order.
spec fn tile(pages: [Cut], start: Int, end: Int) -> Bool {
  (if pages.size == 0 {
    start == end
  } else {
    pages[0].start == start and pages[pages.size - 1].end == end
  })
    and (every page in pages { start <= page.start < page.end <= end })
    and (every index in 1..pages.size { pages[index - 1].end == pages[index].start })
    and every later in 0..pages.size {
      every earlier in 0..later { pages[earlier].end <= pages[later].start }
    }
}

// Starts a run, and turns to the page that has this position. One that replaces another carries on
// with its sample.
pub fn Run.around<E>(
  take chapter: Frozen<Chapter>,
  screen: Screen,
  position: Size,
  measure: fn(Request) -> List<Line> fails E,
  take sample: Sample = Sample.new(),
) -> Run {
  require position < chapter.end()
  claim if succeeds {
    identical(result.after.chapter, old chapter) and result.after.screen == screen
  }

  claim if succeeds { result.page().start <= position < result.page().end }

  var (before, after) = Gap.whole(chapter, screen).split_for(position, measure)
  var pages = Deque<Cut>()
  is_backward = position < before.end
  while position < before.end { pages.push_front(before.cut_last(measure)) }
  while position >= after.start { pages.push_back(after.cut_first(measure)) }
  for page in pages { sample.add(page.start, page.end, page.room) }
  Run { before, after, current: if is_backward { 0 } else { pages.size - 1 }, pages, sample }
}

pub fn Run.page(self) -> Cut { @pages[@current] }

pub spec fn Run.has_every_page_of(self, earlier: Run) -> Bool {
  opaque
  every page in earlier.pages { @pages.items().has(page) }
}

// Whether a position is on one of the pages, or would be on the next one to be cut at either end.
pub fn Run.reaches(self, position: Size) -> Bool {
  @before.end - 1 <= position <= @after.start and position < @after.end
}

// Turns to the page that has this position, and cuts it if it's new.
pub fn Run.turn_to<E>(edit self, position: Size, measure: fn(Request) -> List<Line> fails E) {
  require @reaches(position)
  claim @after.has_job_of(old @after)
  claim if succeeds { @page().start <= position < @page().end } else { @page() == old @page() }

  // No page is forgotten, and one that has the position is shown again as it was.
  claim @has_every_page_of(old self)
  claim every page in old @pages {
    if page.start <= position < page.end { succeeds and @page() == page }
  }

  // A page that's next to the one on screen meets it exactly.
  claim if succeeds and position == old @page().end { @page().start == position }
  claim if succeeds and position == old @page().start - 1 { @page().end == position + 1 }

  // A step forward counts one page, and adds none before it.
  claim if succeeds and position == old @page().end {
    @current == old @current + 1 and @before.end == old @before.end
  }

  if position < @before.end {
    @pages.push_front(@before.cut_last(measure))
    @current = 0
  } else if position == @after.start {
    @pages.push_back(@after.cut_first(measure))
    @current = @pages.size - 1
  } else {
    while position < @pages[@current].start { @current -= 1 }
    while position >= @pages[@current].end { @current += 1 }
    return
  }

  page = @pages[@current]
  @sample.add(page.start, page.end, page.room)
}
