// The pages that have been made in one chapter. They form one unbroken run, which only grows, and a
// page never changes once it's in it.

import ./book { Chapter }
import ./cutter { Cut, Cutter, Request, Screen }
import ./lines { Line, Strip }
import ./sample { Sample }

pub type Run {
  pub readonly cutter: Cutter,
  pub readonly pages: Deque<Cut>,
  pub readonly current: Size,
} where current < pages.size
  claim tile(@pages.items(), @cutter.start(), @cutter.end())
  claim all_fit(@pages.items(), @cutter)

// Whether each page is made of the lines that the cutter put on it, and they fit on the screen.
spec fn all_fit(pages: [Cut], cutter: Cutter) -> Bool {
  opaque
  pages.size == cutter.page_lines.size
    and every index, page in pages { page.holds(cutter.page_lines[index], cutter.screen) }
}

// Whether the pages have each position from `start` up to `end` exactly once, in order.
spec fn tile(pages: [Cut], start: Int, end: Int) -> Bool {
  (if pages.size == 0 {
    start == end
  } else {
    pages[0].start == start and pages[pages.size - 1].end == end
  })
    and (every page in pages { start <= page.start < page.end <= end })
    and (every index in 1..pages.size { pages[index - 1].end == pages[index].start })
    and every later in 0..pages.size {
      every earlier in 0..later { pages[earlier].end <= pages[later].start }
    }
}

// Starts a run, and turns to the page that has this position. One that replaces another carries on
// with its sample.
pub fn Run.around<E>(
  take chapter: Frozen<Chapter>,
  screen: Screen,
  position: Size,
  measure: fn(Request) -> List<Line> fails E,
  take sample: Sample = Sample.new(),
) -> Run {
  require position < chapter.end()
  claim if succeeds {
    identical(result.cutter.chapter, old chapter) and result.cutter.screen == screen
  }

  claim if succeeds { result.page().start <= position < result.page().end }

  var cutter = Cutter.at(chapter, screen, position, measure, sample), pages = Deque<Cut>()
  if position < cutter.start() {
    while position < cutter.start() {
      // The pages stay unbroken, and the position is never past the newest one.
      invariant tile(pages.items(), cutter.start(), cutter.end())
      invariant all_fit(pages.items(), cutter)
      invariant position < if pages.size == 0 { cutter.start() } else { pages[0].end }
      decreases cutter.start()

      pages.push_front(cutter.cut_before(measure))
    }

    Run { cutter, pages, current: 0 }
  } else {
    while position >= cutter.end() {
      // The same holds going forward.
      invariant tile(pages.items(), cutter.start(), cutter.end())
      invariant all_fit(pages.items(), cutter)
      invariant position >= if pages.size == 0 { cutter.end() } else { pages[pages.size - 1].start }
      decreases cutter.chapter.end() - cutter.end()

      pages.push_back(cutter.cut_after(measure))
    }

    Run { cutter, current: pages.size - 1, pages }
  }
}

pub fn Run.page(self) -> Cut { @pages[@current] }

pub spec fn Run.lines(self) -> [Strip] { @cutter.page_lines[@current] }

pub spec fn Run.has_every_page_of(self, earlier: Run) -> Bool {
  opaque
  every page in earlier.pages { @pages.items().has(page) }
}

// Whether a position is on one of the pages, or would be on the next one to be cut at either end.
pub fn Run.reaches(self, position: Size) -> Bool {
  @cutter.start() - 1 <= position <= @cutter.end() and position < @cutter.chapter.end()
}

// Turns to the page that has this position, and cuts it if it's new.
pub fn Run.turn_to<E>(edit self, position: Size, measure: fn(Request) -> List<Line> fails E) {
  require @reaches(position)
  claim @cutter.has_job_of(old @cutter)
  claim if succeeds { @page().start <= position < @page().end } else { @page() == old @page() }

  // No page is forgotten, and one that has the position is shown again as it was.
  claim @has_every_page_of(old self)
  claim every page in old @pages {
    if page.start <= position < page.end { succeeds and @page() == page }
  }

  // A page that's next to the one on screen meets it exactly.
  claim if succeeds and position == old @page().end { @page().start == position }
  claim if succeeds and position == old @page().start - 1 { @page().end == position + 1 }

  // A step forward counts one page, and adds none before it.
  claim if succeeds and position == old @page().end {
    @current == old @current + 1 and @cutter.start() == old @cutter.start()
  }

  if position < @cutter.start() {
    @pages.push_front(@cutter.cut_before(measure))
    @current = 0
  } else if position == @cutter.end() {
    @pages.push_back(@cutter.cut_after(measure))
    @current = @pages.size - 1
  } else {
    while position < @pages[@current].start { @current -= 1 }
    while position >= @pages[@current].end { @current += 1 }
  }
}
