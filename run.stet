// The pages that have been made in one chapter. They form one unbroken run, which only grows, and a
// page never changes once it's in it.

import ./book { Chapter }
import ./cutter { Cut, Cutter, Request, Screen }
import ./lines { Line }

pub type Run {
  pub readonly cutter: Cutter,
  pub readonly pages: Deque<Cut>,
  pub readonly current: Size,
}

// Starts a run, and turns to the page that has this position.
pub fn Run.around<E>(
  take chapter: Frozen<Chapter>,
  screen: Screen,
  position: Size,
  measure: fn(Request) -> List<Line> fails E,
) -> Run {
  require position < chapter.end()

  var cutter = Cutter.at(chapter, screen, position, measure), pages = Deque<Cut>()
  while position < cutter.start() { pages.push_front(cutter.cut_before(measure)) }
  while position >= cutter.end() { pages.push_back(cutter.cut_after(measure)) }
  Run { cutter, current: if position < pages[0].end { 0 } else { pages.size - 1 }, pages }
}

pub fn Run.page(self) -> Cut { @pages[@current] }

// Whether a position is on one of the pages, or would be on the next one to be cut at either end.
pub fn Run.reaches(self, position: Size) -> Bool {
  @cutter.start() - 1 <= position <= @cutter.end() and position < @cutter.chapter.end()
}

// Turns to the page that has this position, and cuts it if it's new.
pub fn Run.turn_to<E>(edit self, position: Size, measure: fn(Request) -> List<Line> fails E) {
  require @reaches(position)

  if position < @cutter.start() {
    @pages.push_front(@cutter.cut_before(measure))
    @current = 0
  } else if position == @cutter.end() {
    @pages.push_back(@cutter.cut_after(measure))
    @current = @pages.size - 1
  } else {
    while position < @pages[@current].start { @current -= 1 }
    while position >= @pages[@current].end { @current += 1 }
  }
}
