// Makes screen-sized pages forward and backward from any place in a long text, without laying out
// everything that comes before it.
//
// Each call that may need a new page takes `measure`, which returns the lines of one block. If that
// fails, or its lines don't cover the block, the call fails and the same page stays on screen.

pub module

import ./book
import ./cutter
import ./estimate
import ./lines
import ./run { Run }

pub type Book = book.Book
pub type BookTooLong = book.BookTooLong
pub type Place = book.Place
pub type Span = book.Span
pub type BadLines = cutter.BadLines
pub type Request = cutter.Request
pub type Screen = cutter.Screen
pub type Estimate = estimate.Estimate
pub type Flaw = lines.Flaw
pub type Height = lines.Height
pub type Line = lines.Line

// What to draw. A page has text from only one chapter, and a span for each block that it touches.
pub data Page {
  chapter: Size,
  spans: List<Span>,
  height: Height,  // Of its lines. It's only more than the screen's if one line is.
  starts_chapter: Bool,
  ends_chapter: Bool,
}

pub data NoSuchPlace { place: Place }

NoSuchPlace is Shown {
  fn text(self) -> Text {
    "the book has no offset {@place.offset} in block {@place.block} of chapter {@place.chapter}"
  }
}

// A book that's open at a page.
pub type Pager {
  outline: Book,
  pub readonly screen: Screen,
  runs: Map<Size, Run>,  // The pages of each chapter that's been visited at this size.
  chapter: Size,  // The one on screen.
  bookmark: Place,  // The last anchor that a page was built around. Turning a page leaves it alone.
}

// Opens a book at a page that shows the anchor. Only the blocks around it are measured.
pub fn Pager.open<E>(
  take outline: Book,
  anchor: Place,
  screen: Screen,
  measure: fn(Request) -> List<Line> fails E,
) -> Pager fails E | NoSuchPlace | BadLines {
  position = outline.position_of(anchor) else fail NoSuchPlace { place: anchor }
  var runs = Map<Size, Run>()
  runs[anchor.chapter] = Run.around(outline.chapters[anchor.chapter], screen, position, measure)
  Pager { outline, screen, runs, chapter: anchor.chapter, bookmark: anchor }
}

// The page that's on screen.
pub fn Pager.page(self) -> Page {
  chapter = @outline.chapters[@chapter]
  cut = @cut()
  Page {
    chapter: @chapter,
    spans: chapter.spans(cut.start, cut.end),
    height: cut.height,
    starts_chapter: cut.start == 0,
    ends_chapter: cut.end == chapter.end(),
  }
}

// Whether a place is on the page that's on screen. Each place in the book is on exactly one page.
pub fn Pager.shows(self, place: Place) -> Bool {
  place.chapter == @chapter
    and @outline.position_of(place) is some(position)
    and @cut().start <= position < @cut().end
}

// The reader's place, which is the one to save and open the book at again. It's the original anchor
// whenever that's on screen, and otherwise the start of the page.
pub fn Pager.anchor(self) -> Place {
  if @shows(@bookmark) { @bookmark } else { @outline.place_at(@chapter, @cut().start) }
}

// Which page is on screen, and how many the book has. It measures nothing, and takes time in
// proportion to the number of chapters.
pub fn Pager.estimate(self) -> Estimate { estimate.of(@outline, @runs, @chapter, @screen) }

// Turns to the next page. On the book's last page, it returns false and stays there.
pub fn Pager.next<E>(edit self, measure: fn(Request) -> List<Line> fails E) -> ignorable Bool
    fails E | BadLines {
  end = @cut().end
  if end < @outline.chapters[@chapter].end() {
    @turn_to(@chapter, end, measure)
  } else {
    chapter = @outline.chapter_after(@chapter) else return false
    @turn_to(chapter, 0, measure)
  }

  true
}

// Turns to the previous page. On the book's first page, it returns false and stays there.
pub fn Pager.previous<E>(edit self, measure: fn(Request) -> List<Line> fails E) -> ignorable Bool
    fails E | BadLines {
  start = @cut().start
  if start > 0 {
    @turn_to(@chapter, start - 1, measure)
  } else {
    chapter = @outline.chapter_before(@chapter) else return false
    @turn_to(chapter, @outline.chapters[chapter].end() - 1, measure)
  }

  true
}

// Jumps to a page that shows the anchor, as for a link or a search result.
pub fn Pager.go_to<E>(edit self, anchor: Place, measure: fn(Request) -> List<Line> fails E)
    fails E | NoSuchPlace | BadLines {
  position = @outline.position_of(anchor) else fail NoSuchPlace { place: anchor }
  @turn_to(anchor.chapter, position, measure)
  @bookmark = anchor
}

// Forgets every page, and makes a new one around the reader's place. Call it when the screen
// changes, and also when `measure` would give new answers, as it does for another type size or
// font.
pub fn Pager.resize<E>(edit self, screen: Screen, measure: fn(Request) -> List<Line> fails E)
    fails E | BadLines {
  // The anchor isn't moved to the top of its new page, or it would drift with each change.
  anchor = @anchor()
  position = @outline.position_of(anchor) else panic("the anchor is in the book")
  run = Run.around(@outline.chapters[@chapter], screen, position, measure)
  @runs.clear()
  @runs[@chapter] = run
  @screen = screen
  @bookmark = anchor
}

fn Pager.cut(self) -> cutter.Cut { @runs[@chapter].page() }

// A chapter that's entered away from its run gets a new one, since the two wouldn't meet exactly.
fn Pager.turn_to<E>(
  edit self,
  chapter: Size,
  position: Size,
  measure: fn(Request) -> List<Line> fails E,
) {
  if edit @runs.get(chapter) is some(run) and run.reaches(position) {
    run.turn_to(position, measure)
  } else {
    @runs[chapter] = Run.around(@outline.chapters[chapter], @screen, position, measure)
  }

  @chapter = chapter
}
