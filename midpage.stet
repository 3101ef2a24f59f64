// Makes screen-sized pages forward and backward from any place in a long text, without laying out
// everything that comes before it.
//
// Each call that may need a new page takes `measure`, which returns the lines of one block. If that
// fails, or its lines don't cover the block, the call fails and the same page stays on screen.

pub module

import ./book
import ./cutter
import ./lines
import ./run { Run }

pub type Book = book.Book
pub type BookTooLong = book.BookTooLong
pub type Place = book.Place
pub type Span = book.Span
pub type BadLines = cutter.BadLines
pub type Request = cutter.Request
pub type Screen = cutter.Screen
pub type Flaw = lines.Flaw
pub type Height = lines.Height
pub type Line = lines.Line

// What to draw. A page has text from only one chapter, and a span for each block that it touches.
pub data Page {
  chapter: Size,
  spans: List<Span>,
  height: Height,  // Of its lines. It's only more than the screen's if one line is.
  starts_chapter: Bool,
  ends_chapter: Bool,
}

pub data NoSuchPlace { place: Place }

NoSuchPlace is Shown {
  fn text(self) -> Text {
    "the book has no offset {@place.offset} in block {@place.block} of chapter {@place.chapter}"
  }
}

// A book that's open at a page. `runs` has the pages of each chapter that's been visited.
pub type Pager { outline: Book, pub readonly screen: Screen, runs: Map<Size, Run>, chapter: Size }

// Opens a book at a page that shows the anchor. Only the blocks around it are measured.
pub fn Pager.open<E>(
  take outline: Book,
  anchor: Place,
  screen: Screen,
  measure: fn(Request) -> List<Line> fails E,
) -> Pager fails E | NoSuchPlace | BadLines {
  position = outline.position_of(anchor) else fail NoSuchPlace { place: anchor }
  var runs = Map<Size, Run>()
  runs[anchor.chapter] = Run.around(outline.chapters[anchor.chapter], screen, position, measure)
  Pager { outline, screen, runs, chapter: anchor.chapter }
}

// The page that's on screen.
pub fn Pager.page(self) -> Page {
  chapter = @outline.chapters[@chapter]
  cut = @cut()
  Page {
    chapter: @chapter,
    spans: chapter.spans(cut.start, cut.end),
    height: cut.height,
    starts_chapter: cut.start == 0,
    ends_chapter: cut.end == chapter.end(),
  }
}

// Whether a place is on the page that's on screen. Each place in the book is on exactly one page.
pub fn Pager.shows(self, place: Place) -> Bool {
  place.chapter == @chapter
    and @outline.position_of(place) is some(position)
    and @cut().start <= position < @cut().end
}

// Turns to the next page. On the book's last page, it returns false and stays there.
pub fn Pager.next<E>(edit self, measure: fn(Request) -> List<Line> fails E) -> ignorable Bool
    fails E | BadLines {
  end = @cut().end
  if end < @outline.chapters[@chapter].end() {
    @turn_to(@chapter, end, measure)
  } else {
    chapter = @outline.chapter_after(@chapter) else return false
    @turn_to(chapter, 0, measure)
  }

  true
}

// Turns to the previous page. On the book's first page, it returns false and stays there.
pub fn Pager.previous<E>(edit self, measure: fn(Request) -> List<Line> fails E) -> ignorable Bool
    fails E | BadLines {
  start = @cut().start
  if start > 0 {
    @turn_to(@chapter, start - 1, measure)
  } else {
    chapter = @outline.chapter_before(@chapter) else return false
    @turn_to(chapter, @outline.chapters[chapter].end() - 1, measure)
  }

  true
}

fn Pager.cut(self) -> cutter.Cut { @runs[@chapter].page() }

// A chapter that's entered away from its run gets a new one, since the two wouldn't meet exactly.
fn Pager.turn_to<E>(
  edit self,
  chapter: Size,
  position: Size,
  measure: fn(Request) -> List<Line> fails E,
) {
  if edit @runs.get(chapter) is some(run) and run.reaches(position) {
    run.turn_to(position, measure)
  } else {
    @runs[chapter] = Run.around(@outline.chapters[chapter], @screen, position, measure)
  }

  @chapter = chapter
}
