// A program that uses the package. It opens a book of 100,000 paragraphs in the middle, changes the
// screen's size, and turns back to the start of the chapter. Then it lists a few chapters, and goes
// to a page by its number. Last, it reads on, closes the book and opens it again where it left off.

import midpage { Book, Line, Pager, Place, Request, Screen }
import unicode

const sentences: List<Text> = [
  "The ferry left before the fog had lifted.",
  "Nobody on the quay could say when it would be back.",
  "Marta counted the crates again, and again came up one short.",
  "A gull stood on the scales as if it had been asked to.",
  "By noon the café had run out of everything but tea.",
]

// A real app would read its chapters from a file. Here, each block is a heading or a paragraph.
fn write_chapter(number: Int) -> List<Text> {
  List.filled_by(100, block => {
    if block == 0 {
      "CHAPTER {number + 1}"
    } else {
      "({block}) {sentences[(number + block) % sentences.size]}"
    }
  })
}

// Wraps a block at its spaces. An app with real fonts would ask its text engine for the lines.
fn wrap(text: Str, width: Size) -> List<Line> {
  var lines: List<Line> = [Line { start: 0, height: 1 }]
  var offset = 0, column = 0
  for word in text.split(' ') {
    word_width = unicode.display_width(word)
    if column > 0 and column + word_width > width and not word.is_empty() {
      lines.push(Line { start: offset, height: 1 })
      column = 0
    }

    column += word_width + 1
    offset += word.size + 1
  }

  lines
}

fn measure(chapters: [List<Text>], request: Request) -> List<Line> {
  wrap(chapters[request.chapter][request.block], request.screen.width)
}

// About how many bytes fill a page. Paragraphs end partway along a row, so some of it is empty.
fn guess_for(screen: Screen) -> Size { screen.width * screen.height * 3 / 4 }

fn draw(caption: Str, pager: Pager, chapters: [List<Text>]) {
  page = pager.page()
  var rows = List<Str>()
  for span in page.spans {
    text = chapters[page.chapter][span.block]
    lines = wrap(text, pager.screen.width)
    for index, line in lines {
      end = lines.get(index + 1)?.start else text.size

      // A line with no characters is in no span's range, so ask the pager.
      place = Place { chapter: page.chapter, block: span.block, offset: line.start }
      if pager.shows(place) { rows.push(text[line.start..end].trim_end()) }
    }
  }

  border = "+{"-".repeat(pager.screen.width + 2)}+"
  Console.print("{caption}:")
  Console.print(border)
  for index in 0..max(pager.screen.height, page.height) {
    row = rows.get(index) else ""
    Console.print("| {row}{" ".repeat(pager.screen.width - unicode.display_width(row))} |")
  }

  Console.print(border)
  Console.print("{footer_text(pager)}\n")
}

// The total may change until the estimate is exact.
fn footer_text(pager: Pager) -> Text {
  footer = pager.footer()
  number = "{if footer.is_certain { "" } else { "~" }}{footer.page_number}"
  "Page {number} of {if pager.estimate().is_exact { "" } else { "~" }}{footer.page_count}"
}

// What an app saves when it closes a book. The number is only good for this screen and type size.
data Bookmark { anchor: Place, page_number: Int, screen: Screen }

fn main() {
  chapters = List.filled_by(1000, write_chapter)
  book = Book.new(chapters.map(blocks => blocks.map(text => Size(text.size))))
  bookmark = browse(book, chapters)
  reopen(book, chapters, bookmark, bookmark.screen)
}

fn browse(book: Book, chapters: [List<Text>]) -> Bookmark {
  saved = Place { chapter: 499, block: 10 }

  wide = Screen { width: 64, height: 4 }
  var pager = Pager.open(book, saved, wide, request => measure(chapters, request), guess_for(wide))
  draw("Opened", pager, chapters)

  narrow = Screen { width: 32, height: 6 }
  pager.resize(narrow, request => measure(chapters, request), guess_for(narrow))
  draw("Resized", pager, chapters)

  while not pager.page().starts_chapter {
    pager.previous(request => measure(chapters, request))
    draw("Turned back", pager, chapters)
  }

  place = pager.anchor()
  Console.print("Contents:")
  for chapter in 498..503 {
    Console.print("  {chapters[chapter][0]} ... {pager.number_of(Place { chapter })}")
  }

  Console.print("")
  pager.go_to(pager.place_for(20_000), request => measure(chapters, request))
  draw("Went to page 20000", pager, chapters)

  pager.go_to(place, request => measure(chapters, request))
  Console.print("Came back: {footer_text(pager)}")

  for _ in 0..20 { pager.next(request => measure(chapters, request)) }
  Console.print("Read on: {footer_text(pager)}")
  close(pager)
}

fn close(pager: Pager) -> Bookmark {
  anchor = pager.anchor()
  Console.print(
    "Next time, open chapter {anchor.chapter}, block {anchor.block}, offset {anchor.offset}.\n"
  )

  Bookmark { anchor, page_number: pager.footer().page_number, screen: pager.screen }
}

fn reopen(book: Book, chapters: [List<Text>], bookmark: Bookmark, screen: Screen) {
  // This program has one type size. An app with more would save that too, and compare it here.
  saved_number = if screen == bookmark.screen { bookmark.page_number } else { 0 }
  pager = Pager.open(
    book,
    bookmark.anchor,
    screen,
    request => measure(chapters, request),
    guess_for(screen),
    saved_number,
  )

  draw("Opened again", pager, chapters)
}
