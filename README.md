# midpage

midpage splits a long text into screen-sized pages, forward and backward from any place, without
laying out everything that comes before it. So a reading app can reopen a huge book at once, at any
type size.

A book is a list of chapters, and a chapter is a list of *blocks*, such as paragraphs, headings and
pictures. You give the package each block's length, and a function that measures one block's lines.
It tells you which text to draw, and the page's number. It never sees the text itself, and uses no
files, clock or network.

## An example

Run `stet add PATH/TO/THIS/FOLDER books/midpage` to add the package to your program.

```stet
import books/midpage { Book, Line, Pager, Place, Request, Screen }

// Returns where each line of a block starts, and how tall it is. Ask your text engine here.
fn measure(chapters: [List<Text>], request: Request) -> List<Line> {
  width = request.screen.width
  rows = chapters[request.chapter][request.block].size.ceil_div(width)
  List.filled_by(rows, row => Line { start: row * width, height: 1 })
}

fn draw(chapters: [List<Text>], pager: Pager) {
  page = pager.page()
  for span in page.spans {
    (chapter, block) = (page.chapter, span.block)
    text = chapters[chapter][block]
    lines = measure(chapters, Request { chapter, block, screen: pager.screen })
    for index, line in lines {
      if pager.shows(Place { chapter, block, offset: line.start }) {
        end = lines.get(index + 1)?.start else text.size
        Console.print(text[line.start..end].trim_end())
      }
    }
  }

  footer = pager.footer()
  Console.print("-- page {footer.page_number} of {footer.page_count} --")
}

fn main() {
  chapters = List.filled_by(500, chapter => {
    List.filled_by(200, block => {
      "This is paragraph {block} of chapter {chapter}. It has two lines."
    })
  })

  book = Book.new(chapters.map(blocks => blocks.map(text => Size(text.size))))
  screen = Screen { width: 38, height: 4 }

  // Open the book in the middle, and turn a page.
  start = Place { chapter: 250, block: 100 }
  var pager = Pager.open(book, start, screen, request => measure(chapters, request), guess: 110)
  pager.next(request => measure(chapters, request))
  draw(chapters, pager)

  // Save the reader's place and page number, and open the book there again.
  (anchor, number) = (pager.anchor(), pager.footer().page_number)
  again = Pager.open(book, anchor, screen, request => measure(chapters, request), 110, number)
  draw(chapters, again)
}
```

It prints the same page twice:

```text
This is paragraph 102 of chapter 250.
It has two lines.
This is paragraph 103 of chapter 250.
It has two lines.
-- page 25092 of 50290 --
This is paragraph 102 of chapter 250.
It has two lines.
This is paragraph 103 of chapter 250.
It has two lines.
-- page 25092 of 50290 --
```

demo/main.stet goes further. It wraps text at spaces, changes the size and lists the chapters.

## Using it

**Open a book.** `Book.new` takes a list of block lengths for each chapter. `Pager.open` takes that
book, the place to show, which is called the *anchor*, the screen's size and your `measure`. Give it
a `guess` too, which is about what length of text fills a page, or the page count can start out far
too high.

**Measure a block.** `measure` returns a block's lines in order, with the first at offset 0. A line
is anything that mustn't be split, so return a picture as one line, or a paragraph's first two lines
as one to keep them together. Count any space between paragraphs in a line's height. Lengths and
offsets can be in any unit, such as bytes, and so can heights.

**Turn and jump.** `next` and `previous` turn the page, and return false at that end of the book.
`go_to` jumps to a place, as for a link or a search result. Every page that's made is *remembered*
until the size changes, so the reader comes back to exactly the same page, and nothing is measured
again.

**Draw the page.** `page()` returns its chapter, its height and a span of each block on it. For each
span's block, draw the lines whose start the pager `shows`. Don't just compare offsets with the
span's, since a span is the same whether an empty line at its block's end is on this page or the
next.

**Show its number.** `footer()` returns the page's number, the total and whether the number is
certain. The number and the total are guessed at first, but the number always rises by one with a
turn forward. Use `number_of` for a table of contents, and `place_for` and then `go_to` for a slider
or "go to page".

**Change the size.** `resize` makes new pages around the reader's place, even for the same screen.
Call it when the type size or the font changes too, and give it a new guess.

**Save and reopen.** When you close a book, save `anchor()` and `footer().page_number`. Pass them to
`Pager.open` as the anchor and `saved_number`, and the reader picks up at the same place and number.
**Pass the number only if neither the screen nor the type size has changed,** since the package
can't tell, and would take it as it is. So save those too, and compare them, as the demo does for
its screen.

**Handle failures.** If `measure` fails, the call fails with the same value. A call also fails with
`BadLines` if the lines don't cover their block, with `NoSuchPlace` if a place isn't in the book,
and with `NoSuchPage` if a number is below 1 or above the total. The page and its size then stay as
they were, so after a failed `resize`, keep drawing with the old type.

## What's proved

These hold for every book, screen, guess and saved number, whatever lines `measure` returns and
whenever it fails. A *stretch* is unbroken text in one chapter that has no pages yet.

**Turns and jumps**

- A turn shows the page that begins exactly where the old one ends, or ends where it begins. It
  passes over only chapters that have no blocks, and returns false only at that end of the book.
- Any turns that cancel out, such as five forward and five back, end on the same page. A turn to a
  page that was passed on the way can't fail, and measures nothing.
- No turn or jump forgets a page, even if it fails. So until the next `resize`, a place is always on
  the same page.
- A jump shows its anchor. If a remembered page has it, that page is shown, and the jump can't fail.

**The reader's place**

- Opening shows the anchor, and it stays on screen through any number of size changes, until the
  reader turns or jumps.
- After a turn that changes the page, `anchor()` is that page's first place, so reopening there
  shows its first line. A turn that stays at either end of the book leaves `anchor()` alone.
- A size change keeps the last place that was opened at, jumped to or kept, if that's on screen, and
  otherwise the page's first place. After opening, a jump or a size change, `anchor()` is the place
  that was opened at, jumped to or kept.

**What's on a page**

- A page's spans have exactly that page's characters, in order and once each. A block has a span
  just when it's on the page, even if it's empty. `starts_chapter` and `ends_chapter` are true just
  when that end of the chapter is on screen.
- A page is made of whole lines that `measure` gave for those blocks and this screen, and its height
  is theirs. They fit the screen, unless just one of them has any height.
- A `resize` that succeeds drops every page of the other chapters, and every page made for another
  screen.
- A page is filled until the next visible line doesn't fit. The exceptions are a chapter's last
  page, and a page within three screens of the chapter's start or of remembered pages.
- Every page but a chapter's last ends with a visible line. So an invisible place is on the same
  page as the next visible line of its chapter.

**What's measured**

- Opening, resizing and jumping measure only the anchor's chapter. A turn measures only the chapter
  of the page that it's turning to.
- Making one page looks at most three screens and one block ahead, in the direction that it's going.
  Going forward with no pages later in the chapter, it's one screen and one block.

**Failures**

- No call panics or runs forever, unless `measure` does or memory runs out. `stet add` still warns
  of possible panics and two loops, since it doesn't run the proofs at the end of proved.stet.
- Opening, turning, jumping and resizing fail only if the anchor isn't in the book, or `measure`
  fails or gives bad lines. So a saved number can't make opening fail.
- A call that fails leaves the page and the anchor as they were.
- An anchor, or a place given to `number_of`, is refused just when it isn't in the book. `Book.new`
  refuses only a book that's too long.

**The estimate**

- It's called exact just when all the text is on remembered pages, in whatever order they were made.
  Its count is then the number of those pages. Until then, it counts each remembered page, and at
  least one for each stretch.
- Turning to the book's first page and then on to its last makes the count exact, and equal to the
  pages that were passed.

**The footer's numbers**

- They keep their order, whatever calls were made or failed. Each remembered page has one, each
  stretch has one or more, and they run from 1 to the footer's total with none skipped or shared.
- A place has its page's number, or one of its stretch's. Every place on screen has the footer's.
- A turn forward raises the footer's number by exactly one.
- A number is called certain just when all the text before its page is on remembered pages, and is
  then one more than the count of those. Once all the text is on pages, the total is their count.
- Opening with an undamaged saved number shows that number, with two exceptions. One that's too low
  for the order becomes the lowest allowed, and a page whose number is certain shows its true one.
- `place_for` refuses just the numbers below 1 or above the total, and gives a place in the book.

## What's only tested

These are checked by tests, many of them against slow models on generated books, but aren't proved:

- A failure of `measure`, or bad lines, always reaches the caller, and `BadLines` says what's wrong.
- A call makes no more pages than it needs, and measures nothing else. No block is measured twice at
  one size, unless a call failed.
- `resize` remakes the current chapter's pages when only the type size or the font changed.
- Up to three pages share leftover space evenly, and a chapter's last page isn't blank. Which edge a
  jump goes on from, and where the anchor falls on its page, are as described below.
- An inexact estimate is close, improves with reading and learns from each page just once.
- A guess has the weight that's given below, and changes no page and nothing that's measured.
- A saved number changes no page, no anchor, no estimate and nothing that's measured. A damaged one
  counts as none, and resizing drops it.
- The rules below give the number after a turn back, a jump, a resize, or opening with none saved.
  They also give each stretch's numbers, which of them a place has, and the place for a number.
- A page keeps its number when you leave it and come back, or moves by the least that it must. A
  failed call, or a turn at either end of the book, changes no number.
- Counting afresh happens on the turns and by the amounts given below. It moves no earlier number,
  and changes no page, no estimate and nothing that's measured.

## The fine print

### How pages are made

- Each chapter starts on a new page.
- The anchor's line goes at the top of its page. But within two pages of a chapter's start, or of
  remembered pages, new ones go on from that edge, and the anchor is wherever it falls. If two edges
  are that near, the earlier wins. The same goes for turning back into a chapter.
- New pages seldom land exactly on a chapter's start or on remembered pages, so up to three share
  the leftover space. With lines of one height, each is about two thirds full or more.
- A line with no height, or an empty block with no lines, is on the page of the next visible line in
  its chapter, so a link to it shows that text. With none after it, it's on the chapter's last page.

**A block that `measure` always fails on shuts off about four pages around it.** Making a page
measures the blocks near it too, so the book won't open there, and the reader can't turn past. For a
failure that trying again won't mend, such as a missing picture, return a stand-in line, as in
`lay_out(request) catch MissingPicture(_) { [Line { start: 0, height: 1 }] }`. One line that starts
at 0 covers a block of any length. Give it the height of your placeholder, and draw that in it. It's
remembered like any other line, so call `resize` if the picture turns up.

### The estimate and the guess

`estimate()` returns the latest guess at the page number and the page count, and whether they're
exact yet. It counts the remembered pages, and takes the rest of the text to be as dense as they
are. Its number jumps about as the reader turns, but it's the better guess at how much has been
read, as for a percentage. **Show the reader `footer()`, and don't mix the two on one screen.**

**Without a guess, the count can be hundreds of times too high on a cover.** One book of 1,001 pages
says 602,001 there, and 1,111 with a guess. To work one out, multiply the characters on a line by
the lines on a screen. Take off about a quarter if paragraphs are short, and if lengths are in
bytes, multiply by the bytes in an average character.

A guess weighs as much as ten full pages, so real pages soon outweigh it, and those ten aren't
counted as pages. It lasts until the next `resize` that succeeds. A guess of 0 is none.

**Give a hidden block a length of 0.** Text with no height still counts toward how dense the book
is, so a long hidden block makes the count far too low, even with the right guess. One of length
100,000 makes a book of 51 pages say 1 of 6, and 26 of 29 halfway through.

### The footer's numbers

**The numbers keep the error that they had on opening, until all the earlier text is on pages or the
size changes.** Open at page 26 of 50 with a guess that's half of what it should be, and the footer
says 49. A saved number keeps its own error in the same way.

**After a look at a later page, such as an endnote, the total catches up only as the reader turns
forward into a new chapter, and only as far as the next remembered page.** The endnote's own number
may move then, so ask again for any that are on show. Turns within a chapter leave that number
alone, until they reach its page or run out of numbers.

- Opening starts from the saved number, or else from the estimate's. Resizing always starts from the
  estimate's, so it drops a saved number, even for the same screen.
- A saved number doesn't make the footer's certain, even if it was certain when it was saved.
- A damaged saved number counts as none. That's one below 1, or more than one above the length of
  all the text before the anchor, counting its offset and one more for each block.
- A turn back shows the number before, or else the nearest that keeps the numbers in order. So on
  the way to the book's start, numbers that were too low stall, and those that were too high drop at
  the end.
- When a turn forward goes into another chapter and makes a new page there, any text between that
  page and the next remembered one is *counted afresh*. It gets as many numbers, in all, as the
  estimate now gives its stretches, and all later remembered pages move by one amount to fit. That
  isn't done before the page where the book was opened or last resized, so looking back keeps a
  saved number.
- A jump to a remembered page changes no number. Any other jump gives its page the number nearest to
  its anchor's, of those that renumber no page, or else the lowest that the earlier pages allow. So
  a jump to the place for a number may show a different one.
- Apart from counting afresh, other pages keep their numbers if the order allows, and else move by
  the least that they must.
- A stretch after the last remembered page always has as many numbers as the estimate gives it
  pages. Other stretches get one each, and share by length any more that are free between their
  pages. Within a stretch, the numbers are spread by length too, so a place's may change as pages
  are made.
- `place_for` returns the first place whose number is at least the one that you give.

### Costs and limits

- Opening or resizing measures about three screens of text, in whole blocks. On a book of two
  million paragraphs in 2,000 chapters, `Book.new` took 20 ms, and opening took about 0.15 ms with a
  trivial `measure`.
- `estimate`, `footer`, `number_of` and `place_for` measure nothing and change nothing. Each takes
  time in proportion to the number of chapters, and of stretches between their pages. So does a turn
  that counts afresh.
- **Number only the rows of a table of contents that are on screen.** The time to number all of them
  grows with the square of the number of chapters. It's about 2 s for 10,000 chapters, and 20 s for
  30,000. The time to jump to every chapter in order grows the same way.
- Heights go up to 2^32 - 1. A book's lengths, with one more for each block, may add up to 2^56, and
  `Book.new` fails with `BookTooLong` above that.

To work on the package itself, start with CODE.md, which explains its words, files and tests.
