# midpage

Makes screen-sized pages forward and backward from any place in a long text, without laying out
everything that comes before it. A reading app can reopen a huge book at once, at any type size.

You supply the length of each block (a paragraph, a heading or a picture), an anchor, the screen's
size and a function that measures one block. You get back the ranges of text to draw. The package
never sees the text, and uses no files, clock or network.

To add it to a program, run `stet add PATH/TO/THIS/FOLDER books/midpage`.

```stet
import books/midpage { Book, Line, Pager, Place, Request, Screen }

// Returns where each line of a block starts, and how tall it is. Ask your text engine here.
fn measure(lengths: [List<Size>], request: Request) -> List<Line> {
  width = request.screen.width
  rows = lengths[request.chapter][request.block].ceil_div(width)
  List.filled_by(rows, row => Line { start: row * width, height: 1 })
}

fn main() {
  // 500 chapters, each with 200 paragraphs of 600 characters.
  lengths = List.filled(500, List.filled(200, Size(600)))
  saved = Place { chapter: 250, block: 100, offset: 130 }

  screen = Screen { width: 60, height: 20 }
  book = Book.new(lengths)
  var pager = Pager.open(book, saved, screen, request => measure(lengths, request), guess: 1200)
  pager.next(request => measure(lengths, request))
  pager.previous(request => measure(lengths, request))
  pager.resize(Screen { width: 40, height: 12 }, request => measure(lengths, request), guess: 480)

  for span in pager.page().spans { Console.print("block {span.block}: {span.start}..{span.end}") }
  footer = pager.footer()
  Console.print("page {footer.page_number} of {footer.page_count}")
}
```

It prints `block 100: 120..600` and `page 62877 of 125500`. demo/main.stet goes further, and wraps and
draws real text.

## The calls

| Call | What it does |
|-|-|
| `Book.new(block_lengths)` | Makes the outline, from a list of block lengths for each chapter. |
| `Pager.open(book, anchor, screen, measure, guess, saved_number)` | Opens the book at a page that shows the anchor. `guess` and `saved_number` are optional. |
| `page()` | Returns the page on screen: its chapter, its height and a range of each block on it. |
| `next(measure)`, `previous(measure)` | Turns the page. Returns false at that end of the book. |
| `resize(screen, measure, guess)` | Makes new pages around the reader's place. **Call it when the type size or font changes too.** |
| `go_to(anchor, measure)` | Jumps, as for a link or a search result. |
| `anchor()` | Returns the place to save, and to open the book at next time. After a turn, it's the page's first place. |
| `shows(place)` | Says whether a place is on screen. |
| `footer()` | Returns the page's steady number, the book's last number and whether the page's is certain. |
| `number_of(place)` | Returns any place's steady number. Fails with `NoSuchPlace` if it isn't in the book. |
| `place_for(page_number)` | Returns the first place whose number is at least that. Fails with `NoSuchPage` below 1 or above the total. |
| `estimate()` | Returns the latest guess at the page number and the page count, and whether they're exact yet. |

Lengths and offsets can be in any unit, such as bytes, and so can heights. `measure` returns a
block's lines in order, with the first at offset 0. A line is anything that mustn't be split, so
return a picture as one line, or a paragraph's first two lines as one to keep them together. Count
any space between paragraphs in a line's height.

To draw a page, take each span's block, and draw the lines whose start the pager `shows`. Comparing
offsets with the span's works only for lines that have characters. A block's span is the same whether
an empty line at its end is on this page or the next.

`measure` may fail, and the call then fails with the same value. A call also fails with `BadLines`
if the lines don't cover their block, and with `NoSuchPlace` if an anchor isn't in the book. The
page and its size then stay as they were, so after a failed `resize`, keep drawing with the old type.

**A block that `measure` always fails on shuts off about four pages around it.** Making a page
measures the blocks near it too, so the book won't open there, and the reader can't turn past. For a
failure that trying again won't mend, such as a missing picture, return a stand-in line, and draw a
placeholder in it:

```stet
// `lay_out` is the app's own function, which asks its text engine.
fn measure(request: Request) -> List<Line> {
  lay_out(request) catch MissingPicture(_) { [Line { start: 0, height: 1 }] }
}
```

One line that starts at 0 covers a block of any length. Give it the placeholder's height. It's
remembered like any other, so call `resize` if the picture turns up.

## Which number to show

**Show `footer()` to the reader.** Its number rises by one with each turn forward, and a jump away and
back finds it again, unless new pages have moved it. Use `number_of` for a table of contents, and
`place_for` and then `go_to` for a slider or "go to page". None of the three questions measures or
changes anything. Each takes about as long as `estimate()`, or less, though `place_for` adds a few
microseconds of searching.

`estimate()` works its number out afresh, so it jumps about as the reader turns. It's the better
guess at how much is behind the reader, as for a percentage. Don't mix the two on one screen.

**The steady numbers keep the error that the estimate had on opening, until the earlier text is seen
or the size changes.** Open at page 26 of 50 with a guess that's half of what it should be, and the
footer says 49. So give a good guess. A saved number keeps its own error in the same way.

**After a look at a later page, such as an endnote, the total catches up only as the reader turns
forward into a new chapter, and only as far as the next remembered page.** The endnote's own number
may move then, so ask again for any that are on show. Turns within a chapter leave that number alone,
until they reach its page or run out of numbers. The text after the last remembered page always
follows the estimate.

- A *stretch* is unbroken text in one chapter that has no pages yet. Each remembered page has one
  number, and each stretch has one or more. They run from 1 through the book, with none skipped or
  shared. A number is certain when all the text before its page is on remembered pages.
- Opening starts from the saved number, or else from the estimate's. Resizing always starts afresh
  from the estimate's.
- A turn back shows the number before, or else the nearest that keeps that order. So on the way to
  the book's start, numbers that were too low stall, and those that were too high drop at the end.
- When a turn forward goes into another chapter and makes a new page there, any text between that
  page and the next remembered one is *counted afresh*. It gets as many numbers, in all, as the
  estimate now gives its stretches, and all later remembered pages move up or down by one amount to
  fit. That isn't done before the page where the book was opened or last resized, so looking back
  keeps a saved number. Such a turn takes about as long as `estimate()`.
- A jump to a remembered page changes no number. Any other jump gives its page the number nearest to
  its anchor's, of those that renumber no page, or else the lowest that the earlier pages allow. So
  a jump to the place for a number may show a different one.
- Apart from counting afresh, other pages keep their numbers if the order allows, and else move by
  the least that they must. A call that fails changes none.
- A stretch after the last remembered page has as many numbers as the estimate gives it pages. Other
  stretches get one each, and share by length any more that are free between their pages. Within a
  stretch, the numbers are spread by length too, so a place's may change as pages are made.

## Reopen at the same number

When you close a book, save `footer().page_number` beside `anchor()`. Pass it to `Pager.open` as
`saved_number`, and the footer picks up where it left off. The anchor is still what finds the place:
a saved number changes no page, no anchor, no estimate and nothing that's measured.

**Pass the number only when neither the screen nor the type size has changed since it was saved.**
Nothing can tell which screen or type size a number was saved at, so one from another is taken as it
is. Save those too, and compare them, as demo/main.stet does for its screen.

- It's used once, on opening. Any `resize` that succeeds drops it, even one to the same screen.
- It doesn't make the footer's number certain, even if it was certain when it was saved.
- A damaged number counts as none, and the book still opens. That's one below 1, or more than one
  above the length of all the text before the anchor, counting one more for each block.
- The numbers still keep their order. One that's too low for the earlier pages and stretches becomes
  the lowest that they allow. If opening puts all the earlier text on pages, as it does near the start
  of the first chapter, the footer has the true number, whatever was saved.

## Give a guess

**Without a guess, the count can be hundreds of times too high on a cover,** since the whole book is
taken to be like the pages that were visited. One book of 1,001 pages says 602,001 there, and 1,111
with a guess.

`guess` is about how much text fills a page, in the unit of the blocks' lengths. To work one out,
multiply the characters on a line (the screen's width over an average character's) by the lines on a
screen (its height over a line's). Take off about a quarter if paragraphs are short, and if lengths
are in bytes, multiply by the bytes in an average character.

The estimate treats it as ten full pages of visited text, so real pages soon outweigh it. Those ten
aren't counted as pages, and it changes no page and nothing that's measured. It lasts until the next
`resize` that succeeds, so give each of those its own. A guess of 0 is none.

**Give a hidden block a length of 0.** Text with no height still counts toward how dense the book is,
since nothing can tell whether the rest is like it. So a long hidden block makes the count far too
low, even with the right guess. One of length 100,000 makes a book of 51 pages say 1 of 6, and 26 of
29 halfway through. With a length of 0, it says 51 both times.

## How pages are made

- Each chapter starts on a new page.
- Until the size changes, a page that's been made is never replaced. A jump or a turn to it shows it
  as it was, and measures nothing.
- The anchor's line goes at the top of its page. But within two pages of a chapter's start, or of
  remembered pages, new ones go on from that edge, and the anchor is wherever it falls. If two edges
  are that near, the earlier wins. The same goes for turning back into a chapter.
- New pages seldom land exactly on a chapter's start or on remembered pages, so up to three share the
  leftover space. With lines of one height, each is about two thirds full or more. To do that, going
  forward measures about three screens ahead while the chapter has remembered pages later on.
- A line with no height, or an empty block with no lines, is on the page of the next visible line in
  its chapter, so a link to it shows that text. With none after it, it's on the chapter's last page.
- Opening or resizing measures about three screens of text, in whole blocks. On a book of two million
  paragraphs in 2,000 chapters, `Book.new` took 20 ms, and opening took about 0.15 ms with a trivial
  `measure`.
- The estimate counts the pages that are remembered, and takes the rest of the text to be as dense as
  all that's been visited at this size, along with any guess. It's rough at first, and exact once
  all the text has been seen, in any order.

## What's proved

These hold for every book, screen, guess and saved number, whatever lines `measure` returns and
whenever it fails.

**Turns and jumps**

- A turn shows the page that begins exactly where the old one ends, or ends where it begins. It
  passes over only chapters that have no blocks, and returns false only at that end of the book.
- Any turns that cancel out, such as five forward and five back, end on the same page. A turn to a
  page that was passed on the way can't fail, and measures nothing.
- No turn or jump forgets a page, even if it fails. So until the next `resize`, a place is always on
  the same page.
- A jump shows its anchor. If a remembered page has it, that page is shown, and the jump can't fail.

**The reader's place**

- Opening shows the anchor, and it stays on screen through any number of size changes, until the
  reader turns or jumps.
- After a turn that changes the page, `anchor()` is that page's first place, so reopening there shows
  its first line. A turn that stays at either end of the book leaves `anchor()` alone.
- A size change keeps the last place that was opened at, jumped to or kept, if that's on screen, and
  otherwise the page's first place. After opening, a jump or a size change, `anchor()` is the place
  that was opened at, jumped to or kept.

**What's on a page**

- A page's spans have exactly that page's characters, in order and once each. A block has a span just
  when it's on the page, even if it's empty. `starts_chapter` and `ends_chapter` are true just when
  that end of the chapter is on screen.
- A page is made of whole lines that `measure` gave for those blocks and this screen, and its height
  is theirs. They fit the screen, unless just one of them has any height.
- A `resize` that succeeds drops every page of the other chapters, and every page made for another
  screen. That it remakes this chapter's pages when only the type size or font changed is only tested.
- A page is filled until the next visible line doesn't fit. The exceptions are a chapter's last page,
  and a page within three screens of the chapter's start or of remembered pages.
- Every page but a chapter's last ends with a visible line. So an invisible place is on the same page
  as the next visible line of its chapter.

**What's measured**

- Opening, resizing and jumping measure only the anchor's chapter. A turn measures only the chapter
  of the page that it's turning to.
- Making one page looks at most three screens and one block ahead, in the direction that it's going.
  Going forward with no pages later in the chapter, it's one screen and one block. That a call makes
  no more pages than it needs, and measures nothing else, is only tested.

**Failures**

- No call panics or runs forever, unless `measure` does or memory runs out. `stet add` still warns of
  possible panics and two loops, since it doesn't run the proofs at the end of proved.stet.
- Opening, turning, jumping and resizing fail only if the anchor isn't in the book, or `measure` fails
  or gives bad lines. So a saved number can't make opening fail.
- A call that fails leaves the page and the anchor as they were.
- An anchor, or a place given to `number_of`, is refused just when it isn't in the book. `Book.new`
  refuses only a book that's too long.

**The estimate**

- It's called exact just when all the text is on remembered pages, in whatever order they were made.
  Its count is then the number of those pages. Until then, it counts each remembered page, and at
  least one for each stretch.
- Turning to the book's first page and then on to its last makes the count exact, and equal to the
  pages that were passed.

**The steady numbers**

- They keep their order, whatever calls were made or failed. Each remembered page has one, each
  stretch has one or more, and they run from 1 to the footer's total with none skipped or shared.
- A place has its page's number, or one of its stretch's. Every place on screen has the footer's.
- A turn forward raises the footer's number by exactly one.
- A number is called certain just when all the text before its page is on remembered pages, and is
  then one more than the count of those. Once all the text is on pages, the total is their count.
- Opening with an undamaged saved number shows that number, with two exceptions. One that's too low
  for the order becomes the lowest allowed, and a page whose number is certain shows its true one.
- `place_for` refuses just the numbers below 1 or above the total, and gives a place in the book.

## What's only tested

- That a failure of `measure`, or bad lines, always reaches the caller, and what a `BadLines` says.
- How close an inexact estimate is, that it improves, and that it learns from each page just once.
- How much a guess weighs, and that it changes no page and nothing that's measured.
- That a saved number changes no page, no anchor, no estimate and nothing that's measured, that a
  damaged one counts as none, and that resizing drops it.
- That up to three pages share the leftover space evenly.
- Which edge a jump goes on from, where the anchor falls on its page, and that a chapter's last page
  isn't blank.
- That no block is measured twice at one size, unless a call failed.
- Which number is shown after a turn back, a jump, resizing, or opening without a saved number.
- That a page keeps its number when you leave it and come back, or moves by the least that it must.
  That a failed call, or a turn at either end of the book, changes no number.
- Which turns count afresh, how many numbers the text then gets, and that later pages all move
  alike. That it moves no earlier number, and changes no page, no estimate and nothing that's
  measured.
- How many numbers each stretch gets, which of them a place has, and that `place_for` gives the right
  place.

tests/sessions.tests checks generated reading sessions against a plain layout of the whole book, and
tests/page_breaks.tests checks where their pages break against a slow model. tests/long_chapters.tests reads
long chapters on screens 300 to 3,000 pixels tall, and checks what's measured at each turn and how
full each page is. tests/estimate_learning.tests checks what the estimate learns from generated turns and
jumps. numbering.tests checks every steady number of generated sessions against number_model.tests, a
slow model, and runs the same sessions with and without a saved number, and with and without counting
afresh. test/large.stet reads books of 440,000 pages, also after 20,000 jumps, after an endnote or
from a saved number, and times the questions.
