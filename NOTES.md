# Notes

## Open questions about the spec
None.

## Rules that must always hold
1. If I turn forward and then back, or back and then forward, I see exactly the same page.
2. Each page begins where the one before it ends, wherever I've jumped. No text is skipped, and none
   is repeated.
3. However often I change the size, the place where I opened the book is still on screen.
4. Only the chapter that I'm looking at, or turning into, is measured, and only near my page. Going
   forward, that's about three screens while the chapter has remembered pages later on, and else one.
5. A page fits the screen, unless it has just one line and that is too tall.
6. If measuring fails, I stay on the page that I was on.
7. Once I've seen all the text at one size, in any order, the page count is exact.
8. Until the size changes, the estimate keeps what it learned from the pages that I visited. Visiting
   a page again doesn't give it more weight.
9. Until the size changes, a place is always on the same page. A jump or a turn to a page that's been
   made shows it as it was, and measures nothing.
10. A line with no height, or an empty block with no lines, is on the same page as the next visible
    line of its chapter. With none after it, it's on the chapter's last page.
11. Whatever I do, the page numbers keep their order. Each remembered page has one number, and each
    stretch of a chapter that has no pages has one or more. They run from 1 through the book, with
    none skipped or shared. Every place on screen has the footer's number.
12. A turn forward raises the footer's number by exactly one.
13. A number that's called certain is the true one. Once I've seen all the text, so is the total.
14. A saved number changes no page, no anchor, no estimate and nothing that's measured.
15. A damaged saved number never stops the book from opening.
16. Counting afresh moves no number before the page on screen, and changes no page, no estimate and
    nothing that's measured.
17. If I turn to a page, close the book and reopen it, that page's first line is on screen.

## Other rules
- An offset may equal its block's length. That place is on the block's last line.
- An empty block may be measured as no lines, and then takes no room. A block with text needs a line,
  which may have a height of 0.
- Lines with no height don't count in rule 5, so they may share a page with one that's too tall.
- A chapter with no blocks has no pages, and no anchor can be in it. A page is blank only if its whole
  chapter has no height.
- Turning back into a long chapter that has no pages near its end yet gives a full last page. So
  does an anchor at the very end of one, or among invisible lines there.
- "Within two pages" of an edge means that the lines between that edge and the top of the anchor's
  line fit on two pages. For a turn back into a chapter, it's the lines up to the chapter's end. So it
  is for an anchor at the very end of a chapter, whose offset is its last block's length, or among
  invisible lines there.
- A jump that fails makes no pages, not even those that it had cut on the way.
- The pages that a jump passes on its way from a nearby edge are remembered, and count as visited.
- Those pages take the numbers next to that of the page on screen.
- Rules 11 and 13 outrank a saved number. One that's too low for the order doesn't count as none.
- The limit on a saved number goes by the anchor itself, with its offset, and not by the top of its
  page.
- A stretch may have more numbers than places. The place for one of them may then have a higher
  number, and be past the stretch.
- `resize` always makes new pages, even for the same screen, since the font may have changed.
- A screen with no height shows one line on each page.
- Heights go up to 2^32 - 1. A book's lengths, with one more for each block, may add up to 2^56.
