# Notes

## Open questions about the spec
None.

## Rules that must always hold
1. Until the size changes, a place is always on the same page. So if I turn forward and then back, or
   back and then forward, I see exactly the same page. A jump or a turn to a remembered page shows it
   as it was, and measures nothing.
2. Each page begins where the one before it ends, wherever I've jumped. No text is skipped, and none
   is repeated.
3. A page fits the screen, unless just one of its lines has any height and that line is too tall.
4. A line with no height, or an empty block with no lines, is on the same page as the next visible
   line of its chapter. With none after it, it's on the chapter's last page.
5. However often I change the size, the place where I opened the book is still on screen.
6. If I turn to a page, close the book and reopen it, that page's first line is on screen.
7. Only the chapter that I'm looking at, or turning into, is measured, and only near my page. Going
   forward, that's about three screens while the chapter has remembered pages later on, and else one.
8. If measuring fails, I stay on the page that I was on.
9. Until the size changes, the estimate keeps what it learned from the remembered pages. Showing a
   page again doesn't give it more weight.
10. A number that's called certain is the true one. Once all the text is on remembered pages, in
    whatever order they were made, so are the footer's total and the estimate's page count.
11. Whatever I do, the page numbers keep their order. Each remembered page has one number, and each
    stretch has one or more. They run from 1 through the book, with none skipped or shared. Every
    place on screen has the footer's number.
12. A turn forward raises the footer's number by exactly one.
13. Neither a saved number nor counting afresh changes a page, the anchor, the estimate or what's
    measured. Counting afresh also moves no number before the page on screen.
14. A damaged saved number never stops the book from opening.

## Other rules
- An offset may equal its block's length. That place is on the block's last line.
- An empty block may be measured as no lines, and then takes no room. A block with text needs a line,
  which may have a height of 0.
- A chapter with no blocks has no pages, and no anchor can be in it. A page is blank only if its whole
  chapter has no height.
- A screen with no height shows one line on each page.
- Turning back into a long chapter that has no pages near its end yet gives a full last page. So
  does an anchor at the very end of one, whose offset is its last block's length, or among invisible
  lines there.
- "Within two pages" of an edge means that the lines between that edge and the top of the anchor's
  line fit on two pages. For a turn back into a chapter, or an anchor at its very end or among
  invisible lines there, it's the lines up to the chapter's end.
- The pages that a jump passes on its way from a nearby edge are remembered, and take the numbers next
  to that of the page on screen. A jump that fails keeps none of them.
- A stretch may have more numbers than places. The place for one of them may then have a higher
  number, and be past the stretch.
