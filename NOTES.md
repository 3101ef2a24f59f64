# Notes

## Open questions about the spec
- **How is leftover space absorbed?** The spec doesn't say. The first three pages of the chapter
  share it, because one page that took all of it could be left with a single line.
- **Is the anchor still the original one after the reader turns the page?** No. A size change keeps
  the reader's place, which is the start of the page on screen, unless that page shows the anchor.
- **Should a chapter's pages survive a jump within it?** The spec says that boundaries are remembered,
  but has no jumps. Today a jump away from a chapter's pages replaces them, even if it's only to the
  middle of the next page. So after following a footnote, a reader may come back to different pages,
  and can see all the text without the count becoming exact. Keeping them would need short pages in
  the middle of a chapter, wherever old pages meet new ones.
- **What should the count be when only a cover has been seen?** Today the whole book is taken to be
  like its cover, so one of 751 pages says 903,001, then 1,500 after a turn and 840 after ten. The
  alternatives are to take a first guess from the caller, or to give no count at first. Measuring
  another chapter is ruled out by the spec.
- **Should an anchor on an invisible line also keep the text after it on screen?** Today it doesn't.
  In a chapter's first two pages, such a line can land at the foot of a page. A link to it, or a size
  change while it tops the page, then shows the page before that text. The alternative is to put
  invisible lines on the same page as the next visible one.
- **Should a span say whether it has its block's end?** Today it doesn't, so a caller needs `shows` to
  tell which page has an empty line there. A new field would say so, but would change a public type.

## Rules that must always hold
1. If I turn forward and then back, or back and then forward, I see exactly the same page.
2. Each page begins where the one before it ends. No text is skipped, and none is repeated.
3. However often I change the size, the place where I opened the book is still on screen.
4. Only the chapter that I'm looking at, or turning into, is measured, and only near my page.
5. A page fits the screen, unless it has just one line and that is too tall.
6. If measuring fails, I stay on the page that I was on.
7. Once I've turned through the whole book, with no jump or size change, the page count is exact.
8. Until the size changes, the estimate keeps what it learned from the pages that I visited. Visiting
   a page again doesn't give it more weight.

## Other rules
- An offset may equal its block's length. That place is on the block's last line.
- An empty block may be measured as no lines, and then takes no room. A block with text needs a line,
  which may have a height of 0.
- Lines with no height don't count in rule 5, so they may share a page with one that's too tall.
- A chapter with no blocks has no pages, and no anchor can be in it. A page is blank only if its whole
  chapter has no height.
- Turning back into a long chapter that has no pages at its end yet gives a full last page. So does an
  anchor at the very end of one, or among invisible lines there.
- Pages are remembered for each chapter until the size changes. Entering a chapter away from its
  remembered pages, by a jump or by a turn after a jump, replaces that chapter's pages.
- `resize` always makes new pages, even for the same screen, since the font may have changed.
- A screen with no height shows one line on each page.
- Heights go up to 2^32 - 1. A book's lengths, with one more for each block, may add up to 2^56.
