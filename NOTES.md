# Notes

## Open questions about the spec
- **How is leftover space absorbed?** The spec doesn't say. The first three pages of the chapter
  share it, because one page that took all of it could be left with a single line.
- **Is the anchor still the original one after the reader turns the page?** No. A size change keeps
  the reader's place, which is the start of the page on screen, unless that page shows the anchor.

## Rules that must always hold
1. If I turn forward and then back, or back and then forward, I see exactly the same page.
2. Each page begins where the one before it ends. No text is skipped, and none is repeated.
3. However often I change the size, the place where I opened the book is still on screen.
4. Only the chapter that I'm looking at, or turning into, is measured, and only near my page.
5. A page fits the screen, unless one line is too tall for any screen of that size.
6. If measuring fails, I stay on the page that I was on.
7. Once I've seen every page, the page count is exact.
