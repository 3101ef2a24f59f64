# Reviews

## 2027-01-08, after "Reopen at the page number that I left"

**No bug found.**

### What I tried
- About 3,800 random books and 220,000 calls, against a checker written from README.md and NOTES.md.
  They had empty chapters, invisible and too-tall lines, screens 0 to 9 high, a failing `measure`,
  resizes, jumps by place and by number, and reopening at the footer's number. After each call, it
  checked the footer's number, how other pages' numbers moved, `place_for` of every number, blank or
  thin pages, and blocks measured twice. It ran on a copy with one method added, to list the pages.
  All the rest used the package as it's committed.
- README's example, added to a new program with `stet add`, and the demo.
- Closing and reopening on every page of a novel, which kept the number each time. Saved numbers at
  the limit, one past it, and at both ends of Int.
- Times for 100,000 chapters, one chapter of two million paragraphs, and one block of a million
  lines. A saved number didn't slow opening. The slowest jumps were backward through that one block,
  at about 20 ms each.

### For the owner to decide
Each of these follows the rules as they're written, but could hurt a reader. "The novel" has a
full-page cover of length 0, and then ten chapters of 200 blocks of length 600. On a screen of 60 by
20, it has 1,001 pages, and the right guess is 1,200. Chapters count from 0.

1. **A saved number keeps a wrong number from one sitting to the next.** Open the novel on its cover
   with no guess, and jump to chapter 6, which is page 502. The footer says 601,002. After 150 pages
   and three reopenings with the right guess, it says 601,152 of 601,505, while the estimate says 659
   of 1,012. Without the saved number, the first reopening would have mended it. Should a number
   that's so far from the estimate be dropped?
2. **The footer's own number can count as damaged.** After the same jump, turn back once: 601,001.
   Reopen with that anchor and number, and the footer says 501. The new number is the better one, but
   it isn't the one that the reader left.
3. **One look at the last page stops the total from improving.** Open the novel on its cover with a
   guess of 600, jump to the place for the last number, jump back, and turn forward 900 times. The
   footer says 901 of 2,211, and the estimate 901 of 1,003. With a guess of 2,400, it says 901 of 904,
   with 100 pages to go. A link to an endnote is such a jump.
4. **Numbers that are too low stall for a long time.** Open the novel at chapter 6 with a guess of
   2,400, and turn back to the cover. Of those 501 turns, 235 leave the number as it was.
5. **Rotating the screen and back loses a saved number.** Open the novel at chapter 6 with a guess of
   900 and a saved 502. Resize to 40 by 30 and back, with that guess, and the same page is 652.
6. **A whole table of contents takes time in the square of the number of chapters.** Each `number_of`
   takes no longer than the estimate, as was asked, but there's no call for many places at once.
   Numbering every chapter took 0.09 s for 2,000 chapters, 1.8 s for 10,000, 20 s for 30,000 and
   260 s for 100,000.

## 2027-01-08, a second look

**No bug found.** The review above was mostly about the numbers, on small screens. This one looked at
where pages break, the largest values, failures and costs.

### What I tried
All of it used the package as it's committed, added to scratch programs with `stet add`.
- 6,000 random books and 480,000 calls, against a separate model that uses exact arithmetic. After
  each call, it compared the spans, the height, the anchor, the estimate, the footer, one `number_of`
  and one `place_for`. Blocks had up to 60 lines, and up to 95% of those were invisible. Heights went
  up to 2^32 - 1, and books and guesses up to 2^56. Nothing disagreed, but the model follows the code
  in item 5 below.
- About 9,200 of those calls failed partway, by `measure` or by three kinds of bad lines. Each gave
  the right failure, with the right block, and changed no later page or number. No call that
  succeeded measured another chapter, or a block that an earlier such call had at that size.
- Jumps in rising, falling and alternating order, a million empty chapters, and a screen that holds
  two million paragraphs. After 5,000 jumps in ten blocks of 100,000 lines and reading them all, the
  program had used 27 MB.
- Saving an anchor and a screen as JSON, and `stet release` on a clean copy.

### For the owner to decide
Unless it says otherwise, the book is one chapter of 100 blocks. Each has a length of 10 and is one
line of height 1, and the screen is 10 high. Pages are given by their first and last blocks.

1. **One block that can't be measured shuts off the good pages around it.** Have `measure` always fail
   on block 50, as it might for a missing picture. Opening fails at every block from 40 to 71. Reading
   from the start stops on 30–39. After a jump to 90, turning back stops on 80–89, and every jump to
   40–79 fails. An app can avoid this by returning a stand-in line, but README.md doesn't say so.
2. **Reopening can skip most of the page that was being read.** Read from the start to 50–59, and jump
   to block 59, as for a search result. Turn back and forward again, and close the book on 50–59.
   `anchor()` is still block 59, so it reopens on 59–68, with the same saved number. Should a turn
   make the saved place the top of the page, even if a size change keeps the old anchor?
3. **Hidden text spoils the count for the rest of the sitting, even with the right guess.** Take five
   such chapters, and put before them one with a single block of length 100,000 and no height. Open on
   that, with a guess of 110. The book has 51 pages, and the footer says 1 of 6. After 25 turns it says
   26 of 29. Should text with no height count toward how dense the book is?
4. **Jumping to each chapter in order takes time in the square of their number,** as it would to make
   a preview of each. With 20 blocks in each, it took 0.006 s for 2,000 chapters, 0.1 s for 10,000 and
   24 s for 100,000. In one chapter of two million paragraphs, 50,000 jumps took 0.2 s in rising
   order, and 11 s in falling order. Reading it through then took 12 s. Few books are that large.
5. **NOTES.md's "within two pages" isn't exact for an anchor at the very end of a chapter.** With 21
   blocks, open at block 20. At offset 9, the page is that block alone, and is certain, as NOTES.md
   says. At offset 10, it's 14–20, and isn't certain, though the lines above the anchor's still fit
   on two pages. That's the page that a turn back into the chapter would give, and it looks
   deliberate, so I take the note to be what's wrong. A reader meets it by closing the book on a last
   page that has only a picture of length 0.
