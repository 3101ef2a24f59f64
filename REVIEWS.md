# Reviews

## 2027-01-08, after "Reopen at the page number that I left"

**No bug found.**

### What I tried
- About 3,800 random books and 220,000 calls, against a checker written from README.md and NOTES.md.
  They had empty chapters, invisible and too-tall lines, screens 0 to 9 high, a failing `measure`,
  resizes, jumps by place and by number, and reopening at the footer's number. After each call, it
  checked the footer's number, how other pages' numbers moved, `place_for` of every number, blank or
  thin pages, and blocks measured twice. It ran on a copy with one method added, to list the pages.
  All the rest used the package as it's committed.
- README's example, added to a new program with `stet add`, and the demo.
- Closing and reopening on every page of a novel, which kept the number each time. Saved numbers at
  the limit, one past it, and at both ends of Int.
- Times for 100,000 chapters, one chapter of two million paragraphs, and one block of a million
  lines. A saved number didn't slow opening. The slowest jumps were backward through that one block,
  at about 20 ms each.

### For the owner to decide
Each of these follows the rules as they're written, but could hurt a reader. "The novel" has a
full-page cover of length 0, and then ten chapters of 200 blocks of length 600. On a screen of 60 by
20, it has 1,001 pages, and the right guess is 1,200. Chapters count from 0.

1. **A saved number keeps a wrong number from one sitting to the next.** Open the novel on its cover
   with no guess, and jump to chapter 6, which is page 502. The footer says 601,002. After 150 pages
   and three reopenings with the right guess, it says 601,152 of 601,505, while the estimate says 659
   of 1,012. Without the saved number, the first reopening would have mended it. Should a number
   that's so far from the estimate be dropped?
2. **The footer's own number can count as damaged.** After the same jump, turn back once: 601,001.
   Reopen with that anchor and number, and the footer says 501. The new number is the better one, but
   it isn't the one that the reader left.
3. **One look at the last page stops the total from improving.** Open the novel on its cover with a
   guess of 600, jump to the place for the last number, jump back, and turn forward 900 times. The
   footer says 901 of 2,211, and the estimate 901 of 1,003. With a guess of 2,400, it says 901 of 904,
   with 100 pages to go. A link to an endnote is such a jump.
4. **Numbers that are too low stall for a long time.** Open the novel at chapter 6 with a guess of
   2,400, and turn back to the cover. Of those 501 turns, 235 leave the number as it was.
5. **Rotating the screen and back loses a saved number.** Open the novel at chapter 6 with a guess of
   900 and a saved 502. Resize to 40 by 30 and back, with that guess, and the same page is 652.
6. **A whole table of contents takes time in the square of the number of chapters.** Each `number_of`
   takes no longer than the estimate, as was asked, but there's no call for many places at once.
   Numbering every chapter took 0.09 s for 2,000 chapters, 1.8 s for 10,000, 20 s for 30,000 and
   260 s for 100,000.
