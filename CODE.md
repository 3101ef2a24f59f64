# A guide to the code

README.md is for the package's users, and NOTES.md has its rules. This page says what the code's words
mean, and what each file is for.

## Words

### The text
| Word | Meaning |
|-|-|
| block | A paragraph, a heading or a picture. The caller measures one at a time. |
| outline | The length of every block, which is a `Book`. It's all that's known before measuring. |
| place | A chapter, a block and an offset. Callers use only these. |
| position | A place as one number, counted from the start of its chapter. A block has one for each offset and one more for its end, so that even an empty block is on exactly one page. |
| point | The same, counted from the start of the book. A book has at most `max_points`. |
| line | A piece of a block that can't be split. It's *invisible* if it has no height. |
| strip | One or more lines in a row, as a length and a height. |

### Pages
| Word | Meaning |
|-|-|
| size | A screen and a type size. A size change forgets every page. |
| remembered | A page is remembered from when it's made until the size changes, whether or not it's been on screen. So is the text on it. |
| pageless | Not on a remembered page. |
| stretch | Unbroken pageless text in one chapter, from a page or the chapter's start to a page or its end. |
| upper, lower | A stretch's two queues of measured lines, at its start and at its end. |
| cut | A page as it's stored. To cut a page is to make it from one end of a stretch. |
| run | The pages that one jump makes, with what's left of their stretch. |
| part | A remembered page or a stretch. |
| layout | All the parts of one chapter. |
| room | The height that a page would take in running text, with the blank space at its foot. |
| density | How much room the remembered text takes for its length. The estimate goes by it. |

### The reader's place
| Word | Meaning |
|-|-|
| anchor | A place that the caller opens at or jumps to. `anchor()` returns the one to save for next time. |
| target | The last place that was opened at, jumped to or kept. A turn leaves it alone. |
| kept place | The place that a size change keeps on screen, which is the target if that's on screen. |
| motion | A turn forward, a turn back or a jump. |
| approach | Which edge a new page is cut from. |

### Page numbers
| Word | Meaning |
|-|-|
| steady number | A page number in the footer, as opposed to the estimate's, which jumps about. |
| the order | The rule that each page has one number and each stretch one or more, with none skipped or shared. |
| spare number | One that's more than the order needs, which is one for each part. |
| hole | Pageless text whose spare numbers are shared by length. All the text before a remembered page, back to the one before or the book's start, is one *stored* hole, even across chapters. |
| tail | The text after the last remembered page. Each of its stretches is a hole. Those aren't stored, since their spare numbers follow the estimate. |
| aim | Which numbers new pages should take. |
| counting afresh | Giving a stored hole the spare numbers that the estimate now would, so that later pages all move alike. |
| survey | The outline, the layouts, the screen and the guess, which the numbering works from. |
| ceiling | A hole's spare numbers or its length, whichever is more. |

## The package
Each file mostly builds on those above it.

| File | What it's for |
|-|-|
| book.stet | The outline, and converting between places, positions and points. |
| lines.stet | Checks a block's lines, queues them, and decides how many go on a page. |
| stretch.stet | Cuts pages off either end of a stretch. All measuring is done here. |
| run.stet | Makes the pages for a jump into a stretch. |
| pages.stet | Stores one chapter's pages in order. |
| layout.stet | Finds the page that has a position in one chapter, and makes it if it's new. |
| estimate.stet | Estimates the page number and the page count. |
| holes.stet | Stores the holes, and moves spare numbers between them. |
| numbering.stet | Has what the three files in numbering/ share. |
| numbering/questions.stet | Answers questions about the steady numbers. |
| numbering/first.stet | Gives the first numbers, on opening or resizing. |
| numbering/changes.stet | Changes the numbers when a turn or a jump makes pages. |
| target.stet | Decides which place is saved, and which a size change keeps. |
| midpage.stet | Is what users import. Its `Pager` ties the rest together. |
| demo/main.stet | Is a small program that wraps and draws real text. |

## The proofs
Most claims are on the functions that they describe. These files have the rest, and the lemmas.

| File | Part of | What it's for |
|-|-|-|
| proved.stet | | Has the laws about several calls, what's measured, panics and loops. |
| proofs/filling.stet | layout | Shows that each position stays on just one page or in just one stretch. |
| proofs/parts.stet | layout | Counts a chapter's parts, and says what new pages change of that. |
| proofs/holding.stet | holes | Has facts about a list of holes, and about sharing by length. |
| proofs/overflow.stet | holes | Gives the whole argument that no number overflows. |
| proofs/tracking.stet | numbering | Shows that the stored holes and the tail have just the pageless text. |
| proofs/ordering.stet | numbering | Shows that the numbers keep the order. |
| proofs/certainty.stet | numbering | Shows that a number that's called certain is the true one. |
| proofs/counting.stet | midpage | Shows that a turn forward counts one page, so reading a whole book makes the count exact. |
| proofs/keeping.stet | midpage | Shows that a place on screen is on no other remembered page. |
| proofs/found/ | | Has the searches that `stet prove` saved. Commit what it writes there. |

A `spec fn` or a slow model is kept apart from the code that it checks, however alike they look, so
that one slip can't change both.

## The tests
A module's own tests are beside it, as holes.tests is beside holes.stet. Those in tests/ use only the
public calls.

| File | What it's for |
|-|-|
| helpers.tests | Has the books, the ways to measure and the moves that the test files share. |
| midpage.tests | Has a plain case for each rule of opening, turning, jumping and resizing. |
| estimate.tests | Has cases of the estimate that were worked out by hand. |
| numbering.tests | Checks the steady numbers in drawn sessions. |
| drawn_session.tests | Draws those sessions' books and calls, and makes the calls. |
| number_model.tests | Is the slow model of the numbers that they're checked against. |
| tests/sessions.tests | Checks each page of drawn sessions against a plain layout of the whole book. |
| tests/page_breaks.tests | Checks where pages break against a slow model. |
| tests/long_chapters.tests | Checks what's measured, and how full pages are, on screens of real sizes. |
| tests/estimate_learning.tests | Checks what the estimate learns from drawn turns and jumps. |
| tests/jumps.tests | Has cases of the pages that jumps make. |
| tests/links.tests | Has cases of which page an empty block is on. |
| tests/numbers.tests | Has cases of the steady numbers, and of saved ones. |
| tests/endnotes.tests | Has cases of counting afresh. |
| tests/reopening.tests | Has cases of the place to save and the place to keep. |
| tests/odd_blocks.tests | Has cases of blocks that are hidden or can't be measured. |
| test/large.stet | Reads and times very large books. `stet test --scripts` runs it. |
| test/readme.sh | Runs README.md's example, and checks what it prints. It's run the same way. |
