// Checks what the estimate learns, whichever way a reader moves through the book.

import midpage { Book, Line, Pager, Place, Request, Screen }
import random

const screen = Screen { width: 10, height: 10 }

// The reader never enters the last chapter. It's so long that nearly all of the estimate is for it.
const unread_length = 1 << 50

type ChapterNumber = Int where 0 <= it < 3
type BlockNumber = Int where 0 <= it < 12
type Move = next | previous | go_to(ChapterNumber, BlockNumber)

// Each block fills a page, so the pages are the same wherever their chapter is entered.
fn whole_page(_request: Request) -> List<Line> { [Line { start: 0, height: screen.height }] }

test "unread text is taken to be as dense as all the pages that were visited, each counted once" (
  seed: u64,
  moves: List<Move>,
) {
  var rng = random.new(seed)
  var lengths = List.filled_by(3, _ => List.filled_by(12, _ => Size(rng.below(1000))))
  lengths.push([unread_length - 1])
  var pager = Pager.open(Book.new(lengths), Place { chapter: 0 }, screen, whole_page)

  // A chapter's first three pages may be made without being shown, so they're visited first.
  var visited = Set<(Size, Size)>()
  for chapter in 0..3 {
    for block in 0..3 {
      pager.go_to(Place { chapter, block }, whole_page)
      visited.add((chapter, block))
    }
  }

  for move in moves {
    match move {
      :next => if not pager.shows(Place { chapter: 2, block: 11 }) { pager.next(whole_page) }
      :previous => _ = pager.previous(whole_page)
      :go_to(chapter, block) => pager.go_to(Place { chapter, block }, whole_page)
    }

    visited.add((pager.page().chapter, pager.page().spans[0].block))
    visited_length = visited.keys().sum(((chapter, block)) => lengths[chapter][block] + 1)
    unread_pages = (unread_length * visited.size).ceil_div(visited_length)

    // The other chapters have at least a page each, and at most one for each position.
    expect 3 <= pager.estimate().page_count - unread_pages <= 3 * 12 * 1000
  }
}
