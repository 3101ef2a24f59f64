// Checks what the estimate learns, whichever way a reader moves through the book.

import midpage { Book, Line, Pager, Place, Request }
import random
import ../helpers { screen }

// The reader never enters the last chapter. It's so long that nearly all of the estimate is for it.
const unread_length = 1 << 50

type ChapterNumber = Int where 0 <= it < 3
type BlockNumber = Int where 0 <= it < 12
type Move = next | previous | go_to(ChapterNumber, BlockNumber)

// Each block fills a page, so the pages are the same wherever their chapter is entered.
fn whole_page(_request: Request) -> List<Line> { [Line { start: 0, height: screen.height }] }

// Adds the page that a jump, or a turn back into a chapter, lands on. It also adds any that are
// passed on the way to it from a nearby edge.
fn land_on(edit remembered: Set<(Int, Int)>, chapter: Int, block: Int, is_at_end: Bool) {
  if remembered.has((chapter, block)) { return }

  var first = block
  while first > 0 and not remembered.has((chapter, first - 1)) { first -= 1 }
  var end = block + 1
  while end < 12 and not remembered.has((chapter, end)) { end += 1 }
  if block + Int(is_at_end) - first <= 2 {
    end = block + 1
  } else {
    first = block
    if end == 12 or end - block > 2 { end = block + 1 }
  }

  for passed in first..end { remembered.add((chapter, passed)) }
}

test "unread text is taken to be as dense as all the remembered pages, each counted once" (
  seed: u64,
  guess: u16,
  moves: List<Move>,
) {
  var rng = random.new(seed)
  var lengths = List.filled_by(3, _ => List.filled_by(12, _ => Size(rng.below(1000))))
  lengths.push([unread_length - 1])
  var pager = Pager.open(Book.new(lengths), Place { chapter: 0 }, screen, whole_page, guess)

  // A guess weighs as much as ten of them.
  guessed = if guess == 0 { 0 } else { 10 }
  var remembered = Set.of([(0, 0)])
  for move in moves {
    match move {
      :next => if not pager.shows(Place { chapter: 2, block: 11 }) { pager.next(whole_page) }
      :previous => _ = pager.previous(whole_page)
      :go_to(chapter, block) => pager.go_to(Place { chapter, block }, whole_page)
    }

    (chapter, block) = (pager.page().chapter, pager.page().spans[0].block)
    if move is :go_to(_, _) {
      land_on(edit remembered, chapter, block, is_at_end: block == 11 and lengths[chapter][11] == 0)
    } else if move is :previous and block == 11 {
      land_on(edit remembered, chapter, block, is_at_end: true)
    } else {
      remembered.add((chapter, block))
    }

    remembered_length = remembered.keys().sum(page => lengths[page.0][page.1] + 1)
    unread_pages =
      (unread_length * (remembered.size + guessed)).ceil_div(remembered_length + guessed * guess)

    // The other chapters have at least a page each, and at most one for each position.
    expect 3 <= pager.estimate().page_count - unread_pages <= 3 * 12 * 1000
  }
}
