// Checks the steady page numbers, on books whose blocks are one line each. A guess of 110 would be
// right, so 55 makes the numbers too high, and 330 too low.

import midpage { Book, Estimate, Footer, NoSuchPage, NoSuchPlace, Pager, Place, Screen }
import ../helpers {
  Unavailable, View, at, back, five_chapters, forward, jump, lengths_of, longest_book, one_line,
  open_at, refuse, screen, shown,
}

fn about(page_number: Int, page_count: Int) -> Footer {
  Footer { page_number, page_count, is_certain: false }
}

fn certain(page_number: Int, page_count: Int) -> Footer {
  Footer { page_number, page_count, is_certain: true }
}

// The footer's number, and whether it's certain.
fn certainty(view: View) -> (Int, Bool) { (view.footer.page_number, view.footer.is_certain) }

test "turns change the number by one while the total improves, and a size change starts afresh" {
  var pager = open_at(five_chapters, at(2, 50), guess: 55)
  expect pager.footer() == about(49, 95)
  for (footer, estimated) in [(about(50, 92), 47), (about(51, 89), 46), (about(52, 86), 44)] {
    expect forward(edit pager).footer == footer and pager.estimate().page_number == estimated
  }

  expect List.filled_by(4, _ => back(edit pager).footer)
    == [about(51, 86), about(50, 86), about(49, 86), about(48, 84)]
  pager.resize(screen, one_line)
  expect pager.footer() == about(25, 50)
}

fn contents(pager: Pager) -> List<Int> {
  List.filled_by(5, chapter => pager.number_of(at(chapter)))
}

test "a jump lands on the number that was listed, and a jump back finds the old one" {
  var pager = open_at(five_chapters, at(2, 50), guess: 55)
  expect contents(pager) == [1, 20, 39, 58, 77]
  expect jump(edit pager, at(4)).footer == about(77, 93)
  expect jump(edit pager, at(2, 55)).footer == about(49, 93) and shown(pager).blocks == (50, 59)
  expect jump(edit pager, at(1)).footer == about(20, 92)
  expect contents(pager) == [1, 20, 38, 58, 77]
}

test "a place in a stretch is numbered by its length, and one that isn't in the book is refused" {
  pager = open_at(five_chapters, at(0))
  expect pager.footer() == certain(1, 50)
  expect pager.number_of(Place { chapter: 2, block: 59, offset: 10 }) == 26
  expect pager.number_of(at(2, 60)) == 27
  expect pager.number_of(at(0, 100)) fails NoSuchPlace { place: at(0, 100) }
}

test "a number leads to its first place, and one that isn't in the book is refused" {
  var pager = open_at(five_chapters, at(0))
  expect pager.place_for(27) == at(2, 60)
  expect jump(edit pager, at(2, 60)).footer == about(27, 50)
  expect pager.place_for(50) == at(4, 90)

  page_number = each(0, 51, Int.min_value(), Int.max_value())
  expect pager.place_for(page_number) fails NoSuchPage { page_number, page_count: 50 }
  expect "{NoSuchPage { page_number: 51, page_count: 50 }}"
    == "the book has no page 51, only 1 to 50"
}

test "a number that no place has leads to the next place, even in another chapter" {
  // The turn back leaves all the spare numbers to two chapters that have one place each.
  book = Book.new([[0], [], [0], [1000], [10]])
  var pager = Pager.open(book, at(4), screen, one_line, guess: 10)
  expect pager.footer() == about(95, 95)
  expect back(edit pager).footer == about(94, 95)
  expect [at(0), at(2), at(3)].map(place => pager.number_of(place)) == [1, 47, 94]
  expect pager.place_for(each(2, 47)) == at(2) and pager.place_for(each(48, 94)) == at(3)
}

test "numbers that were too high drop when the book's start is reached" {
  var pager = open_at([100], at(0, 50), guess: 55)
  expect pager.footer() == about(11, 19)
  expect List.filled_by(5, _ => certainty(back(edit pager)))
    == [(10, false), (9, false), (8, false), (7, false), (1, true)]
  expect pager.footer() == certain(1, 12)
  expect not pager.previous(one_line) and pager.footer() == certain(1, 12)
  expect List.filled_by(9, _ => certainty(forward(edit pager)))
    == List.filled_by(9, turn => (turn + 2, true))
  expect pager.footer() == certain(10, 10)
  expect not pager.next(one_line) and pager.footer() == certain(10, 10)
}

test "numbers that were too low stop at the least that the order allows" {
  var pager = open_at([100], at(0, 60), guess: 330)
  expect pager.footer() == about(4, 6)
  expect List.filled_by(6, _ => back(edit pager).footer.page_number) == [3, 2, 2, 2, 2, 1]
  expect pager.footer() == certain(1, 9) and pager.number_of(at(0, 60)) == 7
}

test "a later page keeps its number until turns reach it or run out of numbers" {
  (guess, opened, expected) = each<(Size, Footer, List<Int>)>(
    (55, about(12, 18), [12, 12, 12, 12, 12, 7]),
    (330, about(4, 6), [4, 4, 5, 6, 7, 7]),
  )

  var pager = open_at([100], at(0, 60), guess)
  expect pager.footer() == opened
  pager.go_to(at(0), one_line)
  for turns, number in expected {
    if turns > 0 { expect pager.next(one_line) }
    expect pager.footer().page_number == turns + 1 and pager.number_of(at(0, 60)) == number
  }
}

test "a jump that fails changes no number, and one that joins later pages leaves theirs" {
  var pager = open_at([100], at(0, 60), guess: 55)
  expect pager.number_of(at(0, 45)) == 9
  expect pager.go_to(at(0, 45), refuse) fails Unavailable {}
  expect pager.footer() == about(12, 18) and pager.number_of(at(0, 45)) == 9
  expect jump(edit pager, at(0, 45)).footer == about(10, 17) and shown(pager).blocks == (40, 49)
  expect pager.number_of(at(0, 60)) == 12
}

test "a tiny chapter has a number, and one with no blocks has none" {
  var pager = open_at([1, 0, 1, 100], at(3))
  expect pager.footer() == about(3, 12)
  expect [1, 2, 3].map(number => pager.place_for(number)) == [at(0), at(2), at(3)]
  expect List.filled_by(2, _ => certainty(back(edit pager))) == [(2, false), (1, true)]
  expect List.filled_by(2, _ => certainty(forward(edit pager))) == [(2, true), (3, true)]
}

test "a screen with no height has a page and a number for each line" {
  flat = Screen { ..screen, height: 0 }
  var pager = Pager.open(Book.new(lengths_of([100])), at(0, 50), flat, one_line)
  views = [shown(pager), forward(edit pager), back(edit pager, 2)]
  expect views.map(view => view.blocks) == [(50, 50), (51, 51), (49, 49)]
  expect views.map(view => view.numbers()) == [(51, 100), (52, 100), (50, 100)]
}

const middle = Place { chapter: 2, block: 50 }

fn inexact(page_number: Int, page_count: Int) -> Estimate {
  Estimate { page_number, page_count, is_exact: false }
}

test "a book opens again at the number that was saved, which is no longer certain" {
  var pager = open_at(five_chapters, at(0), guess: 55)
  forward(edit pager, 25)
  expect pager.anchor() == middle and pager.footer() == certain(26, 55)

  again =
    open_at(five_chapters, pager.anchor(), guess: 55, saved_number: pager.footer().page_number)
  expect again.footer() == about(26, 72)
  expect shown(again).blocks == (50, 59) and again.estimate() == inexact(49, 95)
}

test "turns go on from a saved number" {
  var pager = open_at(five_chapters, middle, guess: 55, saved_number: 26)
  expect List.filled_by(2, _ => forward(edit pager).footer) == [about(27, 69), about(28, 66)]
  expect List.filled_by(3, _ => back(edit pager).footer)
    == [about(27, 66), about(26, 66), about(25, 64)]
}

test "stretches and jumps go on from a saved number" {
  var pager = open_at(five_chapters, middle, guess: 55, saved_number: 26)
  expect contents(pager) == [1, 10, 20, 35, 54]
  expect pager.place_for(11) == at(1, 10)
  expect jump(edit pager, at(1)).footer == about(10, 69)
  expect jump(edit pager, middle).footer == about(26, 69)
}

test "a saved number that's true counts down to the book's start" {
  var pager = open_at(five_chapters, middle, guess: 55, saved_number: 26)
  expect List.filled_by(25, _ => certainty(back(edit pager)))
    == List.filled_by(25, turn => (25 - turn, turn == 24))
  expect pager.footer() == certain(1, 55)
  expect forward(edit pager, 49).footer == certain(50, 50)
}

test "a saved number goes to the page on screen, when opening makes an earlier one too" {
  pager = open_at(five_chapters, at(2, 15), guess: 330, saved_number: 22)
  expect shown(pager).blocks == (10, 19) and pager.footer() == about(22, 33)
  expect pager.number_of(at(2)) == 21
}

test "a saved number lasts until a size change succeeds" {
  var pager = open_at(five_chapters, middle, saved_number: 40)
  expect pager.footer() == about(40, 64) and pager.estimate() == inexact(26, 50)
  expect pager.resize(screen, refuse) fails Unavailable {}
  expect pager.footer() == about(40, 64)
  pager.resize(screen, one_line)
  expect pager.footer() == about(26, 50)
}

test "a saved number that's below 1, or too high for the text before the anchor, is none" {
  expect open_at(five_chapters, middle, guess: 55, saved_number: 2751).footer() == about(2751, 2797)

  saved = each(2752, 0, -3, Int.min_value(), Int.max_value())
  expect open_at(five_chapters, middle, guess: 55, saved_number: saved).footer() == about(49, 95)
}

test "the anchor's offset counts toward the highest saved number" {
  anchor = Place { ..middle, offset: 7 }
  expect open_at(five_chapters, anchor, guess: 55, saved_number: 2758).footer() == about(2758, 2804)
  expect open_at(five_chapters, anchor, guess: 55, saved_number: 2759).footer() == about(49, 95)
}

test "a saved number that's too low becomes the lowest that the order allows" {
  // Two chapters with text come first, and then a stretch or a page of this one.
  (saved, number) = each((1, 4), (3, 4), (4, 4), (5, 5))
  pager = open_at([100, 0, 100, 100], at(3, each(15, 50)), saved_number: saved)
  expect certainty(shown(pager)) == (number, false)
}

test "a number that's certain on opening is the true one, whatever was saved" {
  expect open_at([0, 100], at(1, 5), saved_number: each(1, 2, 56)).footer() == certain(1, 10)
  expect open_at([0, 100], at(1, 15), saved_number: each(1, 2, 7)).footer() == certain(2, 10)
}

test "the longest book opens at the highest saved number" {
  anchor = Place { chapter: 1, block: 1 }
  book = Book.new([[longest_book - 3], [0, 0]])
  var pager = Pager.open(book, anchor, screen, one_line, saved_number: longest_book)
  expect pager.footer() == about(longest_book, longest_book)
  expect pager.place_for(longest_book) == at(1)
  expect back(edit pager).footer == certain(1, 2)
}
