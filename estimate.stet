// Estimates a book's page count. Pages that were made are counted, and the rest of the text is
// taken to be as dense as they are on average.

import ./book { Book }
import ./cutter { Screen }
import ./run { Run }

pub data Estimate {
  page_number: Int,  // Of the page on screen, counting from 1.
  page_count: Int,
  is_exact: Bool,  // Whether every page of the book has been made, so that nothing was guessed.
}

// The pages that were made have `length` positions, and take `room` of height.
type Density { length: Int, room: Int, page_room: Int }

fn Density.of(runs: Map<Size, Run>, screen: Screen) -> Density {
  var length = 0, room = 0
  for _, run in runs {
    length += run.cutter.end() - run.cutter.start()
    room += run.cutter.room
  }

  Density { length, room, page_room: screen.page_room() }
}

// It rounds up, since this text won't share a page with any other.
fn Density.pages_for(self, length: Size) -> Int {
  if length == 0 { return 0 }
  needed = i128(length) * i128(@room)
  per_page = i128(@length) * i128(@page_room)
  max(Int((needed + per_page - 1) / per_page), 1)
}

// `runs` has to have the chapter that's on screen.
pub fn of(outline: Book, runs: Map<Size, Run>, on_screen: Size, screen: Screen) -> Estimate {
  density = Density.of(runs, screen)
  var page_number = 0, page_count = 0, is_exact = true
  for number, chapter in outline.chapters {
    if runs.get(number) is some(run) {
      (before, after) = (run.cutter.start(), chapter.end() - run.cutter.end())
      page_count += density.pages_for(before)
      if number == on_screen { page_number = page_count + run.current + 1 }
      page_count += run.pages.size + density.pages_for(after)
      if before > 0 or after > 0 { is_exact = false }
    } else if chapter.end() > 0 {
      page_count += density.pages_for(chapter.end())
      is_exact = false
    }
  }

  Estimate { page_number, page_count, is_exact }
}
