import ./book { Chapter }
import ./helpers { extent, one_line, screen, short_blocks }

// The pages that a jump makes in a chapter that has none.
fn pages_around(position: Size) -> List<(Int, Int, Int)> {
  chapter = Frozen.of(Chapter.new(0, short_blocks(100)))
  stretch = Stretch.whole(chapter, screen)
  Run.around(stretch, position, one_line).pages.map(extent)
}

test "a run starts with the position's line at the top of its page" {
  expect pages_around(555) == [(550, 650, 10)]
}

test "near a chapter's start, the position is on the page that paging forward would give it" {
  expect pages_around(155) == [(0, 100, 10), (100, 200, 10)]
}

test "a chapter's last position is at the bottom of its page" {
  expect pages_around(999) == [(900, 1000, 10)]
}
