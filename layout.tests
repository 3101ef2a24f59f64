import ./helpers { Unavailable, extent, one_line, screen, short_blocks, unused }

fn layout_around(position: Size) -> Layout {
  chapter = Frozen.of(Chapter.new(0, short_blocks(100)))
  var layout = Layout.new(chapter, screen)
  _ = layout.page_for(position, :nearest, one_line)
  layout
}

fn stretches_of(layout: Layout) -> List<(Int, Int)> {
  layout.stretches.map(stretch => (Int(stretch.start), Int(stretch.end)))
}

test "pages are remembered, and aren't measured again" {
  var layout = layout_around(555)
  expect layout.page_for(549, :from_next_page, one_line).index == 0
  expect layout.page_for(650, :nearest, one_line).index == 2
  expect layout.page_for(450, :nearest, unused).index == 0
    and extent(layout.pages.at(0)) == (450, 550, 10)
  expect layout.page_for(749, :nearest, unused).index == 2
    and extent(layout.pages.at(2)) == (650, 750, 10)
}

test "a far jump splits a stretch, and a stretch that's filled is dropped" {
  var layout = layout_around(0)
  _ = layout.page_for(500, :nearest, one_line)
  expect stretches_of(layout) == [(100, 500), (600, 1000)]
  for position in 100..500 by 100 { _ = layout.page_for(position, :nearest, one_line) }
  expect stretches_of(layout) == [(600, 1000)]
}

test "a jump that fails on its second page doesn't keep its first" {
  var layout = layout_around(0)
  _ = layout.page_for(800, :nearest, one_line)

  // The first page looks ahead as far as block 40.
  expect layout.page_for(250, :nearest, request => {
    if request.block == 41 { fail Unavailable {} }
    one_line(request)
  }) fails Unavailable {}

  expect layout.pages.count() == 2 and stretches_of(layout) == [(100, 800), (900, 1000)]
}

test "pages and stretches are counted together, in reading order" {
  layout = layout_around(555)
  expect layout.part_count() == 3
  expect layout.part_at(each(0, 549)) == Part { start: 0, end: 550, index: 0 }
  expect layout.part_at(each(550, 649)) == Part { start: 550, end: 650, index: 1 }
  expect layout.part_at(each(650, 999)) == Part { start: 650, end: 1000, index: 2 }
}

type Position = Int where 0 <= it < 1000

test "a search says which text it put on pages, and how many parts that added" (
  positions: List<Position>,
) {
  var layout = layout_around(555)
  for position in positions {
    earlier = layout
    is_before_page = position < 999 and layout.stretches.any(stretch => stretch.end == position + 1)
    found =
      layout.page_for(position, if is_before_page { :from_next_page } else { :nearest }, one_line)
    added = found.added else {
      expect stretches_of(layout) == stretches_of(earlier)
      continue
    }

    expect added.start <= position < added.end
    expect added.end - added.start == layout.pages.length - earlier.pages.length
    expect added.parts == layout.part_count() - earlier.part_count()
    expect added.parts_before == layout.part_at(position).index - earlier.part_at(position).index
  }
}
