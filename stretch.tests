import ./helpers { Unavailable, extent, fixed_pitch, one_line, screen, short_blocks }

fn stretch_of(lengths: [Size]) -> Stretch {
  Stretch.whole(Frozen.of(Chapter.new(0, lengths)), screen)
}

fn long_block(request: Request) -> List<Line> { fixed_pitch([[2000]], request) }

test "pages are cut both ways from the line that has the position" {
  var (before, after) = stretch_of([2000]).split_for(1234, long_block)
  expect extent(after.cut_first(long_block)) == (1230, 1330, 10)
  expect extent(before.cut_last(long_block)) == (1130, 1230, 10)
  expect extent(after.cut_first(long_block)) == (1330, 1430, 10)
}

test "a chapter's last page has whatever is left" {
  var (_, after) = stretch_of(short_blocks(100)).split_for(970, one_line)
  expect extent(after.cut_first(one_line)) == (970, 1000, 3)
}

test "a long chapter that's entered from its end gets a full last page" {
  var (before, _) = stretch_of(short_blocks(103)).split_for(1029, one_line)
  expect extent(before.cut_last(one_line)) == (930, 1030, 10)
}

test "a page forward measures its own blocks and the one that doesn't fit" {
  var (_, after) = stretch_of(short_blocks(1000)).split_for(5000, one_line)
  _ = after.cut_first(one_line)
  var blocks = List<Size>()
  _ = after.cut_first(request => {
    blocks.push(request.block)
    one_line(request)
  })

  expect blocks == List.filled_by(10, index => Size(511 + index))
}

test "a cut that fails can be tried again" {
  var (_, after) = stretch_of(short_blocks(1000)).split_for(5000, one_line)
  _ = after.cut_first(one_line)
  expect after.cut_first(request => {
    if request.block == 515 { fail Unavailable {} }
    one_line(request)
  }) fails Unavailable {}

  expect extent(after.cut_first(one_line)) == (5100, 5200, 10)
}

test "bad lines are reported with their block" {
  problem = BadLines { chapter: 0, block: 2, flaw: :no_lines }
  expect stretch_of(short_blocks(3)).split_for(25, _ => List<Line>()) fails problem
  expect "{problem}" == "block 2 of chapter 0 was measured wrongly: it has text but no lines"
}

// The heights of the pages above a starting line, from the chapter's first page on.
fn heights_above(line: Size) -> List<Int> {
  var (before, _) = stretch_of(short_blocks(200)).split_for(line * 10, one_line)
  var heights = List<Int>()
  while before.end > 0 { heights.push(before.cut_last(one_line).height) }
  heights.reversed()
}

test "the first three pages of a chapter share the leftover space" {
  expect heights_above(51) == [7, 7, 7, 10, 10, 10]
  expect heights_above(55) == [8, 8, 9, 10, 10, 10]
  expect heights_above(50) == [10, 10, 10, 10, 10]
}

test "no starting line leaves a page under two thirds full, or makes an extra one" {
  line = each(21..100)
  heights = heights_above(line)
  expect heights.all(height => 7 <= height <= 10)
  expect heights.size == line.ceil_div(10) and heights.sum() == line
}

test "within two pages of a chapter's start, cutting begins at that start" {
  stretch = stretch_of(short_blocks(200))
  expect stretch.split_for(each(0..=20) * 10, one_line).1.start == 0
  expect stretch.split_for(210, one_line).1.start == 210
  expect stretch_of(short_blocks(20)).split_for(199, one_line).1.start == 0
}

// The chapter opens with an invisible block and a picture that's taller than the screen.
fn with_frontispiece(request: Request) -> List<Line> {
  [
    Line {
      start: 0,
      height: match request.block {
        0 => 0
        1 => 99
        else => 1
      },
    },
  ]
}

test "the text after a chapter's opening picture shares the space, and no page is blank" {
  var (before, _) = stretch_of(short_blocks(50)).split_for(140, with_frontispiece)
  expect extent(before.cut_last(with_frontispiece)) == (80, 140, 6)
  expect extent(before.cut_last(with_frontispiece)) == (20, 80, 6)
  expect extent(before.cut_last(with_frontispiece)) == (0, 20, 99)
}

fn with_hidden_ending(request: Request) -> List<Line> {
  [Line { start: 0, height: if request.block < 50 { 1 } else { 0 } }]
}

test "a start among invisible lines at a chapter's end doesn't give a blank page" {
  var (before, _) = stretch_of(short_blocks(53)).split_for(510, with_hidden_ending)
  expect extent(before.cut_last(with_hidden_ending)) == (400, 530, 10)
}
