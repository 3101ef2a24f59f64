import ./helpers { FontMissing, fixed_pitch, one_line, short_blocks }

const screen = Screen { width: 10, height: 10 }

fn chapter_of(lengths: [Size]) -> Frozen<Chapter> { Frozen.of(Chapter.new(0, lengths)) }

fn long_block(request: Request) -> List<Line> { fixed_pitch([[2000]], request) }

test "pages are cut both ways from the line that has the position" {
  var cutter = Cutter.at(chapter_of([2000]), screen, 1234, long_block)
  expect cutter.cut_after(long_block) == Cut { start: 1230, end: 1330, height: 10 }
  expect cutter.cut_before(long_block) == Cut { start: 1130, end: 1230, height: 10 }
  expect cutter.cut_after(long_block) == Cut { start: 1330, end: 1430, height: 10 }
}

test "a chapter's last page has whatever is left" {
  var cutter = Cutter.at(chapter_of(short_blocks(100)), screen, 970, one_line)
  expect cutter.cut_after(one_line) == Cut { start: 970, end: 1000, height: 3 }
}

test "a long chapter that's entered from its end gets a full last page" {
  var cutter = Cutter.at(chapter_of(short_blocks(103)), screen, 1029, one_line)
  expect cutter.cut_before(one_line) == Cut { start: 930, end: 1030, height: 10 }
}

test "a page forward measures its own blocks and the one that doesn't fit" {
  var cutter = Cutter.at(chapter_of(short_blocks(1000)), screen, 5000, one_line)
  _ = cutter.cut_after(one_line)
  var blocks = List<Size>()
  _ = cutter.cut_after(request => {
    blocks.push(request.block)
    one_line(request)
  })

  expect blocks == List.filled_by(10, index => Size(511 + index))
}

test "a cut that fails can be tried again" {
  var cutter = Cutter.at(chapter_of(short_blocks(1000)), screen, 5000, one_line)
  _ = cutter.cut_after(one_line)
  expect cutter.cut_after(request => {
    if request.block == 515 { fail FontMissing {} }
    one_line(request)
  }) fails FontMissing {}

  expect cutter.cut_after(one_line) == Cut { start: 5100, end: 5200, height: 10 }
}

test "bad lines are reported with their block" {
  problem = BadLines { chapter: 0, block: 2, flaw: :no_lines }
  expect Cutter.at(chapter_of(short_blocks(3)), screen, 25, _ => List<Line>()) fails problem
  expect "{problem}" == "block 2 of chapter 0 was measured wrongly: it has text but no lines"
}

// The heights of the pages above a starting line, from the chapter's first page on.
fn heights_above(line: Size) -> List<Int> {
  var cutter = Cutter.at(chapter_of(short_blocks(200)), screen, line * 10, one_line)
  var heights = List<Int>()
  while cutter.start() > 0 { heights.push(cutter.cut_before(one_line).height) }
  heights.reversed()
}

test "the first three pages of a chapter share the leftover space" {
  expect heights_above(51) == [7, 7, 7, 10, 10, 10]
  expect heights_above(55) == [8, 8, 9, 10, 10, 10]
  expect heights_above(50) == [10, 10, 10, 10, 10]
}

test "no starting line leaves a page under two thirds full, or makes an extra one" {
  line = each(21..100)
  heights = heights_above(line)
  expect heights.all(height => 7 <= height <= 10)
  expect heights.size == line.ceil_div(10) and heights.sum() == line
}

test "within two pages of a chapter's start, cutting begins at that start" {
  chapter = chapter_of(short_blocks(200))
  expect Cutter.at(chapter, screen, each(0..=20) * 10, one_line).end() == 0
  expect Cutter.at(chapter, screen, 210, one_line).end() == 210
  expect Cutter.at(chapter_of(short_blocks(20)), screen, 199, one_line).end() == 0
}

// The chapter opens with an invisible block and a picture that's taller than the screen.
fn with_frontispiece(request: Request) -> List<Line> {
  [
    Line {
      start: 0,
      height: match request.block {
        0 => 0
        1 => 99
        else => 1
      },
    },
  ]
}

test "the text after a chapter's opening picture shares the space, and no page is blank" {
  var cutter = Cutter.at(chapter_of(short_blocks(50)), screen, 140, with_frontispiece)
  expect cutter.cut_before(with_frontispiece) == Cut { start: 80, end: 140, height: 6 }
  expect cutter.cut_before(with_frontispiece) == Cut { start: 20, end: 80, height: 6 }
  expect cutter.cut_before(with_frontispiece) == Cut { start: 0, end: 20, height: 99 }
}

fn with_hidden_ending(request: Request) -> List<Line> {
  [Line { start: 0, height: if request.block < 50 { 1 } else { 0 } }]
}

test "a start among invisible lines at a chapter's end doesn't give a blank page" {
  var cutter = Cutter.at(chapter_of(short_blocks(53)), screen, 510, with_hidden_ending)
  expect cutter.cut_before(with_hidden_ending) == Cut { start: 400, end: 530, height: 10 }
}
