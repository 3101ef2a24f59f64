// Works out the steady page numbers. holes.stet says how they're kept.

import ./book { Book }
import ./estimate { Density }
import ./gap { Screen }
import ./holes { Aim, Hole, Holes, share }
import ./layout { Added, Layout, Part }

pub data Footer {
  page_number: Int,  // Of the page on screen, counting from 1.
  page_count: Int,   // The book's last number.
  is_certain: Bool,  // Whether all the text before the page is on remembered pages.
}

// Running totals, from which any number can be found by a few searches. They're made afresh for
// each question, since the tail's change with the estimate.
pub type Numbering {
  outline: read Book,
  layouts: read Map<Size, Layout>,
  parts: List<Int>,   // The pages and stretches before each chapter, and then in the whole book.
  holes: List<Hole>,  // These include one for each stretch of the tail.
  spares: List<Int>,  // The spare numbers before each hole, and then in the whole book.
}

pub fn Numbering.of(
  outline: Book,
  layouts: Map<Size, Layout>,
  kept: Holes,
  density: Density,
) -> Numbering {
  holes = kept.list + estimated(outline, density, kept.tail_start, outline.end())
  Numbering {
    outline,
    layouts,
    parts: count_parts(outline, layouts),
    spares: count_spares(holes),
    holes,
  }
}

fn count_parts(outline: Book, layouts: Map<Size, Layout>) -> List<Int> {
  var totals = List.filled(outline.starts.size, 0)
  for number, chapter in outline.chapters {
    parts = if layouts.get(number) is some(layout) {
      layout.part_count()
    } else {
      min(chapter.end(), 1)
    }

    totals[number + 1] = totals[number] + parts
  }

  totals
}

fn count_spares(holes: [Hole]) -> List<Int> {
  var totals = List.filled(holes.size + 1, 0)
  for index, hole in holes { totals[index + 1] = totals[index] + hole.spare }
  totals
}

// Splits text that has no pages into its stretches, each with as many numbers as the estimate gives
// it pages.
fn estimated(outline: Book, density: Density, start: Size, end: Size) -> List<Hole> {
  require start <= end <= outline.end()

  var stretches = List<Hole>()
  if start == end { return stretches }

  var done = start
  for chapter in outline.locate(start).0..=outline.locate(end - 1).0 {
    next = min(outline.starts[chapter + 1], end)
    if done < next {
      stretches.push(Hole { start: done, end: next, spare: density.pages_for(next - done) - 1 })
      done = next
    }
  }

  stretches
}

// The book's last number.
pub fn Numbering.total(self) -> Int { @parts[@outline.chapters.size] + @spares[@holes.size] }

pub fn Numbering.number_at(self, chapter: Size, position: Size) -> Int {
  require chapter < @outline.chapters.size and position < @outline.chapters[chapter].end()

  part = part_at(@outline, @layouts, chapter, position)
  origin = @outline.starts[chapter]
  (before, through) = (@spare_before(origin + part.start), @spare_before(origin + part.end))
  @parts[chapter] + part.index + before + 1 + numbers_into(part, position, through - before)
}

// The first point whose number is at least this one.
pub fn Numbering.first_point_with(self, number: Int) -> Size {
  require 1 <= number <= @total()

  // The book's last point has its last number.
  var low: Size = 0, high: Size = @outline.end() - 1
  while low < high {
    middle = low + (high - low) / 2
    (chapter, position) = @outline.locate(middle)
    if @number_at(chapter, position) < number { low = middle + 1 } else { high = middle }
  }

  low
}

fn Numbering.spare_before(self, point: Size) -> Int {
  at = @holes.partition_point(hole => hole.end <= point)
  if @holes.get(at) is some(hole) and hole.start <= point {
    @spares[at] + hole.spare_before(point)
  } else {
    @spares[at]
  }
}

// The page or the stretch that has a position.
fn part_at(outline: Book, layouts: Map<Size, Layout>, chapter: Size, position: Size) -> Part {
  require chapter < outline.chapters.size and position < outline.chapters[chapter].end()

  layout = layouts.get(chapter)
    else return Part { start: 0, end: outline.chapters[chapter].end(), index: 0 }
  layout.part_at(position)
}

// How far a position's number is past the first one of its part, which has this many spare ones.
fn numbers_into(part: Part, position: Size, spare: Int) -> Int {
  require part.start <= position < part.end

  share(spare + 1, position - part.start, part.end - part.start)
}

// The holes of a book whose only pages are in this layout. They take the estimate's numbers.
pub fn first_holes(outline: Book, layout: Layout, density: Density) -> Holes {
  origin = outline.starts[layout.chapter.number]
  start = origin + layout.pages.at(0).start
  spare = estimated(outline, density, 0, start).sum(stretch => stretch.spare)
  var holes = Holes.new()
  holes.fill(start, start + layout.pages.length, 0, :near(spare))
  holes
}

// The aim of a jump that would give its page the number that this position has now. It only looks
// at the position's own hole, so that a jump doesn't cost as much as a question.
pub fn aim_at(
  outline: Book,
  layouts: Map<Size, Layout>,
  holes: Holes,
  chapter: Size,
  position: Size,
  screen: Screen,
  guess: Size,
) -> Aim {
  require chapter < outline.chapters.size and position < outline.chapters[chapter].end()

  part = part_at(outline, layouts, chapter, position)
  (start, end) = (outline.starts[chapter] + part.start, outline.starts[chapter] + part.end)
  if start >= holes.tail_start {
    density = Density.of(layouts, screen, guess)
    before = estimated(outline, density, holes.tail_start, start).sum(stretch => stretch.spare)
    :near(before + numbers_into(part, position, density.pages_for(end - start) - 1))
  } else if holes.list.get(holes.index_for(start)) is some(hole) and hole.start <= start {
    before = hole.spare_before(start)
    :near(before + numbers_into(part, position, hole.spare_before(end) - before))
  } else {
    :near(0)  // The position is on a remembered page, so the jump adds none.
  }
}

// Numbers the pages that were added to the chapter that starts at the point `origin`.
pub fn number_pages(edit holes: Holes, origin: Size, added: Added, aim: Aim) {
  // The new parts before the wanted page use up some of the numbers that were before it.
  rest = if aim is :near(spare) { Aim.near(spare - added.parts_before) } else { aim }
  holes.fill(origin + added.start, origin + added.end, added.parts, rest)
}
