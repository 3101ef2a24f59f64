// Answers questions about the numbers: the total, a place's number and a number's place.

part of numbering

pub data Footer {
  page_number: Int,  // Of the page on screen, counting from 1.
  page_count: Int,   // The book's last number.
  is_certain: Bool,  // Whether all the text before the page is on remembered pages.
}

// Running totals, from which any number can be found by a few searches. They're made afresh for
// each question, since the tail's change with the estimate.
pub type Numbering {
  outline: read Book,
  layouts: read Map<Size, Layout>,
  parts: List<Int>,   // The pages and stretches before each chapter, and then in the whole book.
  holes: List<Hole>,  // The stored ones, and then the tail's.
  spares: List<Int>,  // The spare numbers before each hole, and then in the whole book.
  stored: ProofOnly<Holes>,
}
  claim are_holes_of(@stored, @outline, @layouts) and add_tail_to(@holes, @stored, @outline)
  claim are_part_totals(@parts, @outline, @layouts) and are_spare_totals(@spares, @holes)

pub fn Numbering.of(survey: Survey, stored: Holes) -> Numbering {
  proved require are_holes_of(stored, survey.outline, survey.layouts)
  claim never panics
  claim terminates
  claim result.is_of(survey.outline, survey.layouts, stored)

  (outline, layouts) = (survey.outline, survey.layouts)
  holes = stored.list + estimated_holes(outline, survey.density(), stored.tail_start, outline.end())
  Numbering {
    outline,
    layouts,
    parts: count_parts(outline, layouts),
    spares: count_spares(holes),
    holes,
    stored: proof_only(stored),
  }
}

fn count_parts(outline: Book, layouts: Map<Size, Layout>) -> List<Int> {
  proved require fit(layouts, outline)
  claim never panics
  claim are_part_totals(result, outline, layouts)

  var totals = List.filled(outline.starts.size, 0)
  for number, chapter in outline.chapters {
    invariant every at in 0..=number {
      totals[at] == least_before(outline, layouts, at) and 0 <= totals[at] <= outline.starts[at]
    }

    parts = if layouts.get(number) is some(layout) {
      layout.part_count()
    } else {
      min(chapter.end(), 1)
    }

    totals[number + 1] = totals[number] + parts
  }

  totals
}

// The book's last number.
pub fn Numbering.total(self) -> Int {
  claim never panics
  claim result == @numbers_before(@outline.chapters.size, 0)

  @parts[@outline.chapters.size] + @spares[@holes.size]
}

pub fn Numbering.number_at(self, chapter: Size, position: Size) -> Int {
  require chapter < @outline.chapters.size and position < @outline.chapters[chapter].end()
  claim never panics
  claim @is_number_at(chapter, position, result)

  part = part_at(@outline, @layouts, chapter, position)
  origin = @outline.starts[chapter]
  proof spares_only_grow(@holes, origin + part.start, origin + part.end)
  (before, through) = (@spare_before(origin + part.start), @spare_before(origin + part.end))
  number =
    @parts[chapter] + part.index + before + 1 + numbers_into(part, position, through - before)
  proof part_has_number(self, chapter, position, part, number)
  number
}

// The first point whose number is at least this one.
pub fn Numbering.first_point_with(self, number: Int) -> Size {
  require 1 <= number <= @total()
  claim never panics
  claim terminates
  claim result < @outline.end()

  // The book's last point has its last number.
  var low: Size = 0, high: Size = @outline.end() - 1
  while low < high {
    middle = low + (high - low) / 2
    (chapter, position) = @outline.locate(middle)
    if @number_at(chapter, position) < number { low = middle + 1 } else { high = middle }
  }

  low
}

fn Numbering.spare_before(self, point: Size) -> Int {
  claim never panics
  claim result == spare_up_to(@holes, point) and 0 <= result <= max_points

  proof holes_can_be_searched(@holes, @stored, @outline)
  at = @holes.partition_point(hole => hole.end <= point)
  if @holes.get(at) is some(hole) and hole.start <= point {
    @spares[at] + hole.spare_before(point)
  } else {
    @spares[at]
  }
}

// The claims above are written in terms of these definitions, which are never compiled.

pub spec fn Numbering.numbers_before(self, chapter: Size, position: Int) -> Int {
  numbers_before(@outline, @layouts, @holes, chapter, position)
}

pub spec fn Numbering.is_of(
  self,
  outline: Book,
  layouts: Map<Size, Layout>,
  stored: Holes,
) -> Bool {
  identical(@outline, outline) and identical(@layouts, layouts) and identical(@stored, stored)
}

// Whether a number is one of those of the page or the stretch that has the position. A page has
// just one, which doesn't depend on the tail.
pub spec fn Numbering.is_number_at(self, chapter: Size, position: Size, number: Int) -> Bool {
  (any part: Part {
    is_part_at(@outline, @layouts, chapter, position, part)
      and @numbers_before(chapter, part.start) < number <= @numbers_before(chapter, part.end)
  })
    and every page in pages_in(@layouts, chapter) {
      if page.start <= position < page.end {
        number == numbers_before(@outline, @layouts, @stored.list, chapter, page.start) + 1
      }
    }
}

spec fn add_tail_to(holes: [Hole], stored: Holes, outline: Book) -> Bool {
  opaque
  stored.list.size <= holes.size
    and holes[..stored.list.size] == stored.list
    and are_between(holes[stored.list.size..], stored.tail_start, outline.end())
}

spec fn are_part_totals(totals: [Int], outline: Book, layouts: Map<Size, Layout>) -> Bool {
  totals.size == outline.starts.size and every at, total in totals {
    total == least_before(outline, layouts, at) and 0 <= total <= outline.starts[at]
  }
}
