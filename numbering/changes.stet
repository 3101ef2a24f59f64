// Changes the numbers when a turn or a jump makes new pages.

part of numbering

// The aim of a jump that would give its page the number that this position has now. It only looks
// at the position's own hole, so that a jump doesn't cost as much as a question.
pub fn aim_at(survey: Survey, holes: Holes, chapter: Size, position: Size) -> Aim {
  require chapter < survey.outline.chapters.size
    and position < survey.outline.chapters[chapter].end()
  proved require are_holes_of(holes, survey.outline, survey.layouts)
  claim never panics
  claim terminates
  claim result is :near(_) and is_in_reach(result, holes, survey.outline.starts[chapter] + position)

  (outline, layouts) = (survey.outline, survey.layouts)
  part = part_at(outline, layouts, chapter, position)
  proof part_is_all_alike(outline, layouts, holes, chapter, position, part)
  (start, end) = (outline.starts[chapter] + part.start, outline.starts[chapter] + part.end)
  if start >= holes.tail_start {
    density = survey.density()
    before = estimated_spare(outline, density, holes.tail_start, start)
    :near(before + numbers_into(part, position, density.pages_for(end - start) - 1))
  } else if holes.list.get(holes.index_for(start)) is some(hole) and hole.start <= start {
    proof one_hole_has(holes, start, end, holes.index_for(start))

    // The hole's numbers are shared by length before the part, within it and after it.
    proof spares_keep_pace(hole, hole.start, start)
    proof spares_keep_pace(hole, start, end)
    proof spares_keep_pace(hole, end, hole.end)
    before = hole.spare_before(start)
    :near(before + numbers_into(part, position, hole.spare_before(end) - before))
  } else {
    :near(0)  // The position is on a remembered page, so the jump adds none.
  }
}

// Numbers the pages that were added to the chapter that starts at the point `origin`.
pub fn number_pages(edit holes: Holes, origin: Size, added: Added, aim: Aim) {
  spec start = origin + added.start
  spec end = origin + added.end

  proved require can_number(holes, start, end, aim)
  claim never panics
  claim terminates
  claim holes.is_rest_of(old holes, start, end)
  claim if aim is :forward and (start == 0 or not (old holes).is_pageless(start - 1)) {
    spare_up_to(holes.list, start) == spare_up_to(old holes.list, start)
  }

  // The new parts before the wanted page use up some of the numbers that were before it.
  rest = if aim is :near(spare) { Aim.near(spare - added.parts_before) } else { aim }
  holes.fill(origin + added.start, origin + added.end, added.parts, rest)
}

// Numbers the page that a turn forward added to this chapter, and gives any text between it and the
// next remembered page as many numbers as the estimate now does.
pub fn number_afresh(edit holes: Holes, survey: Survey, chapter: Size, added: Added) {
  require chapter < survey.outline.chapters.size
  spec start = survey.outline.starts[chapter] + added.start

  proved require can_number(holes, start, survey.outline.starts[chapter] + added.end, :forward)
  proved require holes.tail_start <= survey.outline.end()
  claim never panics
  claim terminates
  claim holes.is_rest_of(old holes, start, survey.outline.starts[chapter] + added.end)
  claim spare_up_to(holes.list, start) == spare_up_to(old holes.list, start)

  origin = survey.outline.starts[chapter]
  (at, end) = (holes.index_for(origin + added.start), origin + added.end)
  if holes.list.get(at)?.end is some(next_page) and end < next_page {
    proof one_hole_has(holes, start, end, at)
    spare = estimated_spare(survey.outline, survey.density(), end, next_page)
    holes.fill_afresh(at, end, spare)
  } else {
    number_pages(edit holes, origin, added, :forward)
  }
}

// The claims above are written in terms of these definitions, which are never compiled.

// Whether the aim suits this point. A jump there would leave no more spare numbers than it passes
// points of the tail.
pub spec fn is_in_reach(aim: Aim, holes: Holes, point: Int) -> Bool {
  holes.keeps_bound(aim, point, point + 1, 0)
    and if aim is :near(spare) {
      spare >= 0 and if point >= holes.tail_start { spare <= point - holes.tail_start }
    }
}

// Whether this text had no pages, and the aim is for a point in it.
pub spec fn can_number(holes: Holes, start: Int, end: Int, aim: Aim) -> Bool {
  opaque
  start < end <= max_points
    and holes.are_pageless(start, end)
    and holes.keeps_bound(aim, start, end, 0)
    and if aim is :near(spare) {
      spare >= 0 and if start >= holes.tail_start { spare <= end - holes.tail_start }
    }
}
