// Facts about a list of holes that's in order.

part of holes

// Unbroken text that's pageless, and isn't in the tail, is all in one stored hole.
pub proof fn one_hole_has(holes: Holes, start: Size, end: Size, at: Size) {
  require start < end and start < holes.tail_start and holes.are_pageless(start, end)
  require at <= holes.list.size
  require every index, hole in holes.list { (hole.end <= start) == (index < at) }
  claim at < holes.list.size and holes.list[at].start <= start and end <= holes.list[at].end
  claim if start == 0 or not holes.is_pageless(start - 1) { holes.list[at].start == start }
  claim if not holes.is_pageless(end) { holes.list[at].end == end }
}

// If a count is at most the whole that it's shared over, no piece gets more than its length. If
// it's at least the whole, none gets less.
proof fn shares_keep_pace(count: Int, start: Int, end: Int, whole: Int) {
  require count >= 0 and 0 <= start <= end <= whole and whole >= 1

  spec piece = count * end / whole - count * start / whole

  claim if count <= whole { piece <= end - start }
  claim if count >= whole { piece >= end - start }
}

// The same, of a hole's spare numbers.
pub proof fn spares_keep_pace(hole: Hole, start: Int, end: Int) {
  require hole.start <= start <= end <= hole.end

  spec piece = hole.spare_up_to(end) - hole.spare_up_to(start)

  claim if hole.spare <= hole.end - hole.start { piece <= end - start }
  claim if hole.spare >= hole.end - hole.start { piece >= end - start }

  shares_keep_pace(hole.spare, start - hole.start, end - hole.start, hole.end - hole.start)
}

proof fn same_text_is_pageless(one: Holes, other: Holes) {
  require one.has_text_of(other)
  claim every point: Size { one.is_pageless(point) == other.is_pageless(point) }
}

// At a point that's inside no hole, the spare numbers are just those of the holes before it.
pub proof fn spare_of_whole_holes(holes: [Hole], point: Int, count: Size) {
  require count <= holes.size
  require every at, hole in holes {
    if at < count { hole.end <= point } else { point <= hole.start }
  }

  claim spare_up_to(holes, point) == spare_in(holes[..count])

  if holes.size > 0 {
    spare_of_whole_holes(holes[..holes.size - 1], point, min(count, holes.size - 1))
  }
}
