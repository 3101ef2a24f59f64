// All that has to be stored to keep page numbers steady.
//
// The order needs one number for each page and each stretch, and any more are spare ones, which
// belong to holes. So a page's number is one more than the pages, stretches and spare numbers
// before it. No page stores its number, and renumbering thousands of them just moves spare numbers
// from one hole to another.

part proofs/holding, proofs/overflow

import ./book { max_points }

// Pageless text whose spare numbers are shared by length. It has the points from `start` up to but
// not including `end`.
pub data Hole { start: Size, end: Size, spare: Size = 0 } where start < end

// How many of the spare numbers fall before a point, when they're shared by length.
pub fn Hole.spare_before(self, point: Size) -> Size {
  require @start <= point <= @end
  claim result == @spare_up_to(point)

  share(@spare, point - @start, @end - @start)
}

pub spec fn Hole.spare_up_to(self, point: Int) -> Int {
  opaque

  claim 0 <= result <= @spare
  claim (if point <= @start { result == 0 }) and if point >= @end { result == @spare }

  if point <= @start { return 0 }
  if point >= @end { @spare } else { @spare * (point - @start) / (@end - @start) }
}

pub spec fn spare_up_to(holes: [Hole], point: Int) -> Int {
  holes.sum(hole => hole.spare_up_to(point))
}

pub spec fn spare_in(holes: [Hole]) -> Int { holes.sum(hole => hole.spare) }

// The fraction `length / whole` of a count, rounded down.
pub fn share(count: Int, length: Size, whole: Size) -> Int {
  require count >= 0 and length <= whole and whole >= 1
  claim never panics
  claim result == count * length / whole
  claim 0 <= result <= count and if length < whole and count > 0 { result < count }

  if length == 0 { return 0 }
  if length == whole { return count }
  Int(i128(count) * i128(length) / i128(whole))
}

// Which numbers new pages should take.
pub type Aim =
  // The ones that follow the page before them.
  | forward
  // The ones that lead up to the page after them.
  | back
  // Of those that renumber no page, the nearest to leaving this many spare ones in the hole before
  // them. If there are none, the lowest.
  | near(Int)

// The holes that are stored, which are those before the last remembered page. Each runs from one
// remembered page, or the book's start, to the next, and may cross chapters. The tail's holes
// follow the estimate, so numbering.stet works those out for each question.
pub type Holes {
  pub readonly list: List<Hole> = [],  // In reading order.
  // Where the last remembered page ends, and the tail begins.
  pub readonly tail_start: Size = 0,
  // The holes from `tight_start` up to but not including `tight_end` are known to have no spare
  // numbers. Without these, each turn could search thousands of them again.
  tight_start: Size = 0,
  tight_end: Size = 0,
} where tight_start <= tight_end <= list.size
  claim are_apart(@list, @tail_start)
  claim ceilings_of(@list) <= @tail_start  // proofs/overflow.stet explains this bound.
  claim every at in @tight_start..@tight_end { @list[at].spare == 0 }

// Whether the holes are in order, with some text after each one and before `end`.
spec fn are_apart(holes: [Hole], end: Int) -> Bool {
  opaque
  (every hole in holes { hole.end < end }) and every later in 0..holes.size {
    every earlier in 0..later { holes[earlier].end < holes[later].start }
  }
}

pub spec fn Holes.is_pageless(self, point: Int) -> Bool {
  opaque
  point >= @tail_start or any hole in @list { hole.start <= point < hole.end }
}

pub spec fn Holes.are_pageless(self, start: Int, end: Int) -> Bool {
  every point in start..end { @is_pageless(point) }
}

// Whether just these points are no longer pageless.
pub spec fn Holes.is_rest_of(self, earlier: Holes, start: Int, end: Int) -> Bool {
  opaque
  @tail_start == max(earlier.tail_start, end) and every point: Size {
    @is_pageless(point) == (earlier.is_pageless(point) and not (start <= point < end))
  }
}

// Whether the holes have the same text, though their spare numbers may differ.
spec fn Holes.has_text_of(self, other: Holes) -> Bool {
  @tail_start == other.tail_start and @list.size == other.list.size and every at, hole in @list {
    hole.start == other.list[at].start and hole.end == other.list[at].end
  }
}

// A book that has no pages yet.
pub fn Holes.new() -> Holes { Holes {} }

// The index of the hole that has this point, or else of the next one.
pub fn Holes.index_for(self, point: Size) -> Size {
  claim never panics
  claim result <= @list.size and every at, hole in @list { (hole.end <= point) == (at < result) }

  @list.partition_point(hole => hole.end <= point)
}

// Notes new pages from `start` up to but not including `end`. The order needs `parts` more numbers
// because of them. Other pages keep their numbers, or move by the least that they must.
pub fn Holes.fill(edit self, start: Size, end: Size, parts: Size, aim: Aim) {
  require start < end
  proved require @are_pageless(start, end) and @keeps_bound(aim, start, end, parts)
  proved require if aim is :near(wanted) and start >= @tail_start { wanted <= end - @tail_start }
  claim never panics
  claim terminates
  claim @is_rest_of(old self, start, end)

  // Going on from a page, or from the book's start, changes no number before it.
  claim if aim is :forward and (start == 0 or not (old self).is_pageless(start - 1)) {
    spare_up_to(@list, start) == spare_up_to(old @list, start)
  }

  if start >= @tail_start {
    spare = if aim is :near(wanted) { max(wanted, 0) } else { 0 }
    if start > @tail_start { @list.push(Hole { start: @tail_start, end: start, spare }) }
    @tail_start = end
    return
  }

  at = @index_for(start)
  proof one_hole_has(self, start, end, at)  // A page parts each hole from the next.
  hole = @list[at]

  // This is negative if the hole has too few numbers.
  spare = hole.spare - parts
  before = match aim {
    :back => spare
    :forward => 0
    :near(_) if start == hole.start => 0
    :near(_) if end == hole.end => max(spare, 0)
    :near(wanted) => wanted.clamp(0, max(spare, 0))
  }

  next = @cut_out(at, start, end)
  spec cut = self
  settled = @settle_before(next, before)
  @settle_after(next, spare - settled)
  proof same_text_is_pageless(self, cut)
  prove if aim is :forward and start == hole.start {
    spare_up_to(@list, start) == spare_up_to(old @list, start)
  } by {
    spare_of_whole_holes(@list, start, at)
    spare_of_whole_holes(old @list, start, at)
  }
}

// Notes a new page at the start of the hole at `at`, up to but not including `end`. The rest of the
// hole gets this many spare numbers, whatever it had, so all later pages move by the same amount.
pub fn Holes.fill_afresh(edit self, at: Size, end: Size, spare: Size) {
  require at < @list.size and @list[at].start < end < @list[at].end
  proved require spare <= @list[at].end - end

  spec start = (old @list)[at].start

  claim never panics
  claim @is_rest_of(old self, start, end)
  claim spare_up_to(@list, start) == spare_up_to(old @list, start)

  _ = @cut_out(at, @list[at].start, end)
  spec cut = self
  @give(at, spare)
  proof same_text_is_pageless(self, cut)
  proof spare_of_whole_holes(@list, start, at)
  proof spare_of_whole_holes(old @list, start, at)
}

// Takes these points out of the hole at `at`, and leaves no spare numbers in the rest of it.
// Returns the index of the first hole after them.
fn Holes.cut_out(edit self, at: Size, start: Size, end: Size) -> Size {
  require at < @list.size and @list[at].start <= start < end <= @list[at].end
  claim never panics
  claim @is_rest_of(old self, start, end)

  spec whole = (old @list)[at]

  claim spare_in(@list) == spare_in(old @list) - whole.spare
  claim ceilings_of(@list)
    == ceilings_of(old @list) - whole.ceiling() + (start - whole.start) + (whole.end - end)
  claim if whole.start < start { @list.get(at) == Hole { start: whole.start, end: start } }
  claim if end < whole.end { @list.get(result) == Hole { start: end, end: whole.end } }
  claim result == at + Int((old @list)[at].start < start) and result <= @list.size
  claim @list[..at] == (old @list)[..at]
  claim every index in result..@list.size { @list[index].start >= end }

  hole = @list[at]
  (has_before, has_after) = (hole.start < start, end < hole.end)
  next = if has_before { at + 1 } else { at }

  // Adding or removing a hole moves the tight ones.
  if has_before == has_after { @reset_tight(0) }

  if has_before { @list[at] = Hole { start: hole.start, end: start } }
  if has_before and has_after {
    @list.insert(next, Hole { start: end, end: hole.end })
  } else if has_after {
    @list[at] = Hole { start: end, end: hole.end }
  } else if not has_before {
    @list.remove(at)
  }

  next
}

// Gives spare numbers to the hole just before the index `next`. A negative change takes them from
// the nearest holes on that side that have any. Returns as much of the change as could be made.
fn Holes.settle_before(edit self, next: Size, change: Int) -> Int {
  require next <= @list.size
  proved require -max_points <= change
  proved require ceilings_of(@list) + @ceiling_rise(next - 1, change) <= @tail_start
  claim never panics
  claim terminates
  claim @has_text_of(old self) and spare_in(@list) == spare_in(old @list) + result
  claim ceilings_of(@list) <= ceilings_of(old @list) + (old self).ceiling_rise(next - 1, change)
  claim @list[next..] == (old @list)[next..]
  claim min(change, 0) <= result <= max(change, 0) and if change == 0 { @list == old @list }

  if next == 0 or change == 0 { return 0 }
  if change > 0 {
    @give(next - 1, change)
    return change
  }

  if not (@tight_start <= next <= @tight_end) { @reset_tight(next) }
  var owed = -change
  while owed > 0 and @tight_start > 0 {
    invariant spare_in(@list) == spare_in(old @list) + change + owed
    invariant ceilings_of(@list) <= ceilings_of(old @list)
    decreases @tight_start + Int(owed > 0)

    owed -= take_spare(edit @list[@tight_start - 1], owed)
    if owed > 0 { @tight_start -= 1 }
  }

  change + owed
}

// The same, of the holes from `next` on. The book's total makes up for any change that they can't.
fn Holes.settle_after(edit self, next: Size, change: Int) {
  require next <= @list.size
  proved require -max_points <= change
    and ceilings_of(@list) + @ceiling_rise(next, change) <= @tail_start
  claim never panics
  claim terminates
  claim @has_text_of(old self) and @list[..next] == (old @list)[..next]

  if next == @list.size or change == 0 { return }
  if change > 0 { return @give(next, change) }

  if not (@tight_start <= next <= @tight_end) { @reset_tight(next) }
  var owed = -change
  while owed > 0 and @tight_end < @list.size {
    decreases @list.size - @tight_end + Int(owed > 0)

    owed -= take_spare(edit @list[@tight_end], owed)
    if owed > 0 { @tight_end += 1 }
  }
}

fn Holes.give(edit self, at: Size, count: Size) {
  require at < @list.size
  proved require ceilings_of(@list) + @ceiling_rise(at, count) <= @tail_start

  @reset_tight(at)
  @list[at].spare += count
}

fn take_spare(edit hole: Hole, most: Int) -> Size {
  require most >= 0

  taken = min(hole.spare, most)
  hole.spare -= taken
  taken
}

fn Holes.reset_tight(edit self, at: Size) {
  require at <= @list.size

  (@tight_start, @tight_end) = (at, at)
}
