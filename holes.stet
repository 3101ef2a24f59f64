// All that has to be remembered to keep page numbers steady.
//
// A *hole* is the text between two remembered pages, or before the first. It may cross chapters,
// and has a stretch in each. The order needs one number for each page and each stretch, and any
// more that a hole has are its *spare* ones. So a page's number is one more than the pages,
// stretches and spare numbers before it. No page stores its number, and renumbering thousands of
// them just moves spare numbers from one hole to another.

// The points from `start` up to but not including `end`.
pub data Hole { start: Size, end: Size, spare: Size = 0 } where start < end

// How many of the spare numbers fall before a point, when they're shared by length.
pub fn Hole.spare_before(self, point: Size) -> Size {
  require @start <= point <= @end

  share(@spare, point - @start, @end - @start)
}

// The fraction `length / whole` of a count, rounded down.
pub fn share(count: Int, length: Size, whole: Size) -> Int {
  require count >= 0 and length <= whole and whole >= 1

  if length == 0 { return 0 }
  if length == whole { return count }
  Int(i128(count) * i128(length) / i128(whole))
}

// Which numbers new pages should take.
pub type Aim =
  // The ones that follow the page before them.
  | forward
  // The ones that lead up to the page after them.
  | back
  // Of those that renumber no page, the nearest to leaving this many spare ones in the hole before
  // them. If there are none, the lowest.
  | near(Int)

pub type Holes {
  pub readonly list: List<Hole> = [],  // In reading order.
  // Where the last remembered page ends. The text from there on is the *tail*, and isn't a hole.
  pub readonly tail_start: Size = 0,
  // The holes from `tight_start` up to but not including `tight_end` are known to have no spare
  // numbers. Without these, each turn could search thousands of them again.
  tight_start: Size = 0,
  tight_end: Size = 0,
} where tight_start <= tight_end <= list.size

// A book that has no pages yet.
pub fn Holes.new() -> Holes { Holes {} }

// The index of the hole that has this point, or else of the next one.
pub fn Holes.index_for(self, point: Size) -> Size {
  @list.partition_point(hole => hole.end <= point)
}

// Notes new pages from `start` up to but not including `end`. The order needs `parts` more numbers
// because of them. Other pages keep their numbers, or move by the least that they must.
pub fn Holes.fill(edit self, start: Size, end: Size, parts: Size, aim: Aim) {
  require start < end

  if start >= @tail_start {
    spare = if aim is :near(wanted) { max(wanted, 0) } else { 0 }
    if start > @tail_start { @list.push(Hole { start: @tail_start, end: start, spare }) }
    @tail_start = end
    return
  }

  at = @index_for(start)
  hole = @list[at]

  // This is negative if the hole has too few numbers.
  spare = hole.spare - parts
  before = match aim {
    :back => spare
    :forward => 0
    :near(_) if start == hole.start => 0
    :near(_) if end == hole.end => max(spare, 0)
    :near(wanted) => wanted.clamp(0, max(spare, 0))
  }

  next = @cut_out(at, start, end)
  settled = @settle_before(next, before)
  @settle_after(next, spare - settled)
}

// Takes these points out of the hole at `at`, and leaves no spare numbers in the rest of it.
// Returns the index of the first hole after them.
fn Holes.cut_out(edit self, at: Size, start: Size, end: Size) -> Size {
  require at < @list.size and @list[at].start <= start < end <= @list[at].end

  hole = @list[at]
  (has_before, has_after) = (hole.start < start, end < hole.end)
  next = if has_before { at + 1 } else { at }

  // Adding or removing a hole moves the tight ones.
  if has_before == has_after { @reset_tight(0) }

  if has_before { @list[at] = Hole { start: hole.start, end: start } }
  if has_before and has_after {
    @list.insert(next, Hole { start: end, end: hole.end })
  } else if has_after {
    @list[at] = Hole { start: end, end: hole.end }
  } else if not has_before {
    @list.remove(at)
  }

  next
}

// Gives spare numbers to the hole just before the index `next`. A negative change takes them from
// the nearest holes on that side that have any. Returns as much of the change as could be made.
fn Holes.settle_before(edit self, next: Size, change: Int) -> Int {
  require next <= @list.size

  if next == 0 or change == 0 { return 0 }
  if change > 0 {
    @give(next - 1, change)
    return change
  }

  if not (@tight_start <= next <= @tight_end) { @reset_tight(next) }
  var owed = -change
  while owed > 0 and @tight_start > 0 {
    owed -= take_spare(edit @list[@tight_start - 1], owed)
    if owed > 0 { @tight_start -= 1 }
  }

  change + owed
}

// The same, of the holes from `next` on. The book's total makes up for any change that they can't.
fn Holes.settle_after(edit self, next: Size, change: Int) {
  require next <= @list.size

  if next == @list.size or change == 0 { return }
  if change > 0 { return @give(next, change) }

  if not (@tight_start <= next <= @tight_end) { @reset_tight(next) }
  var owed = -change
  while owed > 0 and @tight_end < @list.size {
    owed -= take_spare(edit @list[@tight_end], owed)
    if owed > 0 { @tight_end += 1 }
  }
}

fn Holes.give(edit self, at: Size, count: Size) {
  require at < @list.size

  @reset_tight(at)
  @list[at].spare += count
}

fn take_spare(edit hole: Hole, most: Size) -> Size {
  taken = min(hole.spare, most)
  hole.spare -= taken
  taken
}

fn Holes.reset_tight(edit self, at: Size) {
  require at <= @list.size

  (@tight_start, @tight_end) = (at, at)
}
