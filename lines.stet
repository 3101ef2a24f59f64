// Measured lines, and the rule for how many of them go on a page.

import ./book { max_points }

// In any unit that the caller likes, such as rows, pixels or 64ths of a point.
pub type Height = Int where 0 <= it <= 0xffff_ffff

// A part of a block that can't be split between pages, such as a line of text or a picture. It runs
// from the offset `start` to the next line's start. Its height includes any space around it.
pub data Line { start: Size, height: Height }

// How a block's lines fail to cover it. Paging them would skip or repeat text.
pub type Flaw = no_lines | first_is_not_at_zero | out_of_order(Size) | past_the_end(Size)

Flaw is Shown {
  fn text(self) -> Text {
    match self {
      :no_lines => "it has text but no lines"
      :first_is_not_at_zero => "its first line doesn't start at 0"
      :out_of_order(line) => "line {line} doesn't start after the line before it"
      :past_the_end(line) => "line {line} starts past the end of the block"
    }
  }
}

// One or more lines in a row. Its length counts positions.
pub data Strip { length: Size, height: Height } where length >= 1

pub spec fn length_of(lines: [Strip]) -> Int { lines.sum(line => line.length) }
pub spec fn height_of(lines: [Strip]) -> Int { lines.sum(line => line.height) }

// Whether these lines may share a page. Only a line that's alone, apart from any with no height,
// may be over the limit.
pub spec fn fit_in(lines: [Strip], limit: Int) -> Bool {
  height_of(lines) <= limit or lines.count(line => line.height > 0) == 1
}

pub spec fn ends_visibly(lines: [Strip]) -> Bool { lines.last() is some(last) and last.height > 0 }

// Whether a page of this height has no room for the first visible one of these lines.
pub spec fn is_full(height: Int, lines: [Strip], limit: Int) -> Bool {
  lines.find_where(line => line.height > 0) is some(next) and height + lines[next].height > limit
}

// The room that these lines fill. One that's too tall fills just a page.
pub spec fn fill_of(lines: [Strip], limit: Int) -> Int {
  lines.sum(line => min(line.height, max(limit, 1)))
}

// Whether each strip has its line's height, and runs to the next line or through the block's end.
pub spec fn stand_for(strips: [Strip], lines: [Line], block_length: Int) -> Bool {
  if lines.is_empty() { return strips == [Strip { length: 1, height: 0 }] }
  strips.size == lines.size and every index, line in lines {
    strips[index].height == line.height
      and line.start + strips[index].length == (lines.get(index + 1)?.start else (block_length + 1))
  }
}

// Whether these are good lines for a block of this length.
pub spec fn cover(lines: [Line], block_length: Int) -> Bool {
  if lines.is_empty() { return block_length == 0 }
  lines[0].start == 0
    and every index in 1..lines.size { lines[index - 1].start < lines[index].start <= block_length }
}

// Returns a strip for each line of a block. An empty block with no lines takes no room.
pub fn strips_of(lines: [Line], block_length: Size) -> List<Strip> fails Flaw {
  require block_length < max_points
  claim never panics
  claim succeeds == cover(lines, block_length)
  claim if succeeds { result.sum(strip => strip.length) == block_length + 1 }
  claim if succeeds { stand_for(result, lines, block_length) }

  if lines.is_empty() {
    if block_length > 0 { fail :no_lines }
    return [Strip { length: 1, height: 0 }]
  }

  if lines[0].start != 0 { fail :first_is_not_at_zero }
  var strips = List<Strip>()
  for index in 1..lines.size {
    invariant strips.sum(strip => strip.length) == lines[index - 1].start <= block_length

    line = lines[index]
    previous = lines[index - 1]
    if line.start <= previous.start { fail :out_of_order(index) }
    if line.start > block_length { fail :past_the_end(index) }
    strips.push(Strip { length: line.start - previous.start, height: previous.height })
  }

  last = lines[lines.size - 1]
  strips.push(Strip { length: block_length + 1 - last.start, height: last.height })
  strips
}

// Whether a line joins a page that's filled to the height `used`. A line that's too tall for any
// page gets one to itself. Lines with no height always join, since alone they would make a blank
// page.
fn fits(used: Height, line: Height, limit: Height) -> Bool {
  used == 0 or line == 0 or used + line <= limit
}

// Lines that are measured but not yet on a page, with the one that's nearest to the pages first. So
// a queue serves either direction.
pub type Queue { lines: Deque<Strip> = Deque(), pub readonly length: Size = 0 }
  claim @length == @lines.items().sum(line => line.length)

pub fn Queue.new() -> Queue { Queue {} }

pub spec fn Queue.waiting(self) -> [Strip] { @lines.items() }

// The lines of two queues whose near ends meet.
pub spec fn Queue.followed_by(self, other: Queue) -> [Strip] {
  @waiting().reversed() + other.waiting()
}

// The lines that have left the near end of the queue since it was `earlier`.
pub spec fn Queue.taken_from(self, earlier: Queue) -> [Strip] {
  earlier.waiting()[..max(earlier.lines.size - @lines.size, 0)]
}

// Whether the queue has more lines at its far end than it had `earlier`.
pub spec fn Queue.extends(self, earlier: Queue) -> Bool {
  @length > earlier.length and earlier.waiting().is_prefix_of(@waiting())
}

// Whether the line that's this far from the near end, if there is one, has any height.
pub spec fn Queue.is_visible_at(self, distance: Int) -> Bool {
  every index, line in @waiting() {
    if 0 <= distance - length_of(@waiting()[..index]) < line.length { line.height > 0 }
  }
}

// The length of the nearest lines that have no height.
pub fn Queue.invisible_length(self) -> Size {
  claim never panics
  claim @is_visible_at(result) and (result < @length or height_of(@waiting()) == 0)

  var length: Size = 0
  for index, line in @lines {
    invariant length == length_of(@waiting()[..index]) and height_of(@waiting()[..index]) == 0

    if line.height > 0 { return length }

    length += line.length
  }

  length
}

pub fn Queue.push_far(edit self, lines: [Strip]) {
  claim @length == old @length + lines.sum(line => line.length)
  claim @waiting() == (old self).waiting() + lines

  @lines.reserve(lines.size)
  for line in lines {
    prove @length + line.length <= old @length + length_of(lines)
    @lines.push_back(line)
    @length += line.length
  }
}

pub fn Queue.shrink_to_fit(edit self) {
  claim @length == old @length and @waiting() == (old self).waiting()

  @lines.shrink_to_fit()
}

// Takes the farthest line of a queue whose far end meets this one's. It's inline for the same
// reason as its callers.
pub inline fn Queue.pull_from(edit self, edit other: Queue) {
  require other.length > 0 and @length + other.length <= max_points
  claim never panics
  claim @extends(old self) and @length + other.length == old @length + old other.length
  claim (old other).waiting().last() is some(line)
    and @waiting() == (old self).waiting() + [line]
    and other.waiting() + [line] == (old other).waiting()

  line = other.lines[other.lines.size - 1]
  other.lines.pop_back()
  other.length -= line.length
  @lines.push_back(line)
  @length += line.length
}

// Hands the nearest lines to the queue on the other side, as long as they add up to at most
// `length`. Returns what they add up to.
pub fn Queue.pass_to(edit self, edit other: Queue, length: Size) -> Size {
  require @length + other.length <= max_points
  claim never panics
  claim @length == old @length - result and other.length == old other.length + result
  claim result <= length and if length >= old @length { @length == 0 }
  claim if result < old @length and (old self).is_visible_at(length) { @waiting()[0].height > 0 }
  claim other.followed_by(self) == (old other).followed_by(old self)
  claim @followed_by(other) == (old self).followed_by(old other)

  var passed: Size = 0
  while @lines.first() is some(line) and passed + line.length <= length {
    invariant @length == old @length - passed and other.length == old other.length + passed
    invariant @length == length_of(@waiting()) and passed <= length
    invariant (old self).waiting() == @taken_from(old self) + @waiting()
    invariant passed == length_of(@taken_from(old self))

    other.lines.push_front(line)
    other.length += line.length
    @length -= line.length
    passed += line.length
    @lines.pop_front()
  }

  passed
}

// Which way a queue's lines run, from the nearest on.
pub type Direction = forward | back

// Removes as many of the nearest lines as fit, and returns them as one strip. Lines with no height
// stay with the next visible one in the text.
pub fn Queue.take_page(edit self, limit: Height, direction: Direction) -> Strip {
  require @length > 0
  claim never panics

  // The page is exactly the lines that left the queue.
  spec waiting = (old @lines).items()
  claim @lines.size < waiting.size and @lines.items() == waiting[waiting.size - @lines.size..]
  claim result.length == old @length - @length
  claim result.length == length_of(@taken_from(old self))
  claim result.height == height_of(@taken_from(old self))

  // It fits, unless a single line is too tall, and there's no room for the next visible line.
  claim fit_in(@taken_from(old self), limit)
  claim @length == 0 or is_full(result.height, @waiting(), limit)

  // Of the two lines at the break, the one that's earlier in the text is visible.
  claim if @length > 0 {
    waiting[waiting.size - @lines.size - Int(direction is :forward)].height > 0
  }

  var count: Size = 0, height: Height = 0
  while @lines.get(count) is some(line) and fits(height, line.height, limit) {
    invariant count <= waiting.size and height == height_of(waiting[..count])
    invariant (height == 0) == (waiting[..count].count(each => each.height > 0) == 0)
    invariant fit_in(waiting[..count], limit)

    height += line.height
    count += 1
  }

  if direction is :forward and count < @lines.size {
    while @lines[count - 1].height == 0 { count -= 1 }
  }

  Strip { length: @remove_nearest(count), height }
}

// Returns the length of the lines that it removed.
fn Queue.remove_nearest(edit self, count: Size) -> Size {
  require count <= @lines.size
  claim never panics
  spec waiting = (old @lines).items()
  claim @waiting() == waiting[count..]
  claim result == length_of(waiting[..count]) and @length == old @length - result

  var length: Size = 0
  for removed in 0..count {
    invariant @waiting() == waiting[removed..] and length == length_of(waiting[..removed])

    length += @lines[0].length
    @lines.pop_front()
  }

  @length -= length
  length
}

// The lowest page height that still fits all the lines on this many pages, as `limit` does. Filling
// pages only to that height spreads their spare room among them.
pub fn Queue.even_height(self, pages: Size, limit: Height) -> Height {
  claim never panics
  claim result <= limit

  var low: Height = 0, high = limit
  while low < high {
    middle = low + (high - low) / 2
    var tally = Tally.new(middle)
    tally.count(self, pages)
    if tally.pages <= pages { high = middle } else { low = middle + 1 }
  }

  high
}

// Counts the pages that a queue's lines would fill. It can go on from where it stopped after more
// lines are pushed.
pub type Tally {
  pub readonly limit: Height,
  pub readonly pages: Size = 0,
  lines: Size = 0,
  used: Height = 0,
} where min(lines, 1) <= pages <= lines

// Whether it has counted the nearest lines of this queue, which fill at most its pages, and take
// just one if they fit on one.
pub spec fn Tally.is_of(self, queue: Queue) -> Bool {
  if @lines > queue.lines.size { return false }
  (counted, room) = (queue.waiting()[..@lines], max(@limit, 1))
  fill_of(counted, @limit) <= max(@pages - 1, 0) * room + min(@used, room)
    and if @pages <= 1 { @used == height_of(counted) } else { not fit_in(counted, @limit) }
}

pub fn Tally.new(limit: Height) -> Tally { Tally { limit } }

// Stops as soon as there are more than `most` pages, so that a huge block isn't read for every
// page.
pub fn Tally.count(edit self, queue: Queue, most: Size) {
  claim never panics
  claim if (old self).is_of(queue) { @is_of(queue) and (@pages > 0) == (queue.length > 0) }
  claim if (old self).is_of(queue) and @pages <= most {
    fill_of(queue.waiting(), @limit) <= most * max(@limit, 1)
  }

  claim if (old self).is_of(queue) and @pages > 1 { not fit_in(queue.waiting(), @limit) }

  while @pages <= most and queue.lines.get(@lines) is some(line) {
    invariant if (old self).is_of(queue) { @is_of(queue) }

    spec counted = queue.waiting()[..@lines]
    prove queue.waiting()[..@lines + 1] == counted + [line]
    prove (height_of(counted) == 0) == (counted.count(each => each.height > 0) == 0)
    if @pages > 0 and fits(@used, line.height, @limit) {
      @used += line.height
    } else {
      @pages += 1
      @used = line.height
    }

    @lines += 1
  }
}
