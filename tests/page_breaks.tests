// Checks every page of generated sessions against a slow model of where pages break. The model has
// all of a chapter's lines from the start, and each of them is a block.

import midpage { Book, Line, Pager, Place, Request, Screen }
import random
import ../helpers { shown }

// The lines from `first` up to but not including `end`.
data Range { first: Int, end: Int }

data Model { heights: List<Size>, screen_height: Int, pages: List<Range> = [] }

type Direction = forward | back

fn Model.page_with(self, line: Int) -> Range? {
  @pages.first_where(page => page.first <= line < page.end)
}

// The lines around this one that have no page.
fn Model.stretch_with(self, line: Int) -> Range {
  Range {
    first: @pages.map(page => page.end).filter(end => end <= line).max() else 0,
    end: @pages.map(page => page.first).filter(first => first > line).min() else @heights.size,
  }
}

// How many lines go on each page, when they're filled to this height from one end of the range.
fn Model.fill(self, range: Range, direction: Direction, limit: Int) -> List<Int> {
  var heights = copy @heights[range.first..range.end], sizes = List<Int>()
  if direction is :back { heights.reverse() }
  while not heights.is_empty() {
    var size = 1
    while size < heights.size and fits(heights[..size + 1], limit) { size += 1 }
    while direction is :forward and size < heights.size and heights[size - 1] == 0 { size -= 1 }
    sizes.push(size)
    heights.remove_range(0, size)
  }

  sizes
}

fn fits(heights: [Size], limit: Int) -> Bool {
  heights.sum() <= limit or heights.count(height => height > 0) <= 1
}

fn Model.pages_for(self, range: Range) -> Int { @fill(range, :forward, @screen_height).size }

// Makes a page at one end of a range. Up to three share its space, except at the chapter's end.
fn Model.cut(edit self, range: Range, direction: Direction) -> ignorable Range {
  pages = @pages_for(range)
  var limit = @screen_height
  if pages <= 3 and (direction is :back or range.end < @heights.size) {
    while limit > 0 and @fill(range, direction, limit - 1).size <= pages { limit -= 1 }
  }

  size = @fill(range, direction, limit)[0]
  page = match direction {
    :forward => Range { first: range.first, end: range.first + size }
    :back => Range { first: range.end - size, end: range.end }
  }

  @pages.push(page)
  page
}

fn Model.turn_to(edit self, line: Int, direction: Direction) -> Range {
  @page_with(line) else @cut(@stretch_with(line), direction)
}

fn Model.jump_to(edit self, line: Int, is_chapter_end: Bool) -> Range {
  if @page_with(line) is some(page) { return page }

  stretch = @stretch_with(line)
  var top = line
  while top > 0 and @heights[top - 1] == 0 { top -= 1 }
  if is_chapter_end or @heights[line..].sum() == 0 { top = @heights.size }
  if @pages_for(Range { ..stretch, end: top }) <= 2 { return @go_on(:forward, line) }
  if top == @heights.size
      or (stretch.end < @heights.size and @pages_for(Range { ..stretch, first: top }) <= 2) {
    return @go_on(:back, line)
  }

  @cut(Range { ..stretch, first: top }, :forward)
}

// Turns from one edge of a line's stretch until it's on a page.
fn Model.go_on(edit self, direction: Direction, line: Int) -> Range {
  loop {
    if @page_with(line) is some(page) { return page }
    @cut(@stretch_with(line), direction)
  }
}

fn measure(heights: [Size], request: Request) -> List<Line> {
  [Line { start: 0, height: Int(heights[request.block]) }]
}

type Extent = Int where 0 <= it <= 12

test "every page breaks where the model's does" (seed: u64, screen_height: Extent) {
  var rng = random.new(seed)
  heights = List.filled_by(1 + rng.below(150), _ => Size([0, 0, 1, 1, 1, 2, 3, 14][rng.below(8)]))
  var model = Model { heights, screen_height }
  opened = rng.below(heights.size)
  var pager = Pager.open(
    Book.new([List.filled(heights.size, Size(1))]),
    Place { chapter: 0, block: opened },
    Screen { width: 1, height: screen_height },
    request => measure(heights, request),
  )

  var page = model.jump_to(opened, is_chapter_end: false)
  for _ in 0..60 {
    expect shown(pager).blocks == (page.first, page.end - 1)
    expect pager.estimate().is_exact
      == (model.pages.sum(made => made.end - made.first) == heights.size)

    match rng.below(3) {
      0 => if pager.next(request => measure(heights, request)) {
        page = model.turn_to(page.end, :forward)
      }
      1 => if pager.previous(request => measure(heights, request)) {
        page = model.turn_to(page.first - 1, :back)
      }
      else => {
        (block, offset) = (rng.below(heights.size), rng.below(2))
        pager.go_to(Place { chapter: 0, block, offset }, request => measure(heights, request))
        page = model.jump_to(block, is_chapter_end: block == heights.size - 1 and offset == 1)
      }
    }
  }
}
