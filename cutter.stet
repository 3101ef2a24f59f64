// Cuts one chapter into pages, outward from a starting point, and measures blocks as it needs them.
//
//     not measured | before | pages that were cut | after | not measured
//
// A block is measured once, and its lines wait in a queue until a page takes them. So pages meet
// exactly, even if the caller would measure the same block differently a second time.

import ./book { Chapter }
import ./lines {
  Flaw, Height, Line, Queue, Strip, Tally, cover, fill_of, fit_in, height_of, length_of, stand_for,
  strips_of,
}
import ./sample { Sample }

// Paging backward seldom lands exactly on a chapter's start. This many pages share what's left
// over, which keeps each about two thirds full or more. A larger number would measure further
// ahead.
const sharing_pages = 3

// The room that there is for text. The width is only passed on to the function that measures.
pub data Screen { width: Size, height: Height }

// The room that a full page takes. Even a screen with no height shows one line.
internal fn Screen.page_room(self) -> Height { max(@height, 1) }

// A full page uses up the gap below its last line. A page that's short because it's at one end of
// its chapter doesn't, or a few short chapters would make the rest of the book seem far longer.
fn Screen.room_for(self, height: Height, is_full: Bool) -> Height {
  if is_full { @page_room() } else { min(height, @page_room()) }
}

// Asks for the lines of one block, as it would be laid out on this screen.
pub data Request { chapter: Size, block: Size, screen: Screen }

// The lines that were returned for a block don't cover it.
pub data BadLines { chapter: Size, block: Size, flaw: Flaw }

BadLines is Shown {
  fn text(self) -> Text {
    "block {@block} of chapter {@chapter} was measured wrongly: {@flaw}"
  }
}

// A page's positions, from `start` up to but not including `end`, and the height of its lines.
pub data Cut { start: Size, end: Size, height: Height }

// Whether a page has the length and the height of these lines, and they fit on the screen.
pub spec fn Cut.holds(self, lines: [Strip], screen: Screen) -> Bool {
  @end - @start == length_of(lines) and @height == height_of(lines) and fit_in(lines, screen.height)
}

// The blocks from `first_block` up to but not including `end_block` have been measured.
pub type Cutter {
  pub readonly chapter: Frozen<Chapter>,
  pub readonly screen: Screen,
  first_block: Size,
  end_block: Size,
  before: Queue = Queue.new(),
  after: Queue = Queue.new(),
  // Of the pages that were cut, and of any that the chapter had before them at this size.
  pub readonly sample: Sample,
  // Every line that was measured, and those on each page that was cut, in reading order.
  measured: ProofOnly<List<Strip>> = proof_only([]),
  pub readonly page_lines: ProofOnly<List<List<Strip>>> = proof_only([]),
} where first_block <= end_block < chapter.starts.size
  claim are_in_order(@measured, @before, @page_lines, @after)
  claim @chapter.starts[@first_block] + @before.length + @after.length
    <= @chapter.starts[@end_block]
  claim @page_lines.size <= cut_length(@chapter.value, @first_block, @end_block, @before, @after)
  claim @sample.is_within(@chapter.end(), @screen.page_room())
  claim @page_lines.is_empty() or @sample.length > 0

// How many positions are on pages.
spec fn cut_length(
  chapter: Chapter,
  first_block: Size,
  end_block: Size,
  before: Queue,
  after: Queue,
) -> Int {
  chapter.starts[end_block] - chapter.starts[first_block] - before.length - after.length
}

// Whether each line that was measured is in one of the queues or on one page, and in its place.
spec fn are_in_order(measured: [Strip], before: Queue, pages: [List<Strip>], after: Queue) -> Bool {
  opaque

  measured == before.waiting().reversed() + pages.flat_map(lines => lines) + after.waiting()
}

// Whether two cutters are for the same chapter and screen.
pub spec fn Cutter.has_job_of(self, other: Cutter) -> Bool {
  identical(@chapter, other.chapter) and @screen == other.screen
}

// Whether no page was cut between one state and the other.
pub spec fn Cutter.has_pages_of(self, other: Cutter) -> Bool {
  @has_job_of(other)
    and @start() == other.start()
    and @end() == other.end()
    and @page_lines == other.page_lines
}

pub spec fn Cutter.is_uncut(self) -> Bool { @start() == @end() and @page_lines.is_empty() }

// Whether this page, and no other, was cut after the pages that there were `earlier`.
pub spec fn Cutter.adds_after(self, earlier: Cutter, page: Cut) -> Bool {
  @has_job_of(earlier)
    and @start() == earlier.start()
    and earlier.end() == page.start < page.end == @end()
    and @page_lines.last() is some(lines)
    and @page_lines == earlier.page_lines + [lines]
    and page.holds(lines, @screen)
}

pub spec fn Cutter.adds_before(self, earlier: Cutter, page: Cut) -> Bool {
  @has_job_of(earlier)
    and @start() == page.start < page.end == earlier.start()
    and @end() == earlier.end()
    and @page_lines.first() is some(lines)
    and @page_lines == [lines] + earlier.page_lines
    and page.holds(lines, @screen)
}

// Whether a request is for the next block that the cutter would take in, on the cutter's screen.
pub spec fn Cutter.wants_after(self, request: Request) -> Bool {
  request.chapter == @chapter.number and request.block == @end_block and request.screen == @screen
}

pub spec fn Cutter.wants_before(self, request: Request) -> Bool {
  request.chapter == @chapter.number
    and request.block == @first_block - 1
    and request.screen == @screen
}

// A block is measured only if the lines between it and the pages fill at most one screen going
// forward, or three going back.
spec fn Cutter.needs_more_after(self) -> Bool {
  fill_of(@after.waiting(), @screen.height) <= @screen.page_room()
}

spec fn Cutter.needs_more_before(self) -> Bool {
  fill_of(@before.waiting(), @screen.height) <= 3 * @screen.page_room()
}

// Whether the page has no room for the nearest line that's waiting.
spec fn Cutter.is_full(self, page: Cut, queue: Queue) -> Bool {
  queue.waiting().first() is some(next) and page.height + next.height > @screen.height
}

// Starts at the top of the line that has this position, unless one end of the chapter gives better
// pages.
pub fn Cutter.at<E>(
  take chapter: Frozen<Chapter>,
  screen: Screen,
  position: Size,
  measure: fn(Request) -> List<Line> fails E,
  take sample: Sample = Sample.new(),
) -> Cutter {
  require position < chapter.end()
  require sample.is_within(chapter.end(), screen.page_room())
  claim before Cutter.add_after(cutter, _) { cutter.needs_more_after() }
  claim before Cutter.add_before(cutter, _) { cutter.needs_more_before() }
  claim if succeeds {
    identical(result.chapter, old chapter) and result.screen == screen
  }

  claim if succeeds { result.is_uncut() }

  block = chapter.block_at(position)
  var cutter = Cutter { chapter, screen, first_block: block, end_block: block, sample }
  cutter.add_after(measure(cutter.request(block)))
  cutter.start_later(position - cutter.end())

  // A reader who turns back into a chapter should get a full page, and not just its last line. So
  // should one who would otherwise get a blank page.
  ahead = cutter.look_ahead(measure)
  if position == chapter.end() - 1 or ahead.is_blank() { cutter.start_later(cutter.after.length) }

  // With too few pages above it to share the leftover space, the starting point could strand a
  // single line on the chapter's first page. No page has been cut yet, so they can all be cut
  // forward instead.
  if cutter.look_back(sharing_pages - 1, measure) is not none { cutter.start_at_first_block() }

  cutter
}

// Moves the starting point over whole lines, by at most `length`.
fn Cutter.start_later(edit self, length: Size) {
  require @start() == @end()
  claim never panics
  claim @has_job_of(old self) and @is_uncut()

  @after.pass_to(edit @before, length)
}

fn Cutter.start_at_first_block(edit self) {
  require @start() == @end()
  claim never panics
  claim @has_job_of(old self) and @is_uncut()

  @before.pass_to(edit @after, @before.length)
}

// Where the pages that were cut start and end.
pub fn Cutter.start(self) -> Size { @chapter.starts[@first_block] + @before.length }
pub fn Cutter.end(self) -> Size { @chapter.starts[@end_block] - @after.length }

// Cuts the page that follows all the others.
pub fn Cutter.cut_after<E>(edit self, measure: fn(Request) -> List<Line> fails E) -> Cut {
  require @end() < @chapter.end()
  claim if succeeds { @adds_after(old self, result) } else { @has_pages_of(old self) }
  claim before Cutter.add_after(cutter, _) { cutter.needs_more_after() }
  claim Cutter.add_before never called

  // Only a chapter's last page may have room to spare.
  claim if succeeds { @is_full(result, @after) or result.end == @chapter.end() }

  ahead = @look_ahead(measure)
  @take_after(is_full: ahead.pages > 1)
}

fn Cutter.take_after(edit self, is_full: Bool) -> Cut {
  require @after.length > 0
  claim never panics
  claim @adds_after(old self, result)
  claim @is_full(result, @after)
    or (@after.length == 0 and fit_in((old @after).waiting(), @screen.height))

  start = @end()
  spec queue = @after
  page = @after.take_page(@screen.height)
  @page_lines = proof_only(@page_lines + [@after.taken_from(queue)])
  @sample.add(start, start + page.length, @screen.room_for(page.height, is_full))
  Cut { start, end: start + page.length, height: page.height }
}

// Cuts the page that comes before all the others.
pub fn Cutter.cut_before<E>(edit self, measure: fn(Request) -> List<Line> fails E) -> Cut {
  require @start() > 0
  claim if succeeds { @adds_before(old self, result) } else { @has_pages_of(old self) }
  claim before Cutter.add_before(cutter, _) { cutter.needs_more_before() }
  claim Cutter.add_after never called

  // Only a page within three screens of the chapter's start may have room to spare.
  claim if succeeds {
    @is_full(result, @before) or (@first_block == 0 and @needs_more_before())
  }

  pages_left = @look_back(sharing_pages, measure)
  @take_before(pages_left)
}

fn Cutter.take_before(edit self, pages_left: Size?) -> Cut {
  require @before.length > 0
  claim never panics
  claim @adds_before(old self, result)
  claim if pages_left is none and not fit_in((old @before).waiting(), @screen.height) {
    @is_full(result, @before)
  }

  claim if (old self).needs_more_before() { @needs_more_before() }

  limit = match pages_left {
    some(pages) => @before.even_height(pages, @screen.height)
    none => @screen.height
  }

  end = @start()
  spec queue = @before
  page = @before.take_page(limit)
  @page_lines = proof_only([@before.taken_from(queue).reversed()] + @page_lines)
  @sample.add(end - page.length, end, @screen.room_for(page.height, is_full: pages_left is none))
  Cut { start: end - page.length, end, height: page.height }
}

// Measures the next page. It's only known to be full once there's a line that doesn't fit on it.
fn Cutter.look_ahead<E>(edit self, measure: fn(Request) -> List<Line> fails E) -> Tally {
  claim @has_pages_of(old self)
  claim if succeeds and @end() < @chapter.end() { @after.length > 0 }
  claim if succeeds {
    @end_block == @chapter.block_count() or not fit_in(@after.waiting(), @screen.height)
  }

  claim before Cutter.add_after(cutter, _) { cutter.needs_more_after() }

  var tally = Tally.new(@screen.height)
  loop {
    invariant tally.is_of(@after) and tally.limit == @screen.height
    decreases @chapter.block_count() - @end_block

    tally.count(@after, 1)
    if tally.pages > 1 or @end_block == @chapter.block_count() { return tally }
    @add_after(measure(@request(@end_block)))
  }
}

// Returns how many pages it would take to reach the chapter's start, or none if that's over `most`.
fn Cutter.look_back<E>(edit self, most: Size, measure: fn(Request) -> List<Line> fails E) -> Size? {
  require 1 <= most <= sharing_pages
  claim @has_pages_of(old self)
  claim if succeeds and @start() > 0 { @before.length > 0 }
  claim if succeeds and result is none { not fit_in(@before.waiting(), @screen.height) }
  claim if succeeds and result is not none { @first_block == 0 and @needs_more_before() }
  claim before Cutter.add_before(cutter, _) { cutter.needs_more_before() }

  var tally = Tally.new(@screen.height)
  loop {
    invariant tally.is_of(@before) and tally.limit == @screen.height
    decreases @first_block

    tally.count(@before, most)
    if tally.pages > most { return none }
    if @first_block == 0 { return tally.pages }
    @add_before(measure(@request(@first_block - 1)))
  }
}

// The functions that take `measure` leave all changes to ones that don't, such as these two. Those
// are proved once, and not again for each caller's function and each law about what's measured.
// They're inline so that a package's user is shown that the loops above end, without any proof.
inline fn Cutter.add_after(edit self, lines: [Line]) {
  require @end_block < @chapter.block_count()
  claim never panics
  claim if succeeds {
    @end_block == old @end_block + 1 and (old @after).waiting().is_prefix_of(@after.waiting())
  }

  claim @has_pages_of(old self)

  strips = checked_strips(@chapter.value, @end_block, lines)
  @measured = proof_only(@measured + strips)
  @after.push_far(strips)
  @end_block += 1
}

inline fn Cutter.add_before(edit self, lines: [Line]) {
  require @first_block > 0
  claim never panics
  claim if succeeds {
    @first_block == old @first_block - 1 and (old @before).waiting().is_prefix_of(@before.waiting())
  }

  claim @has_pages_of(old self)

  strips = checked_strips(@chapter.value, @first_block - 1, lines)
  @measured = proof_only(strips + @measured)
  @before.push_far(strips.reversed())
  @first_block -= 1
}

fn Cutter.request(self, block: Size) -> Request {
  Request { chapter: @chapter.number, block, screen: @screen }
}

fn checked_strips(chapter: Chapter, block: Size, lines: [Line]) -> List<Strip> {
  require block < chapter.block_count()
  claim succeeds == cover(lines, chapter.block_length(block))
  claim if succeeds {
    result.sum(strip => strip.length) == chapter.block_length(block) + 1
      and stand_for(result, lines, chapter.block_length(block))
  }

  strips_of(lines, chapter.block_length(block)) catch flaw {
    fail BadLines { chapter: chapter.number, block, flaw }
  }
}
