// Unbroken text in one chapter that has no pages yet. Pages are cut off either end of it, and
// blocks are measured as those need them. The lines that are measured wait in two queues:
//
//     pages, or the chapter's start | upper | not measured | lower | pages, or the chapter's end
//
// A block is measured once, and its lines wait in a queue until a page takes them. So pages meet
// exactly, even if the caller would measure the same block differently a second time.

import ./book { Chapter }
import ./lines {
  Flaw, Height, Line, Queue, Strip, Tally, cover, ends_visibly, fill_of, fit_in, height_of,
  length_of, stand_for, strips_of,
}

// New pages seldom land exactly on a chapter's start, or on remembered pages. This many
// share what's left over, which keeps each about two thirds full or more. A larger number would
// measure further ahead.
const sharing_pages = 3

// The room that there is for text. The width is only passed on to the function that measures.
pub data Screen { width: Size, height: Height }

// The room that a full page takes. Even a screen with no height shows one line.
internal fn Screen.page_room(self) -> Height { max(@height, 1) }

// A full page uses up the blank space at its foot. A page that's short because it's at one end of
// its stretch doesn't, or a few short chapters would make the rest of the book seem far longer.
fn Screen.room_for(self, height: Height, is_full: Bool) -> Height {
  if is_full { @page_room() } else { min(height, @page_room()) }
}

// Asks for the lines of one block, as it would be laid out on this screen.
pub data Request { chapter: Size, block: Size, screen: Screen }

// The lines that were returned for a block don't cover it.
pub data BadLines { chapter: Size, block: Size, flaw: Flaw }

BadLines is Shown {
  fn text(self) -> Text {
    "block {@block} of chapter {@chapter} was measured wrongly: {@flaw}"
  }
}

// A page's positions, from `start` up to but not including `end`, and the height of its lines.
pub data Cut {
  start: Size,
  end: Size,
  height: Height,
  room: Height,  // How much height it would take in running text.
  lines: ProofOnly<List<Strip>>,
} where start < end

// Whether a page has the length and the height of its lines, and they fit on the screen.
pub spec fn Cut.is_for(self, screen: Screen) -> Bool {
  opaque
  @end - @start == length_of(@lines)
    and @height == height_of(@lines)
    and fit_in(@lines, screen.height)
    and @room <= screen.page_room()
}

pub spec fn Cut.ends_well(self, chapter_end: Int) -> Bool {
  opaque
  @end == chapter_end or ends_visibly(@lines)
}

// The blocks from `first_block` up to but not including `end_block` haven't been measured.
pub type Stretch {
  pub readonly chapter: Frozen<Chapter>,
  pub readonly screen: Screen,
  pub readonly start: Size,
  pub readonly end: Size,
  first_block: Size,
  end_block: Size,
  upper: Queue = Queue.new(),
  lower: Queue = Queue.new(),
  // Every line that was measured and isn't on a page, in reading order.
  measured: ProofOnly<List<Strip>> = proof_only([]),
} where first_block <= end_block < chapter.starts.size and start <= end
  claim are_in_order(@measured, @upper, @lower)
  claim @end <= @chapter.end()
  claim @end - @start
    == @upper.length + @chapter.starts[@end_block] - @chapter.starts[@first_block] + @lower.length
  claim @first_block == @end_block or @start + @upper.length == @chapter.starts[@first_block]

// Whether each line that was measured is in one of the queues, and in its place.
spec fn are_in_order(measured: [Strip], upper: Queue, lower: Queue) -> Bool {
  opaque

  measured == upper.waiting() + lower.waiting().reversed()
}

// Whether two stretches are in the same chapter, and are for the same screen.
pub spec fn Stretch.has_job_of(self, other: Stretch) -> Bool {
  identical(@chapter, other.chapter) and @screen == other.screen
}

// Whether the page after the stretch, if there is one, has all the invisible lines above it.
pub spec fn Stretch.ends_well(self) -> Bool {
  opaque
  @start == @end
    or @end == @chapter.end()
    or ((@lower.length > 0 or @first_block == @end_block) and ends_visibly(@measured))
}

// The same, of two stretches that meet.
spec fn end_well(before: Stretch, after: Stretch) -> Bool {
  if after.start == after.end { before.ends_well() } else { after.ends_well() }
}

// Whether it has the same text as it had `earlier`, though it may have measured more of it.
pub spec fn Stretch.has_text_of(self, earlier: Stretch) -> Bool {
  @has_job_of(earlier)
    and @start == earlier.start
    and @end == earlier.end
    and if earlier.ends_well() { @ends_well() }
}

// Whether this stretch is what's left of `earlier`, when the page is cut off its start.
pub spec fn Stretch.is_rest_after(self, page: Cut, earlier: Stretch) -> Bool {
  @has_job_of(earlier)
    and page.is_for(@screen)
    and earlier.start == page.start
    and page.end == @start
    and @end == earlier.end
    and if earlier.ends_well() { @ends_well() and page.ends_well(@chapter.end()) }
}

pub spec fn Stretch.is_rest_before(self, page: Cut, earlier: Stretch) -> Bool {
  @has_job_of(earlier)
    and page.is_for(@screen)
    and earlier.start == @start
    and @end == page.start
    and page.end == earlier.end
    and if earlier.ends_well() { @ends_well() and page.ends_well(@chapter.end()) }
}

// Whether `before` starts where this stretch does, and `after` ends where it does.
pub spec fn Stretch.has_ends_of(self, before: Stretch, after: Stretch) -> Bool {
  before.has_job_of(self)
    and after.has_job_of(self)
    and @start == before.start
    and after.end == @end
}

// Whether `before` and then `after` have just this stretch's text.
pub spec fn Stretch.splits_into(self, before: Stretch, after: Stretch) -> Bool {
  @has_ends_of(before, after) and before.end == after.start
}

// Whether a request is for the next block that the stretch would take in, on the stretch's screen.
pub spec fn Stretch.wants_first(self, request: Request) -> Bool {
  request.chapter == @chapter.number and request.block == @first_block and request.screen == @screen
}

pub spec fn Stretch.wants_last(self, request: Request) -> Bool {
  request.chapter == @chapter.number
    and request.block == @end_block - 1
    and request.screen == @screen
}

// A block is measured only if the lines between it and the pages fill at most three screens. Going
// forward with no pages later in the chapter, they fill at most one.
spec fn Stretch.upper_is_short(self) -> Bool {
  screens = if @end == @chapter.end() { 1 } else { 3 }
  fill_of(@upper.waiting(), @screen.height) <= screens * @screen.page_room()
}

spec fn Stretch.lower_is_short(self) -> Bool {
  fill_of(@lower.waiting(), @screen.height) <= 3 * @screen.page_room()
}

// Whether the page has no room for the nearest visible line that's waiting.
spec fn Stretch.is_full(self, page: Cut, queue: Queue) -> Bool {
  lines.is_full(page.height, queue.waiting(), @screen.height)
}

// A chapter that has no pages at all.
pub fn Stretch.whole(take chapter: Frozen<Chapter>, screen: Screen) -> Stretch {
  Stretch {
    start: 0,
    end: chapter.end(),
    first_block: 0,
    end_block: chapter.block_count(),
    chapter,
    screen,
  }
}

pub fn Stretch.length(self) -> Size { @end - @start }

fn Stretch.ends_chapter(self) -> Bool { @end == @chapter.end() }

pub fn Stretch.shrink_to_fit(edit self) {
  claim never panics
  claim @has_text_of(old self)

  @upper.shrink_to_fit()
  @lower.shrink_to_fit()
}

// Splits the stretch where the pages for a position should start. That's the top of its line, or of
// the invisible lines just above that, unless one end of the stretch gives better pages.
pub fn Stretch.split_for<E>(
  take self,
  position: Size,
  measure: fn(Request) -> List<Line> fails E,
) -> (Stretch, Stretch) {
  require @start <= position < @end
  claim before Stretch.add_first(stretch, _) { stretch.upper_is_short() }
  claim before Stretch.add_last(stretch, _) { stretch.lower_is_short() }
  claim if succeeds { (old self).splits_into(result.0, result.1) }
  claim if succeeds and (old self).ends_well() { result.0.ends_well() and result.1.ends_well() }

  var after = self
  var before = after.split_off_before(position)
  while after.start + after.upper.length <= position {
    invariant if (old self).ends_well() { after.ends_well() }
    decreases (after.end_block - after.first_block, after.lower.length)

    after.pass_upper_to(edit before, after.upper.length)
    after.extend_upper(measure)
  }

  after.pass_upper_to(edit before, position - after.start)

  // A reader who turns back into a chapter should get a full page, and not just its last line. So
  // should one who would otherwise get a blank page.
  if after.ends_chapter()
      and after.look_ahead(1, measure) is not none
      and (position == after.chapter.end() - 1
        or after.upper.invisible_length() == after.length()) {
    after.pass_upper_to(edit before, after.upper.length)
  }

  // With too few pages on one side to share the leftover space, the starting point could strand a
  // single line there. So the pages go on from that end of the stretch instead.
  if before.look_back(sharing_pages - 1, measure) is not none {
    before.pass_lower_to(edit after, before.lower.length)
  } else if not after.ends_chapter() and after.look_ahead(sharing_pages - 1, measure) is not none {
    after.pass_upper_to(edit before, after.upper.length)
  } else if after.length() > 0 {
    before.pass_lower_to(edit after, before.lower.invisible_length())
  }

  (before, after)
}

// Removes and returns as much of the text before a position as it can without measuring, or moving
// any line to another queue.
fn Stretch.split_off_before(edit self, position: Size) -> Stretch {
  require @start <= position < @end
  claim never panics
  claim (old self).splits_into(result, self) and @start <= position
  claim result.measured + @measured == old @measured
  claim if (old self).ends_well() { @ends_well() }

  var before = Stretch {
    chapter: @chapter,
    screen: @screen,
    start: @start,
    end: @start,
    first_block: @first_block,
    end_block: @first_block,
  }

  if position < @start + @upper.length { return before }

  block = @chapter.block_at(position).clamp(@first_block, @end_block)
  @start += @upper.length + (@chapter.starts[block] - @chapter.starts[@first_block])
  @first_block = block
  before.end = @start
  before.end_block = block
  before.measured = proof_only(@upper.waiting())
  @measured = proof_only(@lower.waiting().reversed())
  swap(edit before.upper, edit @upper)
  before
}

// These two move the point where two stretches meet over whole lines, by at most `length`.
fn Stretch.pass_upper_to(edit self, edit before: Stretch, length: Size) {
  proved require before.has_job_of(self) and before.end == @start
  claim never panics
  claim @has_job_of(old self) and before.has_job_of(old before)
  claim before.start == old before.start and before.end == @start and @end == old @end
  claim before.measured + @measured == old before.measured + old @measured
  claim @start - old @start <= length and @start + @upper.length == old @start + old @upper.length
  claim if length >= old @upper.length { @upper.length == 0 }
  claim if end_well(old before, old self) { end_well(before, self) }

  passed = @upper.pass_to(edit before.lower, length)
  @start += passed
  before.end = @start
  @measured = proof_only(@upper.waiting() + @lower.waiting().reversed())
  before.measured = proof_only(before.upper.waiting() + before.lower.waiting().reversed())
}

fn Stretch.pass_lower_to(edit self, edit after: Stretch, length: Size) {
  proved require after.has_job_of(self) and @end == after.start
  claim never panics
  claim @has_job_of(old self) and after.has_job_of(old after)
  claim @start == old @start and @end == after.start and after.end == old after.end
  claim @measured + after.measured == old @measured + old after.measured
  claim @end - @lower.length == old @end - old @lower.length
  claim if length >= old @lower.length { @lower.length == 0 }
  claim if end_well(old self, old after) { end_well(self, after) }
  claim if length < old @lower.length and (old @lower).is_visible_at(length) { @ends_well() }

  passed = @lower.pass_to(edit after.upper, length)
  @end -= passed
  after.start = @end
  @measured = proof_only(@upper.waiting() + @lower.waiting().reversed())
  after.measured = proof_only(after.upper.waiting() + after.lower.waiting().reversed())
}

// Cuts a page off the stretch's start.
pub fn Stretch.cut_first<E>(edit self, measure: fn(Request) -> List<Line> fails E) -> Cut {
  require @start < @end
  claim if succeeds { @is_rest_after(result, old self) } else { @has_text_of(old self) }
  claim before Stretch.add_first(stretch, _) { stretch.upper_is_short() }
  claim Stretch.add_last never called

  // Only a chapter's last page may have room to spare, or one within three screens of later pages.
  claim if succeeds {
    @is_full(result, @upper)
      or result.end == @chapter.end()
      or (not @ends_chapter() and @upper.length == @length() and @upper_is_short())
  }

  // The space that's left at a chapter's end isn't shared.
  pages_left = @look_ahead(if @ends_chapter() { 1 } else { sharing_pages }, measure)
  @take_first(pages_left)
}

fn Stretch.take_first(edit self, pages_left: Size?) -> Cut {
  require @upper.length > 0
  proved require if pages_left is none {
    not fit_in(@upper.waiting(), @screen.height)
  } else {
    @upper.length == @length()
  }

  claim never panics
  claim @is_rest_after(result, old self) and result.lines + @measured == old @measured
  claim if pages_left is none or @ends_chapter() {
    @is_full(result, @upper)
      or (@upper.length == 0 and fit_in((old @upper).waiting(), @screen.height))
  }

  claim if (old self).upper_is_short() { @upper_is_short() }

  limit = match pages_left {
    some(pages) if not @ends_chapter() => @upper.even_height(pages, @screen.height)
    else => @screen.height
  }

  spec queue = @upper
  page = @upper.take_page(limit, :forward)
  spec lines = @upper.taken_from(queue)
  @measured = proof_only(@measured[lines.size..])
  @start += page.length
  Cut {
    start: @start - page.length,
    end: @start,
    height: page.height,
    room: @screen.room_for(page.height, is_full: pages_left is none),
    lines: proof_only(lines),
  }
}

// Cuts a page off the stretch's end.
pub fn Stretch.cut_last<E>(edit self, measure: fn(Request) -> List<Line> fails E) -> Cut {
  require @start < @end
  claim if succeeds { @is_rest_before(result, old self) } else { @has_text_of(old self) }
  claim before Stretch.add_last(stretch, _) { stretch.lower_is_short() }
  claim Stretch.add_first never called

  // Only a page within three screens of the stretch's start may have room to spare.
  claim if succeeds {
    @is_full(result, @lower) or (@lower.length == @length() and @lower_is_short())
  }

  pages_left = @look_back(sharing_pages, measure)
  @take_last(pages_left)
}

fn Stretch.take_last(edit self, pages_left: Size?) -> Cut {
  require @lower.length > 0
  proved require if pages_left is none {
    not fit_in(@lower.waiting(), @screen.height)
  } else {
    @lower.length == @length()
  }

  claim never panics
  claim @is_rest_before(result, old self) and @measured + result.lines == old @measured
  claim if pages_left is none { @is_full(result, @lower) }
  claim if (old self).lower_is_short() { @lower_is_short() }

  limit = match pages_left {
    some(pages) => @lower.even_height(pages, @screen.height)
    none => @screen.height
  }

  spec queue = @lower
  page = @lower.take_page(limit, :back)
  spec lines = @lower.taken_from(queue).reversed()
  @measured = proof_only(@measured[..@measured.size - lines.size])
  @end -= page.length
  Cut {
    start: @end,
    end: @end + page.length,
    height: page.height,
    room: @screen.room_for(page.height, is_full: pages_left is none),
    lines: proof_only(lines),
  }
}

// These two return how many pages the stretch would fill, or none if that's over `most`. A page is
// only known to be full once there's a line that doesn't fit on it.
fn Stretch.look_ahead<E>(
  edit self,
  most: Size,
  measure: fn(Request) -> List<Line> fails E,
) -> Size? {
  require 1 <= most <= if @ends_chapter() { 1 } else { sharing_pages }
  claim @has_text_of(old self)
  claim if succeeds and result is none { not fit_in(@upper.waiting(), @screen.height) }
  claim if succeeds and result is not none { @upper.length == @length() and @upper_is_short() }
  claim before Stretch.add_first(stretch, _) { stretch.upper_is_short() }

  var tally = Tally.new(@screen.height)
  loop {
    invariant tally.is_of(@upper) and tally.limit == @screen.height
    decreases (@end_block - @first_block, @lower.length)

    tally.count(@upper, most)
    if tally.pages > most { return none }
    if @upper.length == @length() { return tally.pages }
    @extend_upper(measure)
  }
}

fn Stretch.look_back<E>(
  edit self,
  most: Size,
  measure: fn(Request) -> List<Line> fails E,
) -> Size? {
  require 1 <= most <= sharing_pages
  claim @has_text_of(old self)
  claim if succeeds and result is none { not fit_in(@lower.waiting(), @screen.height) }
  claim if succeeds and result is not none { @lower.length == @length() and @lower_is_short() }
  claim before Stretch.add_last(stretch, _) { stretch.lower_is_short() }

  var tally = Tally.new(@screen.height)
  loop {
    invariant tally.is_of(@lower) and tally.limit == @screen.height
    decreases (@end_block - @first_block, @upper.length)

    tally.count(@lower, most)
    if tally.pages > most { return none }
    if @lower.length == @length() { return tally.pages }
    @extend_lower(measure)
  }
}

// These two add to one queue. Once every block is measured, the next line is in the other queue.
inline fn Stretch.extend_upper<E>(edit self, measure: fn(Request) -> List<Line> fails E) {
  if @first_block < @end_block {
    @add_first(measure(@request(@first_block)))
  } else {
    @pull_to_upper()
  }
}

inline fn Stretch.extend_lower<E>(edit self, measure: fn(Request) -> List<Line> fails E) {
  if @first_block < @end_block {
    @add_last(measure(@request(@end_block - 1)))
  } else {
    @pull_to_lower()
  }
}

// The functions that take `measure` leave all changes to ones that don't, such as these four. Those
// are proved once, and not again for each caller's function and each law about what's measured.
// They're inline so that a package's user is shown that the loops above end, without any proof.
inline fn Stretch.add_first(edit self, lines: [Line]) {
  require @first_block < @end_block
  claim never panics
  claim if succeeds { @upper.extends(old @upper) }
  claim @has_text_of(old self)

  strips = checked_strips(@chapter.value, @first_block, lines)
  spec at = @upper.waiting().size
  @measured = proof_only(@measured[..at] + strips + @measured[at..])
  @upper.push_far(strips)
  @first_block += 1
}

inline fn Stretch.add_last(edit self, lines: [Line]) {
  require @first_block < @end_block
  claim never panics
  claim if succeeds { @lower.extends(old @lower) }
  claim @has_text_of(old self)

  strips = checked_strips(@chapter.value, @end_block - 1, lines)
  spec at = @upper.waiting().size
  @measured = proof_only(@measured[..at] + strips + @measured[at..])
  @lower.push_far(strips.reversed())
  @end_block -= 1
}

inline fn Stretch.pull_to_upper(edit self) {
  require @first_block == @end_block and @lower.length > 0
  claim never panics
  claim @upper.extends(old @upper) and @has_text_of(old self)

  @upper.pull_from(edit @lower)
}

inline fn Stretch.pull_to_lower(edit self) {
  require @first_block == @end_block and @upper.length > 0
  claim never panics
  claim @lower.extends(old @lower) and @has_text_of(old self)

  @lower.pull_from(edit @upper)
}

fn Stretch.request(self, block: Size) -> Request {
  Request { chapter: @chapter.number, block, screen: @screen }
}

fn checked_strips(chapter: Chapter, block: Size, lines: [Line]) -> List<Strip> {
  require block < chapter.block_count()
  claim succeeds == cover(lines, chapter.block_length(block))
  claim if succeeds {
    result.sum(strip => strip.length) == chapter.block_length(block) + 1
      and stand_for(result, lines, chapter.block_length(block))
  }

  strips_of(lines, chapter.block_length(block)) catch flaw {
    fail BadLines { chapter: chapter.number, block, flaw }
  }
}
