// A stretch of a chapter that has no pages yet. Pages are cut off either end of it, and blocks are
// measured as those need them.
//
//     pages, or the chapter's start | head | not measured | tail | pages, or the chapter's end
//
// A block is measured once, and its lines wait in a queue until a page takes them. So pages meet
// exactly, even if the caller would measure the same block differently a second time.

import ./book { Chapter }
import ./lines {
  Flaw, Height, Line, Queue, Strip, Tally, cover, ends_visibly, fill_of, fit_in, height_of,
  length_of, stand_for, strips_of,
}

// New pages seldom land exactly on a chapter's start, or on pages that were made before. This many
// share what's left over, which keeps each about two thirds full or more. A larger number would
// measure further ahead.
const sharing_pages = 3

// The room that there is for text. The width is only passed on to the function that measures.
pub data Screen { width: Size, height: Height }

// The room that a full page takes. Even a screen with no height shows one line.
internal fn Screen.page_room(self) -> Height { max(@height, 1) }

// A full page uses up the gap below its last line. A page that's short because it's at one end of
// its gap doesn't, or a few short chapters would make the rest of the book seem far longer.
fn Screen.room_for(self, height: Height, is_full: Bool) -> Height {
  if is_full { @page_room() } else { min(height, @page_room()) }
}

// Asks for the lines of one block, as it would be laid out on this screen.
pub data Request { chapter: Size, block: Size, screen: Screen }

// The lines that were returned for a block don't cover it.
pub data BadLines { chapter: Size, block: Size, flaw: Flaw }

BadLines is Shown {
  fn text(self) -> Text {
    "block {@block} of chapter {@chapter} was measured wrongly: {@flaw}"
  }
}

// A page's positions, from `start` up to but not including `end`, and the height of its lines.
pub data Cut {
  start: Size,
  end: Size,
  height: Height,
  room: Height,  // How much height it would take in running text.
  lines: ProofOnly<List<Strip>>,
} where start < end

// Whether a page has the length and the height of its lines, and they fit on the screen.
pub spec fn Cut.is_for(self, screen: Screen) -> Bool {
  opaque
  @end - @start == length_of(@lines)
    and @height == height_of(@lines)
    and fit_in(@lines, screen.height)
    and @room <= screen.page_room()
}

pub spec fn Cut.ends_well(self, chapter_end: Int) -> Bool {
  opaque
  @end == chapter_end or ends_visibly(@lines)
}

// The blocks from `first_block` up to but not including `end_block` haven't been measured.
pub type Gap {
  pub readonly chapter: Frozen<Chapter>,
  pub readonly screen: Screen,
  pub readonly start: Size,
  pub readonly end: Size,
  first_block: Size,
  end_block: Size,
  head: Queue = Queue.new(),
  tail: Queue = Queue.new(),
  // Every line that was measured and isn't on a page, in reading order.
  measured: ProofOnly<List<Strip>> = proof_only([]),
} where first_block <= end_block < chapter.starts.size and start <= end
  claim are_in_order(@measured, @head, @tail)
  claim @end <= @chapter.end()
  claim @end - @start
    == @head.length + @chapter.starts[@end_block] - @chapter.starts[@first_block] + @tail.length
  claim @first_block == @end_block or @start + @head.length == @chapter.starts[@first_block]

// Whether each line that was measured is in one of the queues, and in its place.
spec fn are_in_order(measured: [Strip], head: Queue, tail: Queue) -> Bool {
  opaque

  measured == head.waiting() + tail.waiting().reversed()
}

// Whether two gaps are in the same chapter, and are for the same screen.
pub spec fn Gap.has_job_of(self, other: Gap) -> Bool {
  identical(@chapter, other.chapter) and @screen == other.screen
}

// Whether the page after the gap, if there is one, has all the invisible lines above it.
pub spec fn Gap.ends_well(self) -> Bool {
  opaque
  @start == @end
    or @end == @chapter.end()
    or ((@tail.length > 0 or @first_block == @end_block) and ends_visibly(@measured))
}

// The same, of two gaps that meet.
spec fn end_well(before: Gap, after: Gap) -> Bool {
  if after.start == after.end { before.ends_well() } else { after.ends_well() }
}

// Whether it has the same text as it had `earlier`, though it may have measured more of it.
pub spec fn Gap.has_text_of(self, earlier: Gap) -> Bool {
  @has_job_of(earlier)
    and @start == earlier.start
    and @end == earlier.end
    and if earlier.ends_well() { @ends_well() }
}

// Whether this gap is what's left of `earlier`, when the page is cut off its start.
pub spec fn Gap.is_rest_after(self, page: Cut, earlier: Gap) -> Bool {
  @has_job_of(earlier)
    and page.is_for(@screen)
    and earlier.start == page.start
    and page.end == @start
    and @end == earlier.end
    and if earlier.ends_well() { @ends_well() and page.ends_well(@chapter.end()) }
}

pub spec fn Gap.is_rest_before(self, page: Cut, earlier: Gap) -> Bool {
  @has_job_of(earlier)
    and page.is_for(@screen)
    and earlier.start == @start
    and @end == page.start
    and page.end == earlier.end
    and if earlier.ends_well() { @ends_well() and page.ends_well(@chapter.end()) }
}

// Whether `before` starts where this gap does, and `after` ends where it does.
pub spec fn Gap.has_ends_of(self, before: Gap, after: Gap) -> Bool {
  before.has_job_of(self)
    and after.has_job_of(self)
    and @start == before.start
    and after.end == @end
}

// Whether `before` and then `after` have just this gap's text.
pub spec fn Gap.splits_into(self, before: Gap, after: Gap) -> Bool {
  @has_ends_of(before, after) and before.end == after.start
}

// Whether a request is for the next block that the gap would take in, on the gap's screen.
pub spec fn Gap.wants_first(self, request: Request) -> Bool {
  request.chapter == @chapter.number and request.block == @first_block and request.screen == @screen
}

pub spec fn Gap.wants_last(self, request: Request) -> Bool {
  request.chapter == @chapter.number
    and request.block == @end_block - 1
    and request.screen == @screen
}

// A block is measured only if the lines between it and the pages fill at most three screens. Going
// forward with no pages later in the chapter, they fill at most one.
spec fn Gap.head_is_short(self) -> Bool {
  screens = if @end == @chapter.end() { 1 } else { 3 }
  fill_of(@head.waiting(), @screen.height) <= screens * @screen.page_room()
}

spec fn Gap.tail_is_short(self) -> Bool {
  fill_of(@tail.waiting(), @screen.height) <= 3 * @screen.page_room()
}

// Whether the page has no room for the nearest visible line that's waiting.
spec fn Gap.is_full(self, page: Cut, queue: Queue) -> Bool {
  lines.is_full(page.height, queue.waiting(), @screen.height)
}

// A chapter that has no pages at all.
pub fn Gap.whole(take chapter: Frozen<Chapter>, screen: Screen) -> Gap {
  Gap {
    start: 0,
    end: chapter.end(),
    first_block: 0,
    end_block: chapter.block_count(),
    chapter,
    screen,
  }
}

pub fn Gap.length(self) -> Size { @end - @start }

fn Gap.ends_chapter(self) -> Bool { @end == @chapter.end() }

pub fn Gap.shrink_to_fit(edit self) {
  claim never panics
  claim @has_text_of(old self)

  @head.shrink_to_fit()
  @tail.shrink_to_fit()
}

// Splits the gap where the pages for a position should start. That's the top of its line, or of the
// invisible lines just above that, unless one end of the gap gives better pages.
pub fn Gap.split_for<E>(
  take self,
  position: Size,
  measure: fn(Request) -> List<Line> fails E,
) -> (Gap, Gap) {
  require @start <= position < @end
  claim before Gap.add_first(gap, _) { gap.head_is_short() }
  claim before Gap.add_last(gap, _) { gap.tail_is_short() }
  claim if succeeds { (old self).splits_into(result.0, result.1) }
  claim if succeeds and (old self).ends_well() { result.0.ends_well() and result.1.ends_well() }

  var after = self
  var before = after.split_off_before(position)
  while after.start + after.head.length <= position {
    invariant if (old self).ends_well() { after.ends_well() }
    decreases (after.end_block - after.first_block, after.tail.length)

    after.pass_head_to(edit before, after.head.length)
    after.extend_head(measure)
  }

  after.pass_head_to(edit before, position - after.start)

  // A reader who turns back into a chapter should get a full page, and not just its last line. So
  // should one who would otherwise get a blank page.
  if after.ends_chapter()
      and after.look_ahead(1, measure) is not none
      and (position == after.chapter.end() - 1 or after.head.invisible_length() == after.length()) {
    after.pass_head_to(edit before, after.head.length)
  }

  // With too few pages on one side to share the leftover space, the starting point could strand a
  // single line there. So the pages go on from that end of the gap instead.
  if before.look_back(sharing_pages - 1, measure) is not none {
    before.pass_tail_to(edit after, before.tail.length)
  } else if not after.ends_chapter() and after.look_ahead(sharing_pages - 1, measure) is not none {
    after.pass_head_to(edit before, after.head.length)
  } else if after.length() > 0 {
    before.pass_tail_to(edit after, before.tail.invisible_length())
  }

  (before, after)
}

// Removes and returns as much of the text before a position as it can without measuring, or moving
// any line to another queue.
fn Gap.split_off_before(edit self, position: Size) -> Gap {
  require @start <= position < @end
  claim never panics
  claim (old self).splits_into(result, self) and @start <= position
  claim result.measured + @measured == old @measured
  claim if (old self).ends_well() { @ends_well() }

  var before = Gap {
    chapter: @chapter,
    screen: @screen,
    start: @start,
    end: @start,
    first_block: @first_block,
    end_block: @first_block,
  }

  if position < @start + @head.length { return before }

  block = @chapter.block_at(position).clamp(@first_block, @end_block)
  @start += @head.length + (@chapter.starts[block] - @chapter.starts[@first_block])
  @first_block = block
  before.end = @start
  before.end_block = block
  before.measured = proof_only(@head.waiting())
  @measured = proof_only(@tail.waiting().reversed())
  swap(edit before.head, edit @head)
  before
}

// These two move the point where two gaps meet over whole lines, by at most `length`.
fn Gap.pass_head_to(edit self, edit before: Gap, length: Size) {
  proved require before.has_job_of(self) and before.end == @start
  claim never panics
  claim @has_job_of(old self) and before.has_job_of(old before)
  claim before.start == old before.start and before.end == @start and @end == old @end
  claim before.measured + @measured == old before.measured + old @measured
  claim @start - old @start <= length and @start + @head.length == old @start + old @head.length
  claim if length >= old @head.length { @head.length == 0 }
  claim if end_well(old before, old self) { end_well(before, self) }

  passed = @head.pass_to(edit before.tail, length)
  @start += passed
  before.end = @start
  @measured = proof_only(@head.waiting() + @tail.waiting().reversed())
  before.measured = proof_only(before.head.waiting() + before.tail.waiting().reversed())
}

fn Gap.pass_tail_to(edit self, edit after: Gap, length: Size) {
  proved require after.has_job_of(self) and @end == after.start
  claim never panics
  claim @has_job_of(old self) and after.has_job_of(old after)
  claim @start == old @start and @end == after.start and after.end == old after.end
  claim @measured + after.measured == old @measured + old after.measured
  claim @end - @tail.length == old @end - old @tail.length
  claim if length >= old @tail.length { @tail.length == 0 }
  claim if end_well(old self, old after) { end_well(self, after) }
  claim if length < old @tail.length and (old @tail).is_visible_at(length) { @ends_well() }

  passed = @tail.pass_to(edit after.head, length)
  @end -= passed
  after.start = @end
  @measured = proof_only(@head.waiting() + @tail.waiting().reversed())
  after.measured = proof_only(after.head.waiting() + after.tail.waiting().reversed())
}

// Cuts a page off the gap's start.
pub fn Gap.cut_first<E>(edit self, measure: fn(Request) -> List<Line> fails E) -> Cut {
  require @start < @end
  claim if succeeds { @is_rest_after(result, old self) } else { @has_text_of(old self) }
  claim before Gap.add_first(gap, _) { gap.head_is_short() }
  claim Gap.add_last never called

  // Only a chapter's last page may have room to spare, or one within three screens of later pages.
  claim if succeeds {
    @is_full(result, @head)
      or result.end == @chapter.end()
      or (not @ends_chapter() and @head.length == @length() and @head_is_short())
  }

  // The space that's left at a chapter's end isn't shared.
  pages_left = @look_ahead(if @ends_chapter() { 1 } else { sharing_pages }, measure)
  @take_first(pages_left)
}

fn Gap.take_first(edit self, pages_left: Size?) -> Cut {
  require @head.length > 0
  proved require if pages_left is none {
    not fit_in(@head.waiting(), @screen.height)
  } else {
    @head.length == @length()
  }

  claim never panics
  claim @is_rest_after(result, old self) and result.lines + @measured == old @measured
  claim if pages_left is none or @ends_chapter() {
    @is_full(result, @head) or (@head.length == 0 and fit_in((old @head).waiting(), @screen.height))
  }

  claim if (old self).head_is_short() { @head_is_short() }

  limit = match pages_left {
    some(pages) if not @ends_chapter() => @head.even_height(pages, @screen.height)
    else => @screen.height
  }

  spec queue = @head
  page = @head.take_page(limit, :forward)
  spec lines = @head.taken_from(queue)
  @measured = proof_only(@measured[lines.size..])
  @start += page.length
  Cut {
    start: @start - page.length,
    end: @start,
    height: page.height,
    room: @screen.room_for(page.height, is_full: pages_left is none),
    lines: proof_only(lines),
  }
}

// Cuts a page off the gap's end.
pub fn Gap.cut_last<E>(edit self, measure: fn(Request) -> List<Line> fails E) -> Cut {
  require @start < @end
  claim if succeeds { @is_rest_before(result, old self) } else { @has_text_of(old self) }
  claim before Gap.add_last(gap, _) { gap.tail_is_short() }
  claim Gap.add_first never called

  // Only a page within three screens of the gap's start may have room to spare.
  claim if succeeds {
    @is_full(result, @tail) or (@tail.length == @length() and @tail_is_short())
  }

  pages_left = @look_back(sharing_pages, measure)
  @take_last(pages_left)
}

fn Gap.take_last(edit self, pages_left: Size?) -> Cut {
  require @tail.length > 0
  proved require if pages_left is none {
    not fit_in(@tail.waiting(), @screen.height)
  } else {
    @tail.length == @length()
  }

  claim never panics
  claim @is_rest_before(result, old self) and @measured + result.lines == old @measured
  claim if pages_left is none { @is_full(result, @tail) }
  claim if (old self).tail_is_short() { @tail_is_short() }

  limit = match pages_left {
    some(pages) => @tail.even_height(pages, @screen.height)
    none => @screen.height
  }

  spec queue = @tail
  page = @tail.take_page(limit, :back)
  spec lines = @tail.taken_from(queue).reversed()
  @measured = proof_only(@measured[..@measured.size - lines.size])
  @end -= page.length
  Cut {
    start: @end,
    end: @end + page.length,
    height: page.height,
    room: @screen.room_for(page.height, is_full: pages_left is none),
    lines: proof_only(lines),
  }
}

// These two return how many pages the gap would fill, or none if that's over `most`. A page is only
// known to be full once there's a line that doesn't fit on it.
fn Gap.look_ahead<E>(edit self, most: Size, measure: fn(Request) -> List<Line> fails E) -> Size? {
  require 1 <= most <= if @ends_chapter() { 1 } else { sharing_pages }
  claim @has_text_of(old self)
  claim if succeeds and result is none { not fit_in(@head.waiting(), @screen.height) }
  claim if succeeds and result is not none { @head.length == @length() and @head_is_short() }
  claim before Gap.add_first(gap, _) { gap.head_is_short() }

  var tally = Tally.new(@screen.height)
  loop {
    invariant tally.is_of(@head) and tally.limit == @screen.height
    decreases (@end_block - @first_block, @tail.length)

    tally.count(@head, most)
    if tally.pages > most { return none }
    if @head.length == @length() { return tally.pages }
    @extend_head(measure)
  }
}

fn Gap.look_back<E>(edit self, most: Size, measure: fn(Request) -> List<Line> fails E) -> Size? {
  require 1 <= most <= sharing_pages
  claim @has_text_of(old self)
  claim if succeeds and result is none { not fit_in(@tail.waiting(), @screen.height) }
  claim if succeeds and result is not none { @tail.length == @length() and @tail_is_short() }
  claim before Gap.add_last(gap, _) { gap.tail_is_short() }

  var tally = Tally.new(@screen.height)
  loop {
    invariant tally.is_of(@tail) and tally.limit == @screen.height
    decreases (@end_block - @first_block, @head.length)

    tally.count(@tail, most)
    if tally.pages > most { return none }
    if @tail.length == @length() { return tally.pages }
    @extend_tail(measure)
  }
}

// These two add to one queue. Once every block is measured, the next line is in the other queue.
inline fn Gap.extend_head<E>(edit self, measure: fn(Request) -> List<Line> fails E) {
  if @first_block < @end_block {
    @add_first(measure(@request(@first_block)))
  } else {
    @pull_to_head()
  }
}

inline fn Gap.extend_tail<E>(edit self, measure: fn(Request) -> List<Line> fails E) {
  if @first_block < @end_block {
    @add_last(measure(@request(@end_block - 1)))
  } else {
    @pull_to_tail()
  }
}

// The functions that take `measure` leave all changes to ones that don't, such as these four. Those
// are proved once, and not again for each caller's function and each law about what's measured.
// They're inline so that a package's user is shown that the loops above end, without any proof.
inline fn Gap.add_first(edit self, lines: [Line]) {
  require @first_block < @end_block
  claim never panics
  claim if succeeds { @head.extends(old @head) }
  claim @has_text_of(old self)

  strips = checked_strips(@chapter.value, @first_block, lines)
  spec at = @head.waiting().size
  @measured = proof_only(@measured[..at] + strips + @measured[at..])
  @head.push_far(strips)
  @first_block += 1
}

inline fn Gap.add_last(edit self, lines: [Line]) {
  require @first_block < @end_block
  claim never panics
  claim if succeeds { @tail.extends(old @tail) }
  claim @has_text_of(old self)

  strips = checked_strips(@chapter.value, @end_block - 1, lines)
  spec at = @head.waiting().size
  @measured = proof_only(@measured[..at] + strips + @measured[at..])
  @tail.push_far(strips.reversed())
  @end_block -= 1
}

inline fn Gap.pull_to_head(edit self) {
  require @first_block == @end_block and @tail.length > 0
  claim never panics
  claim @head.extends(old @head) and @has_text_of(old self)

  @head.pull_from(edit @tail)
}

inline fn Gap.pull_to_tail(edit self) {
  require @first_block == @end_block and @head.length > 0
  claim never panics
  claim @tail.extends(old @tail) and @has_text_of(old self)

  @tail.pull_from(edit @head)
}

fn Gap.request(self, block: Size) -> Request {
  Request { chapter: @chapter.number, block, screen: @screen }
}

fn checked_strips(chapter: Chapter, block: Size, lines: [Line]) -> List<Strip> {
  require block < chapter.block_count()
  claim succeeds == cover(lines, chapter.block_length(block))
  claim if succeeds {
    result.sum(strip => strip.length) == chapter.block_length(block) + 1
      and stand_for(result, lines, chapter.block_length(block))
  }

  strips_of(lines, chapter.block_length(block)) catch flaw {
    fail BadLines { chapter: chapter.number, block, flaw }
  }
}
