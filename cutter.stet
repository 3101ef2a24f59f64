// Cuts one chapter into pages, outward from a starting point, and measures blocks as it needs them.
//
//     not measured | before | pages that were cut | after | not measured
//
// A block is measured once, and its lines wait in a queue until a page takes them. So pages meet
// exactly, even if the caller would measure the same block differently a second time.

import ./book { Chapter }
import ./lines { Flaw, Height, Line, Queue, Strip, Tally, strips_of }

// Paging backward seldom lands exactly on a chapter's start. This many pages share what's left
// over, which keeps each about two thirds full or more. A larger number would measure further
// ahead.
const sharing_pages = 3

// The room that there is for text. The width is only passed on to the function that measures.
pub data Screen { width: Size, height: Height }

// The room that a full page takes. Even a screen with no height shows one line.
internal fn Screen.page_room(self) -> Height { max(@height, 1) }

// A full page uses up the gap below its last line. A page that's short because it's at one end of
// its chapter doesn't, or a few short chapters would make the rest of the book seem far longer.
fn Screen.room_for(self, height: Height, is_full: Bool) -> Height {
  if is_full { @page_room() } else { min(height, @page_room()) }
}

// Asks for the lines of one block, as it would be laid out on this screen.
pub data Request { chapter: Size, block: Size, screen: Screen }

// The lines that were returned for a block don't cover it.
pub data BadLines { chapter: Size, block: Size, flaw: Flaw }

BadLines is Shown {
  fn text(self) -> Text {
    "block {@block} of chapter {@chapter} was measured wrongly: {@flaw}"
  }
}

// A page's positions, from `start` up to but not including `end`, and the height of its lines.
pub data Cut { start: Size, end: Size, height: Height }

// The blocks from `first_block` up to but not including `end_block` have been measured.
pub type Cutter {
  pub readonly chapter: Frozen<Chapter>,
  pub readonly screen: Screen,
  first_block: Size,
  end_block: Size,
  before: Queue = Queue.new(),
  after: Queue = Queue.new(),
  // How much height the pages that were cut would take in running text.
  pub readonly room: Int = 0,
}
  claim @first_block <= @end_block <= @chapter.block_count()
  claim @chapter.starts[@first_block] + @before.length + @after.length
    <= @chapter.starts[@end_block]

// Whether two cutters are for the same chapter and screen.
pub spec fn Cutter.has_job_of(self, other: Cutter) -> Bool {
  identical(@chapter, other.chapter) and @screen == other.screen
}

// Whether no page was cut between one state and the other.
pub spec fn Cutter.has_pages_of(self, other: Cutter) -> Bool {
  @has_job_of(other) and @start() == other.start() and @end() == other.end()
}

// Starts at the top of the line that has this position, unless one end of the chapter gives better
// pages.
pub fn Cutter.at<E>(
  take chapter: Frozen<Chapter>,
  screen: Screen,
  position: Size,
  measure: fn(Request) -> List<Line> fails E,
) -> Cutter {
  require position < chapter.end()
  claim if succeeds {
    identical(result.chapter, old chapter) and result.screen == screen
  }

  claim if succeeds { result.start() == result.end() }

  block = chapter.block_at(position)
  var cutter = Cutter { chapter, screen, first_block: block, end_block: block }
  cutter.measure_after(measure)
  cutter.after.pass_to(edit cutter.before, position - cutter.end())

  // A reader who turns back into a chapter should get a full page, and not just its last line. So
  // should one who would otherwise get a blank page.
  ahead = cutter.look_ahead(measure)
  if position == chapter.end() - 1 or ahead.is_blank() {
    cutter.after.pass_to(edit cutter.before, cutter.after.length)
  }

  // With too few pages above it to share the leftover space, the starting point could strand a
  // single line on the chapter's first page. No page has been cut yet, so they can all be cut
  // forward instead.
  if cutter.look_back(sharing_pages - 1, measure) is not none {
    cutter.before.pass_to(edit cutter.after, cutter.before.length)
  }

  cutter
}

// Where the pages that were cut start and end.
pub fn Cutter.start(self) -> Size { @chapter.starts[@first_block] + @before.length }
pub fn Cutter.end(self) -> Size { @chapter.starts[@end_block] - @after.length }

// Cuts the page that follows all the others.
pub fn Cutter.cut_after<E>(edit self, measure: fn(Request) -> List<Line> fails E) -> Cut {
  require @end() < @chapter.end()
  claim if fails { @has_pages_of(old self) } else { @has_job_of(old self) }
  claim if succeeds {
    @start() == old @start() and old @end() == result.start < result.end == @end()
  }

  ahead = @look_ahead(measure)
  start = @end()
  page = @after.take_page(@screen.height)
  @room += @screen.room_for(page.height, is_full: ahead.pages > 1)
  Cut { start, end: start + page.length, height: page.height }
}

// Cuts the page that comes before all the others.
pub fn Cutter.cut_before<E>(edit self, measure: fn(Request) -> List<Line> fails E) -> Cut {
  require @start() > 0
  claim if fails { @has_pages_of(old self) } else { @has_job_of(old self) }
  claim if succeeds {
    @start() == result.start < result.end == old @start() and @end() == old @end()
  }

  pages_left = @look_back(sharing_pages, measure)
  limit = match pages_left {
    some(pages) => @before.even_height(pages, @screen.height)
    none => @screen.height
  }

  end = @start()
  page = @before.take_page(limit)
  @room += @screen.room_for(page.height, is_full: pages_left is none)
  Cut { start: end - page.length, end, height: page.height }
}

// Measures the next page. It's only known to be full once there's a line that doesn't fit on it.
fn Cutter.look_ahead<E>(edit self, measure: fn(Request) -> List<Line> fails E) -> Tally {
  claim @has_pages_of(old self)

  var tally = Tally.new(@screen.height)
  loop {
    tally.count(@after, 1)
    if tally.pages > 1 or @end_block == @chapter.block_count() { return tally }
    @measure_after(measure)
  }
}

// Returns how many pages it would take to reach the chapter's start, or none if that's over `most`.
fn Cutter.look_back<E>(edit self, most: Size, measure: fn(Request) -> List<Line> fails E) -> Size? {
  claim @has_pages_of(old self)

  var tally = Tally.new(@screen.height)
  loop {
    tally.count(@before, most)
    if tally.pages > most { return none }
    if @first_block == 0 { return tally.pages }
    @measure_before(measure)
  }
}

fn Cutter.measure_after<E>(edit self, measure: fn(Request) -> List<Line> fails E) {
  require @end_block < @chapter.block_count()
  claim @has_pages_of(old self)

  @after.push_far(measure_block(@chapter.value, @end_block, @screen, measure))
  @end_block += 1
}

fn Cutter.measure_before<E>(edit self, measure: fn(Request) -> List<Line> fails E) {
  require @first_block > 0
  claim @has_pages_of(old self)

  @before.push_far(measure_block(@chapter.value, @first_block - 1, @screen, measure).reversed())
  @first_block -= 1
}

// Every call of the caller's function is made here.
fn measure_block<E>(
  chapter: Chapter,
  block: Size,
  screen: Screen,
  measure: fn(Request) -> List<Line> fails E,
) -> List<Strip> {
  claim if succeeds {
    result.sum(strip => strip.length) == chapter.block_length(block) + 1
  }

  measured = measure(Request { chapter: chapter.number, block, screen })
  strips_of(measured, chapter.block_length(block)) catch flaw {
    fail BadLines { chapter: chapter.number, block, flaw }
  }
}
