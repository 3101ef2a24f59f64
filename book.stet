// The outline of a book, which is all that's known about it before anything is measured.
// CODE.md says how places, positions and points differ.

// The most points that a book can have. It's the largest Size, so any point or position fits in
// one.
pub const max_points = 1 << 56

// A place in the text. Chapters, and each chapter's blocks, are numbered from 0. The offset is in
// the same units as the block's length, and may equal it.
pub data Place { chapter: Size, block: Size = 0, offset: Size = 0 }

// The part of one block that's on a page, from the offset `start` up to but not including `end`.
// It doesn't say whether an empty line at the block's end is on the page, but `Pager.shows` does.
pub data Span { block: Size, start: Size, end: Size }

// The lengths, with one more for each block, add up to more than 2^56.
pub data BookTooLong {}

BookTooLong is Shown {
  fn text(self) -> Text { "the lengths of the book's blocks add up to more than 2^56" }
}

// `starts` has the first position of each block, and then the end of the chapter.
pub type Chapter { pub readonly number: Size, pub readonly starts: List<Size> }
  where starts.size >= 1
  claim @starts[0] == 0
  claim every later in 0..@starts.size {
    every earlier in 0..later { @starts[earlier] < @starts[later] }
  }

pub fn Chapter.new(number: Size, lengths: [Size]) -> Chapter fails BookTooLong {
  claim if succeeds { result.number == number and result.has_lengths(lengths) }
  claim if succeeds {
    result.end() == positions_in(lengths)
  } else {
    positions_in(lengths) > max_points
  }

  var starts: List<Size> = [0]
  starts.reserve(lengths.size)
  for block, length in lengths {
    invariant starts.size == block + 1 and starts[block] == positions_in(lengths[..block])

    starts.push(Size.of(starts[block] + length + 1) else fail BookTooLong {})
  }

  Chapter { number, starts }
}

spec fn positions_in(lengths: [Size]) -> Int { lengths.sum(length => length + 1) }

pub spec fn Chapter.has_lengths(self, lengths: [Size]) -> Bool {
  @starts.size == lengths.size + 1
    and every block, length in lengths { @starts[block + 1] == @starts[block] + length + 1 }
}

pub fn Chapter.block_count(self) -> Size { @starts.size - 1 }

// The position just after the chapter's last one.
pub fn Chapter.end(self) -> Size { @starts[@starts.size - 1] }

pub fn Chapter.block_length(self, block: Size) -> Size {
  require block < @block_count()

  @starts[block + 1] - @starts[block] - 1
}

pub fn Chapter.block_at(self, position: Size) -> Size {
  require position < @end()
  claim result < @block_count() and @starts[result] <= position < @starts[result + 1]

  @starts.partition_point(start => start <= position) - 1
}

// The text at the positions from `start` up to but not including `end`.
pub fn Chapter.spans(self, start: Size, end: Size) -> List<Span> {
  require start < end <= @end()
  claim every index, span in result { span.block == result[0].block + index }
  claim result.size > 0 and result[0].block == @block_at(start)
  claim result[result.size - 1].block == @block_at(end - 1)
  claim every span in result {
    span.block < @block_count()
      and span.start <= span.end <= @block_length(span.block)
      and start <= @starts[span.block] + span.start < end
  }

  claim every block in 0..@block_count() {
    every offset in 0..@block_length(block) {
      (start <= @starts[block] + offset < end) == includes(result, block, offset)
    }
  }

  first = @block_at(start)
  List.filled_by(@block_at(end - 1) - first + 1, index => @span(first + index, start, end))
}

// Whether one of the spans has the character at this offset of this block.
pub spec fn includes(spans: [Span], block: Int, offset: Int) -> Bool {
  spans.size > 0
    and spans.get(block - spans[0].block) is some(span)
    and span.block == block
    and span.start <= offset < span.end
}

fn Chapter.span(self, block: Size, start: Size, end: Size) -> Span {
  require block < @block_count() and @starts[block] < end

  origin = @starts[block]
  Span { block, start: max(start - origin, 0), end: min(end - origin, @block_length(block)) }
}

// Copying a book, or one of its chapters, doesn't copy the lists of blocks.
pub type Book {
  internal readonly chapters: List<Frozen<Chapter>>,
  // The first point of each chapter, and then the book's end.
  internal readonly starts: List<Size>,
} where starts.size == chapters.size + 1
  claim every number, chapter in @chapters { chapter.number == number }
  claim @chapters.sum(chapter => chapter.end()) <= max_points
  claim are_starts_of(@starts, @chapters)

spec fn are_starts_of(starts: [Size], chapters: [Frozen<Chapter>]) -> Bool {
  opaque
  starts.size == chapters.size + 1
    and starts[0] == 0
    and (every number, chapter in chapters { starts[number + 1] == starts[number] + chapter.end() })
    and every later in 0..starts.size {
      every earlier in 0..later { starts[earlier] <= starts[later] }
    }
}

// Chapters take their points one after another.
internal proof fn chapters_are_in_order(book: Book, chapter: Size) {
  require chapter < book.chapters.size
  claim book.starts[0] == 0
  claim book.starts[chapter + 1]
    == book.starts[chapter] + book.chapters[chapter].end()
    <= book.end()
  claim every number, other in book.chapters {
    (if number < chapter { book.starts[number] + other.end() <= book.starts[chapter] })
      and if chapter < number { book.starts[chapter + 1] <= book.starts[number] }
  }
}

// Takes the length of each block of each chapter. A chapter may have no blocks, and then has no
// pages.
pub fn Book.new(block_lengths: [List<Size>]) -> Book fails BookTooLong {
  claim succeeds == (block_lengths.sum(lengths => positions_in(lengths)) <= max_points)
  claim if succeeds {
    result.chapters.size == block_lengths.size
      and every number, lengths in block_lengths { result.chapters[number].has_lengths(lengths) }
  }

  var chapters = List<Frozen<Chapter>>(), starts: List<Size> = [0]
  for number, lengths in block_lengths {
    invariant starts[number] == chapters.sum(chapter => chapter.end())

    chapter = Chapter.new(number, lengths)
    starts.push(Size.of(starts[number] + chapter.end()) else fail BookTooLong {})
    chapters.push(Frozen.of(chapter))
  }

  Book { chapters, starts }
}

// The point just after the book's last one.
internal fn Book.end(self) -> Size { @starts[@chapters.size] }

// The chapter that has a point, and the point's position there.
internal fn Book.locate(self, point: Size) -> (Size, Size) {
  require point < @end()
  claim never panics
  claim result.0 < @chapters.size and result.1 < @chapters[result.0].end()
  claim @starts[result.0] + result.1 == point

  chapter = @starts.partition_point(start => start <= point) - 1
  (chapter, point - @starts[chapter])
}

// Returns none if the book has no such place.
internal fn Book.position_of(self, place: Place) -> Size? {
  chapter = try @chapters.get(place.chapter)
  if place.block >= chapter.block_count() { return none }
  if place.offset > chapter.block_length(place.block) { return none }
  chapter.starts[place.block] + place.offset
}

internal fn Book.place_at(self, chapter: Size, position: Size) -> Place {
  require chapter < @chapters.size and position < @chapters[chapter].end()
  claim result.chapter == chapter and @position_of(result) == position

  block = @chapters[chapter].block_at(position)
  Place { chapter, block, offset: position - @chapters[chapter].starts[block] }
}

// The nearest chapter on each side that has any blocks.
internal fn Book.chapter_after(self, chapter: Size) -> Size? {
  claim if result is some(found) {
    chapter < found < @chapters.size and @chapters[found].end() > 0
  }

  claim @is_empty_between(chapter, result else @chapters.size)

  for later in chapter + 1..@chapters.size {
    if @chapters[later].end() > 0 { return later }
  }

  none
}

internal fn Book.chapter_before(self, chapter: Size) -> Size? {
  require chapter < @chapters.size
  claim if result is some(found) { found < chapter and @chapters[found].end() > 0 }
  claim @is_empty_between(if result is some(found) { found } else { -1 }, chapter)

  for earlier in reverse 0..chapter {
    if @chapters[earlier].end() > 0 { return earlier }
  }

  none
}

// Whether the chapters between these two have no blocks.
internal spec fn Book.is_empty_between(self, earlier: Int, later: Int) -> Bool {
  every number, chapter in @chapters {
    if earlier < number < later { chapter.starts.size == 1 }
  }
}

internal spec fn Book.has_place(self, place: Place) -> Bool {
  @chapters.get(place.chapter) is some(chapter)
    and place.block + 1 < chapter.starts.size
    and chapter.starts[place.block] + place.offset < chapter.starts[place.block + 1]
}

internal spec fn Book.ends_chapter_at(self, place: Place) -> Bool {
  @chapters.get(place.chapter) is some(chapter)
    and place.block == chapter.block_count() - 1
    and place.offset == chapter.block_length(place.block)
}

internal spec fn Book.has_character_at(self, place: Place) -> Bool {
  @chapters.get(place.chapter) is some(chapter)
    and place.block < chapter.block_count()
    and place.offset < chapter.block_length(place.block)
}
