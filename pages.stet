// A chapter's pages, in reading order.
//
// A reader makes page after page at one place, which may be in the middle of many others. So the
// list is kept in two parts that meet there, and adding the next page moves none of the rest.

import ./book { max_points }
import ./stretch { Cut }

pub type Pages {
  front: List<Cut> = [],
  back: Deque<Cut> = Deque(),
  // The totals of all the pages, which show how dense the text is.
  pub readonly length: Size = 0,
  pub readonly room: i128 = 0,
}
  claim @length == length_of(@front) + length_of(@back.items())
  claim @front.size + @back.size <= @length and 0 <= @room <= @length * 0xffff_ffff
  claim @room == room_of(@front) + room_of(@back.items())

pub spec fn length_of(pages: [Cut]) -> Int { pages.sum(page => page.end - page.start) }
pub spec fn room_of(pages: [Cut]) -> Int { pages.sum(page => page.room) }

pub fn Pages.new() -> Pages { Pages {} }

pub spec fn Pages.items(self) -> [Cut] { @front + @back.items() }

pub fn Pages.count(self) -> Size {
  claim result == @items().size

  @front.size + @back.size
}

pub fn Pages.at(self, index: Size) -> Cut {
  require index < @count()
  claim identical(result, @items()[index])

  if index < @front.size { @front[index] } else { @back[index - @front.size] }
}

// The index of the page that has this position, or where that page would go.
pub fn Pages.index_for(self, position: Size) -> Size {
  claim never panics
  claim result <= @items().size
  claim result == 0 or @items()[result - 1].end <= position
  claim result == @items().size or position < @items()[result].end

  var low: Size = 0, high = @count()

  // Most often it's next to the page that was added last.
  if @front.size >= 2 and @front[@front.size - 2].end <= position { low = @front.size - 1 }
  if @back.first() is some(next) and position < next.end { high = @front.size }

  while low < high {
    // What's claimed of the result holds of `low` on one side, and of `high` on the other.
    invariant low <= high <= @items().size
    invariant low == 0 or @items()[low - 1].end <= position
    invariant high == @items().size or position < @items()[high].end

    middle = low + (high - low) / 2
    if @at(middle).end <= position { low = middle + 1 } else { high = middle }
  }

  low
}

pub fn Pages.insert(edit self, index: Size, pages: [Cut]) {
  require index <= @count()
  proved require @length + length_of(pages) <= max_points
  claim never panics
  claim identical(@items(), (old self).items()[..index] + pages + (old self).items()[index..])
  claim @length == old @length + length_of(pages) and @room == old @room + room_of(pages)

  while @front.size > index and @front.pop() is some(page) { @back.push_front(page) }
  while @front.size < index and @back.pop_front() is some(page) { @front.push(page) }
  for page in pages {
    @front.push(page)
    @length += page.end - page.start
    @room += page.room
  }
}
