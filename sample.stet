// What a chapter's pages have shown about how dense its text is. A sample outlives the pages, so
// that a jump doesn't set the estimate back.

import ./lines { Height }

// The positions from `start` up to but not including `end`.
data Stretch { start: Size, end: Size } where start < end

pub type Sample {
  stretches: List<Stretch> = [],  // The text that's been counted.
  pub readonly length: Size = 0,
  pub readonly room: i128 = 0,  // How much height that would take in running text.
}
  claim are_apart(@stretches) and @length == length_of(@stretches)
  claim 0 <= @room <= @length * 0xffff_ffff

spec fn length_of(stretches: [Stretch]) -> Int { stretches.sum(each => each.end - each.start) }

spec fn are_apart(stretches: [Stretch]) -> Bool {
  opaque
  every later in 0..stretches.size {
    every earlier in 0..later { stretches[earlier].end <= stretches[later].start }
  }
}

// Whether it could be from a chapter with this end, and pages with this much room.
pub fn Sample.is_within(self, end: Size, page_room: Height) -> Bool {
  @length <= (@stretches.last()?.end else 0) <= end
    and 0 <= @room <= i128(@length) * i128(page_room)
}

pub fn Sample.new() -> Sample { Sample {} }

// Counts a page, unless some of its text has been counted already. Otherwise a picture that the
// reader keeps going back to would come to outweigh the text.
pub fn Sample.add(edit self, start: Size, end: Size, room: Height) {
  require start < end
  claim never panics
  spec is_new = every stretch in old @stretches { stretch.end <= start or end <= stretch.start }

  claim @length > 0
  claim if is_new {
    @length == old @length + end - start and @room == old @room + room
  } else {
    identical(self, old self)
  }

  claim every limit: Size {
    every page_room: Height {
      if (old self).is_within(limit, page_room) and end <= limit and room <= page_room {
        @is_within(limit, page_room)
      }
    }
  }

  at = @stretches.partition_point(stretch => stretch.end <= start)
  if at < @stretches.size and @stretches[at].start < end { return }

  // Turning pages extends a stretch, so that only a jump adds one.
  if at > 0 and @stretches[at - 1].end == start {
    @stretches[at - 1].end = end
  } else if at < @stretches.size and @stretches[at].start == end {
    @stretches[at].start = start
  } else {
    @stretches.insert(at, Stretch { start, end })
  }

  proof are_no_longer_than_their_end(@stretches)
  @length += end - start
  @room += room
}

proof fn are_no_longer_than_their_end(stretches: [Stretch]) {
  require are_apart(stretches)
  claim length_of(stretches) <= (stretches.last()?.end else 0)

  if stretches.size > 0 {
    are_no_longer_than_their_end(stretches[..stretches.size - 1])
  }
}
