// The reader's place: which place is saved, and which a size change keeps on screen.
//
// Each is either the target, which is the last place that was opened at, jumped to or kept, or
// else the first place on screen:
//
//     Since the target was set            | Saved           | Kept by a size change
//     no turn has changed the page        | the target      | the target
//     turns have come back to its page    | the first place | the target
//     turns have left its page            | the first place | the first place
//
// The two differ in the middle row. Reopening may put the saved place at the top of the page, so
// saving the target there could skip lines that the reader had only just turned to.

part of midpage

// `has_turned` says whether a turn has changed the page since the target was set.
data Target { place: Place, has_turned: Bool = false }

// The place to save, and to open the book at again. After a turn it's the start of the page, so
// that reopening skips nothing. Otherwise it's the place that was opened at, jumped to or kept by a
// size change.
pub fn Pager.anchor(self) -> Place {
  claim @shows(result)
  claim if @target.has_turned { @starts_at(result) } else { result == @place_to_keep() }

  // Until there's a turn, the target is on screen, so the place to keep is the target.
  if @target.has_turned { @first_place() } else { @place_to_keep() }
}

// The place that a size change keeps on screen, and makes the new target.
internal fn Pager.place_to_keep(self) -> Place {
  claim @shows(result)
  claim if @shows(@target.place) { result == @target.place } else { @starts_at(result) }

  if @shows(@target.place) { @target.place } else { @first_place() }
}

fn Pager.first_place(self) -> Place { @outline.place_at(@chapter, @cut().start) }

// Whether this is the first place on screen.
internal spec fn Pager.starts_at(self, first: Place) -> Bool {
  @shows(first) and every place: Place {
    if @shows(place) { (first.block, first.offset) <= (place.block, place.offset) }
  }
}
