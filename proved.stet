// Laws about several calls, and about what's measured. This file is only here for its proofs, and
// the package's users can't import it.

import ./midpage { Book, Line, Pager, Place, Request, Screen }

// Stands for any caller's function. It may fail, or return any lines, and needn't repeat itself.
pub port Typesetter {
  lines(request: Request) -> List<Line>?
}

pub data Unavailable {}

fn measure(request: Request) -> List<Line> { Typesetter.lines(request) else fail Unavailable {} }

// The turn back can't fail, so it measures nothing.
fn refuse(_request: Request) -> List<Line> { fail Unavailable {} }

pub fn forward_then_back(edit pager: Pager) {
  claim succeeds and pager.has_page_of(old pager)

  has_turned = pager.next(measure) catch _ { false }
  if has_turned { pager.previous(refuse) }
}

pub fn back_then_forward(edit pager: Pager) {
  claim succeeds and pager.has_page_of(old pager)

  has_turned = pager.previous(measure) catch _ { false }
  if has_turned { pager.next(refuse) }
}

// Any of the size changes may fail.
pub fn open_then_resize(take book: Book, anchor: Place, first: Screen, screens: [Screen]) -> Pager {
  claim if succeeds { result.shows(anchor) and result.anchor() == anchor }
  claim before Typesetter.lines(request) { request.chapter == anchor.chapter }

  var pager = Pager.open(book, anchor, first, measure)
  for screen in screens {
    invariant pager.anchor() == anchor

    pager.resize(screen, measure) catch _ {}
  }

  pager
}

pub fn resize(edit pager: Pager, screen: Screen) {
  claim before Typesetter.lines(request) { request.chapter == (old pager).anchor().chapter }

  pager.resize(screen, measure)
}

pub fn jump(edit pager: Pager, anchor: Place) {
  claim before Typesetter.lines(request) { request.chapter == anchor.chapter }

  pager.go_to(anchor, measure)
}

pub fn turn_forward(edit pager: Pager) {
  claim before Typesetter.lines(request) { (old pager).has_next_page_in(request.chapter) }

  pager.next(measure)
}

pub fn turn_back(edit pager: Pager) {
  claim before Typesetter.lines(request) { (old pager).has_previous_page_in(request.chapter) }

  pager.previous(measure)
}
