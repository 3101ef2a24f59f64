// This file is only here for its proofs, and the package's users can't import it.

import ./midpage { Book, Line, Pager, Place, Request, Screen }

// Stands for any caller's function. It may fail, or return any lines, and needn't repeat itself.
pub port Typesetter {
  lines(request: Request) -> List<Line>?
}

pub data Unavailable {}

fn measure(request: Request) -> List<Line> { Typesetter.lines(request) else fail Unavailable {} }

pub fn open(take book: Book, anchor: Place, screen: Screen) -> Pager {
  Pager.open(book, anchor, screen, measure)
}
