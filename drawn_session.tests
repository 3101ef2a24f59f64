// Draws a book and a reader's calls, and makes those calls. numbering.tests checks the numbers that
// they lead to.

import random
import ./helpers { Unavailable, fixed_pitch }
import ./midpage { Book, Line, Pager, Place, Request, Screen }

// A book, and what it's opened with. Places are given by their indexes in `places`.
pub data Setup {
  lengths: List<List<Size>>,
  places: List<Place>,  // Every place in the book, in order.
  anchor: Size,
  screen: Screen,
  guess: Size,
  saved_number: Int = 0,
}

// The anchor may be any place in the book.
pub fn draw_setup(
  take lengths: List<List<Size>>,
  screen_height: Int,
  guess: Size,
  edit rng: random.Rng,
) -> Setup {
  var places = List<Place>()
  for chapter, blocks in lengths {
    for block, length in blocks {
      for offset in 0..=length { places.push(Place { chapter, block, offset }) }
    }
  }

  anchor = rng.below(places.size)
  Setup { lengths, places, anchor, screen: Screen { width: 3, height: screen_height }, guess }
}

// A book with some text, whose other chapters may be empty, tiny or long.
pub fn draw_mixed_book(edit rng: random.Rng) -> Setup {
  var lengths = List.filled_by(rng.below(7), _ => {
    List.filled_by(rng.below([1, 3, 9, 40][rng.below(4)]), _ => Size(rng.below(7)))
  })

  lengths.insert(rng.below(lengths.size + 1), List.filled(1 + rng.below(40), Size(2)))
  (height, guess) = (1 + rng.below(6), [0, 1, 6, 20, 200][rng.below(5)])
  draw_setup(lengths, height, guess, edit rng)
}

pub fn draw_short_chapters(edit rng: random.Rng) -> Setup {
  lengths = List.filled_by(30, _ => List.filled(1 + rng.below(6), Size(rng.below(3))))
  (height, guess) = (1 + rng.below(2), [0, 1, 6, 200][rng.below(4)])
  draw_setup(lengths, height, guess, edit rng)
}

// The number is often near a limit, or past it.
pub fn Setup.with_saved_number(self, edit rng: random.Rng) -> Setup {
  choices = [rng.below(12) - 2, 1 + rng.below(@anchor + 1), @anchor + rng.below(3)]
  Setup { ..self, saved_number: choices[rng.below(3)] }
}

pub type Call = next | previous | go_to(Size) | resize(Screen, Size)

// During the call, measuring fails on the bad block of any chapter.
pub data Step { call: Call, bad_block: Int? = none }

pub fn Setup.draw_steps(self, count: Size, edit rng: random.Rng) -> List<Step> {
  var call = Call.go_to(@anchor)
  List.filled_by(count, _ => {
    // Turns come in runs, so that they use up numbers and reach other pages.
    if call is not :next | :previous or rng.below(3) == 0 { call = @draw_call(edit rng) }
    Step { call, bad_block: if rng.below(4) == 0 { rng.below(10) } else { none } }
  })
}

fn Setup.draw_call(self, edit rng: random.Rng) -> Call {
  match rng.below(80) {
    0 => :resize(Screen { width: 1 + rng.below(4), height: rng.below(7) }, rng.below(30))
    1 => :resize(@screen, 0)
    else => [Call.next, :previous, :go_to(rng.below(@places.size))][rng.below(3)]
  }
}

// An open book. `asked` has what the last call measured.
pub data Session { setup: Setup, pager: Pager, asked: List<Request> }

pub fn Setup.open(self) -> Session {
  var asked = List<Request>()
  pager = Pager.open(
    Book.new(@lengths),
    @places[@anchor],
    @screen,
    request => measure(@lengths, request, none, edit asked),
    @guess,
    @saved_number,
  )

  Session { setup: self, pager, asked }
}

pub type Outcome = moved | stayed | failed

// Only a call that has a bad block may fail.
pub fn Session.make(edit self, call: Call, bad_block: Int? = none) -> ignorable Outcome {
  @asked.clear()
  lengths = @setup.lengths
  has_moved = match call {
    :next => @pager.next(request => measure(lengths, request, bad_block, edit @asked))
    :previous => @pager.previous(request => measure(lengths, request, bad_block, edit @asked))
    :go_to(index) => {
      @pager.go_to(
        @setup.places[index],
        request => measure(lengths, request, bad_block, edit @asked),
      )
      true
    }
    :resize(screen, guess) => {
      @pager.resize(screen, request => measure(lengths, request, bad_block, edit @asked), guess)
      true
    }
  } catch Unavailable(_) {
    expect bad_block is not none
    return :failed
  }

  if has_moved { :moved } else { :stayed }
}

// The lines' heights vary widely, so that the estimate is often far off.
fn measure(
  lengths: [List<Size>],
  request: Request,
  bad_block: Int?,
  edit asked: List<Request>,
) -> List<Line> {
  asked.push(request)
  if request.block == bad_block { fail Unavailable {} }

  height = [1, 1, 2, 0, 5][(request.chapter + request.block / 8) % 5]
  fixed_pitch(lengths, request).map(line => Line { ..line, height })
}

// The first place on screen.
pub fn Session.top(self) -> Size {
  @setup.places.find_where(place => @pager.shows(place)) else panic("a page has a place")
}

// The number of each place.
pub fn Session.numbers(self) -> List<Int> { @setup.places.map(place => @pager.number_of(place)) }
