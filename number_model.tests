// A slow model of the page numbers. It stores each page's number, and finds a new one by trying
// them all against the order. numbering.tests tells it which pages were made.

import ./book { Place }
import ./estimate { Density }

// Some of the book's places, by their indexes from `first` up to but not including `end`.
pub data Range { first: Int, end: Int }

// A new page has no number yet.
data Page { range: Range, number: Int? }

// `opened` is the first page that was on screen.
pub type Model { places: List<Place>, pages: List<Page> = [], opened: Range? = none }

pub fn Model.new(take places: List<Place>) -> Model { Model { places } }

// The stretches before the page at this index. One past the last page gives those after it.
fn Model.stretches_before(self, index: Int) -> List<Range> {
  first = @pages.get(index - 1)?.range.end else 0
  end = @pages.get(index)?.range.first else @places.size
  var stretches = List<Range>()
  for at in first..end {
    if at == first or @places[at].chapter != @places[at - 1].chapter {
      stretches.push(Range { first: at, end: at })
    }

    stretches[stretches.size - 1].end += 1
  }

  stretches
}

// Gives one page a number. Each other page keeps its own if it can, or moves by the least that it
// must. Returns none if the order can't be kept. `stretches` counts those before each page.
fn Model.numbers_with(self, shown: Int, number: Int, stretches: [Int]) -> List<Int>? {
  var numbers = List.filled(@pages.size, number)
  for at in shown + 1..@pages.size {
    least = numbers[at - 1] + stretches[at] + 1
    numbers[at] = if stretches[at] == 0 { least } else { max(least, @pages[at].number else least) }
  }

  for at in reverse 0..shown {
    most = numbers[at + 1] - stretches[at + 1] - 1
    numbers[at] = if stretches[at + 1] == 0 { most } else { min(most, @pages[at].number else most) }
  }

  if numbers[0] <= stretches[0] or (stretches[0] == 0 and numbers[0] != 1) { return none }
  numbers
}

fn Model.keeps(self, numbers: [Int], count: Int) -> Bool {
  List.filled_by(count, at => @pages[at].number else numbers[at]) == numbers[..count]
}

// Whether a turn forward to this page has the text after it counted afresh.
fn Model.counts_afresh(self, shown: Int) -> Bool {
  first = @pages[shown].range.first
  @places[first].chapter != @places[first - 1].chapter
    and @pages[shown].number is none
    and shown + 1 < @pages.size
    and not @stretches_before(shown + 1).is_empty()
    and @opened is some(opened)
    and first > opened.first
}

// Numbers a new page, and moves all the later ones to leave the estimate's numbers after it.
fn Model.count_afresh(edit self, shown: Int, number: Int, density: Density) {
  between =
    @stretches_before(shown + 1).sum(stretch => density.pages_for(stretch.end - stretch.first))
  change = number + between + 1 - (@pages[shown + 1].number else panic("a turn makes one page"))
  @pages[shown].number = number
  for at in shown + 1..@pages.size {
    @pages[at].number = @pages[at].number.map(before => before + change)
  }
}

// How the page on screen gets its number.
pub type Rule = exactly(Int) | forward(Int) | nearest(Int) | jump(Int)

// Takes all the remembered pages, and the index of the one on screen.
pub fn Model.show(edit self, ranges: [Range], shown: Int, rule: Rule, density: Density) {
  @pages = ranges.map(range => {
    Page { range, number: @pages.first_where(page => page.range == range)?.number }
  })

  if @opened is none { @opened = ranges[shown] }
  if rule is :jump(_) and @pages[shown].number is not none { return }
  if rule is :forward(number) and @counts_afresh(shown) {
    return @count_afresh(shown, number, density)
  }

  stretches = List.filled_by(@pages.size, at => @stretches_before(at).size)
  wanted = match rule {
    :exactly(number) | :forward(number) | :nearest(number) | :jump(number) => number
  }

  highest =
    max(wanted, @pages.filter_map(page => page.number).max() else 0) + @pages.size + stretches.sum()
  allowed = List
    .filled_by(highest, at => at + 1)
    .filter_map(number => { @numbers_with(shown, number, stretches) })

  chosen = match rule {
    :exactly(_) | :forward(_) => allowed.first_where(numbers => numbers[shown] == wanted)
    :nearest(_) => allowed.min_by(numbers => (numbers[shown] - wanted).abs())
    :jump(_) => {
      allowed.min_by(numbers => {
        if @keeps(numbers, @pages.size) {
          (0, (numbers[shown] - wanted).abs())
        } else {
          (if @keeps(numbers, shown) { 1 } else { 2 }, numbers[shown])
        }
      })
    }
  }

  for at, number in chosen else panic("the order can be kept") { @pages[at].number = number }
}

// The number of each place, and the book's last number.
pub fn Model.numbers(self, density: Density) -> (List<Int>, Int) {
  var numbers = List<Int>(), last = 0
  for index in 0..=@pages.size {
    stretches = @stretches_before(index)
    lengths = stretches.map(stretch => stretch.end - stretch.first)
    rest = @pages.get(index)?.number.map(next => next - last - 1 - stretches.size)
    for at, length in lengths {
      count = match rest {
        some(free) => {
          1
            + free * lengths[..=at].sum() / lengths.sum()
            - free * lengths[..at].sum() / lengths.sum()
        }
        none => density.pages_for(length)
      }

      for before in 0..length { numbers.push(last + 1 + count * before / length) }
      last += count
    }

    if @pages.get(index) is some(page) {
      last += 1
      expect page.number == last
      numbers.grow_to(page.range.end, last)
    }
  }

  (numbers, last)
}
