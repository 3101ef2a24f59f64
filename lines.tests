fn lines_at(starts: [Size]) -> List<Line> { starts.map(start => Line { start, height: 1 }) }

fn queue_of(heights: [Height]) -> Queue {
  var queue = Queue.new()
  for height in heights { queue.push_far([Strip { length: 1, height }]) }
  queue
}

// How many lines each page takes.
fn page_sizes(heights: [Height], limit: Height, direction: Direction = :forward) -> List<Int> {
  var queue = queue_of(heights), sizes = List<Int>()
  while queue.length > 0 { sizes.push(queue.take_page(limit, direction).length) }
  sizes
}

test "the last line takes the position at the end of its block" {
  expect strips_of(lines_at([0, 4, 9]), 12).map(strip => strip.length) == [4, 5, 4]
}

test "a block may end with an empty line, and an empty block needs none" {
  expect strips_of(lines_at([0, 4]), 4).map(strip => strip.length) == [4, 1]
  expect strips_of([], 0) == [Strip { length: 1, height: 0 }]
}

test "lines that would skip or repeat text are refused" {
  expect strips_of([], 1) fails :no_lines
  expect strips_of(lines_at([1]), 5) fails :first_is_not_at_zero
  expect strips_of(lines_at([0, 3, each(2, 3)]), 5) fails :out_of_order(2)
  expect strips_of(lines_at([0, 6]), 5) fails :past_the_end(1)
}

test "a page takes as many lines as fit" { expect page_sizes([4, 6, 5, 6, 4], 10) == [2, 1, 2] }

test "a line that's too tall gets a page to itself" {
  expect page_sizes([1, 11, 11, 1], 10) == [1, 1, 1, 1]
}

test "lines with no height stay with the next visible one, and never make a page of their own" {
  expect page_sizes([0, 11, 0, 10, 0], 10) == [2, 3]
  expect page_sizes([0, 11, 0, 10, 0], 10, :back) == [3, 2]
}

type Small = Int where 0 <= it <= 9

test "a tally counts the pages that would be taken" (
  heights: List<Small>,
  limit: Small,
  most: Small,
) {
  var queue = Queue.new(), tally = Tally.new(limit)
  for height in heights {
    queue.push_far([Strip { length: 1, height }])
    tally.count(queue, most)
  }

  expect tally.pages == min(page_sizes(heights.map(height => Height(height)), limit).size, most + 1)
}
