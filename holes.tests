import ./helpers { longest_book }

// Holes of 100 points with these spare numbers, and a page of 10 points after each.
fn holes_with(spares: [Int]) -> Holes {
  var holes = Holes.new()
  for index, spare in spares {
    holes.fill(index * 110 + 100, index * 110 + 110, 2, :near(spare))
  }

  holes
}

fn spares_of(holes: Holes) -> List<Int> { holes.list.map(hole => Int(hole.spare)) }

test "a jump into the tail stores a hole, and a turn into it doesn't" {
  var holes = holes_with([7, -1])
  holes.fill(220, 230, 1, :forward)
  expect holes.list == [Hole { start: 0, end: 100, spare: 7 }, Hole { start: 110, end: 210 }]
  expect holes.tail_start == 230
}

test "a hole's spare numbers are shared by length, and rounded down" {
  hole = Hole { start: 10, end: 20, spare: 3 }
  expect List.filled_by(11, at => Int(hole.spare_before(10 + at)))
    == [0, 0, 0, 0, 1, 1, 1, 2, 2, 2, 3]
  expect Hole { start: 0, end: longest_book, spare: longest_book }.spare_before(1 << 55) == 1 << 55
}

test "turns forward take the nearest spare numbers after them, and none from before" {
  var holes = holes_with([5, 1, 0, 1, 1])
  spares = List.filled_by(4, turn => {
    holes.fill(110 + turn, 111 + turn, 1, :forward)
    spares_of(holes)
  })

  expect spares == [[5, 0, 0, 1, 1], [5, 0, 0, 0, 1], [5, 0, 0, 0, 0], [5, 0, 0, 0, 0]]
}

test "turns back take the nearest spare numbers before them, and then those after" {
  var holes = holes_with([1, 0, 1, 0, 2])
  spares = List.filled_by(4, turn => {
    holes.fill(319 - turn, 320 - turn, 1, :back)
    spares_of(holes)
  })

  expect spares == [[1, 0, 0, 0, 2], [0, 0, 0, 0, 2], [0, 0, 0, 0, 1], [0, 0, 0, 0, 0]]
}

test "a hole that closes passes its spare numbers on in the direction of the turn" {
  (at, aim, spares) = each<(Int, Aim, List<Int>)>(
    (1, :forward, [1, 6]),
    (2, :forward, [1, 2]),
    (1, :back, [3, 4]),
    (0, :back, [3, 4]),
  )

  var holes = holes_with([1, 2, 4])
  holes.fill(at * 110, at * 110 + 100, 0, aim)
  expect spares_of(holes) == spares
}

test "a jump splits a hole's spare numbers as near to its aim as it can" {
  (wanted, spares) = each<(Int, List<Int>)>((-1, [0, 5, 3]), (2, [2, 3, 3]), (9, [5, 0, 3]))
  var holes = holes_with([7, 3])
  holes.fill(40, 50, 2, :near(wanted))
  expect spares_of(holes) == spares
}

test "a jump that finds too few numbers takes them only from later holes" {
  var holes = holes_with([4, 1, 3])
  holes.fill(150, 160, 2, :near(1))
  expect spares_of(holes) == [4, 0, 0, 2]
}

test "a jump that joins later pages takes no numbers from earlier holes either" {
  var holes = holes_with([4, 0, 3])
  holes.fill(200, 210, 2, :near(0))
  expect spares_of(holes) == [4, 0, 1]
}

test "counting a hole afresh leaves the other holes' numbers, even if it had none to spare" {
  (had, spare) = (each(0, 9), each(0, 4))
  var holes = holes_with([5, had, 3])
  holes.fill_afresh(1, 120, spare)
  expect spares_of(holes) == [5, spare, 3] and holes.list[1].start == 120
}

type Spare = Int where 0 <= it <= 3

data Step { hole: u8, before: Spare, after: Spare, parts: Spare, is_turn: Bool }

test "knowing which holes are tight changes no number" (spares: List<Spare>, steps: List<Step>) {
  var holes = holes_with(spares.map(spare => Int(spare)) + [0, 3, 0, 0, 1, 0, 3])
  for step in steps {
    hole = holes.list.get(Int(step.hole) % max(holes.list.size, 1)) else return
    start = hole.start + (hole.end - hole.start) * (step.before / 2) / 2
    end = hole.end - (hole.end - start) * (step.after / 2) / 2
    aim: Aim = if step.is_turn and end == hole.end { :back } else { :near(1) }

    var forgetful = copy holes
    forgetful.reset_tight(0)
    forgetful.fill(start, end, step.parts, aim)
    holes.fill(start, end, step.parts, aim)
    expect holes.list == forgetful.list
  }
}
