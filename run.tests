import ./helpers { extent, one_line, short_blocks }

fn run_around(position: Size) -> Run {
  chapter = Frozen.of(Chapter.new(0, short_blocks(100)))
  Run.around(chapter, Screen { width: 10, height: 10 }, position, one_line)
}

fn unused(_request: Request) -> List<Line> { panic("nothing should be measured") }

test "a run starts with the position's line at the top of its page" {
  expect extent(run_around(555).page()) == (550, 650, 10)
}

test "near a chapter's start, the position is on the page that paging forward would give it" {
  expect extent(run_around(155).page()) == (100, 200, 10)
}

test "a chapter's last position is at the bottom of its page" {
  expect extent(run_around(999).page()) == (900, 1000, 10)
}

test "a run reaches one position past each end, within its chapter" {
  run = run_around(555)
  expect run.reaches(549) and run.reaches(650)
  expect not run.reaches(548) and not run.reaches(651) and not run_around(999).reaches(1000)
}

test "pages are remembered, and aren't measured again" {
  var run = run_around(555)
  run.turn_to(549, one_line)
  run.turn_to(650, one_line)
  run.turn_to(450, unused)
  expect extent(run.page()) == (450, 550, 10)
  run.turn_to(749, unused)
  expect extent(run.page()) == (650, 750, 10)
}
