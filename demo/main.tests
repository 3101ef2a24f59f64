import system { FakeLog, FakeStdout }

test "the saved paragraph tops both sizes, and turning back reaches its chapter's heading" {
  var stdout = FakeStdout.new()
  code = with Console = edit stdout, Log = FakeLog.new() { main() }
  output = stdout.out.utf8_lossy()
  expect code == 0
  expect output.count("-+\n| (10) ") == 2 and output.count("-+\n| CHAPTER 500 ") == 1
  expect output.contains("Next time, open chapter 499, block 53, offset 59.\n")
}

test "the footer counts down to the chapter's listed number, and has it again after a jump" {
  var stdout = FakeStdout.new()
  _ = with Console = edit stdout, Log = FakeLog.new() { main() }
  output = stdout.out.utf8_lossy()
  numbers = output.lines().filter_map(line => (try line.strip_prefix("Page ~")).cut(' ').0.to_int())
  expect numbers == [14974, 19965, 19964, 19963, 19962, 19961, 20000, 19981]
  expect output.contains("  CHAPTER 500 ... 19961\n  CHAPTER 501 ... 20001\n")
  expect output.contains("Came back: Page ~19961 of ")
}

test "the book opens again at the number that it was closed at" {
  var stdout = FakeStdout.new()
  _ = with Console = edit stdout, Log = FakeLog.new() { main() }
  output = stdout.out.utf8_lossy()
  expect output.contains("Read on: Page ~19981 of ")
  expect output.ends_with("-+\nPage ~19981 of ~39999\n\n")
}

test "the saved number is only passed for the screen that it was saved at" {
  chapters = List.filled_by(3, write_chapter)
  book = Book.new(chapters.map(blocks => blocks.map(text => Size(text.size))))
  saved_at = Screen { width: 32, height: 6 }
  bookmark = Bookmark { anchor: Place { chapter: 2 }, page_number: 777, screen: saved_at }

  screen = each(saved_at, Screen { width: 64, height: 4 })
  var stdout = FakeStdout.new()
  with Console = edit stdout { reopen(book, chapters, bookmark, screen) }
  expect stdout.out.utf8_lossy().contains("Page ~777 of ") == (screen == saved_at)
}

test "wrapping breaks at spaces, and counts columns and not bytes" {
  expect wrap("café au lait", 7).map(line => Int(line.start)) == [0, 9]
}

// The rows that are drawn on all of a chapter's pages, without the padding around them.
fn rows_drawn(paragraphs: List<Text>, screen: Screen) -> List<Text> {
  chapters: List<List<Text>> = [paragraphs]
  book = Book.new([paragraphs.map(text => Size(text.size))])
  var pager = Pager.open(book, Place { chapter: 0 }, screen, request => measure(chapters, request))
  var rows = List<Text>()
  loop {
    var stdout = FakeStdout.new()
    with Console = edit stdout { draw("Page", pager, chapters) }
    output = stdout.out.utf8_lossy()
    for row in output.lines()[2..2 + pager.page().height] { rows.push(row.trim_chars("|").trim()) }
    if not pager.next(request => measure(chapters, request)) { return rows }
  }
}

test "an empty paragraph keeps its row" {
  expect rows_drawn(["one", "", "two"], Screen { width: 9, height: 3 }) == ["one", "", "two"]
}

test "a word that's wider than the screen is still drawn" {
  expect rows_drawn(["a ferryman"], Screen { width: 5, height: 3 }) == ["a", "ferryman"]
}

type Extent = Int where 0 <= it <= 9

test "each line of a chapter is drawn once, in order" (
  word_lengths: List<List<Extent>>,
  width: Extent,
  height: Extent,
) {
  var paragraphs: List<Text> = ["CHAPTER 1"]
  for lengths in word_lengths {
    paragraphs.push(lengths.map(length => "{length}".repeat(length)).join(" "))
  }

  var rows = List<Text>()
  for text in paragraphs {
    breaks = wrap(text, width).map(line => line.start) + [Size(text.size)]
    for index in 1..breaks.size { rows.push(text[breaks[index - 1]..breaks[index]].trim()) }
  }

  expect rows_drawn(paragraphs, Screen { width, height }) == rows
}
