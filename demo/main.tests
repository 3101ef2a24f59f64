import system { FakeLog, FakeStdout }

test "the saved paragraph tops both sizes, and turning back reaches its chapter's heading" {
  var stdout = FakeStdout.new()
  code = with Console = edit stdout, Log = FakeLog.new() { main() }
  output = stdout.out.utf8_lossy()
  expect code == 0
  expect output.count("-+\n| (10) ") == 2 and output.count("-+\n| CHAPTER 500 ") == 1
  expect output.ends_with("Next time, open chapter 499, block 0, offset 0.\n")
}

test "wrapping breaks at spaces, and counts columns and not bytes" {
  expect wrap("café au lait", 7).map(line => Int(line.start)) == [0, 9]
}
