fn page_at(start: u8) -> Cut {
  Cut { start, end: Size(start) + 1, height: 1, room: start, lines: proof_only([]) }
}

test "pages that are added in any order are kept in reading order, and counted once" (
  starts: List<u8>,
) {
  var pages = Pages.new(), model = List<u8>()
  for start in starts {
    index = pages.index_for(start)
    expect index == model.count(other => other < start)
    if not model.has(start) {
      pages.insert(index, [page_at(start)])
      model.insert(index, start)
    }

    expect List.filled_by(pages.count(), at => Int(pages.at(at).start)) == model.map(at => Int(at))
    expect pages.length == model.size and pages.room == model.sum(at => Int(at))
  }
}

test "several pages can be added at once" {
  var pages = Pages.new()
  pages.insert(0, [page_at(0), page_at(3)])
  pages.insert(1, [page_at(1), page_at(2)])
  expect List.filled_by(4, at => Int(pages.at(at).start)) == [0, 1, 2, 3]
}
