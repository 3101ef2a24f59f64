// Why a turn forgets no page that's needed to come back. It's a lemma so that it's proved just
// once, and not for each function that measures.

part of midpage

proof fn turn_keeps_pages(earlier: Pager, later: Pager, chapter: Size, position: Size) {
  require identical(earlier.outline, later.outline) and chapter < later.outline.chapters.size
  require position < later.outline.chapters[chapter].end()
  require chapter != earlier.chapter or earlier.cut().start - 1 <= position <= earlier.cut().end
  require every other: Size {
    other == chapter or identical(later.runs.get(other), earlier.runs.get(other))
  }

  require if earlier.runs.get(chapter) is some(run) and run.reaches(position) {
    later.runs.has(chapter) and later.runs[chapter].has_every_page_of(run)
  } else {
    identical(later, earlier)
      or (later.chapter == chapter and later.cut().start <= position < later.cut().end)
  }

  claim later.remembers(earlier.page_id()) and later.keeps_pages_of(earlier)

  prove earlier.remembers(earlier.page_id())
  prove if chapter == earlier.chapter { earlier.runs[chapter].reaches(position) }
  prove if later.chapter == chapter
      and later.cut().start <= position < later.cut().end
      and earlier.remembers(later.page_id()) {
    earlier.runs[chapter].reaches(position)
  }
}
