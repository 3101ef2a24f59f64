// Why a place that's on screen is on no other remembered page.

part of midpage

internal proof fn place_has_one_page(earlier: Pager, later: Pager, place: Place) {
  require later.has_book_of(earlier) and later.keeps_pages_of(earlier)
  require earlier.shows(place) and later.shows(place)
  claim later.page_id() == earlier.page_id()

  if later.outline.position_of(place) is some(position) {
    only_page_with(later.layouts[later.chapter], position, later.current)
  }
}
