// What goes on paper, and so into the design record.
import test_tabs { BrowserTab, css, open_tab }
import ./examples
import ./link
import ./sheet { Sheet }

with test_tabs

// A sheet of A4 is this many pixels wide inside its margins, and one of US Letter this many high.
const paper_width = 718
const paper_height = 980

fn printed(shared: Sheet) -> BrowserTab {
  tab = open_tab("/#{link.fragment_for(shared)}")
  tab.resize(paper_width, paper_height)
  tab.set_printing(true)
  tab
}

test "a long title is printed whole, once, on the first page, and covers nothing" {
  set_time_limit(120s)
  title = "Hip stem fatigue fixture to ISO 7206-4, with the 12/14 taper adapter and new load cell, revision C"
  tab = printed(Sheet { ..examples.fixture, title })
  expect tab.texts(css(".top > *")) == ["Will the Parts Fit?", title]
  place = tab.bounding_box(css(".printed-title"))
  expect place.x + place.width <= F64(paper_width) and place.y + place.height <= F64(paper_height)
  expect not tab.overflows_horizontally(css(".printed-title"))
  expect not tab.bounding_boxes(css("h1, main")).any(other => other.overlaps(place))

  tab.set_printing(false)
  expect tab.value("Title") == title and not tab.is_visible(css(".printed-title"))
}

test "a printed title never has the menu's number" {
  set_time_limit(120s)
  (title, shown) = each(("Implant test fixture", "Implant test fixture"), ("", "Untitled stack-up"))
  expect printed(Sheet { title }).texts(css(".printed-title")) == [shown]
}
