// What goes on paper, and so into the design record.
import random
import test_tabs { BrowserTab, css, open_tab }
import ./examples
import ./page_helpers { fixed_parts, open_sheet }
import ./samples
import ./sheet { Measure, Sheet }

with test_tabs

// A sheet of A4 is this many pixels wide inside its margins, and one of US Letter this many high.
const paper_width = 718
const paper_height = 980

fn printed(sheet: Sheet) -> BrowserTab {
  tab = open_sheet(sheet)
  tab.resize(paper_width, paper_height)
  tab.set_printing(true)
  tab
}

test "a long title is printed whole, once, on the first page, and covers nothing" {
  set_time_limit(120s)
  title = "Hip stem fatigue fixture to ISO 7206-4, with the 12/14 taper adapter and new load cell, revision C"
  tab = printed(Sheet { ..examples.fixture, title })
  expect tab.texts(css(".top > *")) == ["Will the Parts Fit?", title]
  place = tab.bounding_box(css(".printed-title"))
  expect place.x + place.width <= F64(paper_width) and place.y + place.height <= F64(paper_height)
  expect not tab.overflows_horizontally(css(".printed-title"))
  expect not tab.bounding_boxes(css("h1, main")).any(other => other.overlaps(place))

  tab.set_printing(false)
  expect tab.value("Title") == title and not tab.is_visible(css(".printed-title"))
}

test "a printed title never has the menu's number" {
  set_time_limit(120s)
  (title, shown) = each(("Implant test fixture", "Implant test fixture"), ("", "Untitled stack-up"))
  expect printed(Sheet { title }).texts(css(".printed-title")) == [shown]
}

test "the printout shows which parts are fixed, under a heading" {
  set_time_limit(120s)
  tab = printed(samples.knee)
  expect fixed_parts(tab) == ["Load cell", "Bearing"]
  expect tab.texts(css(".headings .fixed")) == ["Fixed"]
  heading = tab.bounding_box(css(".headings .fixed"))
  marks = tab.bounding_boxes(css(".fixed input"))
  expect marks.size == 6 and heading.x + heading.width <= F64(paper_width)
  expect marks.all(it => heading.x <= it.x and it.x + it.width <= heading.x + heading.width)
}

test "limits that haven't been used are printed whole, without their button" {
  set_time_limit(120s)
  var typed = copy samples.pin_in_hole
  typed.rows[1].size = "11.966/11.984"
  tab = printed(typed)
  expect tab.texts(css(".limits > *")) == ["11.966/11.984"]
  tab.set_printing(false)
  expect tab.texts(css(".limits > *")) == ["11.966/11.984", "Use 11.975 ±0.009"]
}

// Some of these words are longer than a line.
fn random_words(edit dice: random.Rng) -> Text {
  List
    .filled_by(5 + dice.below(10), _ => "W{dice.below(100)}".repeat(1 + dice.below(6).pow(2)))
    .join(" ")
}

// A field cuts off what doesn't fit in it, so only the page's text counts here.
test "whatever is typed is somewhere on the printout in full" {
  set_time_limit(120s)
  var dice = random.new(each(1..=3)), typed = copy examples.fixture
  typed.title = random_words(edit dice)
  (typed.smallest_gap, typed.largest_gap) = ("4999.998", "4999.999")
  for edit row in typed.rows {
    row.name = random_words(edit dice)
    for measure in Measure.all { row.enter(measure, "{1000 + dice.below(9000)}.125") }
  }

  tab = printed(typed)
  words = css(".top > *, .ranking .name")
  expect tab.texts(words).has(typed.title)
  expect tab.texts(css(".required .bar span")) == [typed.smallest_gap, typed.largest_gap]
  for row in typed.rows {
    expect tab.texts(words).has(row.name)
    expect Measure.all.all(measure => tab.has_text(css(".blueprint"), row.entry(measure)))
  }

  expect not tab.overflows_horizontally(words) and not tab.overflows_horizontally(css("html"))
}
