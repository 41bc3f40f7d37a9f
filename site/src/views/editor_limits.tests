// Typing a part's limits in its size, on the page.
import random
import test_tabs { BrowserTab, css, open_tab }
import ../chain { most_parts }
import ../page_helpers {
  copy_link, explanation, figures, headline, link_to, open_sheet, send_to_colleague,
}
import ../samples { knee, pin_in_hole }
import ../sheet { Measure, Row, Sheet }

with test_tabs

fn buttons(tab: BrowserTab) -> List<Text> { tab.texts(css(".limits button")) }

fn numbers(tab: BrowserTab, name: Str) -> List<Text> {
  Measure.all.map(measure => tab.value("{measure.label} of {name}"))
}

fn is_waiting(tab: BrowserTab) -> Bool {
  headline(tab) == "No answer yet"
    and explanation(tab) == "Size of Pin: Press Enter to use these limits."
}

test "Enter uses the limits, and one undo brings back what was typed" {
  tab = open_sheet(pin_in_hole)
  expect figures(tab)[0] == "−0.010 to 0.028" and buttons(tab) == []
  tab.type("Size of Pin", "12 -0.016/-0.034")
  expect is_waiting(tab) and buttons(tab) == ["Use 11.975 ±0.009"]
  expect tab.count(css(".advice, [aria-invalid=true]")) == 0
  tab.press("enter")
  expect numbers(tab, "Pin") == ["11.975", "0.009", "0.009"] and buttons(tab) == []
  expect headline(tab) == "Guaranteed to fit" and tab.is_focused("Size of Pin")
  expect figures(tab)[0] == "0.016 to 0.052" and figures(tab)[4] == "0.025"
  tab.click("Undo")
  expect numbers(tab, "Pin") == ["12 -0.016/-0.034", "0.010", "0.010"]
  expect buttons(tab) == ["Use 11.975 ±0.009"]
  tab.click("Redo")
  expect numbers(tab, "Pin") == ["11.975", "0.009", "0.009"]
}

test "the button uses the limits, however they're written" {
  typed = each("11.966/11.984", "11.984 / 11.966", "11,9660/11,9840", "12 −0.034/−0.016")
  tab = open_sheet(pin_in_hole)
  tab.type("Size of Pin", typed)
  tab.click("Use 11.975 ±0.009")
  expect numbers(tab, "Pin") == ["11.975", "0.009", "0.009"] and buttons(tab) == []
  expect headline(tab) == "Guaranteed to fit"
  expect figures(tab)[0] == "0.016 to 0.052" and figures(tab)[4] == "0.025"
  tab.click("Undo")
  expect numbers(tab, "Pin") == [typed, "0.010", "0.010"]
}

test "limits may be pasted with en dashes and special spaces, and wait as they were pasted" {
  pasted = each(
    "12 –0.016/–0.034",
    "12\u{a0}–0.016/–0.034",
    "12\u{2009}–0.016/–0.034",
    "12\u{202f}–0.016/–0.034",
    "11.966\u{a0}/\u{a0}11.984",
  )
  tab = open_sheet(pin_in_hole)
  tab.type("Size of Pin", pasted)
  tab.focus("Title")
  expect tab.value("Size of Pin") == pasted
  tab.click("Use 11.975 ±0.009")
  expect headline(tab) == "Guaranteed to fit" and figures(tab)[0] == "0.016 to 0.052"
}

test "an en dash is a minus in the other fields too, and never a range" {
  tab = open_sheet(pin_in_hole)
  tab.type("Smallest gap", "–0.010")
  tab.press("enter")
  expect headline(tab) == "Guaranteed to fit" and tab.value("Smallest gap") == "-0.010"
  tab.type("Over of Pin", "–0.010")
  expect tab.texts(css(".advice")) is [advice] and advice.starts_with("Over: This takes no sign.")
  tab.type("Over of Pin", "0.010")
  for typed in ["11.966–11.984", "1\u{2009}000 +0.1/0"] {
    tab.type("Size of Pin", typed)
    expect tab.count(css(".advice")) == 1 and buttons(tab) == []
  }
}

test "both limits may lie above the size" {
  tab = open_sheet(pin_in_hole)
  tab.type("Size of Pin", "12 +0.030/+0.012")
  tab.click("Use 12.021 ±0.009")
  expect numbers(tab, "Pin") == ["12.021", "0.009", "0.009"]
  expect headline(tab) == "Can't fit" and figures(tab)[0] == "−0.030 to 0.006"
}

test "a hole that's centered still opens the gap, and moves only the nominal gap" {
  tab = open_sheet(pin_in_hole)
  expect figures(tab)[4] == "0.000"
  tab.type("Size of Hole", each("12 +0.018/0", "12 +0.018/-0", "12/12.018"))
  tab.click("Use 12.009 ±0.009")
  expect tab.is_visible("Hole opens the gap")
  expect figures(tab)[0] == "−0.010 to 0.028" and figures(tab)[4] == "0.009"
}

test "limits that are an odd number of microns apart keep the worst case exact" {
  tab = open_sheet(pin_in_hole)
  tab.type("Size of Hole", "12 +0.025/0")
  tab.click("Use 12.012 +0.013 −0.012")
  expect numbers(tab, "Hole") == ["12.012", "0.013", "0.012"]
  expect figures(tab)[0] == "−0.010 to 0.035"
}

const below_zero: Text =
  "Its lower limit is below zero, which suits an offset but not a solid part."

fn cautions(tab: BrowserTab) -> List<Text> { tab.texts(css(".limits .caution")) }

test "limits that reach below zero have a caution until they're used" {
  (typed, label, written) = each(
    ("12 +0.018/-18", "Use 3.009 ±9.009", "3.009 9.009 9.009"),
    ("12 +0.018/-12.001", "Use 6.008 +6.010 −6.009", "6.008 6.010 6.009"),
    ("0 +0.010/-0.010", "Use 0.000 ±0.010", "0.000 0.010 0.010"),
  )
  tab = open_sheet(pin_in_hole)
  tab.type("Size of Pin", typed)
  expect buttons(tab) == [label] and cautions(tab) == [below_zero]
  tab.press("enter")
  expect numbers(tab, "Pin").join(" ") == written
  expect buttons(tab) == [] and not tab.is_visible(below_zero)
}

test "there's a caution just when there's a button and the typed lower limit is below zero" {
  set_time_limit(120s)
  var dice = random.new(each(1..=2))
  name = each("Hole", "Pin")
  tab = open_sheet(pin_in_hole)
  for _ in 0..20 {
    // Sizes of a few microns often put the lower limit, or the middle, on zero or next to it.
    (size, first, second) = (dice.below(4), dice.below(10) - 5, dice.below(10) - 5)
    deviations = [first, second].map(it => "{if it > 0 { "+" } else { "" }}{it}e-3")
    tab.type("Size of {name}", "{size}e-3 {deviations.join("/")}")
    has_button = 2 * size + first + second >= 0
    expect buttons(tab).size == if has_button { 1 } else { 0 }
    expect tab.is_visible(below_zero) == (has_button and size + min(first, second) < 0)
  }
}

test "no other slip is guessed at" {
  tab = open_sheet(pin_in_hole)
  for (typed, label) in [
    ("12 +0.018/-12", "Use 6.009 ±6.009"),
    ("12 +18/0", "Use 21.000 ±9.000"),
    ("12 -0.016/-0.034", "Use 11.975 ±0.009"),
  ] {
    tab.type("Size of Pin", typed)
    expect buttons(tab) == [label] and cautions(tab) == []
  }
}

test "limits replace a blank or a mistake in over and under" {
  tab = open_sheet(pin_in_hole)
  tab.click("Add a dimension")
  tab.type("Under of Dimension C", "x")
  tab.type("Size of Dimension C", "0 +0.010/-0.010")
  tab.click("Use 0.000 ±0.010")
  expect numbers(tab, "Dimension C") == ["0.000", "0.010", "0.010"]
  expect figures(tab)[0] == "−0.020 to 0.038"
  tab.type("Size of Dimension C", "0.02/0.02")
  tab.click("Use 0.020 ±0.000")
  expect headline(tab) == "Can't fit" and figures(tab)[0] == "−0.030 to 0.008"
}

test "anything else with a slash gets advice and no button, and Enter leaves it" {
  tab = open_sheet(pin_in_hole)
  for (typed, start) in [
    ("3/8", "That could be a fraction."),
    ("1 1/2", "A deviation needs a plus or a minus"),
    ("12 0.016/0.034", "A deviation needs a plus or a minus"),
    ("11.966/", "Type limits as"),
    ("11.966/11.975/11.984", "Type limits as"),
    ("-0.010/0.010", "A limit takes no sign."),
    ("11,966/11,984", "That comma could mark thousands"),
    ("0 -0.004/-0.010", "The middle of these limits can't be below zero."),
    ("10000 +0.020/0", "The middle of these limits can be at most 10000 mm."),
  ] {
    tab.type("Size of Pin", typed)
    tab.press("enter")
    expect tab.texts(css(".advice")) is [advice] and advice.starts_with("Size: {start}")
    expect buttons(tab) == [] and numbers(tab, "Pin") == [typed, "0.010", "0.010"]
    expect headline(tab) == "No answer yet"
  }
}

test "no other field takes limits" {
  field = each("Over of Pin", "Under of Pin", "Smallest gap", "Largest gap", "Finest tolerance")
  tab = open_sheet(pin_in_hole)
  if field == "Finest tolerance" { tab.click("Share tolerance") }
  tab.type(field, "0.010/0.020")
  tab.press("enter")
  expect tab.texts(css(".advice")) is [advice]
    and advice.ends_with("Enter a number of millimeters, such as 12.5.")
  expect buttons(tab) == [] and tab.value(field) == "0.010/0.020"
  expect tab.value("Size of Pin") == "12.000"
}

test "limits wait through leaving the field, Enter in another, a reload and a link" {
  tab = open_sheet(pin_in_hole)
  tab.type("Size of Pin", "11.966/11.984")
  tab.click("Name of A")
  tab.press_in(each("Over of Pin", "Size of Hole"), "enter")
  expect_waiting(tab)
  tab.reload()
  expect_waiting(tab)
  expect_waiting(send_to_colleague(tab))
}

fn expect_waiting(tab: BrowserTab) {
  expect numbers(tab, "Pin") == ["11.966/11.984", "0.010", "0.010"]
  expect buttons(tab) == ["Use 11.975 ±0.009"] and is_waiting(tab)
}

test "each row's button uses only its own limits" {
  tab = open_sheet(pin_in_hole)
  tab.type("Size of Pin", "11.966/11.984")
  tab.type("Size of Hole", "12/12.018")
  expect buttons(tab) == ["Use 12.009 ±0.009", "Use 11.975 ±0.009"]
  tab.click("Use 12.009 ±0.009")
  expect numbers(tab, "Hole") == ["12.009", "0.009", "0.009"]
  expect_waiting(tab)
}

test "a fixed part stays fixed, and nothing but its numbers and the nominal gap changes" {
  tab = open_sheet(knee)
  before = figures(tab)
  expect (before[0], before[2], before[4]) == ("0.005 to 0.465", "0.133 to 0.337", "0.125")
  tab.type("Size of Bearing", "15 0/-0.12")
  tab.press("enter")
  expect figures(tab)[..4] == before[..4] and figures(tab)[4] == "0.185"
  expect tab.is_checked("Fixed: Bearing")
  var after = copy knee
  (after.rows[4].size, after.rows[4].over, after.rows[4].under) = ("14.940", "0.060", "0.060")
  expect copy_link(tab) == link_to(after)
}

test "on a phone, the limits and the button are whole, and the keypad is still the numbers" {
  set_time_limit(120s)
  tab = open_sheet(pin_in_hole)
  tab.resize(each(320, 390), 740)
  for (typed, label) in [
    ("12 -0.016/-0.034", "Use 11.975 ±0.009"),
    ("9999.000 +9999.001 / -9999.000", "Use 9999.000 +9999.001 −9999.000"),
  ] {
    tab.type("Size of Pin", typed)
    expect tab.texts(css(".limits > *")) == [typed, label]
    expect not tab.overflows_horizontally(css("html, .limits, .limits > *"))
    place = tab.bounding_box(label)
    expect place.height >= 44.0
    expect not tab.bounding_boxes(css(".rows input, .actions")).any(other => other.overlaps(place))
  }

  expect tab.attribute("Size of Pin", "inputmode") == "decimal"
}

test "the caution is whole on a phone, and is left out of print with its button" {
  set_time_limit(120s)
  tab = open_sheet(pin_in_hole)
  width = each(320, 390)
  tab.resize(width, 740)
  tab.type("Size of Pin", "12 +0.018/-18")
  place = tab.bounding_box(css(".limits .caution"))
  expect place.x >= 0.0 and place.x + place.width <= F64(width)
  expect not tab.overflows_horizontally(css("html, .limits, .limits > *"))
  expect not tab.bounding_boxes(css(".rows input, .rows button")).any(it => it.overlaps(place))
  tab.set_printing(true)
  expect buttons(tab) == [] and cautions(tab) == []
}

test "a double click on the button does nothing to the next row" {
  set_time_limit(120s)
  tab = open_sheet(pin_in_hole)
  (typed, label) = each(("12/12.018", "Use 12.009 ±0.009"), ("12 +0.018/-18", "Use 3.009 ±9.009"))
  tab.resize(each(1200, 1280), 800)
  tab.type("Size of Hole", typed)
  tab.hover(label)
  place = tab.bounding_box(label)
  tab.click(label)
  expect not tab.bounding_boxes(css(".rows button, .fixed")).any(other => other.overlaps(place))
}

test "a full sheet of the widest limits is still exact once they've been used" {
  set_time_limit(120s)
  rows = List.filled_by(most_parts, id => Row { id, size: "10000 +9999.999/-10000" })
  tab = open_sheet(Sheet { rows, smallest_gap: "-5000", largest_gap: "5000" })
  expect buttons(tab) == List.filled(most_parts, "Use 9999.999 +10000.000 −9999.999")
  for row in rows { tab.press_in("Size of {row.title()}", "enter") }
  expect buttons(tab) == [] and figures(tab)[0] == "−1039999.948 to 0.000"
}
