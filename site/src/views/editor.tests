// The fields and the Fixed marks. Limits that are typed in a size are in editor_limits.tests.
import test_tabs { css, open_tab }
import ../page_helpers {
  Arrival, explanation, figures, fixed_parts, headline, open_older_knee, open_sheet,
}
import ../samples { knee }

with test_tabs

test "each field moves the limit that it should" {
  tab = open_tab("/")
  tab.type("Over of Load cell", "0.013")
  expect figures(tab)[0] == "0.047 to 0.230"
  tab.type("Under of Load cell", "0.037")
  expect figures(tab)[0] == "0.047 to 0.237"
  tab.type("Size of Load cell", "14.3")
  expect figures(tab)[0] == "−0.253 to −0.063"
  expect headline(tab) == "Can't fit" and figures(tab)[5] == "All"
  expect explanation(tab).starts_with("At best, the gap is still 123 µm too tight.")
}

test "turning a part round adds it where it was taken away" {
  tab = open_tab("/")
  tab.click("Load cell closes the gap")
  expect figures(tab)[0] == "28.030 to 28.210"
  expect explanation(tab).starts_with("At best, the gap is still 27,780 µm too loose.")
  tab.click("Load cell opens the gap")
  expect figures(tab)[0] == "0.050 to 0.230"
}

test "a mistake takes the answer away until it's mended" {
  tab = open_tab("/")
  tab.type("Under of Platen", "-0.01")
  expect headline(tab) == "No answer yet" and figures(tab) == []
  expect tab.texts(css(".advice"))
    == ["Under: This takes no sign. Type limits in Size, as 12 −0.016/−0.034 or 11.966/11.984."]
  expect tab.attribute("Under of Platen", "aria-invalid") == "true"
  tab.type("Under of Platen", "0.01")
  expect figures(tab)[0] == "0.050 to 0.230" and tab.count(css(".advice")) == 0
}

test "a negative size is pointed to the direction" {
  tab = open_tab("/")
  tab.type("Size of Platen", "-8")
  expect explanation(tab).ends_with("Its direction says whether it opens or closes the gap.")
}

test "limits that are the wrong way round are pointed out" {
  tab = open_tab("/")
  tab.type("Smallest gap", "0.3")
  expect explanation(tab) == "Largest gap: That can't be less than the smallest gap."
  expect tab.count(css(".advice")) == 1
}

test "a new row has to be filled in before there's an answer" {
  tab = open_tab("/")
  tab.click("Add a dimension")
  expect tab.is_focused("Name of G")
  tab.type("Name of G", "Foil")
  tab.type("Size of Foil", "0.02")
  tab.type("Over of Foil", "0.001")
  expect explanation(tab) == "Under of Foil: Enter a number of millimeters."
  tab.type("Under of Foil", "0")
  expect figures(tab)[0] == "0.029 to 0.210"
  tab.click("Remove Foil")
  expect figures(tab)[0] == "0.050 to 0.230"
}

test "leaving a field shows how it was read, and leaves a mistake as it was typed" {
  tab = open_tab("/")
  tab.type("Over of Platen", ",02")
  expect tab.value("Over of Platen") == ",02"
  tab.type("Under of Platen", "0.0125")
  tab.type("Smallest gap", "-.1")
  tab.press("enter")
  expect tab.value("Over of Platen") == "0.020" and tab.value("Smallest gap") == "-0.100"
  expect tab.value("Under of Platen") == "0.0125"
}

test "a half-typed number is left alone during a look at another window" {
  field = each("Size of Platen", "Over of Platen", "Under of Platen", "Smallest gap", "Largest gap")
  tab = open_tab("/")
  tab.type(field, "1")

  // A browser sends these when its tab or window is left, though the field keeps the caret.
  for event in ["change", "blur"] { tab.fire_event(field, event) }
  expect tab.value(field) == "1"
  tab.focus(each("Title", "Size of Load cell"))
  expect tab.value(field) == "1.000"
}

test "an older stack-up has nothing fixed, and fixing a part changes no figure" {
  tab = open_older_knee(each(Arrival.by_link, :by_old_save))
  before = figures(tab)
  expect fixed_parts(tab) == [] and before[0] == "0.005 to 0.465"
  tab.click("Fixed: Load cell")
  tab.click("Fixed: Bearing")
  expect fixed_parts(tab) == ["Load cell", "Bearing"] and figures(tab) == before
}

test "a new row isn't fixed, and each mark is a step to undo" {
  tab = open_sheet(knee)
  tab.click("Fixed: Shim")
  tab.click("Fixed: Bearing")
  expect fixed_parts(tab) == ["Load cell", "Shim"]
  tab.click("Undo")
  expect fixed_parts(tab) == ["Load cell", "Bearing", "Shim"]
  tab.click("Undo")
  expect fixed_parts(tab) == ["Load cell", "Bearing"]
  tab.click("Add a dimension")
  expect not tab.is_checked("Fixed: Dimension G")
}

test "a fixed part can still be solved, and stays fixed" {
  tab = open_sheet(knee)
  for name in ["Pocket", "Base plate", "Holder", "Shim"] { tab.click("Fixed: {name}") }
  tab.click("Solve Shim")
  tab.click("Use 5.600 +0.135 −0.015")
  expect tab.value("Over of Shim") == "0.135" and fixed_parts(tab).size == 6
}

test "on a phone, each mark has its word, and covers nothing" {
  set_time_limit(120s)
  tab = open_sheet(knee)
  tab.resize(each(320, 360), 740)
  expect tab.texts(css(".rows .fixed span")) == List.filled(6, "Fixed")
  others = tab.bounding_boxes(css(".rows button, .name input, .length"))
  for mark in tab.bounding_boxes(css(".fixed > *")) {
    expect not others.any(other => other.overlaps(mark))
  }

  expect not tab.overflows_horizontally(css("html"))
}
