import test_tabs { BrowserTab, css, open_tab }
import ./chain { most_parts }
import ./examples
import ./page_helpers { explanation, figures, headline, open_sheet }
import ./sheet { Row, Sheet }

with test_tabs

test "the page opens on a fixture that fits only statistically" {
  tab = open_tab("/")
  expect headline(tab) == "Likely to fit, but not guaranteed"
  expect explanation(tab)
    == "The likely spread fits, but parts made within tolerance can still leave a gap that's 10 µm too tight."

  // The nearer limit is 5.7 standard deviations away, which is 5 in a billion.
  expect figures(tab) == [
    "0.050 to 0.230", "10 µm too tight",
    "0.098 to 0.182", "38 µm to spare",
    "0.100", "Under 1 in a million",
  ]
  expect tab.texts(css(".figures .out")) == ["10 µm too tight"]
}

test "the verdict follows the required gap, to the micron" {
  tab = open_tab("/")
  tab.type("Smallest gap", "0.05")
  tab.type("Largest gap", "0.23")
  expect headline(tab) == "Guaranteed to fit" and figures(tab)[5] == "None"
  expect explanation(tab)
    == "Any parts made within tolerance leave a gap of 0.050 to 0.230 mm, so every assembly fits."
  tab.type("Largest gap", "0.229")
  expect headline(tab) == "Likely to fit, but not guaranteed"
  tab.type("Largest gap", "0.14")
  expect headline(tab) == "Too many won't fit" and figures(tab)[5] == "About 50%"
  expect explanation(tab) == "Even the likely spread reaches a gap that's 42 µm too loose."
}

test "each field moves the limit that it should" {
  tab = open_tab("/")
  tab.type("Over of Load cell", "0.013")
  expect figures(tab)[0] == "0.047 to 0.230"
  tab.type("Under of Load cell", "0.037")
  expect figures(tab)[0] == "0.047 to 0.237"
  tab.type("Size of Load cell", "14.3")
  expect figures(tab)[0] == "−0.253 to −0.063"
  expect headline(tab) == "Can't fit" and figures(tab)[5] == "All"
  expect explanation(tab).starts_with("At best, the gap is still 123 µm too tight.")
}

test "turning a part round adds it where it was taken away" {
  tab = open_tab("/")
  tab.click("Load cell closes the gap")
  expect figures(tab)[0] == "28.030 to 28.210"
  expect explanation(tab).starts_with("At best, the gap is still 27,780 µm too loose.")
  tab.click("Load cell opens the gap")
  expect figures(tab)[0] == "0.050 to 0.230"
}

test "a mistake takes the answer away until it's mended" {
  tab = open_tab("/")
  tab.type("Under of Platen", "-0.01")
  expect headline(tab) == "No answer yet" and figures(tab) == []
  expect tab.texts(css(".advice"))
    == ["Under: This takes no sign. Type limits in Size, as 12 −0.016/−0.034 or 11.966/11.984."]
  expect tab.attribute("Under of Platen", "aria-invalid") == "true"
  tab.type("Under of Platen", "0.01")
  expect figures(tab)[0] == "0.050 to 0.230" and tab.count(css(".advice")) == 0
}

test "a negative size is pointed to the direction" {
  tab = open_tab("/")
  tab.type("Size of Platen", "-8")
  expect explanation(tab).ends_with("Its direction says whether it opens or closes the gap.")
}

test "limits that are the wrong way round are pointed out" {
  tab = open_tab("/")
  tab.type("Smallest gap", "0.3")
  expect explanation(tab) == "Largest gap: That can't be less than the smallest gap."
  expect tab.count(css(".advice")) == 1
}

test "a new row has to be filled in before there's an answer" {
  tab = open_tab("/")
  tab.click("Add a dimension")
  expect tab.is_focused("Name of G")
  tab.type("Name of G", "Foil")
  tab.type("Size of Foil", "0.02")
  tab.type("Over of Foil", "0.001")
  expect explanation(tab) == "Under of Foil: Enter a number of millimeters."
  tab.type("Under of Foil", "0")
  expect figures(tab)[0] == "0.029 to 0.210"
  tab.click("Remove Foil")
  expect figures(tab)[0] == "0.050 to 0.230"
}

test "leaving a field shows how it was read, and leaves a mistake as it was typed" {
  tab = open_tab("/")
  tab.type("Over of Platen", ",02")
  expect tab.value("Over of Platen") == ",02"
  tab.type("Under of Platen", "0.0125")
  tab.type("Smallest gap", "-.1")
  tab.press("enter")
  expect tab.value("Over of Platen") == "0.020" and tab.value("Smallest gap") == "-0.100"
  expect tab.value("Under of Platen") == "0.0125"
}

test "a half-typed number is left alone during a look at another window" {
  field = each("Size of Platen", "Over of Platen", "Under of Platen", "Smallest gap", "Largest gap")
  tab = open_tab("/")
  tab.type(field, "1")

  // A browser sends these when its tab or window is left, though the field keeps the caret.
  for event in ["change", "blur"] { tab.fire_event(field, event) }
  expect tab.value(field) == "1"
  tab.focus(each("Title", "Size of Load cell"))
  expect tab.value(field) == "1.000"
}

test "the page and the solver fit a phone, and the verdict stays by the fields" {
  tab = open_tab("/")
  tab.resize(360, 740)
  tab.type("Smallest gap", "0.05")
  expect tab.texts(css(".reminder")) == ["Guaranteed to fit"]
  expect not tab.overflows_horizontally(css("html"))
  expect not tab.overflows_horizontally(css(".ranking"))
  tab.click("Solve Load cell")
  expect not tab.overflows_horizontally(css("dialog"))
}

test "the longest chain of the largest parts is still exact" {
  set_time_limit(120s)
  rows =
    List.filled_by(most_parts, id => Row { id, size: "10000", over: "9999.999", under: "10000" })
  sheet = Sheet { rows, smallest_gap: "-5000", largest_gap: "5000" }
  tab = open_sheet(sheet)

  // The squares add up to 52 × 19,999,999², which is more than a float can hold exactly.
  expect figures(tab)[0] == "−1039999.948 to 0.000"
  expect figures(tab)[2] == "−592110.996 to −447888.952"
  expect tab.count(css(".ranking .name")) == most_parts and tab.is_disabled("Add a dimension")
}

test "removing every row leaves a page that says what to do" {
  tab = open_tab("/")
  for row in examples.fixture.rows { tab.click("Remove {row.name}") }
  expect explanation(tab) == "Add the dimensions that lead from one side of the gap to the other."
}

test "no run of clicks and keys breaks the page" {
  set_time_limit(120s)
  open_tab("/").run_random_steps(80)
}
