import test_tabs { css, open_tab }
import ./chain { most_parts }
import ./examples
import ./page_helpers { explanation, figures, headline, open_example, open_sheet }
import ./sheet { Row, Sheet }

with test_tabs

test "the page opens on a fixture that fits only statistically" {
  tab = open_tab("/")
  expect headline(tab) == "Likely to fit, but not guaranteed"
  expect explanation(tab)
    == "The likely spread fits, but parts made within tolerance can still leave a gap that's 10 µm too tight."

  // The nearer limit is 5.7 standard deviations away, which is 5 in a billion.
  expect figures(tab) == [
    "0.050 to 0.230", "10 µm too tight",
    "0.098 to 0.182", "38 µm to spare",
    "0.100", "Under 1 in a million",
  ]
  expect tab.texts(css(".figures .out")) == ["10 µm too tight"]
}

test "the gearbox example misses on both sides, and its bearings tie in the ranking" {
  tab = open_tab("/")
  open_example(tab, "Gearbox shaft end float")
  expect headline(tab) == "Too many won't fit"
  expect figures(tab)[..3]
    == ["−0.050 to 0.590", "150 µm too tight or 290 µm too loose", "0.133 to 0.407"]
  expect figures(tab)[4..] == ["0.150", "About 25%"]
  expect tab.texts(css(".ranking .name"))
    == ["Housing", "Front bearing", "Rear bearing", "Gasket", "Shaft shoulders", "Cover spigot"]
  expect tab.texts(css(".ranking td:first-child")) == ["1", "2", "2", "4", "5", "6"]
}

test "the verdict follows the required gap, to the micron" {
  tab = open_tab("/")
  tab.type("Smallest gap", "0.05")
  tab.type("Largest gap", "0.23")
  expect headline(tab) == "Guaranteed to fit" and figures(tab)[5] == "None"
  expect explanation(tab)
    == "Any parts made within tolerance leave a gap of 0.050 to 0.230 mm, so every assembly fits."
  tab.type("Largest gap", "0.229")
  expect headline(tab) == "Likely to fit, but not guaranteed"
  tab.type("Largest gap", "0.14")
  expect headline(tab) == "Too many won't fit" and figures(tab)[5] == "About 50%"
  expect explanation(tab) == "Even the likely spread reaches a gap that's 42 µm too loose."
}

test "the page and the solver fit a phone, and the verdict stays by the fields" {
  tab = open_tab("/")
  tab.resize(360, 740)
  tab.type("Smallest gap", "0.05")
  expect tab.texts(css(".reminder")) == ["Guaranteed to fit"]
  expect not tab.overflows_horizontally(css("html"))
  expect not tab.overflows_horizontally(css(".ranking"))
  tab.click("Solve Load cell")
  expect not tab.overflows_horizontally(css("dialog"))
}

test "the longest chain of the largest parts is still exact" {
  set_time_limit(120s)
  rows =
    List.filled_by(most_parts, id => Row { id, size: "10000", over: "9999.999", under: "10000" })
  sheet = Sheet { rows, smallest_gap: "-5000", largest_gap: "5000" }
  tab = open_sheet(sheet)

  // The squares add up to 52 × 19,999,999², which is more than a float can hold exactly.
  expect figures(tab)[0] == "−1039999.948 to 0.000"
  expect figures(tab)[2] == "−592110.996 to −447888.952"
  expect tab.count(css(".ranking .name")) == most_parts and tab.is_disabled("Add a dimension")
}

test "removing every row leaves a page that says what to do" {
  tab = open_tab("/")
  for row in examples.fixture.rows { tab.click("Remove {row.name}") }
  expect explanation(tab) == "Add the dimensions that lead from one side of the gap to the other."
}

test "no run of clicks and keys breaks the page" {
  set_time_limit(120s)
  open_tab("/").run_random_steps(80)
}
