// When a dialog closes by itself.
import test_tabs { css, open_tab, role }
import ../page_helpers { open_sheet, visit_link }
import ../samples { knee }

with test_tabs

test "the solver closes when another tab changes the sheet, and stays closed" {
  (first, second) = (open_tab("/"), open_tab("/"))
  first.click("Solve Platen")
  expect first.is_visible(role(:dialog))
  second.type("Size of Platen", "")
  second.type("Size of Platen", "8")
  expect not first.is_visible(role(:dialog))
}

test "an offer can't be taken once another tab has changed the part that it was for" {
  (first, second) = (open_tab("/"), open_tab("/"))
  first.click("Solve Platen")
  expect first.is_visible("Use 8.000 +0.000 −0.030")
  second.click("Platen closes the gap")
  expect not first.is_visible(role(:dialog)) and first.is_visible("Can't fit")
  first.click("Solve Platen")
  expect first.texts(css(".option .callout")) == ["No tolerance would do", "No tolerance would do"]
}

test "the sharing dialog closes when another tab changes the sheet under it" {
  tab = open_sheet(knee)
  tab.click("Share tolerance")
  expect tab.is_visible(role(:dialog))
  open_tab("/").click("Remove Shim")
  expect not tab.is_visible(role(:dialog))
}

test "the solver closes when a link is followed in its tab" {
  tab = open_tab("/")
  tab.click("Solve Platen")
  expect tab.is_visible(role(:dialog))

  // The knee fixture has a row with Platen's letter too.
  visit_link(tab, knee)
  expect tab.value("Title") == "Knee fixture" and not tab.is_visible(role(:dialog))
}
