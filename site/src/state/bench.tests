// Starting, duplicating and deleting a stack-up, and which one is open afterward.
import json
import test_tabs { css, open_tab }
import ../page_helpers { choose, delete_current, listed, open_example, visit_link }
import ../sheet { Sheet }
import ../shelf { Record }

with test_tabs

test "a stack-up can be built from nothing" {
  tab = open_tab("/")
  choose(tab, "New stack-up")
  expect tab.is_visible("No answer yet") and tab.count(css(".lane")) == 0
  for (letter, size, over, under) in [("A", "20", ".03", ".002"), ("B", "19.9", ".007", ".011")] {
    tab.click("Add a dimension")
    tab.type("Size of Dimension {letter}", size)
    tab.type("Over of Dimension {letter}", over)
    tab.type("Under of Dimension {letter}", under)
  }

  expect tab.is_visible("Smallest gap: Enter a number of millimeters.")
  tab.type("Smallest gap", "0.05")
  tab.type("Largest gap", "0.15")
  expect tab.is_visible("Guaranteed to fit") and tab.is_visible("0.091 to 0.141")
}

test "a duplicate is changed apart from its original" {
  tab = open_tab("/")
  choose(tab, "Duplicate this one")
  tab.type("Size of Platen", "7")
  expect listed(tab) == ["Implant test fixture", "Implant test fixture, copy"]
  choose(tab, "Implant test fixture")
  expect tab.value("Size of Platen") == "8.000"
}

test "deleting asks first, and the last one leaves an empty sheet" {
  tab = open_tab("/")
  open_example(tab, "Press-fit dowel")
  choose(tab, "Delete this one…")
  tab.click("Cancel")
  expect listed(tab) == ["Implant test fixture", "Press-fit dowel"]
  for left in ["Implant test fixture", "Untitled stack-up"] {
    delete_current(tab)
    expect listed(tab) == [left]
  }
}

test "the empty sheet that replaces the last one is kept beside the next" {
  tab = open_tab("/")
  delete_current(tab)
  visit_link(open_tab("/"), Sheet { title: "Jig" })
  expect tab.value("Title") == "" and listed(tab) == ["Untitled stack-up", "Jig"]
}

test "there's an empty sheet to type in if another tab deletes the last one at the same moment" {
  tab = open_tab("/")
  tab.store_file("changed/0", json.encode(Record { id: 0, place: 0, sheet: none }).bytes)
  expect listed(tab) == ["Untitled stack-up"]
  tab.type("Title", "Jig")
  tab.reload()
  expect listed(tab) == ["Jig"]
}
