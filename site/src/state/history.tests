// Undo and redo.
import test_tabs { BrowserTab, css, open_tab }
import ../page_helpers { choose, figures, open_example }

with test_tabs

test "undo takes back a run of typing, a removal and a proposal, one at a time" {
  tab = open_tab("/")
  expect tab.is_disabled("Undo")
  for typed in ["7", "7.", "7.9"] { tab.type("Size of Platen", typed) }
  tab.click("Remove Base plate")
  tab.click("Undo")
  expect tab.value("Size of Base plate") == "10.000" and tab.value("Size of Platen") == "7.900"
  tab.click("Undo")
  expect tab.value("Size of Platen") == "8.000" and tab.is_disabled("Undo")
  tab.click("Solve Platen")
  tab.click("Use 8.000 +0.000 −0.030")
  expect tab.is_disabled("Redo")
  tab.press("control+z")
  expect tab.value("Under of Platen") == "0.010"
  tab.press("control+shift+z")
  expect tab.value("Under of Platen") == "0.030"
}

test "undo never reaches into another stack-up, or over another tab's work" {
  tab = open_tab("/")
  tab.click("Remove Platen")
  open_example(tab, "Press-fit dowel")
  expect tab.is_disabled("Undo")
  tab.click("Remove Dowel")
  expect not tab.is_disabled("Undo")
  open_tab("/").type("Title", "Reamer trial")
  expect tab.is_disabled("Undo")
}

test "a removed row can still be brought back after a look at another stack-up" {
  tab = open_tab("/")
  tab.click("Remove Platen")

  // The look is taken in this tab, or in a second one.
  open_example(if each(false, true) { open_tab("/") } else { tab }, "Press-fit dowel")
  choose(tab, "Implant test fixture")
  expect not tab.is_disabled("Undo")
  tab.click("Undo")
  expect tab.value("Size of Platen") == "8.000"
}

test "typing again after an undo is a new step" {
  tab = open_tab("/")
  for name in ["Anvil", "Ram"] {
    tab.type("Name of E", name)
    tab.click("Undo")
    expect tab.value("Name of E") == "Platen"
  }
}

fn letters(tab: BrowserTab) -> Text { tab.texts(css(".lane .tag")).join("") }

test "a move of two places is one step to undo, and is saved" {
  set_time_limit(120s)
  tab = open_tab("/")
  tab.focus("Move Platen")
  for key in ["space", "up", "up", "space"] { tab.press(key) }
  expect letters(tab) == "ABECDF"
  tab.click("Undo")
  expect letters(tab) == "ABCDEF" and tab.is_disabled("Undo")
  tab.click("Redo")
  expect letters(tab) == "ABECDF"
  tab.reload()
  expect letters(tab) == "ABECDF" and figures(tab)[0] == "0.050 to 0.230"
}
