// Copying a link, and following one.
import test_tabs { css, open_blank_tab, open_tab }
import ../examples
import ../page_helpers {
  choose, delete_current, explanation, headline, link_to, listed, open_sheet, send_to_colleague,
  visit_link,
}
import ../sheet { Sheet }

with test_tabs

test "a link carries the stack-up to another browser, and leaves what's saved there alone" {
  tab = open_tab("/")
  tab.type("Size of Platen", "7.98")
  other = send_to_colleague(tab)
  expect other.value("Size of Platen") == "7.980" and other.is_visible("Guaranteed to fit")
  other.type("Title", "Mine now")
  other.reload()
  expect other.value("Title") == "Mine now"
  choose(other, "Implant test fixture")
  expect other.value("Size of Platen") == "8.000"
}

test "a link carries a mistake as it was typed" {
  tab = open_tab("/")
  tab.type("Size of Platen", "8..")
  other = send_to_colleague(tab)
  expect tab.is_visible("Copied a link that holds this whole stack-up.")
  expect other.value("Size of Platen") == "8.." and headline(other) == "No answer yet"
  expect explanation(other) == "Size of Platen: Enter a number of millimeters, such as 12.5."
}

test "a colleague's version, opened in another tab, doesn't take this tab over at a reload" {
  tab = open_tab("/")
  theirs = Sheet { ..examples.fixture, smallest_gap: "0.050" }
  expect open_sheet(theirs).is_visible("Guaranteed to fit")
  tab.reload()
  expect tab.value("Smallest gap") == "0.060" and not tab.is_visible("Guaranteed to fit")
}

test "opening a link twice adds it once" {
  address = link_to(examples.all[2])
  tab = open_tab(address)
  tab.visit(address)
  expect listed(tab) == ["Implant test fixture", "Press-fit dowel"]
}

test "a link opens afresh once its stack-up has been changed or deleted" {
  address = link_to(examples.all[2])
  tab = open_tab(address)
  tab.type("Title", "Mine now")
  tab.visit(address)
  delete_current(tab)
  tab.visit(address)
  expect tab.value("Title") == "Press-fit dowel"
  expect listed(tab) == ["Implant test fixture", "Mine now", "Press-fit dowel"]
}

test "a link is shown even if there's no room to save it, with a warning" {
  tab = open_blank_tab()
  tab.set_storage_full(true)
  visit_link(tab, examples.all[2])
  expect tab.is_visible("Opened “Press-fit dowel” from the link.")
  expect tab.value("Title") == "Press-fit dowel"
  expect tab.has_text(css("[role=alert]"), "Your changes couldn't be saved on this device.")
}

test "a link that's opened in the background is saved before its tab is looked at" {
  behind = open_blank_tab()
  behind.hide()
  visit_link(behind, examples.all[2])
  expect open_tab("/").value("Title") == "Press-fit dowel"
}

test "a link that's cut short is reported" {
  tab = open_tab(link_to(examples.all[2]).first_bytes(103))
  expect tab.is_visible("That link is damaged or cut short, so it wasn't opened.")
  expect tab.value("Title") == "Implant test fixture"
}

test "a damaged link leaves the open stack-up and its undo alone" {
  tab = open_tab("/")
  tab.click("Remove Platen")
  tab.visit("/#stack-up=abc")
  expect tab.is_visible("That link is damaged or cut short, so it wasn't opened.")
  expect tab.value("Title") == "Implant test fixture" and tab.is_enabled("Undo")
}
