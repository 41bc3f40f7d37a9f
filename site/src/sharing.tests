import test_tabs { css, open_tab }
import ./examples
import ./sheet { Sheet }

with test_tabs

test "a link carries the stack-up to another browser, and leaves what's saved there alone" {
  tab = open_tab("/")
  tab.type("Size of Platen", "7.98")
  tab.click("Copy link")
  fragment = (tab.copied() else "").cut('#').1 else panic("the link has no fragment")
  other = open_tab("/#{fragment}", browser: "colleague")
  expect other.value("Size of Platen") == "7.980" and other.is_visible("Guaranteed to fit")
  other.type("Title", "Mine now")
  other.reload()
  expect other.value("Title") == "Mine now"
  other.click("Stack-ups")
  other.click("Implant test fixture")
  expect other.value("Size of Platen") == "8.000"
}

test "a colleague's version, opened in another tab, doesn't take this tab over at a reload" {
  tab = open_tab("/")
  theirs = Sheet { ..examples.fixture, smallest_gap: "0.050" }
  expect open_tab("/#{link.fragment_for(theirs)}").is_visible("Guaranteed to fit")
  tab.reload()
  expect tab.value("Smallest gap") == "0.060" and not tab.is_visible("Guaranteed to fit")
}

test "opening a link twice adds it once" {
  address = "/#{link.fragment_for(examples.all[2])}"
  tab = open_tab(address)
  tab.visit(address)
  tab.click("Stack-ups")
  expect tab.texts(css("[role=menuitemradio]")) == ["Implant test fixture", "Press-fit dowel"]
}

test "a link that's cut short is reported" {
  tab = open_tab("/#{link.fragment_for(examples.all[2]).first_bytes(101)}")
  expect tab.is_visible("That link is damaged or cut short, so it wasn't opened.")
  expect tab.value("Title") == "Implant test fixture"
}
