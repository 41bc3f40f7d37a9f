import json
import test_tabs { BrowserTab, css, open_blank_tab, open_tab }
import ../examples
import ../page_helpers {
  choose, delete_current, follow_link, link_to, listed, open_sheet, send_to_colleague,
  store_old_save,
}
import ../sheet { Sheet }

with test_tabs

test "a link carries the stack-up to another browser, and leaves what's saved there alone" {
  tab = open_tab("/")
  tab.type("Size of Platen", "7.98")
  other = send_to_colleague(tab)
  expect other.value("Size of Platen") == "7.980" and other.is_visible("Guaranteed to fit")
  other.type("Title", "Mine now")
  other.reload()
  expect other.value("Title") == "Mine now"
  choose(other, "Implant test fixture")
  expect other.value("Size of Platen") == "8.000"
}

test "a colleague's version, opened in another tab, doesn't take this tab over at a reload" {
  tab = open_tab("/")
  theirs = Sheet { ..examples.fixture, smallest_gap: "0.050" }
  expect open_sheet(theirs).is_visible("Guaranteed to fit")
  tab.reload()
  expect tab.value("Smallest gap") == "0.060" and not tab.is_visible("Guaranteed to fit")
}

test "opening a link twice adds it once" {
  address = link_to(examples.all[2])
  tab = open_tab(address)
  tab.visit(address)
  expect listed(tab) == ["Implant test fixture", "Press-fit dowel"]
}

test "a link opens afresh once its stack-up has been changed or deleted" {
  address = link_to(examples.all[2])
  tab = open_tab(address)
  tab.type("Title", "Mine now")
  tab.visit(address)
  delete_current(tab)
  tab.visit(address)
  expect tab.value("Title") == "Press-fit dowel"
  expect listed(tab) == ["Implant test fixture", "Mine now", "Press-fit dowel"]
}

test "a link is shown even if there's no room to save it, with a warning" {
  tab = open_blank_tab()
  tab.set_storage_full(true)
  follow_link(tab, examples.all[2])
  expect tab.is_visible("Opened “Press-fit dowel” from the link.")
  expect tab.value("Title") == "Press-fit dowel"
  expect tab.has_text(css("[role=alert]"), "Your changes couldn't be saved on this device.")
}

test "a link that's opened in the background is saved before its tab is looked at" {
  behind = open_blank_tab()
  behind.hide()
  follow_link(behind, examples.all[2])
  expect open_tab("/").value("Title") == "Press-fit dowel"
}

test "a link that's cut short is reported" {
  tab = open_tab(link_to(examples.all[2]).first_bytes(103))
  expect tab.is_visible("That link is damaged or cut short, so it wasn't opened.")
  expect tab.value("Title") == "Implant test fixture"
}

fn store_all(tab: BrowserTab, sheets: [Sheet]) {
  store_old_save(tab, List.filled_by(sheets.size, id => (id, json.encode(sheets[id]))))
}

// After a crash, the page first finds an older text or none, and the latest comes back a moment
// later.
test "a link stays open and saved, beside whatever earlier work comes back after it" {
  set_time_limit(120s)
  (jig, vise, clamp) = (Sheet { title: "Jig" }, Sheet { title: "Vise" }, Sheet { title: "Clamp" })
  found: List<Sheet> = each([], [jig], [jig, vise])
  latest: List<Sheet> = each([clamp], [jig, clamp], [clamp, Sheet { title: "Gauge" }, jig])
  sent = each(examples.all[2], examples.fixture, vise)
  if not found.is_empty() { store_all(open_tab("/"), found) }
  tab = open_sheet(sent)
  expect tab.is_visible("Opened “{sent.title}” from the link.")
  store_all(tab, latest)
  for _ in 0..2 {
    expect tab.value("Title") == sent.title
    expect listed(tab) == (latest + [sent]).map(it => it.title)
    tab.reload()
  }
}
