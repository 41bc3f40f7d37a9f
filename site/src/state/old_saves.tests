// What earlier builds of the page saved.
import json
import test_tabs { BrowserTab, TabStorageArea, open_blank_tab, open_tab }
import ../examples
import ../page_helpers { delete_current, listed, open_sheet, store_old_save }
import ../sheet { Sheet }

with test_tabs

const jig_and_vise: List<(Int, Text)> = [(0, `{"title": "Jig"}`), (2, `{"title": "Vise"}`)]

test "stack-ups that an earlier build saved are still there, before and after a change" {
  tab = open_blank_tab()
  store_old_save(tab, jig_and_vise, last_opened: 2, area: :local)
  tab.visit("/")
  expect tab.value("Title") == "Vise"
  tab.type("Title", "Vise, rev B")
  tab.reload()
  expect listed(tab) == ["Jig", "Vise, rev B"]
}

test "an earlier build's stack-up stays deleted, and its tab keeps what it had open" {
  tab = open_tab("/")
  store_old_save(tab, jig_and_vise, last_opened: 2)
  tab.store(:session, "open-stack-up", "0")
  tab.reload()
  expect tab.value("Title") == "Jig"
  delete_current(tab)
  tab.reload()
  expect listed(tab) == ["Vise"]
}

test "saved text that's damaged gives the example" {
  tab = open_tab("/")
  tab.store(each(:local, :unsent), "stack-ups", `{"entries": [], "next_id": 0, "last_opened": 0}`)
  tab.reload()
  expect tab.value("Title") == "Implant test fixture"
}

test "saved stack-ups that can't be read are reported, and their text is kept" {
  area = each(TabStorageArea.local, :unsent)
  entry = `{"id": 0, "sheet": {"title": "Jig"}}`
  damaged = each(
    "\{\"entries\": [{entry}",
    "\{\"entries\": [{entry}, {entry}], \"next_id\": 1, \"last_opened\": 0}",
  )
  notice = "Your saved stack-ups couldn't be read. Their text is still in this browser's storage."
  tab = open_tab("/")
  expect not tab.is_visible(notice)
  tab.store(area, "stack-ups", damaged)
  tab.reload()
  expect tab.is_visible(notice)
  tab.type("Title", "Starting over")
  expect tab.stored_keys(area).any(key => tab.stored(area, key) == damaged)
  tab.reload()
  expect not tab.is_visible(notice)
}

fn store_all(tab: BrowserTab, sheets: [Sheet]) {
  store_old_save(tab, List.filled_by(sheets.size, id => (id, json.encode(sheets[id]))))
}

// After a crash, the page first finds an older text or none, and the latest comes back a moment
// later.
test "a link stays open and saved, beside whatever earlier work comes back after it" {
  set_time_limit(120s)
  (jig, vise, clamp) = (Sheet { title: "Jig" }, Sheet { title: "Vise" }, Sheet { title: "Clamp" })
  found: List<Sheet> = each([], [jig], [jig, vise])
  latest: List<Sheet> = each([clamp], [jig, clamp], [clamp, Sheet { title: "Gauge" }, jig])
  sent = each(examples.all[2], examples.fixture, vise)
  if not found.is_empty() { store_all(open_tab("/"), found) }
  tab = open_sheet(sent)
  expect tab.is_visible("Opened “{sent.title}” from the link.")
  store_all(tab, latest)
  for _ in 0..2 {
    expect tab.value("Title") == sent.title
    expect listed(tab) == (latest + [sent]).map(it => it.title)
    tab.reload()
  }
}
