// What the browser keeps, and what the page says when that can't be read.
import test_tabs { open_tab }
import ../page_helpers { listed, open_example }

with test_tabs

test "a reload keeps the stack-up that's open, even half typed" {
  tab = open_tab("/")
  open_example(tab, "Press-fit dowel")
  tab.type("Over of Dowel", "0.0x")
  tab.reload()
  expect tab.value("Title") == "Press-fit dowel" and tab.value("Over of Dowel") == "0.0x"
  expect tab.is_visible("No answer yet")
}

// A page test can't kill the browser, so this looks among the files, which outlast a crash.
test "what's typed is saved where a crash can't take it" {
  tab = open_tab("/")
  tab.type("Title", "Reamer trial")
  expect (tab.stored_file("changed/0")?.text() else "").contains("Reamer trial")
}

test "one stack-up that can't be read is reported and left alone, and the others still open" {
  notice = "Your saved stack-ups couldn't be read. Their text is still in this browser's storage."
  key = each("changed/7", "linked/7")
  tab = open_tab("/")
  open_example(tab, "Press-fit dowel")
  tab.store_file(key, "\{\"id\": 7, ".bytes)
  tab.reload()
  expect tab.is_visible(notice) and listed(tab) == ["Implant test fixture", "Press-fit dowel"]
  tab.type("Title", "Reamer trial")
  expect tab.stored_file(key)?.text() == "\{\"id\": 7, "
}
