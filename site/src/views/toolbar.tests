import json
import random
import test_tabs { BrowserTab, TabStorageArea, css, open_blank_tab, open_tab, role }
import ../page_helpers {
  choose, copy_link, delete_current, follow_link, link_to, listed, open_example, store_old_save,
}
import ../sheet { Sheet }
import ../shelf { Record }

with test_tabs

test "a reload keeps the stack-up that's open, even half typed" {
  tab = open_tab("/")
  open_example(tab, "Press-fit dowel")
  tab.type("Over of Dowel", "0.0x")
  tab.reload()
  expect tab.value("Title") == "Press-fit dowel" and tab.value("Over of Dowel") == "0.0x"
  expect tab.is_visible("No answer yet")
}

// A page test can't kill the browser, so this looks among the files, which outlast a crash.
test "what's typed is saved where a crash can't take it" {
  tab = open_tab("/")
  tab.type("Title", "Reamer trial")
  expect (tab.stored_file("changed/0")?.text() else "").contains("Reamer trial")
}

const jig_and_vise: List<(Int, Text)> = [(0, `{"title": "Jig"}`), (2, `{"title": "Vise"}`)]

test "stack-ups that an earlier build saved are still there, before and after a change" {
  tab = open_blank_tab()
  store_old_save(tab, jig_and_vise, last_opened: 2, area: :local)
  tab.visit("/")
  expect tab.value("Title") == "Vise"
  tab.type("Title", "Vise, rev B")
  tab.reload()
  expect listed(tab) == ["Jig", "Vise, rev B"]
}

test "an earlier build's stack-up stays deleted, and its tab keeps what it had open" {
  tab = open_tab("/")
  store_old_save(tab, jig_and_vise, last_opened: 2)
  tab.store(:session, "open-stack-up", "0")
  tab.reload()
  expect tab.value("Title") == "Jig"
  delete_current(tab)
  tab.reload()
  expect listed(tab) == ["Vise"]
}

test "the empty sheet that replaces the last one is kept beside the next" {
  tab = open_tab("/")
  delete_current(tab)
  follow_link(open_tab("/"), Sheet { title: "Jig" })
  expect tab.value("Title") == "" and listed(tab) == ["Untitled stack-up", "Jig"]
}

test "there's an empty sheet to type in if another tab deletes the last one at the same moment" {
  tab = open_tab("/")
  tab.store_file("changed/0", json.encode(Record { id: 0, place: 0, sheet: none }).bytes)
  expect listed(tab) == ["Untitled stack-up"]
  tab.type("Title", "Jig")
  tab.reload()
  expect listed(tab) == ["Jig"]
}

test "a stack-up can be built from nothing" {
  tab = open_tab("/")
  choose(tab, "New stack-up")
  expect tab.is_visible("No answer yet") and tab.count(css(".lane")) == 0
  for (letter, size, over, under) in [("A", "20", ".03", ".002"), ("B", "19.9", ".007", ".011")] {
    tab.click("Add a dimension")
    tab.type("Size of Dimension {letter}", size)
    tab.type("Over of Dimension {letter}", over)
    tab.type("Under of Dimension {letter}", under)
  }

  expect tab.is_visible("Smallest gap: Enter a number of millimeters.")
  tab.type("Smallest gap", "0.05")
  tab.type("Largest gap", "0.15")
  expect tab.is_visible("Guaranteed to fit") and tab.is_visible("0.091 to 0.141")
}

test "a duplicate is changed apart from its original" {
  tab = open_tab("/")
  choose(tab, "Duplicate this one")
  tab.type("Size of Platen", "7")
  expect listed(tab) == ["Implant test fixture", "Implant test fixture, copy"]
  choose(tab, "Implant test fixture")
  expect tab.value("Size of Platen") == "8.000"
}

test "two tabs that each start a stack-up get one each" {
  item = each("Duplicate this one", "New stack-up")
  (first, second) = (open_tab("/"), open_tab("/"))
  choose(first, item)
  choose(second, item)
  first.type("Title", "Thin shim")
  second.type("Title", "Thick shim")
  expect listed(first) == ["Implant test fixture", "Thin shim", "Thick shim"]
}

test "deleting asks first, and the last one leaves an empty sheet" {
  tab = open_tab("/")
  open_example(tab, "Press-fit dowel")
  choose(tab, "Delete this one…")
  tab.click("Cancel")
  expect listed(tab) == ["Implant test fixture", "Press-fit dowel"]
  for left in ["Implant test fixture", "Untitled stack-up"] {
    delete_current(tab)
    expect listed(tab) == [left]
  }
}

test "two stack-ups with one title are numbered, in the menu and before deleting" {
  (mine, theirs) =
    (Sheet { title: "Knee fixture" }, Sheet { title: "Knee fixture", largest_gap: "0.300" })
  tab = open_tab("/")
  for sent in [mine, theirs] { follow_link(tab, sent) }
  expect listed(tab) == ["Implant test fixture", "Knee fixture", "Knee fixture (2)"]
  expect tab.value("Title") == "Knee fixture"
  expect copy_link(tab) == link_to(theirs)
  choose(tab, "Delete this one…")
  expect tab.is_visible("Delete “Knee fixture (2)”?")
  tab.click("Cancel")
  follow_link(tab, theirs)
  expect listed(tab)[1..] == ["Knee fixture", "Knee fixture (2)"]

  choose(tab, "New stack-up")
  tab.type("Title", "Knee fixture (2)")
  expect listed(tab)[1..] == ["Knee fixture", "Knee fixture (3)", "Knee fixture (2)"]
  choose(tab, "Knee fixture (3)")
  expect tab.value("Largest gap") == "0.300"
  choose(tab, "Delete this one…")
  expect tab.is_visible("Delete “Knee fixture (3)”?")
  tab.click("Delete")
  expect listed(tab)[1..] == ["Knee fixture", "Knee fixture (2)"]
  choose(tab, "Knee fixture")
  expect tab.value("Largest gap") == ""
}

test "untitled stack-ups are numbered too, whichever tab starts them" {
  (first, second) = (open_tab("/"), open_tab("/"))
  choose(first, "New stack-up")
  choose(second, "New stack-up")
  expect listed(first)[1..] == ["Untitled stack-up", "Untitled stack-up (2)"]
}

// The owner's rule, the slow way, for names as they read.
fn numbered(names: [Text]) -> List<Text> {
  List.filled_by(names.size, at => {
    free = List.filled_by(names.size, i => "{names[at]} ({i + 2})").filter(it => not names.has(it))
    earlier = names[..at].count(it => it == names[at])
    if earlier == 0 { names[at] } else { free[earlier - 1] }
  })
}

test "whatever their titles, no two lines of the menu read alike" {
  // Each title is given with how it reads in a browser.
  titles = [
    ("Jig", "Jig"),
    (" Jig ", "Jig"),
    ("jig", "jig"),
    ("Jig (2)", "Jig (2)"),
    ("Jig  (3)", "Jig (3)"),
    ("Jig (2) (2)", "Jig (2) (2)"),
    ("Jig B", "Jig B"),
    ("Jig \t B", "Jig B"),
    ("", "Untitled stack-up"),
    ("Untitled stack-up", "Untitled stack-up"),
  ]
  var dice = random.new(each(1..=8))
  drawn = List.filled_by(14, _ => titles[dice.below(titles.size)])
  tab = open_tab("/")
  for id, (title, _) in drawn {
    tab.store_file(
      "changed/{id}",
      json.encode(Record { id, place: id, sheet: Sheet { title } }).bytes,
    )
  }

  tab.reload()
  lines = listed(tab)
  expect Set.of(lines).size == drawn.size
  expect lines == numbered(drawn.map(it => "{it.1}"))
}

test "a long title's number isn't cut off, even on a phone" {
  set_time_limit(120s)
  title = each("Hip stem fatigue fixture, ", "Hip_stem_fatigue_fixture_").repeat(4) + "C"
  tab = open_tab("/")
  tab.resize(360, 740)
  tab.type("Title", title)
  choose(tab, "New stack-up")
  tab.type("Title", title)
  tab.click("Stack-ups")
  expect not tab.overflows_horizontally(css("[role=menu], [role=menuitemradio]"))
  line = tab.bounding_box("{title} (2)")
  expect line.x >= 0.0 and line.x + line.width <= 360.0
  tab.click("Delete this one…")
  expect tab.is_visible("Delete “{title} (2)”?") and not tab.overflows_horizontally(css("dialog"))
}

test "two tabs can work on two stack-ups without losing either's changes" {
  (first, second) = (open_tab("/"), open_tab("/"))
  open_example(second, "Press-fit dowel")
  first.type("Size of Platen", "7.5")
  second.type("Size of Dowel", "6.1")
  first.type("Over of Platen", "0.2")
  choose(second, "Implant test fixture")
  expect second.value("Size of Platen") == "7.500" and second.value("Over of Platen") == "0.2"
  choose(first, "Press-fit dowel")
  expect first.value("Size of Dowel") == "6.100"
}

test "the solver closes when another tab changes the sheet, and stays closed" {
  (first, second) = (open_tab("/"), open_tab("/"))
  first.click("Solve Platen")
  expect first.is_visible(role(:dialog))
  second.type("Size of Platen", "")
  second.type("Size of Platen", "8")
  expect not first.is_visible(role(:dialog))
}

test "an offer can't be taken once another tab has changed the part that it was for" {
  (first, second) = (open_tab("/"), open_tab("/"))
  first.click("Solve Platen")
  expect first.is_visible("Use 8.000 +0.000 −0.030")
  second.click("Platen closes the gap")
  expect not first.is_visible(role(:dialog)) and first.is_visible("Can't fit")
  first.click("Solve Platen")
  expect first.texts(css(".option .callout")) == ["No tolerance would do", "No tolerance would do"]
}

test "saved text that's damaged gives the example" {
  tab = open_tab("/")
  tab.store(each(:local, :unsent), "stack-ups", `{"entries": [], "next_id": 0, "last_opened": 0}`)
  tab.reload()
  expect tab.value("Title") == "Implant test fixture"
}

test "saved stack-ups that can't be read are reported, and their text is kept" {
  area = each(TabStorageArea.local, :unsent)
  entry = `{"id": 0, "sheet": {"title": "Jig"}}`
  damaged = each(
    "\{\"entries\": [{entry}",
    "\{\"entries\": [{entry}, {entry}], \"next_id\": 1, \"last_opened\": 0}",
  )
  notice = "Your saved stack-ups couldn't be read. Their text is still in this browser's storage."
  tab = open_tab("/")
  expect not tab.is_visible(notice)
  tab.store(area, "stack-ups", damaged)
  tab.reload()
  expect tab.is_visible(notice)
  tab.type("Title", "Starting over")
  expect tab.stored_keys(area).any(key => tab.stored(area, key) == damaged)
  tab.reload()
  expect not tab.is_visible(notice)
}

test "one stack-up that can't be read is reported and left alone, and the others still open" {
  notice = "Your saved stack-ups couldn't be read. Their text is still in this browser's storage."
  key = each("changed/7", "linked/7")
  tab = open_tab("/")
  open_example(tab, "Press-fit dowel")
  tab.store_file(key, "\{\"id\": 7, ".bytes)
  tab.reload()
  expect tab.is_visible(notice) and listed(tab) == ["Implant test fixture", "Press-fit dowel"]
  tab.type("Title", "Reamer trial")
  expect tab.stored_file(key)?.text() == "\{\"id\": 7, "
}

test "undo takes back a run of typing, a removal and a proposal, one at a time" {
  tab = open_tab("/")
  expect tab.is_disabled("Undo")
  for typed in ["7", "7.", "7.9"] { tab.type("Size of Platen", typed) }
  tab.click("Remove Base plate")
  tab.click("Undo")
  expect tab.value("Size of Base plate") == "10.000" and tab.value("Size of Platen") == "7.900"
  tab.click("Undo")
  expect tab.value("Size of Platen") == "8.000" and tab.is_disabled("Undo")
  tab.click("Solve Platen")
  tab.click("Use 8.000 +0.000 −0.030")
  expect tab.is_disabled("Redo")
  tab.press("control+z")
  expect tab.value("Under of Platen") == "0.010"
  tab.press("control+shift+z")
  expect tab.value("Under of Platen") == "0.030"
}

test "undo never reaches into another stack-up, or over another tab's work" {
  tab = open_tab("/")
  tab.click("Remove Platen")
  open_example(tab, "Press-fit dowel")
  expect tab.is_disabled("Undo")
  tab.click("Remove Dowel")
  expect not tab.is_disabled("Undo")
  open_tab("/").type("Title", "Reamer trial")
  expect tab.is_disabled("Undo")
}

test "a removed row can still be brought back after a look at another stack-up" {
  tab = open_tab("/")
  tab.click("Remove Platen")

  // The look is taken in this tab, or in a second one.
  open_example(if each(false, true) { open_tab("/") } else { tab }, "Press-fit dowel")
  choose(tab, "Implant test fixture")
  expect not tab.is_disabled("Undo")
  tab.click("Undo")
  expect tab.value("Size of Platen") == "8.000"
}

test "typing again after an undo is a new step" {
  tab = open_tab("/")
  for name in ["Anvil", "Ram"] {
    tab.type("Name of E", name)
    tab.click("Undo")
    expect tab.value("Name of E") == "Platen"
  }
}
