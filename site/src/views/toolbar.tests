// How the menu lists the stack-ups.
import json
import random
import test_tabs { css, open_tab }
import ../page_helpers { choose, copy_link, link_to, listed, visit_link }
import ../sheet { Sheet }
import ../shelf { Record }

with test_tabs

test "two stack-ups with one title are numbered, in the menu and before deleting" {
  (mine, theirs) =
    (Sheet { title: "Knee fixture" }, Sheet { title: "Knee fixture", largest_gap: "0.300" })
  tab = open_tab("/")
  for sent in [mine, theirs] { visit_link(tab, sent) }
  expect listed(tab) == ["Implant test fixture", "Knee fixture", "Knee fixture (2)"]
  expect tab.value("Title") == "Knee fixture"
  expect copy_link(tab) == link_to(theirs)
  choose(tab, "Delete this one…")
  expect tab.is_visible("Delete “Knee fixture (2)”?")
  tab.click("Cancel")
  visit_link(tab, theirs)
  expect listed(tab)[1..] == ["Knee fixture", "Knee fixture (2)"]

  choose(tab, "New stack-up")
  tab.type("Title", "Knee fixture (2)")
  expect listed(tab)[1..] == ["Knee fixture", "Knee fixture (3)", "Knee fixture (2)"]
  choose(tab, "Knee fixture (3)")
  expect tab.value("Largest gap") == "0.300"
  choose(tab, "Delete this one…")
  expect tab.is_visible("Delete “Knee fixture (3)”?")
  tab.click("Delete")
  expect listed(tab)[1..] == ["Knee fixture", "Knee fixture (2)"]
  choose(tab, "Knee fixture")
  expect tab.value("Largest gap") == ""
}

test "untitled stack-ups are numbered too, whichever tab starts them" {
  (first, second) = (open_tab("/"), open_tab("/"))
  choose(first, "New stack-up")
  choose(second, "New stack-up")
  expect listed(first)[1..] == ["Untitled stack-up", "Untitled stack-up (2)"]
}

// The owner's rule, the slow way, for names as they read.
fn numbered(names: [Text]) -> List<Text> {
  List.filled_by(names.size, at => {
    free = List.filled_by(names.size, i => "{names[at]} ({i + 2})").filter(it => not names.has(it))
    earlier = names[..at].count(it => it == names[at])
    if earlier == 0 { names[at] } else { free[earlier - 1] }
  })
}

test "whatever their titles, no two lines of the menu read alike" {
  // Each title is given with how it reads in a browser.
  titles = [
    ("Jig", "Jig"),
    (" Jig ", "Jig"),
    ("jig", "jig"),
    ("Jig (2)", "Jig (2)"),
    ("Jig  (3)", "Jig (3)"),
    ("Jig (2) (2)", "Jig (2) (2)"),
    ("Jig B", "Jig B"),
    ("Jig \t B", "Jig B"),
    ("", "Untitled stack-up"),
    ("Untitled stack-up", "Untitled stack-up"),
  ]
  var dice = random.new(each(1..=8))
  picked = List.filled_by(14, _ => titles[dice.below(titles.size)])
  tab = open_tab("/")
  for id, (title, _) in picked {
    tab.store_file(
      "changed/{id}",
      json.encode(Record { id, place: id, sheet: Sheet { title } }).bytes,
    )
  }

  tab.reload()
  lines = listed(tab)
  expect Set.of(lines).size == picked.size
  expect lines == numbered(picked.map(it => "{it.1}"))
}

test "a long title's number isn't cut off, even on a phone" {
  set_time_limit(120s)
  title = each("Hip stem fatigue fixture, ", "Hip_stem_fatigue_fixture_").repeat(4) + "C"
  tab = open_tab("/")
  tab.resize(360, 740)
  tab.type("Title", title)
  choose(tab, "New stack-up")
  tab.type("Title", title)
  tab.click("Stack-ups")
  expect not tab.overflows_horizontally(css("[role=menu], [role=menuitemradio]"))
  line = tab.bounding_box("{title} (2)")
  expect line.x >= 0.0 and line.x + line.width <= 360.0
  tab.click("Delete this one…")
  expect tab.is_visible("Delete “{title} (2)”?") and not tab.overflows_horizontally(css("dialog"))
}
