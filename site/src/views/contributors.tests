import test_tabs { BrowserTab, css, open_tab }
import ../examples

with test_tabs

fn column(tab: BrowserTab, number: Int) -> List<Text> {
  tab.texts(css(".ranking td:nth-child({number})"))
}

fn names(tab: BrowserTab) -> List<Text> { tab.texts(css(".ranking .name")) }

test "the parts are ranked by band, with their shares of 180 microns and of 7000 squared" {
  tab = open_tab("/")
  expect names(tab)
    == ["Fixture pocket", "Load cell", "Base plate", "Implant holder", "Platen", "Ground shim"]
  expect column(tab, 1) == ["1", "2", "3", "4", "4", "6"]
  expect column(tab, 3) == ["60 µm", "40 µm", "30 µm", "20 µm", "20 µm", "10 µm"]
  expect column(tab, 4) == ["33.3%", "22.2%", "16.7%", "11.1%", "11.1%", "5.6%"]
  expect column(tab, 5) == ["51.4%", "22.9%", "12.9%", "5.7%", "5.7%", "1.4%"]
  expect tab.count(css(`.share-likely [style="width: 51.4%;"]`)) == 1
}

test "a looser part climbs the ranking" {
  tab = open_tab("/")
  tab.type("Under of Ground shim", "0.1")
  expect names(tab)[..2] == ["Ground shim", "Fixture pocket"]
}

test "moving a row past the one that it ties with changes the drawing, and no answer" {
  tab = open_tab("/")
  answers = css(".result, .ranking")
  before = tab.texts(answers)
  tab.focus("Move Platen")
  for key in ["space", "up", "up", "up", "up", "space"] { tab.press(key) }
  expect tab.texts(css(".lane .tag")) == ["E", "A", "B", "C", "D", "F"]
  expect tab.texts(answers) == before
}

test "turning the chain end for end, a move at a time, changes no answer or proposal" {
  set_time_limit(120s)
  tab = open_tab("/")
  answers = css(".result, .ranking")
  (before, proposals) = (tab.texts(answers), solver_for(tab, "Load cell"))
  for index, row in examples.fixture.rows[..5] {
    tab.focus("Move {row.name}")
    for key in ["space"] + List.filled(5 - index, "down") + ["space"] { tab.press(key) }
    expect tab.texts(answers) == before and solver_for(tab, "Load cell") == proposals
  }

  expect tab.texts(css(".lane .tag")) == ["F", "E", "D", "C", "B", "A"]
  tab.click("Solve Load cell")
  tab.click("Use 14.000 +0.000 −0.050")
  expect tab.value("Under of Load cell") == "0.050"
    and tab.value("Under of Implant holder") == "0.020"
  expect tab.is_visible("Guaranteed to fit")
}

fn solver_for(tab: BrowserTab, name: Str) -> List<Text> {
  tab.click("Solve {name}")
  shown = tab.texts(css(".solver .now, .option"))
  expect shown.size == 3
  tab.click("Close")
  shown
}

test "a move that's canceled leaves the rows where they were" {
  tab = open_tab("/")
  tab.focus("Move Platen")
  for key in ["space", "up", "escape"] { tab.press(key) }
  expect tab.texts(css(".lane .tag")) == ["A", "B", "C", "D", "E", "F"] and tab.is_disabled("Undo")
}
