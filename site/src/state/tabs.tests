// Two tabs that are open at the same time.
import random
import test_tabs { BrowserTab, css, open_tab, role }
import ../page_helpers { choose, delete_current, listed, open_example, open_sheet, visit_link }
import ../samples { pin_in_hole }
import ../sheet { Sheet }

with test_tabs

test "two tabs that each start a stack-up get one each" {
  item = each("Duplicate this one", "New stack-up")
  (first, second) = (open_tab("/"), open_tab("/"))
  choose(first, item)
  choose(second, item)
  first.type("Title", "Thin shim")
  second.type("Title", "Thick shim")
  expect listed(first) == ["Implant test fixture", "Thin shim", "Thick shim"]
}

test "two tabs can work on two stack-ups without losing either's changes" {
  (first, second) = (open_tab("/"), open_tab("/"))
  open_example(second, "Press-fit dowel")
  first.type("Size of Platen", "7.5")
  second.type("Size of Dowel", "6.1")
  first.type("Over of Platen", "0.2")
  choose(second, "Implant test fixture")
  expect second.value("Size of Platen") == "7.500" and second.value("Over of Platen") == "0.2"
  choose(first, "Press-fit dowel")
  expect first.value("Size of Dowel") == "6.100"
}

test "a tab whose stack-up is deleted in another goes to the newest, with no solver or undo" {
  first = open_tab("/")
  for title in ["Jig", "Vise", "Clamp"] { visit_link(first, Sheet { ..pin_in_hole, title }) }
  second = open_sheet(Sheet { ..pin_in_hole, title: "Jig" })
  second.type("Size of Pin", "11.975")
  second.click("Solve Pin")
  expect second.is_visible(role(:dialog)) and second.is_enabled("Undo")
  choose(first, "Jig")
  delete_current(first)
  expect first.value("Title") == "Clamp" and second.value("Title") == "Clamp"
  expect not second.is_visible(role(:dialog)) and second.is_disabled("Undo")
  expect listed(second) == ["Implant test fixture", "Vise", "Clamp"]
}

// The rest takes random steps in two tabs, and compares both with a plain model after each. A
// stack-up is known here by its title and its number of rows.
type Step = add_row | undo | redo | start_new | duplicate | follow_link | open | reload

data Saved { title: Text, rows: Int }

// How many added rows a tab can take back, and put in again.
data Reach { undo: Int = 0, redo: Int = 0 }

// What one tab has open, and its reach in each stack-up. Both go by position among the saved ones.
data Seat { tab: BrowserTab, open: Int = 0, reaches: Map<Int, Reach> = Map() }

fn Seat.reach(self) -> Reach { @reaches.get(@open) else Reach {} }

data Model { saved: List<Saved>, seats: List<Seat> }

fn Model.add(edit self, seat: Int, take added: Saved) {
  @seats[seat].open = @saved.size
  @saved.push(added)
}

// Only a change to the very same stack-up ends the other tab's reach in it.
fn Model.change(edit self, seat: Int, rows_added: Int, reach: Reach) {
  open = @seats[seat].open
  @saved[open].rows += rows_added
  @seats[seat].reaches[open] = reach
  @seats[1 - seat].reaches[open] = Reach {}
}

fn Model.take_step(edit self, seat: Int, step: Step, edit dice: random.Rng) {
  (tab, reach) = (@seats[seat].tab, @seats[seat].reach())
  before = copy @saved[@seats[seat].open]
  match step {
    :add_row => {
      tab.click("Add a dimension")
      @change(seat, 1, Reach { undo: reach.undo + 1 })
    }
    :undo => if reach.undo > 0 {
      tab.click("Undo")
      @change(seat, -1, Reach { undo: reach.undo - 1, redo: reach.redo + 1 })
    }
    :redo => if reach.redo > 0 {
      tab.click("Redo")
      @change(seat, 1, Reach { undo: reach.undo + 1, redo: reach.redo - 1 })
    }
    :start_new => {
      choose(tab, "New stack-up")
      @add(seat, Saved { title: "", rows: 0 })
    }
    :duplicate => {
      choose(tab, "Duplicate this one")
      name = if before.title.is_empty() { "Untitled stack-up" } else { before.title }
      @add(seat, Saved { title: "{name}, copy", rows: before.rows })
    }
    :follow_link => {
      title = "Linked {@saved.size}"
      visit_link(tab, Sheet { title })
      @add(seat, Saved { title, rows: 0 })
    }
    :open => {
      chosen = dice.below(@saved.size)
      choose(tab, css("[role=menuitemradio]:nth-child({chosen + 1})"))
      @seats[seat].open = chosen
    }
    :reload => {
      tab.reload()
      @seats[seat].reaches.clear()
    }
  }
}

test "each tab keeps its own stack-up and its undo, whatever is done in the other" {
  set_time_limit(120s)
  var dice = random.new(each(1..=4))
  var model = Model {
    saved: [Saved { title: "Implant test fixture", rows: 6 }],
    seats: [Seat { tab: open_tab("/") }, Seat { tab: open_tab("/") }],
  }

  var steps: List<Step> = Step.all[..]
    + Step.all
    + List.filled(8, Step.add_row)
    + List.filled(6, Step.open)
    + List.filled(4, Step.undo)
  dice.shuffle(edit steps)
  for step in steps {
    model.take_step(dice.below(2), step, edit dice)
    for seat in model.seats {
      shown = Saved { title: seat.tab.value("Title"), rows: seat.tab.count(css(".rows .fields")) }
      expect shown == model.saved[seat.open]
      expect seat.tab.is_enabled("Undo") == (seat.reach().undo > 0)
      expect seat.tab.is_enabled("Redo") == (seat.reach().redo > 0)
    }
  }
}
