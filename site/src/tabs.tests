// Takes drawn steps in two tabs, and compares both with a plain model after each. A stack-up is
// known here by its title and its number of rows.
import random
import test_tabs { BrowserTab, css, open_tab }
import ./link
import ./sheet { Sheet }

with test_tabs

type Step = add_row | start_new | duplicate | follow_link | open | reload

data Saved { title: Text, rows: Int }

// What one tab has open, as a position among the saved stack-ups.
data Seat { tab: BrowserTab, open: Int = 0 }

data Model { saved: List<Saved>, seats: List<Seat> }

fn Model.add(edit self, seat: Int, take added: Saved) {
  @seats[seat].open = @saved.size
  @saved.push(added)
}

fn choose(tab: BrowserTab, item: Str) {
  tab.click("Stack-ups")
  tab.click(item)
}

fn Model.take_step(edit self, seat: Int, step: Step, edit dice: random.Rng) {
  (tab, open) = (@seats[seat].tab, @seats[seat].open)
  before = copy @saved[open]
  match step {
    :add_row => {
      tab.click("Add a dimension")
      @saved[open].rows += 1
    }
    :start_new => {
      choose(tab, "New stack-up")
      @add(seat, Saved { title: "", rows: 0 })
    }
    :duplicate => {
      choose(tab, "Duplicate this one")
      name = if before.title.is_empty() { "Untitled stack-up" } else { before.title }
      @add(seat, Saved { title: "{name}, copy", rows: before.rows })
    }
    :follow_link => {
      title = "Shared {@saved.size}"
      tab.visit("/#{link.fragment_for(Sheet { title })}")
      @add(seat, Saved { title, rows: 0 })
    }
    :open => {
      chosen = dice.below(@saved.size)
      choose(tab, css("[role=menuitemradio]:nth-child({chosen + 1})"))
      @seats[seat].open = chosen
    }
    :reload => tab.reload()
  }
}

test "each tab keeps its own stack-up, whatever is done in the other" {
  set_time_limit(120s)
  var dice = random.new(each(1..=4))
  var model = Model {
    saved: [Saved { title: "Implant test fixture", rows: 6 }],
    seats: [Seat { tab: open_tab("/") }, Seat { tab: open_tab("/") }],
  }

  var steps: List<Step> =
    Step.all[..] + Step.all + List.filled(8, Step.add_row) + List.filled(6, Step.open)
  dice.shuffle(edit steps)
  for step in steps {
    model.take_step(dice.below(2), step, edit dice)
    for seat in model.seats {
      shown = Saved { title: seat.tab.value("Title"), rows: seat.tab.count(css(".rows .fields")) }
      expect shown == model.saved[seat.open]
    }
  }
}
