// Runs generated edits on the page and on a plain list of numbers, and compares what they say. The
// model uses none of the page's rules, and finds the worst case by trying every extreme build.
import random
import test_tabs { BrowserTab, css, open_tab }
import ../page_helpers { figures, headline }

with test_tabs

type Step =
  | over
  | under
  | two_limits
  | deviations
  | require_gap
  | flip
  | remove
  | take_offer
  | fix
  | share
  | undo_a_removal
  | reload

data Piece { name: Text, sign: Int, size: Int, over: Int, under: Int, is_fixed: Bool = false }
data Model { pieces: List<Piece>, low: Int, high: Int }

const fixture = Model {
  low: 60,
  high: 250,
  pieces: [
    Piece { name: "Fixture pocket", sign: 1, size: 48_000, over: 50, under: 10 },
    Piece { name: "Base plate", sign: -1, size: 10_000, over: 15, under: 15 },
    Piece { name: "Load cell", sign: -1, size: 14_000, over: 10, under: 30 },
    Piece { name: "Implant holder", sign: -1, size: 12_000, over: 0, under: 20 },
    Piece { name: "Platen", sign: -1, size: 8_000, over: 10, under: 10 },
    Piece { name: "Ground shim", sign: -1, size: 3_900, over: 5, under: 5 },
  ],
}

fn written(microns: Int) -> Text {
  "{if microns < 0 { "−" } else { "" }}{microns.abs() / 1_000}.{(microns.abs() % 1_000).zero_pad(3)}"
}

fn Model.extremes(self) -> (Int, Int) {
  var gaps: List<Int> = [0]
  for piece in @pieces {
    sizes = [piece.size - piece.under, piece.size + piece.over]
    gaps = gaps.flat_map(gap => sizes.map(size => gap + piece.sign * size))
  }

  gaps.sort()
  (gaps[0], gaps[gaps.size - 1])
}

fn Model.headline(self) -> Text {
  (least, most) = @extremes()
  if @low <= least and most <= @high { return "Guaranteed to fit" }
  if most < @low or least > @high { return "Can't fit" }
  middle = F64(least + most) / 2.0
  reach = F64(@pieces.sum(it => (it.over + it.under).pow(2))).sqrt() / 2.0
  is_likely = F64(@low) <= middle - reach and middle + reach <= F64(@high)
  if is_likely { "Likely to fit, but not guaranteed" } else { "Too many won't fit" }
}

// Presses one of the solver's offers, if it's there, and gives the model the numbers on its label.
fn take_offer(tab: BrowserTab, edit model: Model, at: Int, is_guaranteed: Bool, is_equal: Bool) {
  option = if is_guaranteed { ".worst_case" } else { ".statistical" }
  tab.click("Solve {model.pieces[at].name}")
  labels = tab.texts(css("{option} button")).filter(it => it != "Share tolerance")
  label = (if is_equal { labels.last() } else { labels.first() }) else {
    tab.click("Close")
    return
  }

  // A button goes by the nearest badge above it.
  badges = tab.texts(css("{option} .promise"))
  badge = badges[if is_equal { badges.size - 1 } else { 0 }]
  expect badges.count(it => it == badge) == 1
  tab.click(css("{option} button", text: label))
  model.pieces[at].copy_callout(label.words().list()[1..])
  expect badge == model.headline()
  expect badge == "Guaranteed to fit" or (not is_guaranteed and badge.starts_with("Likely"))
}

fn Piece.copy_callout(edit self, callout: [Str]) {
  numbers = callout.map(word => {
    word.bytes.filter(byte => byte.is_digit()).utf8_lossy().to_int()
      else panic("“{word}” isn't a number")
  })

  (@size, @over, @under) = (numbers[0], numbers[1], numbers[numbers.size - 1])
}

// Takes a column's shared tolerance, if it has one, and gives the model the numbers that it lists.
fn share(tab: BrowserTab, edit model: Model, is_guaranteed: Bool) {
  option = if is_guaranteed { ".worst_case" } else { ".statistical" }
  tab.click("Share tolerance")
  badge = tab.texts(css("{option} .promise")).first() else {
    tab.click("Close")
    return
  }

  for at, offered in tab.texts(css("{option} .offered")) {
    edit piece = model.pieces[at]
    expect (offered == "Stays (fixed)") == piece.is_fixed
    if offered.starts_with("Stays") { continue }
    piece.copy_callout(offered.words().list())
    expect piece.over == piece.under and 5 <= piece.under <= piece.size
  }

  tab.click(css("{option} button", text: "Use these"))
  expect badge == model.headline()
  expect badge == "Guaranteed to fit" or (not is_guaranteed and badge.starts_with("Likely"))
}

fn deviation(microns: Int) -> Text { "{if microns > 0 { "+" } else { "" }}{written(microns)}" }

// Types two limits for a piece, and finds their middle by stepping in from both of them.
fn type_limits(tab: BrowserTab, edit piece: Piece, typed: Str, first: Int, second: Int) {
  tab.type("Size of {piece.name}", typed)
  (low, high) = (min(first, second), max(first, second))
  var size = low, above = high
  while size + 1 < above { (size, above) = (size + 1, above - 1) }
  (piece.size, piece.over, piece.under) = (size, high - size, size - low)

  var shown = copy piece
  shown.copy_callout(tab.texts(css(".limits button"))[0].words().list()[1..])
  expect shown == piece
  tab.press("enter")
  expect tab.is_checked("Fixed: {piece.name}") == piece.is_fixed
}

fn take_step(tab: BrowserTab, edit model: Model, step: Step, edit dice: random.Rng) {
  (at, microns) = (dice.below(model.pieces.size), dice.below(100))
  piece = copy model.pieces[at]
  match step {
    :over => {
      tab.type("Over of {piece.name}", written(microns))
      model.pieces[at].over = microns
    }
    :under => {
      tab.type("Under of {piece.name}", "{microns}e-3")
      model.pieces[at].under = microns
    }
    :two_limits | :deviations => {
      (first, second) = (microns - 50, dice.below(100) - 50)
      limits = (piece.size + first, piece.size + second)
      typed = if step == :two_limits {
        "{written(limits.0)}/{written(limits.1)}"
      } else {
        "{written(piece.size)} {deviation(first)}/{deviation(second)}"
      }

      type_limits(tab, edit model.pieces[at], typed, limits.0, limits.1)
    }
    :require_gap => {
      // The limits follow the chain about, or most runs would soon only say "Can't fit".
      (least, most) = model.extremes()
      middle = (least + most) / 2
      (model.low, model.high) = (middle - 2 * microns, middle + dice.below(200))
      tab.type("Smallest gap", written(model.low))
      tab.type("Largest gap", written(model.high))
    }
    :flip => {
      tab.click("{piece.name} {if piece.sign > 0 { "opens" } else { "closes" }} the gap")
      model.pieces[at].sign = -piece.sign
    }
    :remove => {
      tab.click("Remove {piece.name}")
      _ = model.pieces.remove(at)
    }
    :take_offer => take_offer(tab, edit model, at, dice.below(2) == 0, dice.below(2) == 0)
    :fix => {
      tab.click("Fixed: {piece.name}")
      model.pieces[at].is_fixed = not piece.is_fixed
    }
    :share => share(tab, edit model, dice.below(2) == 0)
    :undo_a_removal => {
      tab.click("Remove {piece.name}")
      tab.click("Undo")
    }
    :reload => tab.reload()
  }
}

// A page is too slow for hundreds of generated runs, so there are a few, each with every kind of
// step.
test "after a run of edits, the page agrees with a plain list of numbers" {
  set_time_limit(120s)
  var dice = random.new(each(1..=6)), model = fixture
  var steps: List<Step> =
    Step.all[..] + Step.all + List.filled(4, Step.require_gap) + List.filled(6, Step.take_offer)
  dice.shuffle(edit steps)
  tab = open_tab("/")
  for step in steps {
    take_step(tab, edit model, step, edit dice)
    (least, most) = model.extremes()
    expect headline(tab) == model.headline()
    expect figures(tab)[0] == "{written(least)} to {written(most)}"
    expect figures(tab)[4] == written(model.pieces.sum(it => it.sign * it.size))

    // The sort is stable, and the pieces are still in the order of their letters.
    ranked = model.pieces.sorted_by(it => -(it.over + it.under))
    expect tab.texts(css(".ranking .name")) == ranked.map(it => it.name)
  }
}
