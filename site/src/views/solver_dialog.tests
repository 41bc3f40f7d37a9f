import test_tabs { BrowserTab, css, open_tab, role }
import ../page_helpers { figures, headline, in_column, open_example, open_sheet, sentences }
import ../samples
import ../sheet { Row, Sheet }

with test_tabs

fn buttons(tab: BrowserTab, basis: Basis) -> List<Text> { in_column(tab, basis, "button") }

fn badges(tab: BrowserTab, basis: Basis) -> List<Text> { in_column(tab, basis, ".promise") }

test "choosing a dimension offers a guaranteed tolerance, and a wider one that isn't" {
  tab = open_tab("/")
  tab.click("Solve Load cell")
  expect sentences(tab, :worst_case) == [
    "14.000 +0.000 −0.050",
    "A band of 50 µm, 10 µm wider than now.",
    "Guaranteed to fit",
    "Expected not to fit: None",
  ]

  // 190 squared, less the others' 5400, is 175.2 squared. The limits are then 3.018 deviations out.
  expect sentences(tab, :statistical) == [
    "14.000 +0.062 −0.112",
    "A band of 174 µm, 134 µm wider than now.",
    "Likely to fit, but not guaranteed",
    "Expected not to fit: About 1 in 390",
  ]
  expect tab.texts(css(".worst_case .worst .bar span")) == ["0.060", "0.250"]
  expect tab.texts(css(".statistical .worst .bar span")) == ["−0.002", "0.312"]
}

test "taking the guaranteed tolerance fills in the row, and a micron more loses the guarantee" {
  tab = open_tab("/")
  tab.click("Solve Load cell")
  tab.click("Use 14.000 +0.000 −0.050")
  expect not tab.is_visible(role(:dialog))
  expect tab.value("Over of Load cell") == "0.000" and tab.value("Under of Load cell") == "0.050"
  expect headline(tab) == "Guaranteed to fit"
  tab.type("Under of Load cell", "0.051")
  expect headline(tab) == "Likely to fit, but not guaranteed"
}

test "an equal tolerance can be taken instead" {
  // The gap's middle would be 130, which is 70 from its nearer limit. 140² - 5400 is 119.2².
  tab = open_tab("/")
  tab.click("Solve Load cell")
  expect tab.texts(css(".worst_case button")) == ["Use 14.000 +0.000 −0.050"]
  expect tab.is_visible("With an equal tolerance, the worst case is 0.001 to 0.259 mm.")
  tab.click("Or 14.000 ±0.059")
  expect tab.value("Over of Load cell") == "0.059" and tab.value("Under of Load cell") == "0.059"
  expect headline(tab) == "Likely to fit, but not guaranteed"
}

test "an equal tolerance under the guaranteed badge is guaranteed, and a micron more isn't" {
  // Without the load cell's tolerance the gap is 60 to 200, which leaves 20 microns below.
  tab = open_tab("/")
  tab.type("Smallest gap", "0.04")
  tab.click("Solve Load cell")
  expect tab.texts(css(".worst_case button")) == ["Use 14.000 +0.020 −0.050", "Or 14.000 ±0.020"]
  tab.click("Or 14.000 ±0.020")
  expect headline(tab) == "Guaranteed to fit" and tab.is_visible("0.040 to 0.220")
  tab.type("Over of Load cell", "0.021")
  expect headline(tab) == "Likely to fit, but not guaranteed"
}

test "an equal tolerance isn't offered on the strength of another's estimate" {
  rows = [
    Row { id: 0, name: "Bore", direction: :opens, size: "10.02", over: "0.002", under: "0.002" },
    Row { id: 1, name: "Coating", size: "0.006", over: "0.001", under: "0.001" },
    Row { id: 2, name: "Runout", size: "0.004", over: "0.001", under: "0" },
    Row { id: 3, name: "Plunger", size: "10", over: "0.001", under: "0.001" },
  ]
  sheet = Sheet { rows, smallest_gap: "0.007", largest_gap: "0.017" }
  tab = open_sheet(sheet)
  tab.click("Solve Plunger")

  // The first offer centers the gap, 3.59 deviations from each limit. At ±0.001 it's 3 from one.
  expect tab.texts(css(".statistical button")) == ["Use 10.000 +0.001 −0.006", "Or 10.000 ±0.001"]
  expect tab.texts(css(".statistical .misfits b")) == ["About 1 in 3,000", "About 1 in 740"]
}

test "an offset's equal tolerance that reaches below zero has its own caution" {
  tab = open_tab("/")
  tab.type("Size of Fixture pocket", "44.15")
  tab.type("Size of Ground shim", "0.05")
  tab.type("Under of Ground shim", "0.051")
  tab.type("Largest gap", "0.5")
  tab.click("Solve Ground shim")
  expect tab.texts(css(".equal button")) == ["Or 0.050 ±0.068"]
  expect tab.texts(css(".equal .caution"))
    == ["Its lower limit is below zero, which suits an offset but not a solid part."]
}

test "a new size is proposed in place of a negative tolerance" {
  tab = open_tab("/")
  tab.click("Solve Ground shim")
  expect sentences(tab, :worst_case)[0] == "3.885 ±0.010"
  expect tab.texts(css(".caution"))
    == ["The size has to change from 3.900, where no tolerance would fit."]
  tab.click("Use 3.885 ±0.010")
  expect tab.value("Size of Ground shim") == "3.885" and headline(tab) == "Guaranteed to fit"
}

test "a press fit is solved like any other" {
  tab = open_tab("/")
  open_example(tab, "Press-fit dowel")
  tab.click("Solve Dowel")
  expect buttons(tab, :worst_case) == ["Use 6.019 +0.011 −0.002", "Or 6.019 ±0.002"]
  expect buttons(tab, :statistical) == ["Use 6.019 +0.015 −0.006", "Or 6.019 ±0.005"]
  tab.click("Use 6.019 +0.011 −0.002")
  expect headline(tab) == "Guaranteed to fit"
  expect figures(tab)[..2] == ["−0.030 to −0.005", "0 µm to spare"]
}

test "when the others leave room for only a perfect part, that's offered with a caution" {
  tab = open_tab("/")
  tab.type("Smallest gap", "0.055")
  tab.type("Largest gap", "0.225")
  tab.click("Solve Ground shim")
  expect buttons(tab, :worst_case) == ["Use 3.900 ±0.000"]
  expect in_column(tab, :worst_case, ".caution")
    == ["That leaves no tolerance at all, which no shop can hold."]
}

test "when the others leave no room it says so, and another dimension can be chosen" {
  tab = open_tab("/")
  tab.type("Largest gap", "0.2")
  tab.click("Solve Ground shim")
  expect sentences(tab, :worst_case)[1]
    .starts_with("The other parts vary by 170 µm, and the gap may vary by only 140 µm.")
  expect buttons(tab, :worst_case) == ["Share tolerance"]
  tab.type("Dimension to solve", "A · Fixture pocket")
  expect sentences(tab, :worst_case)[..2]
    == ["48.000 +0.020 −0.000", "A band of 20 µm, 40 µm narrower than now."]
}

test "a part that would have to be shorter than nothing gets no offer" {
  // The other parts then overlap by 6 mm, even with no shim.
  tab = open_tab("/")
  tab.type("Size of Platen", "18")
  tab.click("Solve Ground shim")
  expect sentences(tab, each(Basis.worst_case, :statistical)) == [
    "No tolerance would do",
    "It would have to be shorter than nothing, or longer than 10 m. Check the sizes and directions.",
  ]
  expect tab.count(css(".option button")) == 0
}

test "the ranking opens the solver too, and closing it changes nothing" {
  tab = open_tab("/")
  tab.click(css(".ranking button", text: "Platen"))
  expect sentences(tab, :worst_case)[0] == "8.000 +0.000 −0.030"
  tab.press("escape")
  expect not tab.is_visible(role(:dialog)) and tab.value("Over of Platen") == "0.010"
}

test "nothing can be solved while a field can't be read" {
  tab = open_tab("/")
  tab.type("Size of Platen", "8..")
  expect tab.is_disabled("Solve Load cell")
}

test "when even the others' likely spread is too wide, nothing is offered" {
  // The others' squares add up to 6900, whose root is 83.07.
  tab = open_tab("/")
  tab.type("Largest gap", "0.143")
  tab.click("Solve Ground shim")
  expect sentences(tab, :statistical)[1]
    .starts_with("The likely spread of the other parts takes up all 83 µm")
  expect tab.texts(css(".option button")) == ["Share tolerance", "Share tolerance"]
}

test "where another part has to be tightened first, the solver gives way to sharing" {
  tab = open_sheet(samples.knee)
  tab.click("Solve Shim")
  expect sentences(tab, :worst_case)[1].ends_with("tighten another one first.")
  tab.click(css(".worst_case button", text: "Share tolerance"))
  expect tab.texts(css("dialog h2")) == ["Share tolerance"]
  expect sentences(tab, :worst_case) == ["No sharing would do", "It would take ±0.003."]
  tab.press("escape")
  expect not tab.is_visible(role(:dialog)) and tab.is_focused("Solve Shim")
}

// Opens the solver on a thin shim, which lies in a pocket with a block.
fn solve_shim(
  block: Str = "19.900",
  shim: Str = "0.050",
  tolerance: Str = "0.005",
  largest_gap: Str = "0.300",
) -> BrowserTab {
  sheet = Sheet { ..samples.shimmed(block: block, shim: shim, tolerance: tolerance), largest_gap }
  tab = open_sheet(sheet)
  tab.click("Solve Shim")
  tab
}

const stops_at_zero = "Its lower limit stops at zero."

const too_short: List<Text> = [
  "No tolerance would do",
  "It would have to be shorter than nothing, or longer than 10 m. Check the sizes and directions.",
]

test "a solid part's offers stop at zero, and say so" {
  tab = solve_shim()
  expect buttons(tab, :worst_case) == ["Use 0.050 +0.015 −0.050", "Or 0.050 ±0.015"]
  expect badges(tab, :worst_case) == ["Guaranteed to fit"]
  expect tab.texts(css(".worst_case .worst .bar span")) == ["0.000", "0.135"]
  expect buttons(tab, :statistical) == ["Use 0.050 +0.043 −0.050", "Or 0.050 ±0.043"]
  expect badges(tab, :statistical) == ["Likely to fit, but not guaranteed"]
  expect tab.texts(css(".statistical .worst .bar span")) == ["−0.028", "0.135"]
  expect tab.texts(css(".statistical .likely .bar span")) == ["0.000", "0.107"]
  expect tab.texts(css(".option > .caution")) == [stops_at_zero, stops_at_zero]
  expect tab.texts(css(".equal .caution")) == []
}

test "a size that's outside the band from zero up becomes its middle, rounded down" {
  tab = solve_shim(block: "19.920")
  expect buttons(tab, :worst_case) == ["Use 0.022 +0.023 −0.022"]
  expect badges(tab, :worst_case) == ["Guaranteed to fit"]
  expect tab.texts(css(".worst_case .caution"))
    == ["The size has to change from 0.050, where no tolerance would fit.", stops_at_zero]
  expect buttons(tab, :statistical) == ["Use 0.050 +0.022 −0.050", "Or 0.050 ±0.016"]
}

test "a solid part's equal tolerance is at most its size, and may then earn a badge of its own" {
  tab = solve_shim(shim: "0.010")
  expect buttons(tab, :worst_case) == ["Use 0.010 +0.055 −0.010", "Or 0.010 ±0.010"]
  expect badges(tab, :worst_case) == ["Guaranteed to fit"]
  expect buttons(tab, :statistical) == ["Use 0.010 +0.083 −0.010", "Or 0.010 ±0.010"]
  expect badges(tab, :statistical) == ["Likely to fit, but not guaranteed", "Guaranteed to fit"]
  expect tab.texts(css(".equal .promise.tone-guaranteed")) == ["Guaranteed to fit"]
  expect tab.texts(css(".equal .caution")) == [stops_at_zero, stops_at_zero]
  tab.click(css(".statistical .equal button"))
  expect headline(tab) == "Guaranteed to fit" and tab.is_visible("0.045 to 0.135")
}

test "an offset's offers may go below zero" {
  tab = solve_shim(shim: "0.000", tolerance: "0.010")
  expect buttons(tab, :worst_case) == ["Use 0.000 +0.065 −0.165", "Or 0.000 ±0.065"]
  expect buttons(tab, :statistical) == ["Use 0.000 +0.097 −0.197", "Or 0.000 ±0.096"]
  below_zero: Text = "Its lower limit is below zero, which suits an offset but not a solid part."
  expect tab.texts(css(".caution")) == List.filled(4, below_zero)
}

test "a solid part gets no offer where only a band that goes below zero would fit" {
  tab = solve_shim(block: "19.980")
  expect sentences(tab, :worst_case) == too_short and sentences(tab, :statistical) == too_short
  expect tab.count(css(".option button")) == 0
}

test "the likely spread may leave a solid part a few microns where the worst case leaves none" {
  tab = solve_shim(block: "19.970")
  expect sentences(tab, :worst_case) == too_short
  expect buttons(tab, :statistical) == ["Use 0.004 +0.005 −0.004"]
}

test "only an offer that would go below zero is stopped" {
  tab = solve_shim(largest_gap: "0.110")
  expect sentences(tab, :worst_case)[0] == "0.050 +0.015 −0.025"
  expect tab.texts(css(".worst_case .caution")) == []
  expect sentences(tab, :statistical)[0] == "0.050 +0.043 −0.050"
}

// Opens the solver on a runout, which closes the gap between a pin and its hole.
fn solve_runout(size: Str = "0", gap: (Str, Str) = ("0.050", "0.100")) -> BrowserTab {
  rows = [
    Row { id: 0, name: "Hole", direction: :opens, size: "12.000", over: "0.010", under: "0.000" },
    Row { id: 1, name: "Pin", size: "11.990", over: "0.005", under: "0.005" },
    Row { id: 2, name: "Runout", size, over: "0.010", under: "0.010" },
  ]
  tab = open_sheet(Sheet { rows, smallest_gap: gap.0, largest_gap: gap.1 })
  tab.click("Solve Runout")
  tab
}

const wrong_way: List<Text> = [
  "No tolerance would do",
  "It would have to lie wholly below zero. Reverse its direction, and solve again.",
]

test "an offset that faces the wrong way is told to turn round, and then gets its offers" {
  tab = solve_runout()
  expect sentences(tab, :worst_case) == wrong_way and sentences(tab, :statistical) == wrong_way
  expect tab.count(css(".option button")) == 0
  tab.click("Close")
  tab.click("Runout closes the gap")
  tab.click("Solve Runout")
  expect tab.texts(css(".option .callout")) == ["0.060 ±0.015", "0.060 ±0.023"]
}

test "a solid part that faces the wrong way isn't told to turn round" {
  tab = solve_runout(size: "0.020")
  expect sentences(tab, :worst_case) == too_short and sentences(tab, :statistical) == too_short
}

test "only the column that has no offer says to turn an offset round" {
  tab = solve_runout(gap: ("0.010", "0.060"))
  expect sentences(tab, :worst_case) == wrong_way
  expect sentences(tab, :statistical)[0] == "0.000 +0.003 −0.043"
  expect tab.texts(css(".statistical .caution"))
    == ["Its lower limit is below zero, which suits an offset but not a solid part."]
}

test "an offset that would be over 10 m either way round isn't told to turn" {
  tab = solve_runout(gap: ("4000", "4001"))
  tab.click("Close")
  tab.type("Size of Pin", "10000")
  if each(false, true) { tab.click("Runout closes the gap") }
  tab.click("Solve Runout")
  expect sentences(tab, :worst_case) == too_short and sentences(tab, :statistical) == too_short
}
