import test_tabs { BrowserTab, css, open_tab, role, wait }
import ../page_helpers {
  Arrival, choose, figures, fixed_parts, headline, in_column, open_example, open_older_knee,
  open_sheet, send_to_colleague, sentences,
}
import ../samples { knee, odd_bands, shimmed }
import ../sheet { Row, Sheet }

with test_tabs

const no_sharing: List<Text> = [
  "No sharing would do",
  "Free a fixed part, adjust another, or check the sizes and directions.",
]

fn share(sheet: Sheet) -> BrowserTab {
  tab = open_sheet(sheet)
  tab.click("Share tolerance")
  tab
}

fn offered(tab: BrowserTab, basis: Basis) -> List<Text> { in_column(tab, basis, ".offered") }

fn adjusted(tab: BrowserTab) -> Text {
  letter(tab.value("Adjust the size of").to_int() else panic("a part is chosen"))
}

// Each row of the sheet, as its fields have it.
fn fields_of(tab: BrowserTab, sheet: Sheet) -> List<Text> {
  sheet.rows.map(
    row => ["Size", "Over", "Under"].map(it => tab.value("{it} of {row.name}")).join(" ")
  )
}

test "the knee fixture gets a likely offer, and is told what a guarantee would take" {
  tab = share(knee)
  expect adjusted(tab) == "A" and tab.value("Finest tolerance") == "0.005"
  expect sentences(tab, :worst_case) == ["No sharing would do", "It would take ±0.003."]
  expect in_column(tab, :worst_case, "button") == []
  expect in_column(tab, :statistical, ".name") == knee.rows.map(row => row.name)
  expect in_column(tab, :statistical, ".now") == [
    "62.000 +0.100 −0.000", "12.700 ±0.025", "19.050 ±0.050",
    "9.525 ±0.025", "15.000 +0.000 −0.120", "5.600 ±0.020",
  ]
  expect offered(tab, :statistical) == [
    "61.991 ±0.075", "12.700 ±0.037", "Stays (fixed)",
    "9.525 ±0.037", "Stays (fixed)", "5.600 ±0.030",
  ]
  expect sentences(tab, :statistical) == [
    "Likely to fit, but not guaranteed",
    "Expected not to fit: About 1 in 400",
    "Pocket moves from 62.050 to 61.991.",
  ]
  expect in_column(tab, :statistical, ".worst .bar span") == ["−0.113", "0.465"]
  expect in_column(tab, :statistical, ".likely .bar span") == ["0.052", "0.300"]
  expect not tab.has_text(role(:dialog), "151")

  tab.click("Use these")
  expect [0, 2, 5].map(at => figures(tab)[at])
    == ["−0.113 to 0.465", "0.052 to 0.300", "About 1 in 400"]
}

test "a finer tolerance guarantees it, and one undo takes back all the rows" {
  tab = share(knee)
  before = fields_of(tab, knee)
  tab.type("Finest tolerance", "0.003")
  tab.type("Adjust the size of", "F · Shim")
  expect offered(tab, :worst_case) == [
    "62.050 ±0.006", "12.700 ±0.003", "Stays (fixed)",
    "9.525 ±0.003", "Stays (fixed)", "5.660 ±0.003",
  ]
  expect in_column(tab, :worst_case, ".caution") == ["Shim moves from 5.600 to 5.660."]
  tab.click(css(".worst_case button", text: "Use these"))
  expect not tab.is_visible(role(:dialog)) and tab.is_focused("Share tolerance")
  expect headline(tab) == "Guaranteed to fit"
  expect figures(tab)[0] == "0.050 to 0.300"
  expect fields_of(tab, knee) == [
    "62.050 0.006 0.006", "12.700 0.003 0.003", "19.050 0.050 0.050",
    "9.525 0.003 0.003", "15.000 0.000 0.120", "5.660 0.003 0.003",
  ]

  tab.click("Undo")
  expect fields_of(tab, knee) == before and figures(tab)[0] == "0.005 to 0.465"
  tab.click("Share tolerance")
  expect tab.value("Finest tolerance") == "0.003" and adjusted(tab) == "A"
}

test "with its pocket fixed the base plate is adjusted, and with all fixed nothing is shared" {
  tab = open_sheet(knee)
  tab.click("Fixed: Pocket")
  tab.click("Share tolerance")
  expect adjusted(tab) == "B" and sentences(tab, :worst_case) == no_sharing
  expect offered(tab, :statistical) == [
    "Stays (fixed)", "12.760 ±0.051", "Stays (fixed)",
    "9.525 ±0.051", "Stays (fixed)", "5.600 ±0.041",
  ]
  expect in_column(tab, :statistical, ".likely .bar span") == ["0.050", "0.300"]

  tab.click("Close")
  for name in ["Base plate", "Holder", "Shim"] { tab.click("Fixed: {name}") }
  tab.click("Share tolerance")
  expect tab.texts(css("dialog p")) == ["Every part is fixed or is an offset."]
  expect tab.count(css("dialog input, dialog select, .option")) == 0
}

test "with its bearings fixed, the gearbox example only gets a likely offer" {
  tab = open_tab("/")
  open_example(tab, "Gearbox shaft end float")
  for name in ["Front bearing", "Rear bearing"] { tab.click("Fixed: {name}") }
  tab.click("Share tolerance")
  expect sentences(tab, :worst_case) == no_sharing
  expect offered(tab, :statistical) == [
    "81.930 ±0.039", "0.500 ±0.024", "6.000 ±0.014",
    "Stays (fixed)", "46.350 ±0.019", "Stays (fixed)",
  ]
  expect in_column(tab, :statistical, ".caution") == ["Housing moves from 82.000 to 81.930."]
}

test "where a thin shim stops the loosening, both columns are guaranteed, and nothing moves" {
  (tab, basis) = (share(shimmed(shim: "0.010")), each(Basis.worst_case, :statistical))
  expect offered(tab, basis) == ["20.000 ±0.043", "19.900 ±0.032", "0.010 ±0.010"]
  expect sentences(tab, basis) == ["Guaranteed to fit", "Expected not to fit: None"]
  expect in_column(tab, basis, ".worst .bar span") == ["0.005", "0.175"]
}

test "an offset stays as it is, and can't be chosen to adjust" {
  tab = share(shimmed(shim: "0.000", tolerance: "0.010"))
  expect tab.count(css(".adjusted option")) == 2
  expect tab.count(css(".adjusted option[value='2']")) == 0
  expect offered(tab, :worst_case) == ["20.050 ±0.080", "19.900 ±0.060", "Stays (offset)"]
  expect offered(tab, :statistical) == ["20.049 ±0.119", "19.900 ±0.089", "Stays (offset)"]
}

test "a shared part that's offered what it has is said to stay" {
  // The shim's tolerance can't pass its size, and 119% of it is still 0.005.
  tab = share(shimmed(shim: "0.005"))
  expect offered(tab, :worst_case) == ["20.000 ±0.023", "19.900 ±0.017", "Stays as it is"]
}

test "a chain that can't fit is brought in by its block, but not by its shim" {
  tab = share(shimmed(block: "20.010"))
  expect headline(tab) == "Can't fit" and adjusted(tab) == "B"
  expect offered(tab, :worst_case) == ["20.000 ±0.075", "19.801 ±0.056", "0.050 ±0.018"]
  expect in_column(tab, :worst_case, ".worst .bar span") == ["0.000", "0.298"]
  tab.type("Adjust the size of", "C · Shim")
  expect sentences(tab, :worst_case) == no_sharing and sentences(tab, :statistical) == no_sharing
}

test "each part is offered the same after another is dragged to the top" {
  set_time_limit(120s)
  tab = share(odd_bands)
  moves: List<Text> = List.filled(2, "B moves from 9.992 to 10.032.")
  expect offered(tab, :worst_case) == ["Stays (fixed)", "10.032 ±0.005", "10.000 ±0.013"]
  expect offered(tab, :statistical) == ["Stays (fixed)", "10.032 ±0.009", "10.000 ±0.026"]
  expect tab.texts(css(".caution")) == moves

  tab.click("Close")
  tab.drag("Move C", "Move A")
  tab.click("Share tolerance")
  expect in_column(tab, :worst_case, ".name") == ["C", "A", "B"]
    and tab.texts(css(".caution")) == moves
  expect offered(tab, :worst_case) == ["10.000 ±0.013", "Stays (fixed)", "10.032 ±0.005"]
  expect offered(tab, :statistical) == ["10.000 ±0.026", "Stays (fixed)", "10.032 ±0.009"]
  tab.click(css(".worst_case button", text: "Use these"))
  expect fields_of(tab, odd_bands)
    == ["20.100 0.025 0.000", "10.032 0.005 0.005", "10.000 0.013 0.013"]
}

test "a finest tolerance that can't be used gets advice, and withholds only these offers" {
  (typed, advice) = each(
    ("0", "No shop can hold zero. Enter 0.001 or more."),
    ("0.0005", "Use at most three decimals, which is one micron."),
    ("", "Enter a number of millimeters."),
  )
  tab = share(knee)
  tab.type("Finest tolerance", typed)
  expect tab.texts(css(".advice")) == ["Finest tolerance: {advice}"]
  expect tab.count(css(".option")) == 0 and headline(tab) == "Too many won't fit"

  tab.click("Close")
  expect tab.is_enabled("Solve Shim")
  tab.click("Share tolerance")
  tab.type("Finest tolerance", ",003")
  tab.press("enter")
  expect tab.value("Finest tolerance") == "0.003"
  expect tab.count(css(".advice")) == 0 and tab.count(css(".option button")) == 2
}

fn settings(tab: BrowserTab) -> Text {
  tab.click("Share tolerance")
  finest = tab.value("Finest tolerance")
  tab.click("Close")
  (fixed_parts(tab) + [finest]).join(", ")
}

test "the marks and the finest tolerance are undone, saved, duplicated and linked" {
  set_time_limit(120s)
  tab = open_older_knee(each(Arrival.by_link, :by_old_save))
  expect settings(tab) == "0.005"
  for name in ["Load cell", "Bearing"] { tab.click("Fixed: {name}") }
  tab.click("Share tolerance")
  for typed in ["0", "0.0", "0.003"] { tab.type("Finest tolerance", typed) }
  tab.press("escape")
  tab.click("Undo")
  expect settings(tab) == "Load cell, Bearing, 0.005"
  tab.click("Redo")
  tab.reload()
  expect settings(tab) == "Load cell, Bearing, 0.003"

  choose(tab, "Duplicate this one")
  expect tab.value("Title") == "Knee fixture, copy" and settings(tab) == "Load cell, Bearing, 0.003"
  expect settings(send_to_colleague(tab)) == "Load cell, Bearing, 0.003"
}

test "leaving the dialog by Escape ends the run of typing in it" {
  tab = open_sheet(knee)
  for typed in [".003", ".002"] {
    tab.click("Share tolerance")
    tab.type("Finest tolerance", typed)
    tab.press("escape")
  }

  tab.click("Undo")
  expect settings(tab) == "Load cell, Bearing, 0.003"
}

test "an open dialog is printed whole, however short the page" {
  set_time_limit(120s)
  tab = share(knee)
  tab.resize(718, 400)
  tab.set_printing(true)
  (frame, last) = (tab.bounding_box(css("dialog")), tab.bounding_box(css(".statistical")))
  expect last.y + last.height <= frame.y + frame.height
}

test "nothing can be shared while a field can't be read" {
  tab = open_tab("/")
  tab.type("Size of Platen", "8..")
  expect tab.is_disabled("Share tolerance")
}

test "the undo key leaves the sheet alone until the dialog has closed" {
  tab = open_sheet(knee)
  tab.click("Fixed: Bearing")
  tab.click("Share tolerance")
  tab.press_in("Close", "control+z")
  expect offered(tab, :statistical)[4] != "Stays (fixed)"
  tab.click("Close")
  tab.press_in("Fixed: Bearing", "control+z")
  expect fixed_parts(tab) == ["Load cell", "Bearing"]
}

test "a full sheet with long names is listed whole on any screen" {
  set_time_limit(120s)
  rows = List.filled_by(most_parts, id => Row {
    id,
    name: if id % 10 == 0 { "W".repeat(40) } else { "Spacer {id}" },
    direction: if id % 2 == 0 { :opens } else { :closes },
    size: "9876.500",
    over: "0.050",
    under: "0.030",
  })

  // 52 tolerances of 0.019 add up to 0.988, so the gap has to move by 0.088.
  tab = share(Sheet { rows, smallest_gap: "-0.900", largest_gap: "1.100" })
  tab.resize(each(320, 800, 1280), 740)
  callouts = offered(tab, :worst_case)
  expect callouts[0] == "9876.598 ±0.019"
  expect callouts[1..] == List<Text>.filled(most_parts - 1, "9876.510 ±0.019")
  expect not tab.overflows_horizontally(css("dialog, .option, .changes, .changes td"))
  tab.click(css(".worst_case button", text: "Use these"))
  expect figures(tab)[0] == "−0.900 to 1.076"
}

test "the finest tolerance's field stays put as the offers come and go" {
  set_time_limit(120s)
  tab = share(knee)
  tab.resize(1280, 900)
  wait(1s)
  place = tab.bounding_box("Finest tolerance")
  tab.type("Finest tolerance", "0.00")
  expect tab.bounding_box("Finest tolerance") == place
}
