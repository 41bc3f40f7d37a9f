// The marks on the parts that are bought or already made.
import test_tabs { BrowserTab, css, open_tab }
import ./page_helpers { Arrival, figures, fixed_parts, open_older_knee, open_sheet }
import ./samples { knee }

with test_tabs

test "an older stack-up has nothing fixed, and fixing a part changes no figure" {
  tab = open_older_knee(each(Arrival.by_link, :by_old_save))
  before = figures(tab)
  expect fixed_parts(tab) == [] and before[0] == "0.005 to 0.465"
  tab.click("Fixed: Load cell")
  tab.click("Fixed: Bearing")
  expect fixed_parts(tab) == ["Load cell", "Bearing"] and figures(tab) == before
}

test "a new row isn't fixed, and each mark is a step to undo" {
  tab = open_sheet(knee)
  tab.click("Fixed: Shim")
  tab.click("Fixed: Bearing")
  expect fixed_parts(tab) == ["Load cell", "Shim"]
  tab.click("Undo")
  expect fixed_parts(tab) == ["Load cell", "Bearing", "Shim"]
  tab.click("Undo")
  expect fixed_parts(tab) == ["Load cell", "Bearing"]
  tab.click("Add a dimension")
  expect not tab.is_checked("Fixed: Dimension G")
}

test "a fixed part can still be solved, and stays fixed" {
  tab = open_sheet(knee)
  for name in ["Pocket", "Base plate", "Holder", "Shim"] { tab.click("Fixed: {name}") }
  tab.click("Solve Shim")
  tab.click("Use 5.600 +0.135 −0.015")
  expect tab.value("Over of Shim") == "0.135" and fixed_parts(tab).size == 6
}

test "on a phone, each mark has its word, and covers nothing" {
  set_time_limit(120s)
  tab = open_sheet(knee)
  tab.resize(each(320, 360), 740)
  expect tab.texts(css(".rows .fixed span")) == List.filled(6, "Fixed")
  others = tab.bounding_boxes(css(".rows button, .name input, .length"))
  for mark in tab.bounding_boxes(css(".fixed > *")) {
    expect not others.any(other => other.overlaps(mark))
  }

  expect not tab.overflows_horizontally(css("html"))
}
