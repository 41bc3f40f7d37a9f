// The marks on the parts that are bought or already made.
import codec
import test_tabs { BrowserTab, css, open_tab }
import ./link
import ./samples { knee }

with test_tabs

// The knee fixture, as the page wrote it before a part could be fixed.
const older_knee = `{"title":"Knee fixture","rows":[`
  + `{"id":0,"name":"Pocket","direction":"opens","size":"62.000","over":"0.100","under":"0.000"},`
  + `{"id":1,"name":"Base plate","direction":"closes","size":"12.700","over":"0.025","under":"0.025"},`
  + `{"id":2,"name":"Load cell","direction":"closes","size":"19.050","over":"0.050","under":"0.050"},`
  + `{"id":3,"name":"Holder","direction":"closes","size":"9.525","over":"0.025","under":"0.025"},`
  + `{"id":4,"name":"Bearing","direction":"closes","size":"15.000","over":"0.000","under":"0.120"},`
  + `{"id":5,"name":"Shim","direction":"closes","size":"5.600","over":"0.020","under":"0.020"}`
  + `],"smallest_gap":"0.050","largest_gap":"0.300"}`

pub fn open_older_link() -> BrowserTab { open_tab("/#stack-up={codec.base64_url(older_knee)}") }

pub fn open_older_shelf() -> BrowserTab {
  tab = open_tab("/")
  shelf = `{"entries":[{"id":0,"sheet":` + older_knee + `}],"next_id":1,"last_opened":0}`
  tab.store(:unsent, "stack-ups", shelf)
  tab.reload()
  tab
}

pub fn fixed_parts(tab: BrowserTab) -> List<Text> {
  knee.rows.map(row => row.name).filter(name => tab.is_checked("Fixed: {name}"))
}

test "an older stack-up has nothing fixed, and fixing a part changes no figure" {
  tab = if each(true, false) { open_older_link() } else { open_older_shelf() }
  figures = tab.texts(css(".figures dd"))
  expect fixed_parts(tab) == [] and figures[0] == "0.005 to 0.465"
  tab.click("Fixed: Load cell")
  tab.click("Fixed: Bearing")
  expect fixed_parts(tab) == ["Load cell", "Bearing"] and tab.texts(css(".figures dd")) == figures
}

test "a new row isn't fixed, and each mark is a step to undo" {
  tab = open_tab("/#{link.fragment_for(knee)}")
  tab.click("Fixed: Shim")
  tab.click("Fixed: Bearing")
  expect fixed_parts(tab) == ["Load cell", "Shim"]
  tab.click("Undo")
  expect fixed_parts(tab) == ["Load cell", "Bearing", "Shim"]
  tab.click("Undo")
  expect fixed_parts(tab) == ["Load cell", "Bearing"]
  tab.click("Add a dimension")
  expect not tab.is_checked("Fixed: Dimension G")
}

test "a fixed part can still be solved, and stays fixed" {
  tab = open_tab("/#{link.fragment_for(knee)}")
  for name in ["Pocket", "Base plate", "Holder", "Shim"] { tab.click("Fixed: {name}") }
  tab.click("Solve Shim")
  tab.click("Use 5.600 +0.135 −0.015")
  expect tab.value("Over of Shim") == "0.135" and fixed_parts(tab).size == 6
}

test "on a phone, each mark has its word, and covers nothing" {
  set_time_limit(120s)
  tab = open_tab("/#{link.fragment_for(knee)}")
  tab.resize(each(320, 360), 740)
  expect tab.texts(css(".rows .fixed span")) == List.filled(6, "Fixed")
  others = tab.bounding_boxes(css(".rows button, .name input, .length"))
  for mark in tab.bounding_boxes(css(".fixed > *")) {
    expect not others.any(other => other.overlaps(mark))
  }

  expect not tab.overflows_horizontally(css("html"))
}
