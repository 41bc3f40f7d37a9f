import test_tabs { BrowserTab, css, open_tab }

with test_tabs

fn sizes(tab: BrowserTab) -> List<Text> { tab.texts(css(".lane b")) }

fn block(tab: BrowserTab, lane: Int) -> Text {
  tab.attribute(css(".lane:nth-child({lane}) .block"), "style") else ""
}

test "the drawing shows each part at the size that makes the extreme gap" {
  tab = open_tab("/")
  expect sizes(tab) == ["48.000", "10.000", "14.000", "12.000", "8.000", "3.900", "0.100"]
  expect tab.texts(css(".lane small span"))[..2] == ["+0.050", "−0.010"]
  expect tab.texts(css(".lane .equal")) == ["±0.015", "±0.010", "±0.005"]
  tab.click("Tightest")
  expect sizes(tab) == ["47.990", "10.015", "14.010", "12.000", "8.010", "3.905", "0.050"]
  tab.click("Loosest")
  expect sizes(tab) == ["48.050", "9.985", "13.970", "11.980", "7.990", "3.895", "0.230"]
}

test "each block is to scale, and starts where the last one ended" {
  // The pocket's 48 mm take up 96% of the width, so a millimeter is 2%.
  tab = open_tab("/")
  expect block(tab, 1) == "left: 2%; width: 96%;"
  expect block(tab, 2) == "left: 78%; width: 20%;"
  expect block(tab, 3) == "left: 50%; width: 28%;"
  expect block(tab, 7) == "left: 2%; width: 0.2%;"
  expect tab.attribute(css(".lane:nth-child(2) .extension"), "style") == "left: 78%;"
  expect tab.count(css(".block.opens")) == 1 and tab.count(css(".block.closes")) == 5
}

test "parts that overlap are called an interference" {
  tab = open_tab("/")
  expect not tab.has_text(css(".lane.gap"), "interference")
  tab.type("Size of Platen", "8.15")
  expect sizes(tab).last() == "−0.050" and tab.has_text(css(".lane.gap"), "interference")
}

test "no gap is drawn while a row can't be read" {
  tab = open_tab("/")
  tab.type("Size of Platen", "")
  expect sizes(tab) == ["48.000", "10.000", "14.000", "12.000", "3.900", "?"]
}
