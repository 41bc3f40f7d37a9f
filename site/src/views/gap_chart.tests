import test_tabs { BrowserTab, css, open_tab }

with test_tabs

fn style(tab: BrowserTab, selector: Str) -> Text { tab.attribute(css(selector), "style") else "" }

// The x of each corner of a polygon.
fn corners(tab: BrowserTab, selector: Str) -> List<F64> {
  points = tab.attribute(css(selector), "points") else ""
  points.words().list().filter_map(point => point.cut(',').0.to_float())
}

test "the bars and the bell are drawn from the right figures" {
  // The 280 microns from 50 to 330 take up 70% of the width, so four microns are 1%.
  tab = open_tab("/")
  tab.type("Smallest gap", "0.11")
  tab.type("Largest gap", "0.33")
  expect tab.texts(css(".bar span")) == ["0.110", "0.330", "0.098", "0.182", "0.050", "0.230"]
  expect tab.texts(css(".bar .out")) == ["0.098", "0.050"]
  expect style(tab, ".zone") == "left: 30%; width: 55%;"
  expect style(tab, ".likely .whole") == "left: 27%; width: 21%;"
  expect style(tab, ".likely .fitting") == "left: 30%; width: 18%;"
  expect style(tab, ".worst .whole") == "left: 15%; width: 45%;"
  expect style(tab, ".worst .fitting") == "left: 30%; width: 30%;"
  expect corners(tab, "polygon.whole")[33] == 37.5
  expect corners(tab, "polygon.fitting").first() == 30.0
}

test "nothing is drawn as fitting when nothing can fit" {
  tab = open_tab("/")
  expect tab.count(css(".worst .fitting, .likely .fitting, polygon.fitting")) == 3
  tab.type("Size of Platen", "9")
  expect tab.count(css(".worst .fitting, .likely .fitting, polygon.fitting")) == 0
}
