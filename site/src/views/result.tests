// Wherever a verdict is shown, its color and its icon say as much as its words do.
import test_tabs { BrowserTab, css, open_tab }

with test_tabs

// A page test can't ask for an element's color, so these follow its class through the style sheets.
const page_style: [u8] = embed "../../style.css"
const result_style: [u8] = embed "result.css"
const editor_style: [u8] = embed "editor.css"
const dialog_style: [u8] = embed "offers.css"

type Color = green | amber | red | gray

fn between(text: Str, opening: Str, closing: Str) -> Text {
  rest = text.cut_text(opening).1 else panic("there's no “{opening}” in “{text}”")
  rest.cut_text(closing).0
}

fn color_of(hex: Str) -> Color {
  rgb = hex.parse_digits(16) else panic("“{hex}” isn't a color")
  (red, green, blue) = (rgb >> 16, (rgb >> 8) & 255, rgb & 255)
  if green > red + 50 and green > blue { return :green }
  if red > green + 40 and green > blue + 40 { return :amber }
  if red > green + 80 and red > blue + 80 { :red } else { :gray }
}

// The color of an element's tone, which has to be the same in light and in dark.
fn color(tab: BrowserTab, selector: Str) -> Color {
  style = page_style.utf8_lossy()
  tone = between(tab.attribute(css(selector), "class") else "", "tone-", " ")
  expect style.split_text(".tone-{tone}").list().size == 2
  variable = between(between(style, ".tone-{tone}", "}"), "--tone: var(", ")")

  // The look's palette has this one.
  if variable == "--muted-foreground" { return :gray }
  shades = between(style, "{variable}: light-dark(#", ")").split_text(", #").list().map(color_of)
  expect shades.size == 2 and shades[0] == shades[1]
  shades[0]
}

fn icon(tab: BrowserTab, selector: Str) -> Text {
  tab.attribute(css("{selector} svg path"), "d") else panic("there's no icon")
}

test "only a guaranteed fit is green or has the shield, and no two verdicts share an icon" {
  tab = open_tab("/")
  tab.resize(800, 800)

  // The fixture's worst case is 0.050 to 0.230, and its likely spread is 0.098 to 0.182.
  cases = [
    ("0.05", "Guaranteed to fit", Color.green),
    ("0.051", "Likely to fit, but not guaranteed", Color.amber),
    ("0.099", "Too many won't fit", Color.red),
    ("0.231", "Can't fit", Color.red),
  ]
  var seen = Set<Text>()
  for (smallest, headline, expected) in cases {
    tab.type("Smallest gap", smallest)
    expect tab.texts(css(".reminder, .verdict h2")) == [headline, headline]
    expect color(tab, ".verdict") == expected and color(tab, ".reminder") == expected
    seen.add(icon(tab, ".verdict"))

    // This is how the outline of the shield begins.
    expect icon(tab, ".verdict").starts_with("M20 13c0 5") == (expected == :green)
  }

  expect seen.size == cases.size
}

test "a guarantee's green goes as soon as a field can't be read" {
  tab = open_tab("/")
  tab.type("Smallest gap", "0.05")
  expect color(tab, ".verdict") == :green
  tab.type("Over of Platen", "0.01x")
  expect color(tab, ".verdict") == :gray and color(tab, ".reminder") == :gray
}

test "each offer has its own heading, color and icon, whatever the sheet's verdict is" {
  tab = open_tab("/")
  likely_icon = icon(tab, ".verdict")
  tab.type("Smallest gap", "0.05")
  guaranteed_icon = icon(tab, ".verdict")
  tab.type("Smallest gap", each("0.05", "0.06", "0.099"))
  tab.click("Solve Load cell")
  expect tab.texts(css(".worst_case h3")) == ["So that every assembly fits"]
  expect color(tab, ".worst_case .promise") == :green
  expect icon(tab, ".worst_case .promise") == guaranteed_icon
  expect tab.texts(css(".statistical h3")) == ["So that the likely spread fits"]
  expect color(tab, ".statistical .promise") == :amber
  expect icon(tab, ".statistical .promise") == likely_icon
}

test "each headline is painted in its tone" {
  expect between(result_style.utf8_lossy(), ".verdict h2 \{", "}").contains(" color: var(--tone);")
  expect between(editor_style.utf8_lossy(), ".reminder \{", "}").contains(" color: var(--tone);")
  expect between(dialog_style.utf8_lossy(), ".promise \{", "}").contains(" color: var(--tone);")
}
