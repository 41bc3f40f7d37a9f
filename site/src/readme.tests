// Follows the worked example in README.md, and checks that it still says what's typed and shown.
import test_tabs { open_tab }
import ./page_helpers { choose, figures, headline, in_column }

with test_tabs

const readme: [u8] = embed "../../README.md"

// A sentence may be wrapped anywhere.
fn readme_says(sentence: Str) -> Bool {
  readme.utf8_lossy().words().list().join(" ").contains(sentence)
}

test "the worked example runs as it's shown" {
  tab = open_tab("/")
  choose(tab, "New stack-up")
  for (letter, name, size, over, under) in [
    ("A", "Housing", "20", "0.05", "0"),
    ("B", "Bearing", "12", "0", "0.04"),
    ("C", "Spacer", "7.9", "0.03", "0.03"),
  ] {
    expect readme_says("| {name} | {size} | {over} | {under} |")
    tab.click("Add a dimension")
    tab.type("Name of {letter}", name)
    tab.type("Size of {name}", size)
    tab.type("Over of {name}", over)
    tab.type("Under of {name}", under)
  }

  expect readme_says("the gap must be 0.08 to 0.21.")
  tab.type("Smallest gap", "0.08")
  tab.type("Largest gap", "0.21")
  expect readme_says("The verdict is \"{headline(tab)}\". The likely spread is {figures(tab)[2]},")
  expect readme_says("but the worst case is {figures(tab)[0]},")

  tab.click("Solve Spacer")
  expect in_column(tab, :worst_case, "button") == ["Use 7.900 ±0.020"]
  expect readme_says("it offers **Use 7.900 ±0.020**.")
  tab.click("Use 7.900 ±0.020")
  expect readme_says("is now \"{headline(tab)}\", and the worst case is {figures(tab)[0]}.")
}
