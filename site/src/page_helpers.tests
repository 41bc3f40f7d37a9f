// The steps that page tests take, and the questions that they ask of the page.
import codec
import test_tabs { BrowserTab, TabStorageArea, css, open_tab, role }
import ./budget { Basis }
import ./link_text
import ./samples { knee, older_knee }
import ./sheet { Sheet }

pub fn link_to(sheet: Sheet) -> Text { "/#{link_text.fragment_for(sheet)}" }

// Opens a sheet by its link, in a new tab.
pub fn open_sheet(sheet: Sheet) -> BrowserTab { open_tab(link_to(sheet)) }

pub fn visit_link(tab: BrowserTab, sheet: Sheet) { tab.visit(link_to(sheet)) }

pub fn copy_link(tab: BrowserTab) -> Text {
  tab.click("Copy link")
  "/#{(tab.copied() else "").cut('#').1 else panic("no link was copied")}"
}

// Copies this tab's link, and follows it in another browser.
pub fn send_to_colleague(tab: BrowserTab) -> BrowserTab {
  open_tab(copy_link(tab), browser: "colleague")
}

pub fn choose(tab: BrowserTab, item: Str) {
  tab.click("Stack-ups")
  tab.click(item)
}

pub fn open_example(tab: BrowserTab, title: Str) {
  choose(tab, "New from an example")
  tab.click(role(:menuitem, title))
}

pub fn delete_current(tab: BrowserTab) {
  choose(tab, "Delete this one…")
  tab.click("Delete")
}

// The stack-ups in the menu.
pub fn listed(tab: BrowserTab) -> List<Text> {
  tab.click("Stack-ups")
  names = tab.texts(role(:menuitemradio))
  tab.press("escape")
  names
}

pub fn headline(tab: BrowserTab) -> Text { only_text(tab, ".verdict h2") }

pub fn explanation(tab: BrowserTab) -> Text { only_text(tab, ".verdict p") }

fn only_text(tab: BrowserTab, selector: Str) -> Text {
  [text] = tab.texts(css(selector)) else panic("the page doesn't show exactly one {selector}")
  text
}

// The worst case and its margin, the likely spread and its margin, the nominal gap, and how many
// are expected not to fit.
pub fn figures(tab: BrowserTab) -> List<Text> { tab.texts(css(".figures dd")) }

// What one column of the solver or of the sharing dialog shows.
pub fn in_column(tab: BrowserTab, basis: Basis, selector: Str) -> List<Text> {
  tab.texts(css(".{basis.name} {selector}"))
}

pub fn sentences(tab: BrowserTab, basis: Basis) -> List<Text> { in_column(tab, basis, "> p") }

// Which of the knee fixture's parts are checked as fixed.
pub fn fixed_parts(tab: BrowserTab) -> List<Text> {
  knee.rows.map(row => row.name).filter(name => tab.is_checked("Fixed: {name}"))
}

// Saves as an earlier build did, with all the stack-ups under one key. Each is given as its id and
// its sheet's JSON. The rest is spelled out here, so that it can't change with the page's types.
pub fn store_old_save(
  tab: BrowserTab,
  sheets: List<(Int, Text)>,
  last_opened: Int = 0,
  area: TabStorageArea = :unsent,
) {
  entries = sheets.map(((id, sheet)) => "\{\"id\": {id}, \"sheet\": {sheet}}").join(", ")
  next_id = (sheets.map(it => it.0).max() else panic("an old save has a stack-up")) + 1
  text = "\{\"entries\": [{entries}], \"next_id\": {next_id}, \"last_opened\": {last_opened}}"
  tab.store(area, "stack-ups", text)
}

// The two ways in which a sheet from before there were fixed parts can arrive.
pub type Arrival = by_link | by_old_save

pub fn open_older_knee(arrival: Arrival) -> BrowserTab {
  if arrival == :by_link { return open_tab("/#stack-up={codec.base64_url(older_knee)}") }
  tab = open_tab("/")
  store_old_save(tab, [(0, older_knee)])
  tab.reload()
  tab
}
