import json
import test_tabs { BrowserTab, css, open_blank_tab, wait }
import ../rules/downloads { columns_of }

const example_a: Str = embed "../example/a.csv"
const example_b: Str = embed "../example/b.csv"

// Opens the page as someone would find it who had pasted these before, and perhaps made decisions.
pub fn open_with(a: Str, b: Str, decisions: Str? = none) -> BrowserTab {
  tab = open_blank_tab()
  tab.store(:local, "crawl-a", json.quote(a))
  tab.store(:local, "crawl-b", json.quote(b))
  if decisions is some(saved) { tab.store(:local, "decisions", saved) }
  tab.visit("/")
  tab
}

pub fn open_example() -> BrowserTab { open_with(example_a, example_b) }

// What's kept, the holes and the mixed pages.
pub fn figures(tab: BrowserTab) -> List<Text> { tab.texts(css(".overview dd")) }

pub fn set_limit(tab: BrowserTab, amount: Str) {
  tab.type("Limit", amount)
  tab.press("enter")
}

pub fn set_last_day(tab: BrowserTab, day: Str) {
  tab.type("Ignore captures after", day)
  tab.press("enter")
}

pub fn set_places(tab: BrowserTab, lines: Str) {
  tab.type("Where the site lived", lines)
  tab.press("tab")
}

pub fn edit_crawl(tab: BrowserTab, letter: Str, text: Str) {
  tab.click("Inventories")
  tab.type("Inventory of crawl {letter}", text)
  tab.click("Patch them together")
}

pub fn show(tab: BrowserTab, section: Str) { tab.click(css("[role=tab]", showing: section)) }

pub fn count_doubts(tab: BrowserTab) -> Int {
  show(tab, "Doubts")
  tab.count(css("[aria-label=Doubts] button"))
}

// The badge of each row in Error pages.
pub fn badges(tab: BrowserTab) -> List<Text> {
  show(tab, "Error pages")
  tab.texts(css(".finding .badge"))
}

// Opens an address's dialog from a section, presses one of its buttons, and closes it.
pub fn press_at(tab: BrowserTab, address: Str, button: Str, from: Str = "Side by side") {
  show(tab, from)
  tab.click(address)
  tab.click(button)
  tab.click("Close")
}

fn download(tab: BrowserTab, button: Str) -> Text {
  show(tab, "Result")
  tab.click(button)
  wait(1s)
  file = tab.downloads().last() else panic("nothing was downloaded")
  file.text()
}

pub fn merged_sheet(tab: BrowserTab) -> Text { download(tab, "Download the merged inventory") }

pub fn holes_sheet(tab: BrowserTab) -> Text { download(tab, "Download the list of holes") }

// Each kept file's address, fingerprint and marks.
pub fn merged_files(tab: BrowserTab) -> List<Text> {
  columns_of(merged_sheet(tab), ["address", "fingerprint", "marks"])
}

pub fn hole_addresses(tab: BrowserTab) -> List<Text> { columns_of(holes_sheet(tab), ["address"]) }

pub fn holes_with_reasons(tab: BrowserTab) -> List<Text> {
  columns_of(holes_sheet(tab), ["address", "reason"])
}
