import csv
import json
import test_tabs { BrowserTab, css, open_blank_tab, wait }

const example_a: Str = embed "../example/a.csv"
const example_b: Str = embed "../example/b.csv"

// Opens the page as someone would find it who had pasted these before.
pub fn open_with(a: Str, b: Str) -> BrowserTab {
  tab = open_blank_tab()
  tab.store(:local, "crawl-a", json.quote(a))
  tab.store(:local, "crawl-b", json.quote(b))
  tab.visit("/")
  tab
}

pub fn open_example() -> BrowserTab { open_with(example_a, example_b) }

// What's kept, the holes and the mixed pages.
pub fn figures(tab: BrowserTab) -> List<Text> { tab.texts(css(".overview dd")) }

pub fn set_limit(tab: BrowserTab, amount: Str) {
  tab.type("Limit", amount)
  tab.press("enter")
}

pub fn set_last_day(tab: BrowserTab, day: Str) {
  tab.type("Ignore captures after", day)
  tab.press("enter")
}

pub fn set_places(tab: BrowserTab, lines: Str) {
  tab.type("Where the site lived", lines)
  tab.press("tab")
}

pub fn show(tab: BrowserTab, section: Str) { tab.click(css("[role=tab]", showing: section)) }

// Opens an address's dialog from a section, presses one of its buttons, and closes it.
pub fn press_at(tab: BrowserTab, address: Str, button: Str, from: Str = "Side by side") {
  show(tab, from)
  tab.click(address)
  tab.click(button)
  tab.click("Close")
}

// The rows of the file that a button downloads, below its headings.
pub fn downloaded(tab: BrowserTab, button: Str) -> List<List<Text>> {
  tab.click(button)
  wait(1s)
  file = tab.downloads().last() else panic("nothing was downloaded")
  csv.rows(file.text(), ',')[1..]
}

// Each kept file's address, fingerprint and marks.
pub fn merged_files(tab: BrowserTab) -> List<Text> {
  show(tab, "Result")
  downloaded(tab, "Download the merged inventory").map(row => "{row[0]},{row[3]},{row[5]}")
}
