import test_tabs { BrowserTab, css, open_tab }
import ./helpers { open_example, press_at, set_limit }

with test_tabs

const one_line = "/a.html,2004-03-01,10,ff,a.gif"

test "each inventory is summed up as it's typed, and both are needed" {
  tab = open_tab("/")
  tab.type("Inventory of crawl A", "/b.html,2004-05-09,10,ee\n{one_line}\n/c.html,soon,1,dd")
  expect tab.texts(css(".side-a .reading")) == ["2 captures, 1 Mar 2004 to 9 May 2004"]
  expect tab.texts(css(".problems li"))
    == ["Line 3 can't be read. “soon” isn't a time such as 2004-03-01 12:30."]
  expect tab.is_disabled("Patch them together")

  tab.type("Inventory of crawl B", "/a.html,2006-03-01,10,ff")
  expect not tab.is_disabled("Patch them together")
  expect tab.count(css(".side-b .warning")) == 1 and tab.count(css(".side-a .warning")) == 0
}

test "an inventory outlasts a reload, and follows another tab" {
  tab = open_tab("/")
  tab.type("Inventory of crawl B", one_line)
  tab.reload()
  expect tab.value("Inventory of crawl B") == one_line
  other = open_tab("/")
  other.type("Inventory of crawl B", "# gone")
  expect tab.value("Inventory of crawl B") == "# gone"
}

test "pasted work is only removed after a yes" {
  tab = open_tab("/")
  tab.type("Inventory of crawl A", one_line)
  for button in ["Try the example", "Start over"] {
    tab.click(button)
    tab.click("Cancel")
    expect tab.value("Inventory of crawl A") == one_line
  }

  tab.click("Start over")
  tab.click("Remove my work")
  expect tab.value("Inventory of crawl A") == ""
}

test "a dropped file fills its own crawl, unless it isn't text" {
  tab = open_tab("/")
  tab.add_file("b.csv", "text/csv", one_line.bytes)
  tab.add_file("b.gz", "application/gzip", [0x1f, 0x8b, 0xff])
  tab.drop_files(css(".box.side-b"), ["b.csv"])
  tab.drop_files(css(".box.side-b"), ["b.gz"])
  expect tab.is_visible("That file isn't plain UTF-8 text.")
  expect tab.value("Inventory of crawl B") == one_line and tab.value("Inventory of crawl A") == ""
}

test "work goes on, with a warning, when the browser can't save it" {
  tab = open_tab("/")
  tab.set_storage_full(true)
  tab.type("Inventory of crawl A", one_line)
  expect tab.has_text(css(".alert"), "couldn't save your work")
  expect tab.texts(css(".side-a .reading")) == ["1 capture, 1 Mar 2004"]
}

test "a long inventory can be dropped in and merged" {
  set_time_limit(120s)
  long = List.filled_by(4000, i => "/photos/{i}.jpg,2004-03-01 12:00,5120,f{i}\n").join("")
  tab = open_tab("/")
  tab.add_file("a.csv", "text/csv", long.bytes)
  tab.drop_files(css(".box.side-a"), ["a.csv"])
  tab.type("Inventory of crawl B", one_line)
  tab.click("Patch them together")
  expect tab.texts(css(".overview dd"))[1] == "1 of 4,002 addresses"
  expect tab.attribute(css(".column:first-child"), "data-tip")
    == "4,000 addresses, such as /photos/0.jpg: kept from A"
}

test "a file only replaces an inventory after a yes" {
  tab = open_tab("/")
  tab.type("Inventory of crawl A", "# mine")
  tab.add_file("a.csv", "text/csv", one_line.bytes)
  for (answer, text) in [("Cancel", "# mine"), ("Replace", one_line)] {
    tab.drop_files(css(".box.side-a"), ["a.csv"])
    tab.click(answer)
    expect tab.value("Inventory of crawl A") == text
  }
}

test "starting over forgets the decisions, and takes other tabs back to the start" {
  other = open_example()
  tab = open_tab("/")
  set_limit(tab, "90")
  tab.click("Inventories")
  tab.click("Start over")
  tab.click("Remove my work")
  expect other.is_visible("Try the example")
  tab.click("Try the example")
  expect tab.value("Limit") == "30" and tab.is_disabled("Undo")
}

test "the example doesn't erase decisions unasked while both inventories are empty" {
  tab = open_example()
  set_limit(tab, "90")
  tab.click("Inventories")
  tab.type("Inventory of crawl A", "")
  tab.type("Inventory of crawl B", "")
  decided = tab.stored(:local, "decisions")
  tab.click("Try the example")
  expect tab.stored(:local, "decisions") == decided
}

type Work = inventory_a | inventory_b | choice | verdict | setting

fn saved_work(tab: BrowserTab) -> List<Text?> {
  ["crawl-a", "crawl-b", "decisions"].map(name => tab.stored(:local, name))
}

test "any one kind of work is asked about before it's removed" {
  set_time_limit(120s)
  work = each(Work.all)
  tab = open_example()
  if work == :choice { press_at(tab, "/foghorn.wav", "Leave a hole") }
  if work == :verdict {
    press_at(tab, "/foghorn.wav", "Mark as an error page: A's copy of 3 Mar 2004, 21:02")
  }

  if work == :setting { tab.type("Preferred copy", "the earlier one") }
  tab.click("Inventories")
  if work != :inventory_a { tab.type("Inventory of crawl A", "") }
  if work != :inventory_b { tab.type("Inventory of crawl B", "") }
  saved = saved_work(tab)
  for button in ["Try the example", "Start over"] {
    tab.click(button)
    expect saved_work(tab) == saved
    tab.click("Cancel")
    expect saved_work(tab) == saved
  }
}
