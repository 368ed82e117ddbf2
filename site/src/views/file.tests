import test_tabs { css, open_tab }
import ./helpers { figures, open_example, press_at }

with test_tabs

const style_column = css(".column[data-tip^='/style.css']")
const later_style = "Keep B's copy of 17 Sep 2005, 04:40"
const as_proposed: List<Text> = ["28 (14 from A, 14 from B)", "4 of 32 addresses", "4 of 13 pages"]

test "a forecast comes true, and the other files follow the choice" {
  tab = open_example()
  tab.click(style_column)
  expect tab.texts(css(".outlook li"))
    == ["2 pages would no longer be mixed.", "6 pages would become mixed."]
  tab.click(later_style)
  expect tab.texts(css(".standing")) == ["Kept from B · Your choice"]

  // The front page, the news, the banner and the lamp move to 2005 with their stylesheet.
  expect figures(tab) == ["28 (9 from A, 19 from B)", "4 of 32 addresses", "8 of 13 pages"]
  tab.click("Go back to the proposal")
  expect figures(tab) == as_proposed
}

test "a copy's card has its facts, and what gave it away" {
  tab = open_example()
  tab.click("/img/plans.gif")
  expect tab.texts(css(".side-b.copy-card dd")) == ["312 bytes", "66c0f7d9", "404 Not Found", "22"]
  expect tab.texts(css(".evidence")) == ["The request failed with status 404."]
  expect tab.texts(css(".copy-card.kept h3")) == ["A 2 Mar 2004, 19:10"]
  expect tab.texts(css(".users button")) == ["/history.html"]
}

test "a file can be left as a hole, and an error page can be kept by hand" {
  tab = open_example()
  tab.click("/foghorn.wav")
  tab.click("Leave a hole")
  expect tab.texts(css(".standing")) == ["A hole · Left out by you"]
  expect figures(tab)[1] == "5 of 32 addresses"
  tab.click("Close")
  tab.click("/guestbook.html")
  tab.click("Keep A's copy of 3 Mar 2004, 20:55")
  tab.reload()
  expect figures(tab) == ["28 (14 from A, 14 from B)", "4 of 32 addresses", "4 of 14 pages"]
}

test "a file that was never captured offers nothing to choose" {
  tab = open_example()
  tab.click("/keepers/log-1911.jpg")
  expect tab.texts(css(".file-dialog .case button")) == ["/keepers/logbook.html"]
}

test "decisions are undone and redone in order" {
  tab = open_example()
  expect tab.is_disabled("Undo")
  tab.click(style_column)
  tab.click(later_style)
  tab.click("Leave a hole")
  tab.press("escape")
  tab.click("Undo")
  expect figures(tab)[2] == "8 of 13 pages"
  tab.click("Undo")
  expect figures(tab) == as_proposed and tab.is_disabled("Undo")
  tab.click("Redo")
  expect figures(tab)[2] == "8 of 13 pages"
}

test "two tabs add to each other's decisions, and Undo can't erase the other's" {
  tab = open_example()
  other = open_tab("/")
  for (each_tab, address) in [(tab, "/foghorn.wav"), (other, "/ferry.html")] {
    press_at(each_tab, address, "Leave a hole")
  }

  expect figures(tab)[1] == "6 of 32 addresses" and figures(other) == figures(tab)
  expect tab.is_disabled("Undo") and not other.is_disabled("Undo")
}

test "a hole that was left in one site isn't left in the next one that's pasted" {
  tab = open_example()
  press_at(tab, "/foghorn.wav", "Leave a hole")
  tab.click("Inventories")
  tab.type("Inventory of crawl A", "/foghorn.wav,2011-03-01,10,aa")
  tab.type("Inventory of crawl B", "/,2011-03-01,10,bb,foghorn.wav")
  tab.click("Patch them together")
  expect figures(tab) == ["2 (1 from A, 1 from B)", "0 of 2 addresses", "0 of 1 page"]
}

test "a forecast names a single page, and doesn't advertise an error page" {
  tab = open_example()
  tab.click("/")
  expect tab.texts(css(".outlook li"))
    == ["/lens.html would no longer be mixed.", "/ would become mixed."]
}
