import test_tabs { BrowserTab, css }
import ./helpers { open_example, open_with, set_limit, show }

with test_tabs

fn open_page(tab: BrowserTab, address: Str) { tab.click(css(".index .address", text: address)) }

test "mixed pages come first, and missing pieces are counted" {
  tab = open_example()
  show(tab, "Pages")
  expect tab.texts(css(".index .address"))[..5]
    == ["/ferry.html", "/gallery/", "/lens.html", "/wrecks.html", "/"]
  standings = tab.texts(css(".index small"))
  expect standings[..5] == ["Mixed", "Mixed", "Mixed", "Mixed", "In step"]
  expect standings.find("In step, 1 piece missing")
    == tab.texts(css(".index .address")).find("/keepers/logbook.html")
  expect tab.texts(css(".verdict"))
    == ["Its pieces were captured 67 days 5 hours apart, which is over your limit of 30 days."]
}

test "the pieces that are out of step are named, even inside a stylesheet" {
  tab = open_example()
  show(tab, "Pages")
  open_page(tab, "/gallery/")
  expect tab.texts(css(".stray .name")) == ["/style.css", "/img/waves.gif"]
  expect tab.count(css(".twin")) == 0
  open_page(tab, "/lens.html")
  expect tab.texts(css(".twin"))
    == ["An identical copy was captured on 17 Sep 2005, so it probably fits."]
}

test "each dot is drawn at its time" {
  // The window is ten days around 6 March, so the line is the twenty days from 1 to 21 March.
  tab = open_with(
    "/,2004-03-06,10,aa,a.gif b.gif",
    "/a.gif,2004-03-18,10,bb\n/a.gif,2004-03-21,10,cc",
  )
  set_limit(tab, "10")
  show(tab, "Pages")
  expect tab.texts(css(".axis span")) == ["1 Mar 2004", "21 Mar 2004"]
  expect tab.texts(css(".when")) == ["6 Mar 2004, A", "18 Mar 2004, B out of step", "Missing"]
  expect tab.attribute(css(".dot.side-a.kept"), "style") == "left: 25%;"
  expect tab.attribute(css(".dot.side-b.kept"), "style") == "left: 85%;"
  expect tab.attribute(css(".dot.side-b:not(.kept)"), "style") == "left: 100%;"
  expect tab.attribute(css(".stray .window"), "style") == "left: 0%; right: 50%;"
}

test "a page stays open when mending it moves it down the list" {
  tab = open_example()
  show(tab, "Pages")
  tab.click("/img/ferry-map.gif")
  tab.click("Leave a hole")
  tab.click("Close")
  expect tab.texts(css(".detail h2")) == ["/ferry.html"]
}

test "a merge with no pages says so" {
  tab = open_with("/a.pdf,2004-03-06,10,aa", "/b.pdf,2004-03-06,10,bb")
  show(tab, "Pages")
  expect tab.is_visible("No pages are kept")
}

test "an error page isn't drawn as a spare copy" {
  tab = open_example()
  show(tab, "Pages")
  open_page(tab, "/wrecks.html")
  expect tab.count(css(".track .dot.kept")) == 4
  expect tab.attribute(css(".track .dot:not(.kept)"), "data-tip") == "Crawl B, 17 Sep 2005, 04:40"
}
