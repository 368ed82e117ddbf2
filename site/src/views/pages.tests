import test_tabs { BrowserTab, css }
import ./helpers { figures, merged_files, open_example, open_with, press_at, set_limit, show }

with test_tabs

fn open_page(tab: BrowserTab, address: Str) { tab.click(css(".index .address", text: address)) }

test "mixed pages come first, and missing pieces are counted" {
  tab = open_example()
  show(tab, "Pages")
  expect tab.texts(css(".index .address"))[..5]
    == ["/ferry.html", "/gallery/", "/lens.html", "/wrecks.html", "/"]
  standings = tab.texts(css(".index small"))
  expect standings[..5] == ["Mixed", "Mixed", "Mixed", "Mixed", "In step"]
  expect standings.find("In step, 1 piece missing")
    == tab.texts(css(".index .address")).find("/keepers/logbook.html")
  expect tab.texts(css(".verdict"))
    == ["Its pieces were captured 67 days 5 hours apart, which is over your limit of 30 days."]
}

test "the pieces that are out of step are named, even inside a stylesheet" {
  tab = open_example()
  show(tab, "Pages")
  open_page(tab, "/gallery/")
  expect tab.texts(css(".stray .name")) == ["/style.css", "/img/waves.gif"]
  expect tab.count(css(".twin")) == 0
  open_page(tab, "/lens.html")
  expect tab.texts(css(".twin"))
    == ["An identical copy was captured on 17 Sep 2005, so it probably fits."]
}

test "each dot is drawn at its time" {
  // The window is ten days around 6 March, so the line is the twenty days from 1 to 21 March.
  tab = open_with(
    "/,2004-03-06,10,aa,a.gif b.gif",
    "/a.gif,2004-03-18,10,bb\n/a.gif,2004-03-21,10,cc",
  )
  set_limit(tab, "10")
  show(tab, "Pages")
  expect tab.texts(css(".axis span")) == ["1 Mar 2004", "21 Mar 2004"]
  expect tab.texts(css(".when")) == ["6 Mar 2004, A", "18 Mar 2004, B out of step", "Missing"]
  expect tab.attribute(css(".dot.side-a.kept"), "style") == "left: 25%;"
  expect tab.attribute(css(".dot.side-b.kept"), "style") == "left: 85%;"
  expect tab.attribute(css(".dot.side-b:not(.kept)"), "style") == "left: 100%;"
  expect tab.attribute(css(".stray .window"), "style") == "left: 0%; right: 50%;"
}

test "a page stays open when mending it moves it down the list" {
  tab = open_example()
  press_at(tab, "/img/ferry-map.gif", "Leave a hole", from: "Pages")
  expect tab.texts(css(".detail h2")) == ["/ferry.html"]
}

test "a merge with no pages says so" {
  tab = open_with("/a.pdf,2004-03-06,10,aa", "/b.pdf,2004-03-06,10,bb")
  show(tab, "Pages")
  expect tab.is_visible("No pages are kept")
}

test "an error page isn't drawn as a spare copy" {
  tab = open_example()
  show(tab, "Pages")
  open_page(tab, "/wrecks.html")
  expect tab.count(css(".track .dot.kept")) == 4
  expect tab.attribute(css(".track .dot:not(.kept)"), "data-tip") == "Crawl B, 17 Sep 2005, 04:40"
}

test "a page that only a Wayback index lists is unchecked, and raises no doubt" {
  tab = open_with(
    "org,x)/a.html 20040301120000 http://x.org/a.html text/html 200 AAAA 2000",
    "http://x.org/b.gif,2006-03-01,90,bb\nhttp://x.org/c.html,2006-03-01,900,cc,b.gif",
  )
  show(tab, "Pages")
  expect tab.texts(css(".index small")) == ["Unchecked", "In step"]
  expect tab.texts(css(".detail h2")) == ["/a.html Unchecked"]
  expect tab.texts(css(".verdict"))
    == ["It's unchecked, since its inventory doesn't say what it embeds."]
  expect tab.texts(css(".overview dt")) == ["Kept", "Holes", "Mixed", "Unchecked"]
  expect figures(tab)[2..] == ["0 of 2 pages", "1 of 2 pages"]
  expect merged_files(tab)
    == ["http://x.org/a.html,AAAA,unchecked", "http://x.org/b.gif,bb,", "http://x.org/c.html,cc,"]
  show(tab, "Doubts")
  expect tab.is_visible("Nothing is left to settle")
}

const with_embeds = """
  url,time,size,hash,embeds
  /a.html,2004-03-01,900,aa,s.css b.gif
  /c.html,2004-03-01,900,cc,
  /d.html,2004-03-01,900,dd,
  """

const without_embeds = """
  url,time,size,hash
  /s.css,2004-03-01,90,ss
  /b.gif,2005-03-01,90,bb
  /d.html,2004-03-02,900,dd
  /e.html,2004-03-01,900,ee
  """

test "a stylesheet can leave a page unchecked, and an identical copy can check one" {
  tab = open_with(with_embeds, without_embeds)
  expect merged_files(tab) == [
    "/a.html,aa,mixed; unchecked", "/b.gif,bb,", "/c.html,cc,", "/d.html,dd,",
    "/e.html,ee,unchecked", "/s.css,ss,unchecked",
  ]
  expect tab.texts(css(".inventory tbody td:nth-child(2)")) == ["A", "B", "A", "B", "B", "B"]
  expect tab.texts(css(".inventory tbody .badge"))
    == ["mixed", "unchecked", "unchecked", "unchecked"]

  show(tab, "Pages")
  expect tab.texts(css(".index small")) == ["Mixed, unchecked", "In step", "In step", "Unchecked"]
  expect tab.texts(css(".verdict")) == [
    "Its pieces were captured 365 days apart, which is over your limit of 30 days.",
    "It's unchecked, since it isn't known what /s.css embeds.",
  ]

  show(tab, "Side by side")
  expect tab.texts(css(".compare .badge")) == ["Mixed", "Unchecked", "Unchecked"]
  tab.click("/e.html")
  expect tab.texts(css(".standing .badge")) == ["Unchecked"]
}

test "a page that an earlier merge left unchecked stays so, and its named pieces count" {
  tab = open_with(
    "url,time,size,hash,embeds,marks\n/a.html,2004-03-01,900,aa,b.gif c.gif,unchecked",
    "/b.gif,2004-03-02,90,bb",
  )
  expect merged_files(tab) == ["/a.html,aa,incomplete; unchecked", "/b.gif,bb,"]
  show(tab, "Pages")
  expect tab.texts(css(".index small")) == ["Unchecked, 1 piece missing"]
  expect tab.texts(css(".verdict")) == ["It's unchecked, since an earlier merge marked it so."]
}
