import test_tabs { BrowserTab, css, in_row }
import ../rules/downloads { rows_of }
import ./helpers {
  figures, hole_addresses, holes_sheet, merged_files, merged_sheet, open_example, open_with,
  press_at, show,
}

with test_tabs

test "the holes are listed with their reasons, those that pages need first" {
  tab = open_example()
  show(tab, "Result")
  expect tab.texts(css(".holes td:first-child button"))
    == ["/keepers/log-1911.jpg", "//hits.example/count.gif", "/guestbook.html", "/newsletter.pdf"]
  expect tab.texts(css(".holes .file-links button")) == ["/keepers/logbook.html"]
  expect tab.attribute(in_row("/keepers/log-1911.jpg", "Wayback Machine"), "href")
    == "https://web.archive.org/web/20040324/http://skerry.example/keepers/log-1911.jpg"
  expect rows_of(holes_sheet(tab)).map(row => row.values().join(",")) == [
    "http://hits.example/count.gif,Never captured,,",
    "http://skerry.example/guestbook.html,Only error pages,,",
    "http://skerry.example/keepers/log-1911.jpg,Never captured,2004-03-24T03:11:52Z,"
      + "http://skerry.example/keepers/logbook.html",
    "http://skerry.example/newsletter.pdf,Named on an unreadable line,,",
  ]
}

test "the merged inventory says where each file is from, and marks the pages" {
  tab = open_example()
  show(tab, "Result")
  expect tab.texts(css(".inventory tbody tr:nth-child(2) td"))
    == ["/ferry.html", "B", "10 May 2004, 02:44", "3.9 kB", "a61c5d92", "mixed"]

  rows = rows_of(merged_sheet(tab))
  expect rows.size == 28
  expect rows[1].values().join(",")
    == "http://skerry.example/ferry.html,2004-05-10T02:44:10Z,3877,A61C5D92,"
      + "http://skerry.example/img/ferry-map.gif,mixed,B,11,https://skerry.example/ferry.html,200,"
      + "Ferry times,"
  expect rows
      .filter(row => row["marks"] != "")
      .map(row => "{row["address"].replace("http://skerry.example", "")} {row["marks"]}")
    == [
      "/ferry.html mixed", "/gallery/ mixed", "/keepers/logbook.html incomplete",
      "/lens.html mixed",
      "/links.html suspect", "/wrecks.html mixed",
    ]
}

test "the result points to the doubts that are still open" {
  tab = open_example()
  show(tab, "Result")
  tab.click("Settle 4 doubts")
  expect tab.texts(css(".case h2")) == ["/style.css"]
}

test "a merge with no holes says so" {
  tab = open_with("/a.pdf,2004-03-06,10,aa", "/b.pdf,2004-03-06,10,bb")
  show(tab, "Result")
  expect tab.is_visible("There are none. Every address has a copy.")
  expect tab.count(css(".pending")) == 0
}

test "an error page that's kept by hand says so in the download" {
  tab = open_example()
  press_at(tab, "/guestbook.html", "Keep A's copy of 3 Mar 2004, 20:55")
  rows = rows_of(merged_sheet(tab))
  expect rows.filter(row => row["address"].ends_with("/guestbook.html")).map(row => row["marks"])
    == ["error page"]
}

const paths_and_an_advert = """
  /a.html,2004-03-01,900,aa,b.gif
  /x.gif,2004-03-01,95,yy
  http://ads.example/x.gif,2004-03-01,90,xx
  """

test "a site that's listed by path doesn't take an advertiser's name" {
  tab = open_with(paths_and_an_advert, "/b.gif,2005-03-01,900,bb")
  expect merged_files(tab)
    == ["http://ads.example/x.gif,xx,", "/a.html,aa,mixed", "/b.gif,bb,", "/x.gif,yy,"]
  expect tab.texts(css(".overview h1")) == ["Your site"]
  expect hole_addresses(tab).is_empty()
}

test "the inventory that's written with hosts names the site" {
  tab = open_with(paths_and_an_advert, "http://lamp.example/b.gif,2005-03-01,900,bb")
  expect merged_files(tab) == [
    "http://ads.example/x.gif,xx,",
    "http://lamp.example/a.html,aa,mixed",
    "http://lamp.example/b.gif,bb,",
    "http://lamp.example/x.gif,yy,",
  ]
  expect tab.texts(css(".overview h1")) == ["lamp.example"]
  expect hole_addresses(tab).is_empty()
}

test "a parking page that a merge marked doesn't displace the real one in the next" {
  parked = ["/", "/a.html", "/b.html", "/c.gif"].map(at => "{at},2006-03-01,9000,ff")
  first = open_with("/a.html,2004-03-01,8000,aa", parked.join("\n"))
  expect merged_files(first) == ["/,ff,suspect", "/a.html,aa,"]
  expect merged_files(open_with(merged_sheet(first), "/,2004-03-01,7000,gg"))
    == ["/,gg,", "/a.html,aa,"]
}

test "a stylesheet's unknown pieces are remembered, though it isn't counted as a page" {
  first =
    open_with("url,time,size,hash\n/s.css,2004-03-01,90,ss", "/a.html,2004-03-01,900,aa,s.css")
  expect merged_files(first) == ["/a.html,aa,unchecked", "/s.css,ss,unchecked"]
  expect figures(first)[3] == "1 of 1 page"
  expect merged_files(open_with(merged_sheet(first), "/c.html,2004-03-01,900,cc,s.css"))
    == ["/a.html,aa,unchecked", "/c.html,cc,unchecked", "/s.css,ss,unchecked"]
}
