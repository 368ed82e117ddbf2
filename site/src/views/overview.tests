import test_tabs { css, open_tab }
import ./helpers { figures, open_example, open_with, set_limit }

with test_tabs

test "the example goes straight to its merge" {
  tab = open_tab("/")
  tab.click("Try the example")
  expect tab.texts(css("h1")) == ["skerry.example"]
  expect figures(tab) == ["28 (14 from A, 14 from B)", "4 of 32 addresses", "4 of 13 pages"]
  expect tab.has_text(css(".unread"), "1 line of the inventories couldn't be read.")
}

test "the limit decides which pages are mixed, and is remembered" {
  // The ferry's page and its map are 67 days and 6 hours apart.
  tab = open_example()
  set_limit(tab, "67")
  expect figures(tab)[2] == "4 of 13 pages"
  set_limit(tab, "68")
  tab.reload()
  expect figures(tab)[2] == "3 of 13 pages"
  tab.type("Unit of the limit", "hours")
  expect figures(tab)[2] == "8 of 13 pages"
}

test "a limit that makes no sense changes nothing" {
  tab = open_example()
  for nonsense in ["", "0", "-5", "soon", "1.5", "99999999999999999999"] {
    set_limit(tab, nonsense)
    expect figures(tab)[2] == "4 of 13 pages"
  }

  tab.reload()
  expect tab.value("Limit") == "30"
}

test "the preferred era settles a file that no page cares about" {
  tab = open_with("/a.pdf,2004-03-01,10,aa", "/a.pdf,2006-03-01,10,bb")
  expect figures(tab)[0] == "1 (0 from A, 1 from B)"
  tab.type("Preferred copy", "the earlier one")
  expect figures(tab)[0] == "1 (1 from A, 0 from B)"
}

test "the quilt has a column for each address, with what each crawl has there" {
  tab = open_with(
    "/a.html,2004-03-01,10,aa,b.gif c.gif\n/b.gif,2004-03-01,0,00",
    "url,time,size,hash,status\n/a.html,2006-03-01,10,bb,404\n/b.gif,2006-03-01,10,cc,200",
  )
  columns = [
    (
      1,
      "/a.html: kept from A, mixed",
      ".side-a.good.kept + .side-b.error:not(.kept) + .side-a.mixed",
    ),
    (
      2,
      "/b.gif: kept from B",
      ".side-a.suspect:not(.kept) + .side-b.good.kept + .side-b:not(.mixed)",
    ),
    (3, "/c.gif: a hole", ".nothing + .nothing + .nothing"),
  ]
  expect tab.count(css(".column")) == 3
  for (place, tip, scraps) in columns {
    expect tab.attribute(css(".column:nth-child({place})"), "data-tip") == tip
    expect tab.count(css(".column:nth-child({place}) {scraps}")) == 1
  }
}

test "crawls with nothing in common are pointed out" {
  tab = open_with("club.org/a.pdf,2004-03-01,10,aa", "club.net/a.pdf,2006-03-01,10,aa")
  expect tab.has_text(css(".no-overlap"), "no address in common")
  expect open_example().count(css(".no-overlap")) == 0
}
