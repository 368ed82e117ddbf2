import test_tabs { BrowserTab, css, open_tab }
import ./helpers {
  count_doubts, figures, holes_with_reasons, merged_files, open_example, open_with, press_at,
  set_last_day, set_limit, set_places, show,
}

with test_tabs

test "the example goes straight to its merge" {
  tab = open_tab("/")
  tab.click("Try the example")
  expect tab.texts(css("h1")) == ["skerry.example"]
  expect figures(tab) == ["28 (14 from A, 14 from B)", "4 of 32 addresses", "4 of 13 pages"]
  expect tab.has_text(css(".unread"), "1 line of the inventories couldn't be read.")
}

test "the limit decides which pages are mixed, and is remembered" {
  // The ferry's page and its map are 67 days and 6 hours apart.
  tab = open_example()
  set_limit(tab, "67")
  expect figures(tab)[2] == "4 of 13 pages"
  set_limit(tab, "68")
  tab.reload()
  expect figures(tab)[2] == "3 of 13 pages"
  tab.type("Unit of the limit", "hours")
  expect figures(tab)[2] == "8 of 13 pages"
}

test "a limit that makes no sense changes nothing" {
  tab = open_example()
  for nonsense in ["", "0", "-5", "soon", "1.5", "99999999999999999999"] {
    set_limit(tab, nonsense)
    expect figures(tab)[2] == "4 of 13 pages"
  }

  tab.reload()
  expect tab.value("Limit") == "30"
}

test "the preferred era settles a file that no page cares about" {
  tab = open_with("/a.pdf,2004-03-01,10,aa", "/a.pdf,2006-03-01,10,bb")
  expect figures(tab)[0] == "1 (0 from A, 1 from B)"
  tab.type("Preferred copy", "the earlier one")
  expect figures(tab)[0] == "1 (1 from A, 0 from B)"
}

test "the quilt has a column for each address, with what each crawl has there" {
  tab = open_with(
    "/a.html,2004-03-01,10,aa,b.gif c.gif\n/b.gif,2004-03-01,0,00",
    "url,time,size,hash,status\n/a.html,2006-03-01,10,bb,404\n/b.gif,2006-03-01,10,cc,200",
  )
  columns = [
    (
      1,
      "/a.html: kept from A, mixed",
      ".side-a.good.kept + .side-b.error:not(.kept) + .side-a.mixed",
    ),
    (
      2,
      "/b.gif: kept from B",
      ".side-a.suspect:not(.kept) + .side-b.good.kept + .side-b:not(.mixed)",
    ),
    (3, "/c.gif: a hole", ".nothing + .nothing + .nothing"),
  ]
  expect tab.count(css(".column")) == 3
  for (position, tip, scraps) in columns {
    expect tab.attribute(css(".column:nth-child({position})"), "data-tip") == tip
    expect tab.count(css(".column:nth-child({position}) {scraps}")) == 1
  }
}

test "crawls with nothing in common are pointed out" {
  tab = open_with("club.org/a.pdf,2004-03-01,10,aa", "club.net/a.pdf,2006-03-01,10,aa")
  expect tab.has_text(css(".no-overlap"), "no address in common")
  expect open_example().count(css(".no-overlap")) == 0
}

const date_field = "Ignore captures after"
const before_the_end = "/a.html,2004-03-01,900,aa"
const then_spam = "/a.html,2006-03-01,950,bb\n/a.html,2009-05-01,990,zz"

fn open_ended(a: Str, b: Str) -> BrowserTab {
  tab = open_with(a, b)
  set_last_day(tab, "2006-06-30")
  tab
}

fn late_counts(tab: BrowserTab) -> List<Text> { tab.texts(css(".late")) }

fn reasons(tab: BrowserTab) -> List<Text> {
  show(tab, "Side by side")
  tab.texts(css(".compare td:last-child"))
}

test "a late capture isn't kept or offered" {
  tab = open_with(before_the_end, then_spam)
  expect tab.value(date_field) == "" and late_counts(tab).is_empty()
  expect merged_files(tab) == ["/a.html,zz,"]

  set_last_day(tab, "2006-06-30")
  expect late_counts(tab) == ["0 captures of A and 1 of B are late."]
  expect merged_files(tab) == ["/a.html,bb,"] and reasons(tab) == ["The later copy"]
  expect tab.texts(css(".copy")) == ["1 Mar 2004 900 bytes", "1 Mar 2006 950 bytes"]
  tab.click("/a.html")
  expect tab.texts(css(".copy-card h3")) == ["A 1 Mar 2004, 00:00", "B 1 Mar 2006, 00:00"]
  tab.click("Close")

  tab.type("Preferred copy", "the earlier one")
  expect merged_files(tab) == ["/a.html,aa,"]
}

test "the day ends in UTC, for both crawls" {
  early = "/a.pdf,2004-03-01,900,a1\n/b.pdf,2004-03-01,900,b1\n/c.pdf,2004-03-01,900,c1"
  on_the_edge = """
    /a.pdf,2006-06-30 23:59:59,900,a2
    /b.pdf,2006-07-01 00:00:00,900,b2
    /c.pdf,2006-07-01T01:00:00+02:00,900,c2
    """
  (a, b, counts) = each(
    (early, on_the_edge, "0 captures of A and 1 of B are late."),
    (on_the_edge, early, "1 capture of A and 0 of B are late."),
  )
  tab = open_ended(a, b)
  expect merged_files(tab) == ["/a.pdf,a2,", "/b.pdf,b1,", "/c.pdf,c2,"]
  expect late_counts(tab) == [counts]
}

test "a late capture doesn't make another look too small" {
  tab = open_with(before_the_end, "/a.html,2009-05-01,40000,zz\n/b.pdf,2004-03-01,90,bb")
  expect tab.texts(css(".side-a .copy")) == ["1 Mar 2004 900 bytes Suspect", "—"]
  expect merged_files(tab) == ["/a.html,zz,", "/b.pdf,bb,"] and count_doubts(tab) == 1
  set_last_day(tab, "2006-06-30")
  expect merged_files(tab) == ["/a.html,aa,", "/b.pdf,bb,"] and count_doubts(tab) == 0
  expect tab.count(css(".no-overlap")) == 0
}

test "a late piece doesn't mend a mixed page" {
  tab = open_ended(
    "/a.html,2006-06-20,900,aa,b.gif\n/b.gif,2004-03-01,90,b1",
    "/b.gif,2006-07-05,90,b2\n/c.pdf,2004-03-01,90,cc",
  )
  expect merged_files(tab) == ["/a.html,aa,mixed", "/b.gif,b1,", "/c.pdf,cc,"]
  expect count_doubts(tab) == 0
  show(tab, "Pages")
  expect tab.count(css(".track .dot")) == 2
  set_last_day(tab, "2006-07-05")
  expect tab.count(css(".track .dot")) == 3
  expect merged_files(tab) == ["/a.html,aa,", "/b.gif,b2,", "/c.pdf,cc,"]
}

test "a choice of a late capture waits until it's no longer late" {
  tab = open_with(before_the_end, then_spam)
  press_at(tab, "/a.html", "Keep B's copy of 1 May 2009, 00:00")
  set_last_day(tab, "2006-06-30")
  expect merged_files(tab) == ["/a.html,bb,"] and reasons(tab) == ["The later copy"]
  tab.reload()
  expect merged_files(tab) == ["/a.html,bb,"] and reasons(tab) == ["The later copy"]

  set_last_day(tab, "")
  expect merged_files(tab) == ["/a.html,zz,"] and reasons(tab) == ["Your choice"]
  tab.click("Undo")
  expect tab.value(date_field) == "2006-06-30" and merged_files(tab) == ["/a.html,bb,"]
}

test "a mirror's capture can be late, and still counts for its place" {
  tab = open_ended(
    "http://old.example/ann/a.html,2004-03-01,900,aa",
    """
      http://mirror.example/sites/ann/a.html,2009-10-01,900,bb
      http://mirror.example/sites/ann/b.pdf,2005-10-01,90,cc
      """,
  )
  set_places(tab, "old.example/ann/\nmirror.example/sites/ann")
  expect merged_files(tab)
    == ["http://old.example/ann/a.html,aa,", "http://old.example/ann/b.pdf,cc,"]
  expect late_counts(tab) == ["0 captures of A and 1 of B are late."]
  expect tab.texts(css(".places li"))[1]
    == "Mirror mirror.example/sites/ann/ 0 captures of A, 2 of B"
}

test "late captures still name the site, and an address that has no other is a hole" {
  tab = open_ended(before_the_end, "http://club.org/spam.html,2009-05-01,990,zz,ad.gif")
  expect tab.texts(css("h1")) == ["club.org"]
  expect tab.count(css(".column:nth-child(3) .nothing")) == 3
  tab.click("/spam.html")
  expect tab.texts(css(".case p"))
    == ["A hole · Only late captures", "Every capture of this file is late."]
  expect tab.count(css(".case button")) == 0
  tab.click("Close")
  expect holes_with_reasons(tab)
    == ["http://club.org/ad.gif,Never captured", "http://club.org/spam.html,Only late captures"]
}

test "a date that's neither a day nor blank changes nothing" {
  tab = open_ended(before_the_end, then_spam)
  for nonsense in ["soon", "2006", "2006-06", "2006-02-30", "06/07/2006", "2006-07-01 12:00"] {
    set_last_day(tab, nonsense)
    expect late_counts(tab) == ["0 captures of A and 1 of B are late."]
    tab.press("tab")
    expect tab.value(date_field) == "2006-06-30"
  }

  tab.click("Undo")
  expect tab.value(date_field) == "" and tab.is_disabled("Undo")
}

test "the date is cleared with the rest of the work" {
  tab = open_ended(before_the_end, then_spam)
  tab.click("Inventories")
  tab.click("Try the example")
  tab.click("Remove my work")
  expect tab.value(date_field) == "" and late_counts(tab).is_empty()
}

test "a hole that was left stays one, whichever copies are late" {
  tab = open_with("/a.html,2009-05-01,990,zz", before_the_end)
  press_at(tab, "/a.html", "Leave a hole")
  for day in ["2006-06-30", "2000-01-01", ""] {
    set_last_day(tab, day)
    expect reasons(tab) == ["Left out by you"]
  }
}

test "a choice that waits goes with its line when the home is given" {
  tab = open_with("a.html,2009-05-01,990,zz", "a.html,2010-05-01,990,yy")
  press_at(tab, "/a.html", "Keep A's copy of 1 May 2009, 00:00")
  set_last_day(tab, "2006-06-30")
  set_places(tab, "old.example/ann")
  set_last_day(tab, "")
  expect merged_files(tab) == ["http://old.example/ann/a.html,zz,"]
}

test "a choice that waits is let go with its own copy, and not with a stand-in" {
  tab = open_with(
    "/,2009-05-01,900,ff\n/a.html,2004-03-01,900,ff\n/b.html,2009-05-01,900,ff",
    "/c.pdf,2004-03-01,90,cc",
  )
  press_at(tab, "/", "Keep A's copy of 1 May 2009, 00:00")
  press_at(tab, "/b.html", "Keep A's copy of 1 May 2009, 00:00")
  show(tab, "Error pages")
  tab.click("It's real: ff at the front page")
  set_last_day(tab, "2006-06-30")
  expect tab.count(css(".group")) == 0
  press_at(tab, "/a.html", "Mark as an error page: A's copy of 1 Mar 2004, 00:00")
  set_last_day(tab, "")
  expect reasons(tab) == ["Your choice", "Only error pages", "Only error pages", "The only copy"]
}
