import test_tabs { BrowserTab, css }
import ../rules/downloads { columns_of }
import ./helpers {
  badges, count_doubts, figures, hole_addresses, holes_with_reasons, merged_files, merged_sheet,
  open_example, open_with, press_at, set_last_day, set_places, show,
}

with test_tabs

test "each suspicious content is listed once, with its evidence and its addresses" {
  tab = open_example()
  show(tab, "Error pages")
  expect tab.texts(css(".finding")) == [
    "Error page The very same content is at 4 addresses.",
    "Error page Its title is “This domain is for sale”.",
    "Error page The request failed with status 404.",
    "Suspect It's under a quarter of another copy's 57,210 bytes, so it may be cut short.",
    "Suspect Its title is “Links (under construction)”.",
  ]
  expect tab.texts(css(".group .file-links button"))[..7] == [
    "/guestbook.html", "/img/tower-1894.jpg", "/img/wreck-chart.gif", "/keepers/logbook.html",
    "/", "/guestbook.html", "/shop.html",
  ]
}

test "a verdict changes the merge, and can be taken back" {
  tab = open_example()
  show(tab, "Error pages")
  tab.click("It's real: d41f0c55")
  expect figures(tab)[1] == "3 of 32 addresses"
  expect tab.texts(css(".finding"))[0] == "Real You marked it as real content."
  tab.click("It's an error page: 39f4b0ad")
  expect figures(tab)[1] == "4 of 32 addresses"
  tab.click("Take that back: d41f0c55")
  expect figures(tab)[1] == "5 of 32 addresses"
}

test "a copy that was kept by hand is let go when it's marked as an error page" {
  tab = open_with("/a.pdf,2004-03-01,10,aa", "/a.pdf,2006-03-01,10,bb")
  show(tab, "Error pages")
  expect tab.is_visible("No error pages were recognized")
  tab.click(css(".column"))
  tab.click("Keep B's copy of 1 Mar 2006, 00:00")
  tab.click("Mark as an error page: B's copy of 1 Mar 2006, 00:00")
  expect tab.texts(css(".standing")) == ["Kept from A · Chosen over an error page"]
  tab.click("Close")
  expect tab.texts(css(".finding")) == ["Error page You marked it as an error page."]
}

const article = "/a.html,2004-03-01,8000,aa"

// This server answered missing addresses with its front page.
const stand_ins = """
  /,2006-03-01,9000,ff
  /a.html,2006-03-01,9000,ff
  /b.html,2006-03-01,9000,ff
  /c.gif,2006-03-01,9000,ff
  """

test "the front page has a row of its own, and calling it real leaves its stand-ins alone" {
  tab = open_with(article, stand_ins)
  show(tab, "Error pages")
  expect tab.texts(css(".finding")) == [
    "Error page The very same content is at 4 addresses.",
    "Suspect The very same content is at 4 addresses.",
  ]
  expect tab.texts(css(".group .file-links button")) == ["/a.html", "/b.html", "/c.gif", "/"]
  tab.click("It's real: ff at the front page")
  for _ in 0..2 {
    expect merged_files(tab) == ["/,ff,", "/a.html,aa,"]
      and hole_addresses(tab) == ["/b.html", "/c.gif"]
    tab.reload()
  }
}

test "calling the stand-ins real leaves the front page a suspect" {
  tab = open_with(article, stand_ins)
  show(tab, "Error pages")
  tab.click("It's real: ff")
  for _ in 0..2 {
    expect merged_files(tab) == ["/,ff,suspect", "/a.html,ff,", "/b.html,ff,", "/c.gif,ff,"]
    tab.reload()
  }
}

test "marking a stand-in as an error page doesn't make a hole of the front page" {
  tab = open_with("/other.pdf,2004-03-01,10,zz", stand_ins.lines()[..2].join("\n"))
  press_at(tab, "/a.html", "Mark as an error page: B's copy of 1 Mar 2006, 00:00")
  expect merged_files(tab) == ["/,ff,suspect", "/other.pdf,zz,"]
    and hole_addresses(tab) == ["/a.html"]
}

// The front page's row is the second.
test "the two verdicts are undone and taken back separately" {
  tab = open_with(article, stand_ins)
  show(tab, "Error pages")
  tab.click("It's real: ff at the front page")
  tab.click("It's real: ff")
  expect badges(tab) == ["Real", "Real"]
  tab.click("Undo")
  expect badges(tab) == ["Error page", "Real"]
  tab.click("Redo")
  tab.click("Take that back: ff at the front page")
  expect badges(tab) == ["Real", "Suspect"]
  tab.click("It's an error page: ff at the front page")
  expect badges(tab) == ["Real", "Error page"]
  tab.click("Take that back: ff")
  expect hole_addresses(tab) == ["/", "/b.html", "/c.gif"]
}

test "marking one of the two as an error page lets go of only its own hand-kept copy" {
  (marked, spared) = each(("/", "/a.html"), ("/a.html", "/"))
  tab = open_with("/other.pdf,2004-03-01,10,zz", stand_ins.lines()[..2].join("\n"))
  for address in [spared, marked] { press_at(tab, address, "Keep B's copy of 1 Mar 2006, 00:00") }
  press_at(tab, marked, "Mark as an error page: B's copy of 1 Mar 2006, 00:00")

  tab.click(spared)
  expect tab.texts(css(".standing")) == ["Kept from B · Your choice"]
  expect tab.texts(css(".copy-card .badge")) == ["Suspect"]
  tab.click("Close")
  expect hole_addresses(tab) == [marked]
}

test "a parking page that's an error page at the front page too has one row, and one verdict" {
  tab = open_example()
  show(tab, "Error pages")
  tab.click("It's real: 9f8e03ac")
  expect badges(tab) == ["Error page", "Real", "Error page", "Suspect", "Suspect"]
  tab.click(css(".group .file-links button", text: "/"))
  expect tab.texts(css(".case h2")) == ["/"] and tab.count(css(".copy-card .badge")) == 0
}

const marked_earlier = """
  address,time,size,fingerprint,embeds,marks
  /a.html,2006-03-01,900,ee,,error page
  /b.html,2006-03-01,900,bb,,mixed; suspect
  /c.html,2006-03-01,900,cc,,unchecked
  """

test "an earlier merge's marks are evidence, until a verdict overrules them" {
  tab = open_with(marked_earlier, "/a.html,2004-03-01,900,gg")
  expect merged_files(tab) == ["/a.html,gg,", "/b.html,bb,suspect", "/c.html,cc,unchecked"]
  show(tab, "Error pages")
  expect tab.texts(css(".finding")) == [
    "Error page An earlier merge marked it as an error page.",
    "Suspect An earlier merge marked it as a suspect.",
  ]
  tab.click("It's real: ee")
  tab.click("It's real: bb")
  expect merged_files(tab) == ["/a.html,ee,", "/b.html,bb,", "/c.html,cc,unchecked"]
}

const real_style = "http://club.org/style.css,2004-03-01,1800,aa"

const parked_style =
  "org,club)/style.css 20060401120000 http://club.org/style.css text/html 200 PK 1500"

test "a parking page doesn't displace a stylesheet, though it was captured twice" {
  revisit = "org,club)/style.css 20060501120000 http://club.org/style.css warc/revisit - PK 560"
  (more_of_a, more_of_b) = each(("", revisit), ("http://club.org/style.css,2006-05-01,1500,PK", ""))
  tab = open_with("{real_style}\n{more_of_a}", "{parked_style}\n{more_of_b}")
  expect merged_files(tab) == ["http://club.org/style.css,aa,"]
  expect tab.is_visible("Settle 1 doubt")
  show(tab, "Error pages")
  tab.click("It's real: pk")
  expect columns_of(merged_sheet(tab), ["fingerprint"]) == ["PK"]
}

test "an identical copy doesn't get past an earlier merge's mark of suspect" {
  (rival, kept) = each(("/a.html,2004-03-01,900,gg", "/a.html,gg,"), ("", "/a.html,pk,suspect"))
  tab = open_with(
    "address,time,size,fingerprint,marks,embeds\n/a.html,2009-03-01,900,pk,suspect,",
    "{rival}\n/a.html,2009-04-01,900,pk",
  )
  expect merged_files(tab) == [kept]
}

test "a mark is the evidence against all identical copies, unless its line is late" {
  a = """
    address,time,size,fingerprint,type,marks
    /s.css,2006-03-01,900,pk,,
    /s.css,2009-03-01,900,pk,text/html,
    /s.css,2009-04-01,900,pk,,suspect
    """
  tab = open_with(a, "/s.css,2004-03-01,900,aa")
  tab.click("/s.css")
  expect tab.texts(css(".side-a .evidence"))
    == List.filled(3, "An earlier merge marked it as a suspect.")
  tab.click("Close")
  expect merged_files(tab) == ["/s.css,aa,"] and count_doubts(tab) == 1

  set_last_day(tab, "2006-06-30")
  expect columns_of(merged_sheet(tab), ["fingerprint", "time", "marks"])
    == ["pk,2006-03-01T00:00:00Z,unchecked"]
  expect count_doubts(tab) == 0
}

fn open_repeated_at(addresses: [Str]) -> BrowserTab {
  lines = addresses.map(address => "{address},2004-03-01,900,ee")
  open_with(lines.join("\n"), "/other.pdf,2004-03-01,10,zz")
}

test "one script's queries count as one address when content repeats" {
  queries = ["/v.php?p=1", "/v.php?p=2", "/v.php?p=3"]
  (count, marks, doubts) = each((3, "suspect", 3), (2, "", 0))
  tab = open_repeated_at(queries[..count])
  expect merged_files(tab) == ["/other.pdf,zz,"] + queries[..count].map(at => "{at},ee,{marks}")
  expect count_doubts(tab) == doubts
}

test "the same content at three pages makes three holes" {
  pages = ["/1.html", "/2.html", "/3.html"]
  expect holes_with_reasons(open_repeated_at(pages)) == pages.map(at => "{at},Only error pages")
}

const of_member = "http://geo.example/ann/,2004-03-01,8000,aa"

const of_host = """
  http://geo.example/,2006-03-01,9000,ff
  http://geo.example/ann/,2006-03-01,9000,ff
  http://geo.example/ann/a.html,2006-03-01,9000,ff
  """

test "a verdict on the host's front page stays there when a member's folder becomes the home" {
  tab = open_with(of_member, of_host)
  show(tab, "Error pages")
  tab.click("It's real: ff at the front page")
  for home in ["geo.example/ann/", ""] {
    set_places(tab, home)
    for _ in 0..2 {
      expect merged_files(tab) == ["http://geo.example/,ff,", "http://geo.example/ann/,aa,"]
      expect hole_addresses(tab) == ["http://geo.example/ann/a.html"]
      tab.reload()
    }
  }
}

test "nor does it lapse, and it can still be taken back" {
  tab = open_with(of_member, """
    address,time,size,fingerprint,title,embeds
    http://geo.example/,2006-03-01,9000,ff,Under construction,
    """)
  show(tab, "Error pages")
  tab.click("It's an error page: ff")
  set_places(tab, "geo.example/ann/")
  expect hole_addresses(tab) == ["http://geo.example/"]
  show(tab, "Error pages")
  tab.click("Take that back: ff")
  expect merged_files(tab) == ["http://geo.example/,ff,suspect", "http://geo.example/ann/,aa,"]
}

test "a former front page keeps its own row, beside the new one's" {
  tab = open_with(of_member, of_host)
  show(tab, "Error pages")
  tab.click("It's real: ff")
  set_places(tab, "geo.example/ann/")
  expect tab.texts(css(".group .file-links button")) == ["/", "/ann/", "/ann/a.html"]
  expect badges(tab) == ["Error page", "Real", "Real"]
  tab.click("It's real: ff at /")
  tab.click("Take that back: ff at the front page")
  tab.reload()
  expect badges(tab) == ["Real", "Suspect", "Real"]
}

test "where verdicts on identical copies meet, the error page's holds until they part" {
  tab = open_with("old.example/,2004-03-01,900,ff", "new.example/,2004-03-01,900,ff")
  show(tab, "Error pages")
  tab.click("It's real: ff at the front page")
  tab.click("It's an error page: ff")
  set_places(tab, "old.example\nnew.example")
  expect hole_addresses(tab) == ["http://old.example/"]
  tab.reload()
  set_places(tab, "old.example")
  expect merged_files(tab) == ["http://old.example/,ff,"]
    and hole_addresses(tab) == ["http://new.example/"]
}
