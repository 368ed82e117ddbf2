import test_tabs { BrowserTab, css, open_tab }
import ../rules/downloads { columns_of, rows_of }
import ./helpers {
  figures, holes_sheet, holes_with_reasons, merged_files, merged_sheet, open_with, press_at,
  set_last_day, set_places, show,
}

with test_tabs

const field = "Where the site lived"
const index_switch = "Take index.html for its folder"
const both_places = "old.example/ann/\nmirror.example/sites/ann"

const of_old_host = """
  http://old.example/ann/a.html,2004-03-01,900,aa,b.gif c.gif
  http://old.example/ann/d.html,2004-03-01,900,dd
  """

const of_mirror = """
  https://www.mirror.example/sites/ann/b.gif,2009-10-01,90,bb
  http://mirror.example/sites/ann/d.html,2009-10-01,900,dd
  http://mirror.example/sites/anna/c.gif,2009-10-01,90,cc
  """

fn expect_patched(tab: BrowserTab) {
  expect columns_of(merged_sheet(tab), ["address", "marks", "crawl"]) == [
    "http://mirror.example/sites/anna/c.gif,,B",
    "http://old.example/ann/a.html,mixed; incomplete,A",
    "http://old.example/ann/b.gif,,B",
    "http://old.example/ann/d.html,,B",
  ]
  expect columns_of(holes_sheet(tab), ["address", "also_try"])
    == ["http://old.example/ann/c.gif,http://mirror.example/sites/ann/c.gif"]
}

test "a site is patched from its mirror" {
  tab = open_with(of_old_host, of_mirror)
  expect figures(tab)[..2] == ["5 (2 from A, 3 from B)", "2 of 7 addresses"]
  expect merged_files(tab).count(it => it.ends_with("d.html,dd,suspect")) == 2
  expect tab.count(css(".holes th")) == 4

  set_places(tab, both_places)
  expect tab.texts(css(".overview h1")) == ["old.example"]
  expect tab.texts(css(".places li")) == [
    "Home old.example/ann/ 2 captures of A, 0 of B",
    "Mirror mirror.example/sites/ann/ 0 captures of A, 2 of B",
  ]
  expect tab.texts(css(".holes td:nth-child(5)")) == ["http://mirror.example/sites/ann/c.gif"]
  expect_patched(tab)
  expect rows_of(merged_sheet(tab))[2]["listed_as"] == "https://www.mirror.example/sites/ann/b.gif"
}

test "a moved copy's card says how it was listed" {
  tab = open_with(of_old_host, of_mirror)
  set_places(tab, both_places)
  tab.click("/ann/d.html")
  expect tab.texts(css(".side-a.copy-card dd")) == ["900 bytes", "dd", "2"]
  expect tab.texts(css(".side-b.copy-card dd"))
    == ["900 bytes", "dd", "http://mirror.example/sites/ann/d.html", "2"]
}

test "each line is the home, a mirror or refused with its reason" {
  tab = open_with(of_old_host, "http://new.example/b.gif,2004-03-02,90,bb")
  set_places(tab, """
    /ann/
    old.example/ann/
    https://www.old.example/ann
    old.example/ann/photos/
    old.example
    old.example/anna/
    mirror.example/?site=ann
    new.example
    """)
  expect tab.texts(css(".places li")) == [
    "Refused /ann/ It has no host.",
    "Home old.example/ann/ 2 captures of A, 0 of B",
    "Refused https://www.old.example/ann It's the same place as old.example/ann/.",
    "Refused old.example/ann/photos/ It lies inside old.example/ann/.",
    "Refused old.example It contains old.example/ann/.",
    "Mirror old.example/anna/ 0 captures of A, 0 of B",
    "Refused mirror.example/?site=ann It has a query.",
    "Mirror new.example/ 0 captures of A, 1 of B",
  ]
}

test "a mirror's parked front page is the site's, and has a row of its own" {
  parked = ["", "a.html", "b.html", "c.gif"].map(
    name => "http://mirror.example/sites/ann/{name},2006-03-01,9000,ff"
  )
  tab = open_with("http://old.example/ann/a.html,2004-03-01,8000,aa", parked.join("\n"))
  set_places(tab, both_places)
  expect merged_files(tab)
    == ["http://old.example/ann/,ff,suspect", "http://old.example/ann/a.html,aa,"]
  expect tab.texts(css(".holes td:first-child button")) == ["/ann/b.html", "/ann/c.gif"]
  show(tab, "Error pages")
  expect tab.texts(css(".group .file-links button"))
    == ["/ann/a.html", "/ann/b.html", "/ann/c.gif", "/ann/"]
  expect tab.is_visible("It's real: ff at the front page")
}

test "the places and the switch are saved, undone and cleared" {
  tab = open_with(of_old_host, "http://mirror.example/sites/ann/index.html,2004-03-01,900,ii")
  expect not tab.is_checked(index_switch)
  set_places(tab, both_places)
  tab.click(index_switch)
  expect tab.is_visible("/ann/")
  tab.click("Undo")
  expect tab.is_visible("/ann/index.html") and not tab.is_checked(index_switch)
  tab.click("Undo")
  expect tab.value(field) == "" and tab.count(css(".places li")) == 0
  tab.click("Redo")
  tab.click("Redo")
  tab.reload()
  expect tab.value(field) == both_places
    and tab.is_checked(index_switch)
    and tab.is_visible("/ann/")

  tab.click("Inventories")
  tab.click("Try the example")
  tab.click("Remove my work")
  expect tab.value(field) == "" and not tab.is_checked(index_switch)
}

test "every section follows a change of places" {
  tab = open_with(of_old_host, of_mirror)
  show(tab, each("Side by side", "Doubts", "Pages", "Error pages", "Result"))
  before = tab.texts(css("[role=tabpanel]"))
  set_places(tab, both_places)
  expect tab.texts(css("[role=tabpanel]")) != before
  tab.click("Undo")
  expect tab.texts(css("[role=tabpanel]")) == before
}

test "a dialog closes for good when another tab takes its address away" {
  tab = open_with(of_old_host, of_mirror)
  set_places(tab, both_places)
  tab.click("/ann/d.html")
  expect tab.count(css(".file-dialog")) == 1
  other = open_tab("/")
  set_places(other, "")
  expect tab.count(css(".file-dialog")) == 0
  other.click("Undo")
  expect tab.value(field) == both_places and tab.count(css(".file-dialog")) == 0
}

test "a # names a file on the mirror, until that file's only capture is late" {
  tab = open_with(
    "a.html,2004-03-01,900,aa,song#1.mp3",
    "http://mirror.example/ann/song%231.mp3,2009-10-01,9000,t1\nb.pdf,2004-03-01,90,bb",
  )
  set_places(tab, "old.example/ann/\nmirror.example/ann/")
  (home, headings) = ("http://old.example/ann", ["address", "embeds", "marks"])
  expect columns_of(merged_sheet(tab), headings)
    == ["{home}/a.html,{home}/song%231.mp3,mixed", "{home}/b.pdf,,", "{home}/song%231.mp3,,"]
  expect holes_with_reasons(tab).is_empty()

  set_last_day(tab, "2006-06-30")
  expect columns_of(merged_sheet(tab), headings)
    == ["{home}/a.html,{home}/song,incomplete", "{home}/b.pdf,,"]
  expect holes_with_reasons(tab)
    == ["{home}/song,Never captured", "{home}/song%231.mp3,Only late captures"]
}

fn left_out(tab: BrowserTab) -> List<Text> {
  holes = rows_of(holes_sheet(tab))
  holes.filter(row => row["reason"] == "Left out by you").map(row => row["address"])
}

fn set_aside(tab: BrowserTab) -> List<Text> {
  tab.texts(css(".set-aside")).map(text => Text(text.cut('.').0))
}

test "a choice at an address that's now moved is set aside, until it's no longer moved" {
  tab = open_with(of_old_host, of_mirror)
  press_at(tab, "/sites/ann/d.html", "Leave a hole")
  set_places(tab, both_places)
  expect_patched(tab)
  expect set_aside(tab) == ["1 choice is set aside"]
  tab.reload()
  expect_patched(tab)
  expect set_aside(tab) == ["1 choice is set aside"]

  set_places(tab, "")
  expect left_out(tab) == ["http://mirror.example/sites/ann/d.html"] and set_aside(tab).is_empty()
  tab.click("Undo")
  expect_patched(tab)
  expect tab.value(field) == both_places and set_aside(tab) == ["1 choice is set aside"]
}

test "the switch sets choices aside too" {
  tab = open_with(
    "/,2004-03-01,900,aa",
    "index.html,2004-03-02,900,bb\nd/index.html,2004-03-02,900,cc",
  )
  press_at(tab, "/index.html", "Leave a hole")
  press_at(tab, "/d/index.html", "Leave a hole")
  tab.click(index_switch)
  expect left_out(tab).is_empty() and set_aside(tab) == ["2 choices are set aside"]
  tab.click(index_switch)
  expect left_out(tab) == ["/d/index.html", "/index.html"] and set_aside(tab).is_empty()
}

test "other choices hold, though the site's name changes" {
  tab = open_with(of_mirror, of_old_host)
  press_at(tab, "/sites/anna/c.gif", "Leave a hole")
  set_places(tab, both_places)
  press_at(tab, "/ann/d.html", "Leave a hole")
  both: List<Text> = ["http://mirror.example/sites/anna/c.gif", "http://old.example/ann/d.html"]
  expect left_out(tab) == both and set_aside(tab).is_empty()
  set_places(tab, "")
  expect left_out(tab).sorted() == both
}

test "a choice in a listing of a folder goes with its line, and its rival waits" {
  tab = open_with("a.pdf,2004-03-01,90,aa\nb.pdf,2004-03-01,90,bb", "/ann/b.pdf,2004-03-01,90,cc")
  press_at(tab, "/a.pdf", "Leave a hole")
  press_at(tab, "/b.pdf", "Leave a hole")
  press_at(tab, "/ann/b.pdf", "Keep B's copy of 1 Mar 2004, 00:00")
  set_places(tab, "old.example/ann")
  tab.reload()
  expect left_out(tab) == ["http://old.example/ann/a.pdf"]
  set_places(tab, "")
  expect left_out(tab) == ["/a.pdf", "/b.pdf"]
}

test "a choice that's set aside is let go with its own copy, and not with a stand-in" {
  parked = ["index.html", "a.html", "b.html"].map(name => "/{name},2006-03-01,9000,ff")
  tab = open_with(parked.join("\n"), "/c.pdf,2004-03-01,90,cc")
  press_at(tab, "/index.html", "Keep A's copy of 1 Mar 2006, 00:00")
  tab.click(index_switch)
  show(tab, "Error pages")
  tab.click("It's real: ff")
  for (address, still_aside) in [("/a.html", 1), ("/", 0)] {
    press_at(tab, address, "Mark as an error page: A's copy of 1 Mar 2006, 00:00")
    expect set_aside(tab).size == still_aside
  }
}
