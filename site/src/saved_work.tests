// The decisions as they're saved in the browser.
import test_tabs
import ./views/helpers {
  edit_crawl, hole_addresses, holes_with_reasons, merged_files, open_with, press_at, set_places,
  show,
}

with test_tabs

const of_old_host = "old.example/,2004-03-01,900,ff"
const of_new_host = "new.example/,2004-03-01,900,ff"

const with_verdicts_that_met = `{"choices":{},"verdicts":{"ff":"error"},"at_front_page":{},"apart":{"ff":{"/":{"verdict":"error","by_line":{"old.example/":"real","new.example/":"error"}}}},"amount":30,"unit":"days","era":"later","places":"old.example\nnew.example","moves_index_pages":false,"site_name":"old.example"}`

test "verdicts that have met are saved with each line's own" {
  tab = open_with(of_old_host, of_new_host)
  show(tab, "Error pages")
  tab.click("It's real: ff at the front page")
  tab.click("It's an error page: ff")
  set_places(tab, "old.example\nnew.example")
  expect tab.stored(:local, "decisions") == with_verdicts_that_met
}

test "saved verdicts that have met can part again" {
  tab = open_with(of_old_host, of_new_host, decisions: with_verdicts_that_met)
  expect merged_files(tab).is_empty() and hole_addresses(tab) == ["http://old.example/"]
  set_places(tab, "old.example")
  expect merged_files(tab) == ["http://old.example/,ff,"]
  expect hole_addresses(tab) == ["http://new.example/"]
}

const by_path = "/a.pdf,2004-03-01,90,aa"
const by_host = "ads.example/a.pdf,2003-03-01,90,bb"

// With this line, B no longer names the site.
const with_a_path = "{by_host}\n/z.pdf,2004-03-01,9,zz"

const with_a_waiting_choice = `{"choices":{"/a.pdf":{"keep":{"side":"b","time":"2003-03-01T00:00:00.000Z","content":"bb"}},"///a.pdf":{"give_up":{"side":"a","time":"2004-03-01T00:00:00.000Z","content":"aa"}}},"verdicts":{},"at_front_page":{},"apart":{},"amount":30,"unit":"days","era":"later","places":"","moves_index_pages":false,"site_name":"ads.example"}`

test "a choice that waits is saved beside the one that holds" {
  tab = open_with(by_path, with_a_path)
  press_at(tab, "/a.pdf", "Leave a hole")
  press_at(tab, "//ads.example/a.pdf", "Keep B's copy of 1 Mar 2003, 00:00")
  edit_crawl(tab, "B", by_host)

  // An edit saves no decisions, so this makes one and takes it back.
  tab.type("Preferred copy", "the earlier one")
  tab.click("Undo")
  expect tab.stored(:local, "decisions") == with_a_waiting_choice
}

test "a saved choice that waits holds again once the two part" {
  tab = open_with(by_path, by_host, decisions: with_a_waiting_choice)
  expect merged_files(tab) == ["http://ads.example/a.pdf,bb,"] and hole_addresses(tab).is_empty()
  edit_crawl(tab, "B", with_a_path)
  expect merged_files(tab) == ["http://ads.example/a.pdf,bb,", "/z.pdf,zz,"]
  expect holes_with_reasons(tab) == ["/a.pdf,Left out by you"]
}

test "a choice holds at an address that only looks like a waiting choice's" {
  address = each("///a.pdf", "////a.pdf")
  tab = open_with("{address},2004-03-01,90,aa", "/b.pdf,2004-03-01,90,bb")
  press_at(tab, address, "Leave a hole")
  for home in ["", "club.org"] {
    set_places(tab, home)
    expect holes_with_reasons(tab) == ["http:{address},Left out by you"]
  }
}
