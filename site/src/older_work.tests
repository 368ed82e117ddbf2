// Work that earlier builds of the page saved still opens, and its decisions still hold.
import test_tabs
import ./views/editing { expect_no_spam, of_club, with_one_more_picture, with_spam }
import ./views/helpers {
  badges, edit_crawl, figures, holes_with_reasons, merged_files, open_with, set_places,
}

with test_tabs

// How a choice names A's copy of 1 March 2004.
fn copy_of_a(content: Str) -> Text {
  `{"side":"a","time":"2004-03-01T00:00:00.000Z","content":"` + content + `"}`
}

test "work that was saved before there were places, or a date, still opens" {
  settings = each("", `,"places":"","moves_index_pages":false`)
  tab = open_with(
    "/a.html,2004-03-01,900,aa",
    "/a.html,2006-03-01,950,bb\n/a.html,2009-05-01,990,zz",
    decisions: `{"choices":{},"verdicts":{},"at_front_page":{},"amount":7,"unit":"days","era":"later"`
      + settings
      + `}`,
  )
  expect tab.value("Limit") == "7" and tab.value("Ignore captures after") == ""
  expect tab.value("Where the site lived") == ""
  expect not tab.is_checked("Take index.html for its folder")
  expect merged_files(tab) == ["/a.html,zz,"]
}

test "a saved choice holds, though its address is now spelled another way" {
  (saved_as, shown_as) = each(("/a%281%29.pdf", "/a(1).pdf"), ("/a|b.pdf", "/a%7Cb.pdf"))
  tab = open_with("{saved_as},2004-03-01,10,aa", "{saved_as},2006-03-01,10,bb")
  tab.click(shown_as)
  tab.click("Keep A's copy of 1 Mar 2004, 00:00")
  saved = tab.stored(:local, "decisions") else panic("a choice is saved")
  expect saved.contains(shown_as)
  tab.store(:local, "decisions", saved.replace(shown_as, saved_as))
  tab.reload()
  expect figures(tab)[0] == "1 (1 from A, 0 from B)"

  tab.click(shown_as)
  tab.click("Go back to the proposal")
  tab.reload()
  expect figures(tab)[0] == "1 (0 from A, 1 from B)"
}

test "choices that were saved with no record of the name hold, before an edit or after it" {
  (b, is_edited) = each((with_spam, true), (with_one_more_picture, false))
  choices =
    `{"/a.html":{"keep":` + copy_of_a("aa") + `},"/b.html":{"give_up":` + copy_of_a("b1") + `}}`
  tab = open_with(of_club, b, decisions: `{"choices":` + choices + `,"verdicts":{}}`)
  if is_edited { edit_crawl(tab, "B", with_one_more_picture) }
  expect_no_spam(tab)
}

test "a choice and a verdict follow a line whose # used to begin a fragment" {
  listing = """
    index.html#old,2004-03-01,90,ff
    Track #1.mp3,2004-03-01,90,t1
    Track #2.mp3,2004-03-01,90,t2
    """
  choices = `{"/Track%20":{"give_up":` + copy_of_a("t2") + `}}`
  tab = open_with(
    listing,
    "/z.pdf,2004-03-01,90,zz",
    decisions: `{"choices":` + choices + `,"verdicts":{},"at_front_page":{"ff":"error"}}`,
  )
  expect holes_with_reasons(tab)
    == ["/Track%20%232.mp3,Left out by you", "/index.html%23old,Only error pages"]
  expect merged_files(tab) == ["/Track%20%231.mp3,t1,", "/z.pdf,zz,"]
}

test "a verdict that was saved for a whole fingerprint holds in both rows, until one is changed" {
  stand_ins = ["/", "/a.html", "/b.html", "/c.gif"].map(at => "{at},2006-03-01,9000,ff")
  tab = open_with(
    "/a.html,2004-03-01,8000,aa",
    stand_ins.join("\n"),
    decisions: `{"choices":{},"verdicts":{"ff":"real"},"amount":45,"unit":"days","era":"later"}`,
  )
  expect tab.value("Limit") == "45" and badges(tab) == ["Real", "Real"]
  tab.click("Take that back: ff")
  tab.reload()
  expect merged_files(tab) == ["/,ff,", "/a.html,aa,"]
}

test "a front page's verdict stays put when the home is given" {
  stand_ins = ["/", "/ann/", "/ann/a.html"].map(at => "http://geo.example{at},2006-03-01,9000,ff")
  tab = open_with(
    "http://geo.example/ann/,2004-03-01,8000,aa",
    stand_ins.join("\n"),
    decisions: `{"choices":{},"verdicts":{},"at_front_page":{"ff":"real"}}`,
  )
  for home in ["", "geo.example/ann/"] {
    set_places(tab, home)
    expect merged_files(tab) == ["http://geo.example/,ff,", "http://geo.example/ann/,aa,"]
  }
}
