import test_tabs { BrowserTab, css }
import ./helpers { open_example, open_with }

with test_tabs

fn row_of(tab: BrowserTab, search: Str) -> Text {
  tab.type(css("input[type=search]"), search)
  tab.texts(css("tbody tr:first-child :is(.address, .copy, .merged, td > span.muted)")).join(" | ")
}

test "each row has both crawls' copies, the one that's kept and the reason" {
  tab = open_example()
  for (search, cells) in [
    (
      "tower",
      "/img/tower-1894.jpg | 2 Mar 2004 1.2 kB Error page | 24 Mar 2004 91.5 kB | B | Chosen over an error page",
    ),
    (
      "plans",
      "/img/plans.gif | 2 Mar 2004 66 kB | 17 Sep 2005 312 bytes Error page | A | Chosen over an error page",
    ),
    (
      "macrae.jpg",
      "/keepers/macrae.jpg | 3 Mar 2004 8.2 kB Suspect | 24 Mar 2004 57.2 kB | B | Chosen over a suspect copy",
    ),
    ("style", "/style.css | 2 Mar 2004 2.3 kB | 17 Sep 2005 4 kB | A | Fits the rest of its pages"),
    ("visit", "/visit.html | 3 Mar 2004 5.2 kB | 24 Mar 2004 5.4 kB | B | The later copy"),
    ("tides", "/tides.js | 3 Mar 2004 4.1 kB | 24 Mar 2004 4.1 kB | B | The copies are identical"),
    ("wrecks", "/wrecks.html | 3 Mar 2004 17.4 kB | — | A Mixed | The only copy"),
    ("1911", "/keepers/log-1911.jpg | — | — | Hole | Never captured"),
    ("newsletter", "/newsletter.pdf | — | — | Hole | Named on an unreadable line"),
    (
      "guestbook",
      "/guestbook.html | 3 Mar 2004 1.2 kB Error page | 11 Feb 2007 26.5 kB Error page | Hole | Only error pages",
    ),
  ] {
    expect row_of(tab, search) == cells
  }
}

test "the kept copy is shown, however many there are" {
  lines = List.filled_by(6, i => "/a.pdf,200{i}-03-01,10,f{i}").join("\n")
  tab = open_with(lines, "/a.pdf,1999-03-01,10,ee")
  expect tab.texts(css(".copy.kept")) == ["1 Mar 2005 10 bytes"]
  expect tab.is_visible("and 3 more")
}
