import test_tabs { BrowserTab, css }
import ./helpers { figures, merged_files, open_example, open_with, set_limit, show }

with test_tabs

const proposed = css(".copy-card.kept button.primary")

fn listed(tab: BrowserTab) -> List<Text> { tab.texts(css(".index .address")) }

test "the example has one doubt of each kind" {
  tab = open_example()
  show(tab, "Doubts")
  expect listed(tab) == ["/style.css", "/links.html", "/visit.html", "/keepers/macrae.jpg"]
  expect tab.texts(css(".index small")) == [
    "Pages want different copies",
    "Is this real content?",
    "Two versions, close in time",
    "A suspect copy was passed over",
  ]
  expect tab.texts(css("[role=tab][aria-selected=true]")) == ["Doubts 4"]
}

test "two versions are only a close call within the limit" {
  tab = open_example()
  show(tab, "Doubts")
  set_limit(tab, "21")
  expect listed(tab).has("/visit.html")
  set_limit(tab, "20")
  expect not listed(tab).has("/visit.html")
}

test "settling a doubt brings up the next, and Enter accepts its proposal" {
  tab = open_example()
  before = figures(tab)
  show(tab, "Doubts")
  tab.click(css(".index button", showing: "/visit.html"))
  tab.click(proposed)
  for address in ["/keepers/macrae.jpg", "/style.css", "/links.html"] {
    expect tab.texts(css(".case h2")) == [address]
    tab.press("enter")
  }

  expect tab.is_visible("Nothing is left to settle") and figures(tab) == before
  tab.click("Undo")
  expect listed(tab) == ["/links.html"]
}

test "a double click settles only the doubt that was seen" {
  tab = open_example()
  show(tab, "Doubts")
  tab.double_click("Leave a hole")
  expect figures(tab)[1] == "5 of 32 addresses" and listed(tab).size == 3
}

test "the keyboard undoes and redoes a decision" {
  tab = open_example()
  show(tab, "Doubts")
  tab.click(proposed)
  tab.press("ctrl+z")
  expect listed(tab).size == 4
  tab.press("ctrl+shift+z")
  expect listed(tab).size == 3
}

test "a file that changed during one crawl isn't a dispute between the two" {
  tab = open_with("/a.pdf,2004-03-01,10,aa\n/a.pdf,2004-03-02,10,bb", "/b.pdf,2004-03-01,10,cc")
  show(tab, "Doubts")
  expect tab.is_visible("Nothing is left to settle")
}

test "the keyboard doesn't undo a decision that's out of sight" {
  tab = open_example()
  show(tab, "Doubts")
  tab.click(proposed)
  tab.click("Inventories")
  tab.press("ctrl+z")
  tab.click("Patch them together")
  show(tab, "Doubts")
  expect listed(tab).size == 3
}

const with_types = "address,time,size,fingerprint,type"
const parked = """
  {with_types}
  /guide.pdf,2006-04-01,5001,cc,text/html
  /style.css,2006-04-01,5000,dd,text/html
  """

test "a parking page doesn't replace a real document or stylesheet" {
  real = """
    {with_types}
    /guide.pdf,2004-03-01,9000,aa,application/pdf
    /style.css,2004-03-01,900,bb,text/css
    """
  tab = open_with(real, parked)
  expect merged_files(tab) == ["/guide.pdf,aa,", "/style.css,bb,unchecked"]
  show(tab, "Doubts")
  expect tab.texts(css(".index small")) == List.filled(2, "A suspect copy was passed over")
  for address in ["/guide.pdf", "/style.css"] {
    tab.click(css(".index button", showing: address))
    expect tab.texts(css(".copy-card h3")) == ["A 1 Mar 2004, 00:00", "B 1 Apr 2006, 00:00 Suspect"]
    expect tab.texts(css(".evidence"))
      == ["Its type is text/html, but its address is that of another kind of file."]
  }
}

test "a file that's served as a web page is kept as a suspect if it's the only copy" {
  tab = open_with("{with_types}\n/list.do,2004-03-01,900,ee,text/html", parked)
  expect merged_files(tab)
    == ["/guide.pdf,cc,suspect", "/list.do,ee,", "/style.css,dd,unchecked; suspect"]
  show(tab, "Doubts")
  expect listed(tab) == ["/guide.pdf", "/style.css"]
  expect tab.texts(css(".index small")) == List.filled(2, "Is this real content?")
}

test "accepting a proposal doesn't keep an error page that has the same time and fingerprint" {
  retried = "url,time,size,hash,status\n/,2004-03-01,10,aa,503\n/,2004-03-01,10,aa,200"
  tab = open_with(retried, "/b.pdf,2004-03-01,10,bb")
  show(tab, "Doubts")
  tab.click(proposed)
  expect merged_files(tab) == ["/,aa,unchecked; suspect", "/b.pdf,bb,"]
}
