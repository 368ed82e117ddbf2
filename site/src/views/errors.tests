import test_tabs { css }
import ./helpers { figures, open_example, open_with, show }

with test_tabs

test "each suspicious content is listed once, with its evidence and its addresses" {
  tab = open_example()
  show(tab, "Error pages")
  expect tab.texts(css(".finding")) == [
    "Error page The very same content is at 4 addresses.",
    "Error page Its title is “This domain is for sale”.",
    "Error page The request failed with status 404.",
    "Suspect It's under a quarter of another copy's 57,210 bytes, so it may be cut short.",
    "Suspect Its title is “Links (under construction)”.",
  ]
  expect tab.texts(css(".group .file-links button"))[..7] == [
    "/guestbook.html", "/img/tower-1894.jpg", "/img/wreck-chart.gif", "/keepers/logbook.html",
    "/", "/guestbook.html", "/shop.html",
  ]
}

test "a verdict changes the merge, and can be taken back" {
  tab = open_example()
  show(tab, "Error pages")
  tab.click("It's real: d41f0c55")
  expect figures(tab)[1] == "3 of 32 addresses"
  expect tab.texts(css(".finding"))[0] == "Real You marked it as real content."
  tab.click("It's an error page: 39f4b0ad")
  expect figures(tab)[1] == "4 of 32 addresses"
  tab.click("Take that back: d41f0c55")
  expect figures(tab)[1] == "5 of 32 addresses"
}

test "a copy that was kept by hand is let go when it's marked as an error page" {
  tab = open_with("/a.pdf,2004-03-01,10,aa", "/a.pdf,2006-03-01,10,bb")
  show(tab, "Error pages")
  expect tab.is_visible("No error pages were recognized")
  tab.click(css(".column"))
  tab.click("Keep B's copy of 1 Mar 2006, 00:00")
  tab.click("Mark as an error page: B's copy of 1 Mar 2006, 00:00")
  expect tab.texts(css(".standing")) == ["Kept from A · Chosen over an error page"]
  tab.click("Close")
  expect tab.texts(css(".finding")) == ["Error page You marked it as an error page."]
}
