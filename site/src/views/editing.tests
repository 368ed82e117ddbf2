// Choices that were made before an inventory is edited.
import test_tabs { BrowserTab, css }
import ./helpers { edit_crawl, holes_with_reasons, merged_files, open_with, press_at, set_places }

with test_tabs

pub const of_club = """
  http://club.org/a.html,2004-03-01,900,aa
  http://club.org/b.html,2004-03-01,900,b1
  http://img.club.org/1.gif,2004-03-01,90,g1
  """

pub const with_spam = """
  http://club.org/a.html,2006-03-01,950,spam
  http://img.club.org/2.gif,2004-03-01,90,g2
  http://img.club.org/3.gif,2004-03-01,90,g3
  """

// With this line, the site's name is guessed to be img.club.org.
pub const with_one_more_picture = "{with_spam}\nhttp://img.club.org/4.gif,2004-03-01,90,g4"

fn turn_down_spam() -> BrowserTab {
  tab = open_with(of_club, with_spam)
  press_at(tab, "/a.html", "Keep A's copy of 1 Mar 2004, 00:00")
  press_at(tab, "/b.html", "Leave a hole")
  tab
}

pub fn expect_no_spam(tab: BrowserTab) {
  expect merged_files(tab).filter(it => it.contains(".html")) == ["http://club.org/a.html,aa,"]
  expect holes_with_reasons(tab) == ["http://club.org/b.html,Left out by you"]
}

test "choices hold through an edit that changes the site's name" {
  tab = turn_down_spam()
  edit_crawl(tab, "B", with_one_more_picture)
  expect tab.texts(css(".overview h1")) == ["img.club.org"]
  expect_no_spam(tab)
  tab.reload()
  expect_no_spam(tab)
  set_places(tab, "club.org")
  expect_no_spam(tab)
}

test "so do those that Undo and Redo bring back" {
  tab = turn_down_spam()
  press_at(tab, "//img.club.org/1.gif", "Leave a hole")
  edit_crawl(tab, "B", with_one_more_picture)
  for button in ["Undo", "Undo", "Redo"] { tab.click(button) }
  expect_no_spam(tab)
}
