import ./capture
import ./inventory

fn files_of(a: Str, b: Str) -> Files {
  gather(capture.collect(inventory.read(a), inventory.read(b)))
}

test "copies meet under one address, however each crawl spells it" {
  files = files_of("http://www.club.org/a.html,2004-03-01,10,SHA1:FF", "/a.html,2006-03-01,10,ff")
  expect files.keys() == ["/a.html"]
  expect files["/a.html"].map(it => (it.side.letter, it.content)) == [("A", "ff"), ("B", "ff")]
}

test "an address that's only embedded, or is on a bad line, has no copies" {
  files = files_of("/docs/a.html,2004-03-01,10,ff,pic.gif", "/b.html,never,10,ee,c.gif")
  expect files.keys().sorted() == ["/b.html", "/c.gif", "/docs/a.html", "/docs/pic.gif"]
  expect files.count((_, copies) => copies.is_empty()) == 3
}

test "an embedded file is found whether it's written from its page or from the top" {
  files = files_of(
    """
      club.org/docs/a.html,2004-03-01,10,ff,s.css img/b.gif www.club.org/lost.gif
      club.org/docs/s.css,2004-03-01,10,aa
      club.org/s.css,2004-03-01,10,bb
      club.org/img/b.gif,2004-03-01,10,cc
      """,
    "",
  )
  expect files["/docs/a.html"][0].embeds == ["/docs/s.css", "/img/b.gif", "/lost.gif"]
}

test "identical copies share their embedded files, and different ones don't" {
  files = files_of(
    "/a.html,2004-03-01,10,ff,x.gif x.gif",
    "/a.html,2006-03-01,10,ff\n/a.html,2007-03-01,10,ee",
  )
  expect files["/a.html"].map(it => it.embeds.join(" ")) == ["/x.gif", "/x.gif", ""]
}

test "an embedded file may have spaces in its name" {
  files = files_of(
    "/,2004-03-01,10,ff,lost.gif my old photo.jpg b.gif",
    "/my old photo.jpg,2006-03-01,10,ee",
  )
  expect files["/"][0].embeds == ["/lost.gif", "/my%20old%20photo.jpg", "/b.gif"]
}
