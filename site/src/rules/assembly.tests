import ./capture { Capture }
import ./helpers { copy_on, files_with }

fn assembled(captures: List<Capture>) -> Assembly {
  assemble("/", merge.merge(files_with(captures), Map(), Map()), 240h)
}

test "a page is mixed just past the limit, and not at it" {
  expect not assembled([copy_on(0, "/", embeds: ["/a"]), copy_on(10, "/a")]).is_mixed
  expect assembled([copy_on(0, "/", embeds: ["/a"]), copy_on(11, "/a")]).is_mixed
  expect assembled([copy_on(11, "/", embeds: ["/a"]), copy_on(0, "/a")]).is_mixed
}

test "two pieces can be too far apart though each is near the page" {
  page = assembled([copy_on(10, "/", embeds: ["/a", "/b"]), copy_on(4, "/a"), copy_on(16, "/b")])
  expect page.is_mixed and page.spread == 288h
}

test "a stylesheet's own pictures count, and a circle of files ends" {
  page = assembled([
    copy_on(0, "/", embeds: ["/a.css"]),
    copy_on(0, "/a.css", embeds: ["/", "/a.css", "/b.gif"]),
    copy_on(50, "/b.gif"),
  ])
  expect page.pieces == ["/", "/a.css", "/b.gif"] and page.is_mixed
}

test "a hole is a piece, but has no time and brings nothing with it" {
  page = assembled([
    copy_on(0, "/", embeds: ["/a"]),
    copy_on(50, "/a", embeds: ["/advert.gif"], health: :error(:title)),
    copy_on(50, "/advert.gif"),
  ])
  expect page == Assembly { pieces: ["/", "/a"], spread: 0s, is_mixed: false }
}
