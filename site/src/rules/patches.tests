import ./helpers { copy_on, files_with }

test "a large site's patches are joined, and still cover every address" {
  files = files_with([
    copy_on(0, "/a", embeds: ["/lost"], side: :b),
    copy_on(0, "/b"),
    copy_on(0, "/c", side: :b),
  ])
  made = plan.make(files, Map(), 1h, :later)
  expect of(files, made, 4).map(it => it.address) == ["/a", "/b", "/c", "/lost"]
  expect of(files, made, 3).map(it => "{it.count} like {it.address}")
    == ["1 like /b", "2 like /a", "1 like /lost"]
}
