import ./helpers { copy_on }

test "a copy that goes against the preferred era was kept for its pages" {
  (early, late) = (copy_on(1, "/a"), copy_on(9, "/a"))
  expect for_keeping(late, [early, late], :later) == :later
  expect for_keeping(early, [early, late], :earlier) == :earlier
  expect for_keeping(early, [early, late], :later) == :fits_pages
  expect for_keeping(late, [early, late], :earlier) == :fits_pages
  expect for_keeping(early, [early, Capture { ..early, content: "other" }], :later) == :same_time
}
