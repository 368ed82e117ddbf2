import ./helpers { copy_on, files_with }

test "a page has a piece outside its window just when it's mixed" (page_day: u8, days: List<u8>) {
  names = List.filled_by(days.size, i => "/{i}.gif")
  pieces = List.filled_by(days.size, i => copy_on(days[i], names[i]))
  files = files_with(pieces + [copy_on(page_day, "/", embeds: names)])
  made = plan.make(files, Map(), 240h, :later)
  line = of("/", files, made, 240h) else panic("the page is kept")
  expect line.lanes.any(lane => lane.is_stray) == made.is_mixed("/")
  expect not line.lanes[0].is_stray and line.closes - line.opens == 240h
}
