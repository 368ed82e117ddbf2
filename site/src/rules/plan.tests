import ./helpers { copy_on, day_of, files_with }

// One page is only from the early crawl, and one only from the late. They share a stylesheet.
fn torn_site() -> Files {
  files_with([
    copy_on(0, "/old", embeds: ["/s.css", "/lost.gif"]),
    copy_on(1, "/s.css"),
    copy_on(2, "/both", embeds: ["/s.css"]),
    copy_on(90, "/new", embeds: ["/s.css"], side: :b),
    copy_on(91, "/s.css", side: :b),
    copy_on(92, "/both", embeds: ["/s.css"], side: :b),
  ])
}

fn day_kept(plan: Plan, address: Str) -> Int? { day_of(try plan.outcomes[address].kept_copy()) }

test "where either era would do, the chosen one is kept" {
  later = make(torn_site(), Map(), 240h, :later)
  expect later.mixed_pages() == ["/old"] and day_kept(later, "/both") == 92
  earlier = make(torn_site(), Map(), 240h, :earlier)
  expect earlier.mixed_pages() == ["/new"] and day_kept(earlier, "/both") == 2
  expect later.kept == ["/both", "/new", "/old", "/s.css"] and later.holes == ["/lost.gif"]
}

test "the other files follow a choice that's made by hand" {
  var choices = Choices()
  choices["/s.css"] = :keep(merge.id_of(copy_on(1, "/s.css")))
  made = make(torn_site(), choices, 240h, :later)
  expect made.mixed_pages() == ["/new"] and day_kept(made, "/both") == 2
}

test "a plan is the same if it's given the order of one that had other choices" {
  era = each(Era.all)
  var choices = Choices()
  choices["/s.css"] = :keep(merge.id_of(torn_site()["/s.css"][each(0, 1)]))
  order = make(torn_site(), Map(), 240h, era).order
  expect make(torn_site(), choices, 240h, era, known_order: order)
    == make(torn_site(), choices, 240h, era)
}

test "an error page isn't kept even to stop a page from being mixed" {
  files = files_with([
    copy_on(0, "/", embeds: ["/a.gif"]),
    copy_on(0, "/a.gif", health: :error(:status(404))),
    copy_on(90, "/a.gif", side: :b),
  ])
  made = make(files, Map(), 240h, :later)
  expect day_kept(made, "/a.gif") == 90 and made.mixed_pages() == ["/"]
}

expect make(Files(), Map(), 240h, :later)
  == Plan { outcomes: Map(), kept: [], holes: [], pages: Map(), unknown: Set() }

test "a page with an unfamiliar ending is still checked" {
  files = files_with([copy_on(0, "/a.action", embeds: ["/a.gif"]), copy_on(90, "/a.gif")])
  expect make(files, Map(), 240h, :later).mixed_pages() == ["/a.action"]
}

// Each crawl has its own version of a stylesheet, of the pictures that it embeds, and of each page
// that it has. The pages all embed the stylesheet.
fn shared_style(pages: Int, pictures: Int, has_page: fn(Side, Int) -> Bool) -> Files {
  names = List.filled_by(pictures, i => "/i{i}.gif")
  var captures = List<Capture>()
  for (side, day) in [(Side.a, 0), (Side.b, 457)] {
    captures.push(copy_on(day, "/s.css", embeds: names, side: side))
    captures.extend(names.map(name => copy_on(day, name, side: side)))
    for i in 0..pages {
      if has_page(side, i) {
        captures.push(copy_on(day, "/p{i}.html", embeds: ["/s.css"], side: side))
      }
    }
  }

  files_with(captures)
}

// slow/large-site.mjs times these in the built page.
test "in a large site whose crawls each lack some pages, only one crawl's own are mixed" {
  (pages, pictures) = each((6000, 200), (24000, 30))
  files = shared_style(pages, pictures, (side, i) => i % 5 != Int(side))
  made = make(files, Map(), 720h, :later)
  expect made.holes.is_empty() and made.mixed_pages().size == pages / 5
}
