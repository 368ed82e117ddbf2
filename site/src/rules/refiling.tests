import ./inventory
import ./plan
import ./site
import ./verdicts { Verdicts }

table Spot | written: Str {
  old_host | "http://old.example/ann/"
  mirror   | "http://mirror.example/sites/ann/"
  neighbor | "http://old.example/anna/"
  advert   | "http://ads.example/"
  path     | "/ann/"
  listing  | "./"
}

table Name | written: Str {
  folder   | ""
  index    | "index.html"
  picture  | "b.gif"
}

table Given | lines: Str {
  nothing   | ""
  home      | "old.example/ann"
  mirrored  | "old.example/ann\nmirror.example/sites/ann"
  swapped   | "mirror.example/sites/ann\nold.example/ann"
  renamed   | "new.example\nold.example"
}

data Line { spot: Spot, name: Name, is_chosen: Bool }
data Setting { given: Given, has_switch: Bool }

fn crawls_of(lines: [Line], setting: Setting) -> Crawls {
  var text = ""
  for i, it in lines {
    text.add("{it.spot.written}{it.name.written},2004-03-01,90,c{i}\n")
  }

  given = places.of(setting.given.lines, moves_index_pages: setting.has_switch)
  capture.collect(inventory.read(text), inventory.Inventory {}, given: given)
}

fn left_out(crawls: Crawls, choices: Choices) -> List<Text> {
  made = plan.make(site.survey(crawls, Verdicts {}), choices, 720h, :later)
  made.holes.filter(address => made.outcomes[address] is :hole(:given_up))
}

fn choices_of(lines: [Line], crawls: Crawls) -> Choices {
  var choices = Choices()
  for i, it in crawls.captures {
    if lines[i].is_chosen { choices[it.address] = :give_up(merge.id_of(it)) }
  }

  choices
}

test "no choice is lost by changing the places and changing them back" (
  lines: [Line; 6],
  first: Setting,
  second: Setting,
) {
  (before, after) = (crawls_of(lines, first), crawls_of(lines, second))
  choices = choices_of(lines, before)
  there = refiled(choices, before, after.places)
  expect there.size == choices.size
  expect refiled(there, after, before.places) == choices
}

// The ticket's rule, on whole URLs.
fn is_moved_by(setting: Setting, url: Str) -> Bool {
  setting.given.lines.lines()[min(1, setting.given.lines.size)..]
      .any(mirror => url.starts_with("http://{mirror}/"))
    or (setting.has_switch and url.ends_with("/index.html"))
}

test "a choice holds just while its address isn't moved, whatever places came between" (
  drawn: [Line; 6],
  settings: List<Setting>,
) {
  lines = drawn.filter(it => it.spot is not :path | :listing)
  chosen = Set.of(lines.filter(it => it.is_chosen).map(it => "{it.spot.written}{it.name.written}"))
  var crawls = crawls_of(lines, Setting { given: :nothing, has_switch: false })
  var choices = choices_of(lines, crawls)
  for setting in settings {
    next = crawls_of(lines, setting)
    choices = refiled(choices, crawls, next.places)
    crawls = next

    var holding = Set<Text>()
    for url in chosen {
      if not is_moved_by(setting, url) { holding.add(url) }
    }

    found = left_out(crawls, choices).filter_map(it => addresses.full_url(it, crawls.places.host))
    expect Set.of(found) == holding
    expect count_set_aside(choices, crawls) == chosen.size - holding.size
  }
}

test "a choice whose copy has gone isn't counted as set aside" {
  line = Line { spot: :mirror, name: :picture, is_chosen: true }
  setting = Setting { given: :mirrored, has_switch: false }
  choices = choices_of([line], crawls_of([line], Setting { ..setting, given: :home }))
  expect count_set_aside(choices, crawls_of([line], setting)) == 1
  expect count_set_aside(choices, crawls_of([], setting)) == 0
}
