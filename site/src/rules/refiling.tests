import ./decisions { Decisions }
import ./helpers { crawls_from, plan_for }
import ./merge { Choices }
import ./saved_work
import ./site
import ./verdicts { Verdict }

table Spot | written: Str {
  old_host | "http://old.example/ann/"
  mirror   | "http://mirror.example/sites/ann/"
  neighbor | "http://old.example/anna/"
  advert   | "http://ads.example/"
  path     | "/ann/"
  listing  | "./"
}

table Name | written: Str {
  folder   | ""
  index    | "index.html"
  picture  | "b.gif"
}

table Given | lines: Str {
  nothing   | ""
  home      | "old.example/ann"
  mirrored  | "old.example/ann\nmirror.example/sites/ann"
  swapped   | "mirror.example/sites/ann\nold.example/ann"
  renamed   | "new.example\nold.example"
}

data Line { spot: Spot, name: Name, is_chosen: Bool }
data Setting { given: Given, has_switch: Bool }

fn crawls_of(lines: [Line], setting: Setting) -> Crawls {
  var text = ""
  for i, it in lines {
    text.add("{it.spot.written}{it.name.written},2004-03-01,90,c{i}\n")
  }

  given = places.of(setting.given.lines, moves_index_pages: setting.has_switch)
  crawls_from(text, "", given: given)
}

fn in_force(crawls: Crawls, filed: Filed) -> Choices { slots.in_force(filed, site.gather(crawls)) }

fn left_out(crawls: Crawls, filed: Filed) -> List<Text> {
  made = plan_for(crawls, choices: in_force(crawls, filed))
  made.holes.filter(address => made.outcomes[address] is :hole(:given_up))
}

fn choices_of(lines: [Line], crawls: Crawls) -> Filed {
  var choices = Filed()
  for i, it in crawls.captures {
    if lines[i].is_chosen { choices[:holding(it.address)] = :give_up(merge.id_of(it)) }
  }

  choices
}

fn moved_from(before: Crawls, after: Crawls, choices: Filed) -> Filed {
  refiled(choices, before.captures, Change { was: before.places, now: after.places })
}

test "no choice is lost by changing the places and changing them back" (
  lines: [Line; 6],
  first: Setting,
  second: Setting,
) {
  (before, after) = (crawls_of(lines, first), crawls_of(lines, second))
  choices = choices_of(lines, before)
  there = moved_from(before, after, choices)
  expect there.size == choices.size
  expect moved_from(after, before, there) == choices
}

// A URL is moved if it's under a mirror, or is an index.html while the switch is on.
fn is_moved_by(setting: Setting, url: Str) -> Bool {
  setting.given.lines.lines()[min(1, setting.given.lines.size)..]
      .any(mirror => url.starts_with("http://{mirror}/"))
    or (setting.has_switch and url.ends_with("/index.html"))
}

test "a choice holds just while its address isn't moved, whatever places came between" (
  drawn: [Line; 6],
  settings: List<Setting>,
) {
  lines = drawn.filter(it => it.spot is not :path | :listing)
  chosen = Set.of(lines.filter(it => it.is_chosen).map(it => "{it.spot.written}{it.name.written}"))
  var crawls = crawls_of(lines, Setting { given: :nothing, has_switch: false })
  var choices = choices_of(lines, crawls)
  for setting in settings {
    next = crawls_of(lines, setting)
    choices = moved_from(crawls, next, choices)
    crawls = next

    var holding = Set<Text>()
    for url in chosen {
      if not is_moved_by(setting, url) { holding.add(url) }
    }

    found = left_out(crawls, choices).filter_map(it => addresses.full_url(it, crawls.places.host))
    expect Set.of(found) == holding
    expect count_set_aside(choices, crawls) == chosen.size - holding.size
  }
}

test "a choice whose copy has gone isn't counted as set aside" {
  line = Line { spot: :mirror, name: :picture, is_chosen: true }
  setting = Setting { given: :mirrored, has_switch: false }
  choices = choices_of([line], crawls_of([line], Setting { ..setting, given: :home }))
  expect count_set_aside(choices, crawls_of([line], setting)) == 1
  expect count_set_aside(choices, crawls_of([], setting)) == 0
}

table Start | written: Str {
  club      | "http://club.org/"
  pictures  | "http://img.club.org/"
  path      | "/"
  listing   | ""
}

// Shared lines have one time and one fingerprint, so only their addresses tell them apart.
data Copy { start: Start, is_page: Bool, is_shared: Bool }

// Each of these adds enough lines to decide the guess at the site's name.
type Crowd = none_at_all | of_club | of_pictures | of_others | of_paths
type At = Int where 0 <= it < 4
type Edit = toggle(At) | crowd(Crowd) | keep(At) | leave_hole(At) | change_limit

fn crawls_with(copies: [Copy], struck: Set<Int>, crowd: Crowd) -> Crawls {
  var text = ""
  for i, it in copies {
    content = if it.is_shared and it.start is :club | :pictures { Text("ff") } else { "c{i}" }
    name = if it.is_page { "a.html" } else { "b.gif" }
    text.add(
      if struck.has(i) { "\n" } else { "{it.start.written}{name},2004-03-01,90,{content}\n" }
    )
  }

  start = match crowd {
    :none_at_all | :of_paths => "/"
    :of_club => "club.org/"
    :of_pictures => "img.club.org/"
    :of_others => "ads.example/"
  }

  // No host ever goes altogether, which would look like a site that had been renamed.
  for host in ["club.org", "img.club.org", "ads.example"] { text.add("{host}/z,2004-03-01,9,z\n") }
  for i in 0..if crowd == :none_at_all { 0 } else { 9 } {
    text.add("{start}{i},2004-03-01,9,{i}\n")
  }

  crawls_from(text, "")
}

test "no edit that leaves a copy listed drops its choice, or passes it to another address" (
  drawn: [Copy; 4],
  edits: [Edit; 12],
) {
  copies = Set.of(drawn).keys()
  var struck = Set<Int>(), crowd = Crowd.none_at_all, saved = Decisions {}

  // The choice that was last made on each line, and the lines whose choices must still hold.
  var chosen = Map<Int, Choice>(), holding = Set<Int>()
  for step in edits {
    before = crawls_with(copies, struck, crowd)
    match step {
      :toggle(at) => if not struck.swap_remove(at) {
        struck.add(at)
        holding.swap_remove(at)
      }
      :crowd(next) => crowd = next
      :change_limit => saved = saved.caught_up(before)
      :keep(at) | :leave_hole(at) => {
        line = before.captures.first_where(it => it.entry.line == at + 1 and at < copies.size)
          else continue
        id = merge.id_of(line)
        chosen[at] = if step is :keep(_) { :keep(id) } else { :give_up(id) }
        saved = saved.caught_up(before)
        saved.choose(line.address, chosen[at])
        for it in before.captures {
          if it.address == line.address { holding.swap_remove(it.entry.line - 1) }
        }

        holding.add(at)
      }
    }

    crawls = crawls_with(copies, struck, crowd)
    choices = in_force(crawls, saved.caught_up(crawls).filed)
    expect saved_work.of(saved).open(crawls) == saved.caught_up(crawls)
    for address, here in site.gather(crawls) {
      rivals = here.filter_map(it => chosen.get(it.entry.line - 1))
      is_settled = merge.is_settled(here, choices.get(address))
      if here.any(it => holding.has(it.entry.line - 1)) { expect is_settled }
      if is_settled {
        expect rivals.any(it => it.copy_id() == choices[address].copy_id())
      }

      if is_settled and rivals.size == 1 and here.any(it => holding.has(it.entry.line - 1)) {
        expect choices[address] == rivals[0]
      }
    }
  }
}

test "a choice holds when the lines are rewritten with another name for the site, or with none" {
  starts = ["/", "http://club.org/", "http://club.net/", ""]
  before = crawls_from("{each(starts)}a.pdf,2004-03-01,90,aa", "")
  after = crawls_from("{each(starts)}a.pdf,2004-03-01,90,aa", "")
  var saved = Decisions {}.caught_up(before)
  saved.choose("/a.pdf", :give_up(merge.id_of(before.captures[0])))
  expect left_out(after, saved.caught_up(after).filed) == ["/a.pdf"]
}

test "where an edit brings two choices together, the one that was there holds until they part" {
  lines = "/a.pdf,2004-03-01,90,aa\nads.example/a.pdf,2004-03-01,90,bb\n"
  (apart, together) =
    (crawls_from(lines, ""), crawls_from("{lines}ads.example/z,2004-03-01,9,z", ""))
  var saved = Decisions {}.caught_up(apart)
  for it in apart.captures { saved.choose(it.address, :keep(merge.id_of(it))) }

  met = saved.caught_up(together)
  expect met.filed[:holding("/a.pdf")].copy_id().content == "bb"
  expect met.caught_up(together) == met and met.caught_up(apart) == saved
}

test "a choice that had lapsed doesn't outrank the one that was made after it" {
  (line, club, pictures) =
    ("/a.pdf,2004-03-01,90,aa", "club.org/z,2004-03-01,9,z", "img.club.org/z,2004-03-01,9,z")
  first = crawls_from("{line}\n{club}\n{club}", "")
  id = merge.id_of(first.captures[0])
  var saved = Decisions {}.caught_up(first)
  saved.choose("/a.pdf", :give_up(id))
  saved = saved.caught_up(crawls_from("{club}\n{pictures}\n{pictures}", ""))
  saved.choose("/a.pdf", :keep(id))
  expect saved.caught_up(crawls_from("{line}\n{club}\n{pictures}", "")).filed[:holding("/a.pdf")]
    == :keep(id)
}

// Each of these is the front page under some of the places, but for the last.
table Page   | written: Str {
  host       | "http://old.example/"
  member     | "http://old.example/ann/"
  index      | "http://old.example/ann/index.html"
  on_mirror  | "http://mirror.example/sites/ann/"
  from_top   | "/"
  in_listing | "index.html"
  article    | "http://old.example/ann/a.html"
}

data Seen { page: Page, is_shared: Bool, is_refused: Bool }
type Row = Int where 0 <= it < 5
type Move = say(Row, Verdict?) | set(Setting) | rename(Bool)

fn crawls_seen(lines: [Seen], decided: Decisions, is_crowded: Bool) -> Crawls {
  var text = "url,time,size,hash,status\n"
  for it in lines {
    content = if it.is_shared { "ff" } else { "ee" }
    text.add("{it.page.written},2004-03-01,90,{content},{if it.is_refused { 404 } else { 200 }}\n")
  }

  for i in 0..if is_crowded { 9 } else { 1 } {
    text.add("mirror.example/{i},2004-03-01,9,{i},200\n")
  }

  crawls_from(text, "", given: decided.settings.given())
}

fn judged_lines(crawls: Crawls, decided: Decisions) -> List<Capture> {
  site.survey(crawls, decided.verdicts).values().flatten().sorted_by(it => it.entry.line)
}

test "a verdict stays with the copies that it was given for, however the places change" (
  lines: [Seen; 5],
  moves: [Move; 10],
) {
  var is_crowded = false, decided = Decisions {}
  var crawls = crawls_seen(lines, decided, is_crowded)
  var said = List.filled<Verdict?>(lines.size, none)
  decided = decided.caught_up(crawls)
  for move in moves {
    match move {
      :say(row, verdict) => {
        judged = judged_lines(crawls, decided)
        subject = judged[row].subject()
        match verdict {
          some(given) => decided.pass_verdict(subject, given, site.gather(crawls), crawls.places)
          none => decided.forget_verdict(subject)
        }

        for i in 0..lines.size {
          if judged[i].subject() == subject { said[i] = verdict }
        }
      }
      :set(setting) => {
        decided.settings.places = setting.given.lines
        decided.settings.moves_index_pages = setting.has_switch
        now = crawls_seen(lines, decided, is_crowded).places
        decided.refile(crawls.captures, Change { was: crawls.places, now })
      }
      :rename(crowds) => is_crowded = crowds
    }

    crawls = crawls_seen(lines, decided, is_crowded)
    expect saved_work.of(decided).open(crawls) == decided.caught_up(crawls)
    decided = decided.caught_up(crawls)
    copies = judged_lines(crawls, decided)[..lines.size]
    for it in copies {
      met = copies
        .filter(twin => twin.address == it.address and twin.content == it.content)
        .filter_map(twin => said[twin.entry.line - 2])
      expect decided.verdicts.on(it.subject())
        == if met.has(:error) { some(:error) } else { met.first() }
    }
  }
}

// A front page has been called real, and its stand-in hasn't.
fn with_real_front_page(crawls: Crawls) -> Decisions {
  var decided = Decisions {}.caught_up(crawls)
  decided.pass_verdict(
    judged_lines(crawls, decided)[0].subject(),
    :real,
    site.gather(crawls),
    crawls.places,
  )
  decided
}

fn stand_ins_from(start: Str) -> Crawls {
  crawls_from("{start}index.html,2004-03-01,90,ff\n{start}ann/,2004-03-01,90,ff", "")
}

fn good_addresses(crawls: Crawls, saved: Decisions) -> List<Text> {
  judged_lines(crawls, saved.caught_up(crawls))
    .filter(it => it.health == :good)
    .map(it => it.address)
}

test "a verdict holds when the lines are rewritten with another name for the site, or with none" {
  starts = ["/", "http://club.org/", "http://club.net/", ""]
  saved = with_real_front_page(stand_ins_from(each(starts)))
  expect good_addresses(stand_ins_from(each(starts)), saved) == ["/index.html"]
}

test "a verdict stays put, though its lines were away while the home was given" {
  listed = stand_ins_from("http://club.org/")
  var saved = with_real_front_page(listed)
  saved.settings.places = "club.org/ann"
  saved.refile([], Change { was: listed.places, now: saved.settings.given() })
  expect good_addresses(Crawls { ..listed, places: saved.settings.given() }, saved)
    == ["/index.html"]
}
