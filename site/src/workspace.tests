// A page can be miscompiled, so this presses the built page's buttons at random, and compares its
// downloads with a model that shares none of its code.
import test_tabs { BrowserTab }
import ./views/helpers { downloaded, open_with, show }

with test_tabs

table Name | address: Str  | sort: Str {
  home     | "/"           | "page"
  about    | "/about.html" | "page"
  logo     | "/logo.gif"   | "picture"
  style    | "/style.css"  | "style"
}

const lines_a_side = 3
const limit_minutes = 30 * 24 * 60

// A line's position among those of both crawls.
type At = Int where 0 <= it < 2 * lines_a_side

// The last of these is on the edge of the limit from the first, so minutes decide.
table Day | written: Str | shown: Str    | number: Int {
  early   | "2004-03-01" | "1 Mar 2004"  | 0
  late    | "2004-05-01" | "1 May 2004"  | 61
  edge    | "2004-03-31" | "31 Mar 2004" | 30
}

// A shared line has the fingerprint ff, and any other has one of its own.
type Flaw = sound | shared | refused | shared_and_refused

// What an earlier merge said of a line.
table Mark  | written: Str {
  blank     | ""
  mixed     | "mixed"
  unchecked | "unchecked"
  suspect   | "suspect"
  error     | "error page"
}

data Line { name: Name, day: Day, flaw: Flaw, mark: Mark, embeds: [Name; 2] }

type Grade = good | suspect | error
type Pick = keep(At) | hole
type Step = keep(At) | leave_hole(At) | mark(At) | call_real(At) | undo | reload

// What the volunteer has picked at each address, and said of each line.
data Work { picks: Map<Name, Pick> = Map(), said: Map<Int, Grade> = Map() }
data Model { lines: List<Line>, work: Work = Work {}, history: List<Work> = [] }

const positions: List<At> = [0, 1, 2, 3, 4, 5]

fn letter(at: At) -> Str {
  if at < lines_a_side { "A" } else { "B" }
}

fn Model.content(self, at: At) -> Text {
  if @lines[at].flaw is :shared | :shared_and_refused { "ff" } else { "c{at}" }
}

fn Model.is_refused(self, at: At) -> Bool { @lines[at].flaw is :refused | :shared_and_refused }

fn Model.is_plain_error(self, at: At) -> Bool { @is_refused(at) or @lines[at].mark == :error }

fn Model.listed_embeds(self, at: At) -> List<Name> {
  if @lines[at].name == :logo { [] } else { @lines[at].embeds[..] }
}

// Each line has a minute of its own, which tells its buttons from the others'.
fn Model.inventory(self, side: Str) -> Text {
  var text = "address,time,size,fingerprint,status,marks,embeds\n"
  for at in positions.filter(it => letter(it) == side) {
    line = @lines[at]
    status = if @is_refused(at) { 404 } else { 200 }
    embeds = @listed_embeds(at).map(name => name.address).join(" ")
    text.add("{line.name.address},{line.day.written} 00:0{at},10,{@content(at)},")
    text.add("{status},{line.mark.written},{embeds}\n")
  }

  text
}

fn Model.copies(self, name: Name) -> List<At> { positions.filter(at => @lines[at].name == name) }

fn Model.alike(self, at: At) -> List<At> { positions.filter(it => @content(it) == @content(at)) }

fn Model.twins(self, at: At) -> List<At> {
  @alike(at).filter(it => @lines[it].name == @lines[at].name)
}

fn Model.evidence(self, at: At) -> Grade {
  if @is_plain_error(at) { return :error }
  places = Set.of(@alike(at).map(it => @lines[it].name)).size
  if places >= 3 or @alike(at).any(it => @is_plain_error(it)) {
    return if @lines[at].name == :home { :suspect } else { :error }
  }

  if places == 2 or @lines[at].mark == :suspect { :suspect } else { :good }
}

fn Model.grade(self, at: At) -> Grade { @work.said.get(at) else @evidence(at) }

fn Model.is_suspect_front_page(self, at: At) -> Bool {
  @lines[at].name == :home and @twins(at).any(it => @evidence(it) == :suspect)
}

// The lines that a verdict on this one holds for.
fn Model.row_of(self, at: At) -> List<At> {
  @alike(at).filter(it => @is_suspect_front_page(it) == @is_suspect_front_page(at))
}

fn Model.row_name(self, at: At) -> Text {
  is_split = @is_suspect_front_page(at) and @row_of(at) != @alike(at)
  if is_split { "ff at the front page" } else { @content(at) }
}

fn Model.copy_name(self, at: At) -> Text {
  "{letter(at)}'s copy of {@lines[at].day.shown}, 00:0{at}"
}

fn press_in_dialog(tab: BrowserTab, name: Name, button: Str) {
  show(tab, "Side by side")
  tab.click(name.address)
  tab.click(button)
  tab.click("Close")
}

// Picking what's already picked goes back to the proposal.
fn Model.pick(edit self, tab: BrowserTab, name: Name, pick: Pick, button: Str) {
  if @work.picks.get(name) is some(picked) and picked == pick {
    press_in_dialog(tab, name, "Go back to the proposal")
    _ = @work.picks.swap_remove(name)
  } else {
    press_in_dialog(tab, name, button)
    @work.picks[name] = pick
  }
}

// If the page doesn't offer that verdict, this presses the button that it does offer.
fn Model.judge(edit self, tab: BrowserTab, at: At, is_real: Bool) {
  row = @row_of(at)
  has_row = @work.said.has(at) or row.any(it => @evidence(it) != :good)
  if @grade(at) != :error and not (is_real and has_row) {
    press_in_dialog(tab, @lines[at].name, "Mark as an error page: {@copy_name(at)}")
    for it in row { @work.said[it] = :error }
    @work.picks.retain((_, pick) => not (pick is :keep(kept) and row.has(kept)))
    return
  }

  show(tab, "Error pages")
  if @work.said.has(at) {
    tab.click("Take that back: {@row_name(at)}")
    @work.said.retain((it, _) => not row.any(other => other == it))
  } else {
    tab.click("It's real: {@row_name(at)}")
    for it in row { @work.said[it] = :good }
  }
}

fn Model.take_step(edit self, tab: BrowserTab, step: Step) {
  if step is not :undo | :reload { @history.push(@work) }
  match step {
    :keep(at) => @pick(tab, @lines[at].name, :keep(at), "Keep {@copy_name(at)}")
    :leave_hole(at) => @pick(tab, @lines[at].name, :hole, "Leave a hole")
    :mark(at) => @judge(tab, at, false)
    :call_real(at) => @judge(tab, at, true)
    :undo => if @history.pop() is some(earlier) {
      tab.click("Undo")
      @work = earlier
    }
    :reload => {
      tab.reload()
      @history.clear()
    }
  }
}

// The search may keep any of these.
fn Model.allowed(self, name: Name) -> List<At> {
  if @work.picks.get(name) is some(pick) {
    return if pick is :keep(at) { [at] } else { [] }
  }

  good = @copies(name).filter(at => @grade(at) == :good)
  if good.is_empty() { @copies(name).filter(at => @grade(at) == :suspect) } else { good }
}

fn Model.hole_at(self, name: Name) -> Text? {
  if not @allowed(name).is_empty() { return none }
  if @work.picks.has(name) { return "{name.address},Left out by you" }
  if not @copies(name).is_empty() { return "{name.address},Only error pages" }
  if positions.any(at => @listed_embeds(at).has(name)) {
    "{name.address},Never captured"
  } else {
    none
  }
}

fn Model.pieces(self, name: Name, kept: Map<Name, At>, depth: Int) -> List<Name> {
  at = kept.get(name) else return [name]
  if depth == 0 { return [name] }
  embeds = @twins(at).flat_map(it => @listed_embeds(it))
  embeds.flat_map(embed => @pieces(embed, kept, depth - 1)) + [name]
}

fn Model.has_unknown_pieces(self, at: At) -> Bool {
  @lines[at].name.sort != "picture" and @twins(at).all(it => @lines[it].mark == :unchecked)
}

fn Model.marks(self, name: Name, kept: Map<Name, At>) -> Text {
  var marks = List<Text>()
  if name.sort == "page" {
    pieces = @pieces(name, kept, Name.all.size - 1)
    minutes =
      pieces.filter_map(it => kept.get(it)).map(at => @lines[at].day.number * 24 * 60 + at).sorted()
    if minutes[minutes.size - 1] - minutes[0] > limit_minutes { marks.push("mixed") }
    if pieces.any(it => not kept.has(it)) { marks.push("incomplete") }
    if pieces.filter_map(it => kept.get(it)).any(at => @has_unknown_pieces(at)) {
      marks.push("unchecked")
    }
  } else if @has_unknown_pieces(kept[name]) {
    marks.push("unchecked")
  }

  if @grade(kept[name]) == :suspect { marks.push("suspect") }
  if @grade(kept[name]) == :error { marks.push("error page") }
  marks.join("; ")
}

test "the downloads follow every choice and verdict" (lines: [Line; 6], steps: [Step; 5]) {
  set_time_limit(20m)
  var model = Model { lines }
  tab = open_with(model.inventory("A"), model.inventory("B"))
  for step in steps { model.take_step(tab, step) }

  show(tab, "Result")
  expect downloaded(tab, "Download the list of holes").map(row => "{row[0]},{row[1]}")
    == Name.all.filter_map(name => model.hole_at(name))

  merged = downloaded(tab, "Download the merged inventory")
  names = Name.all.filter(name => not model.allowed(name).is_empty())
  expect merged.map(row => row[0]) == names.map(name => Text(name.address))

  var kept = Map<Name, At>()
  for i, name in names {
    row = merged[i]
    sources =
      model.allowed(name).filter(at => row[6] == letter(at) and row[7] == "{at % lines_a_side + 2}")
    expect sources.size == 1
    at = sources[0]
    expect row[1] == "{lines[at].day.written}T00:0{at}:00Z" and row[3] == model.content(at)
    kept[name] = at
  }

  expect merged.map(row => row[5]) == names.map(name => model.marks(name, kept))
}
