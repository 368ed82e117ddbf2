// A page can be miscompiled, so this presses the built page's buttons at random, and compares its
// downloads with a model that shares none of its code.
import test_tabs { BrowserTab }
import ./rules/downloads { rows_of }
import ./views/helpers { holes_with_reasons, merged_sheet, open_with, press_at, set_last_day, show }

with test_tabs

table Name | address: Str  | sort: Str {
  front    | "/"           | "page"
  about    | "/about.html" | "page"
  logo     | "/logo.gif"   | "picture"
  style    | "/style.css"  | "style"
}

const lines_a_side = 3
const limit_minutes = 30 * 24 * 60

// A line's position among those of both crawls.
type At = Int where 0 <= it < 2 * lines_a_side

// The last of these is on the edge of the limit from the first, so minutes decide.
table Day | written: Str | shown: Str    | number: Int {
  early   | "2004-03-01" | "1 Mar 2004"  | 0
  late    | "2004-05-01" | "1 May 2004"  | 61
  edge    | "2004-03-31" | "31 Mar 2004" | 30
}

// A shared line has the fingerprint ff, and any other has one of its own.
type Flaw = sound | shared | refused | shared_and_refused

// What an earlier merge said of a line.
table Mark  | written: Str {
  blank     | ""
  mixed     | "mixed"
  unchecked | "unchecked"
  suspect   | "suspect"
  error     | "error page"
}

data Line { name: Name, day: Day, flaw: Flaw, mark: Mark, embeds: [Name; 2] }

type Grade = good | suspect | error
type Pick = keep(At) | hole
type Step = keep(At) | leave_hole(At) | mark(At) | call_real(At) | end_on(Day?) | undo | reload

// What the volunteer has picked at each address, said of each line, and given as the last day.
data Work { picks: Map<Name, Pick> = Map(), said: Map<Int, Grade> = Map(), last_day: Day? = none }
data Model { lines: List<Line>, work: Work = Work {}, history: List<Work> = [] }

const positions: List<At> = [0, 1, 2, 3, 4, 5]

fn letter(at: At) -> Str {
  if at < lines_a_side { "A" } else { "B" }
}

fn Model.content(self, at: At) -> Text {
  if @lines[at].flaw is :shared | :shared_and_refused { "ff" } else { "c{at}" }
}

fn Model.is_refused(self, at: At) -> Bool { @lines[at].flaw is :refused | :shared_and_refused }

fn Model.is_plain_error(self, at: At) -> Bool { @is_refused(at) or @lines[at].mark == :error }

fn Model.listed_embeds(self, at: At) -> List<Name> {
  if @lines[at].name == :logo { [] } else { @lines[at].embeds[..] }
}

// Each line has a minute of its own, which tells its buttons from the others'.
fn Model.inventory(self, side: Str) -> Text {
  var text = "address,time,size,fingerprint,status,marks,embeds\n"
  for at in positions.filter(it => letter(it) == side) {
    line = @lines[at]
    status = if @is_refused(at) { 404 } else { 200 }
    embeds = @listed_embeds(at).map(name => name.address).join(" ")
    text.add("{line.name.address},{line.day.written} 00:0{at},10,{@content(at)},")
    text.add("{status},{line.mark.written},{embeds}\n")
  }

  text
}

fn Model.is_late(self, at: At) -> Bool {
  @work.last_day is some(last) and @lines[at].day.number > last.number
}

fn Model.in_time(self, among: [At]) -> List<At> { among.filter(at => not @is_late(at)) }

fn Model.lines_at(self, name: Name) -> List<At> { positions.filter(at => @lines[at].name == name) }

fn Model.copies(self, name: Name) -> List<At> { @in_time(@lines_at(name)) }

fn Model.alike(self, at: At) -> List<At> { positions.filter(it => @content(it) == @content(at)) }

fn Model.twins(self, at: At) -> List<At> {
  @alike(at).filter(it => @lines[it].name == @lines[at].name)
}

fn Model.evidence(self, at: At) -> Grade {
  if @is_plain_error(at) { return :error }
  same = @in_time(@alike(at))
  addresses = Set.of(same.map(it => @lines[it].name)).size
  if addresses >= 3 or same.any(it => @is_plain_error(it)) {
    return if @lines[at].name == :front { :suspect } else { :error }
  }

  is_doubted = @in_time(@twins(at)).any(it => @lines[it].mark == :suspect)
  if addresses == 2 or is_doubted { :suspect } else { :good }
}

fn Model.grade(self, at: At) -> Grade { @work.said.get(at) else @evidence(at) }

// A front page that was judged apart while it was a suspect stays apart, whatever the date.
fn Model.is_front_page_apart(self, at: At) -> Bool {
  is_suspect = @in_time(@twins(at)).any(it => @evidence(it) == :suspect)
  was_judged_apart = @alike(at).any(it => @work.said.get(it) != @work.said.get(at))
  @lines[at].name == :front and (is_suspect or was_judged_apart)
}

// The lines that a verdict on this one holds for.
fn Model.row_of(self, at: At) -> List<At> {
  @alike(at).filter(it => @is_front_page_apart(it) == @is_front_page_apart(at))
}

fn Model.row_name(self, at: At) -> Text {
  is_split = @is_front_page_apart(at) and @in_time(@row_of(at)) != @in_time(@alike(at))
  if is_split { "ff at the front page" } else { @content(at) }
}

fn Model.copy_name(self, at: At) -> Text {
  "{letter(at)}'s copy of {@lines[at].day.shown}, 00:0{at}"
}

// Picking what's already picked goes back to the proposal.
fn Model.pick(edit self, tab: BrowserTab, name: Name, pick: Pick, button: Str) {
  if @work.picks.get(name) is some(picked) and picked == pick {
    press_at(tab, name.address, "Go back to the proposal")
    _ = @work.picks.swap_remove(name)
  } else {
    press_at(tab, name.address, button)
    @work.picks[name] = pick
  }
}

// If the page doesn't offer that verdict, this presses the button that it does offer.
fn Model.judge(edit self, tab: BrowserTab, at: At, is_real: Bool) {
  row = @row_of(at)
  has_row = @work.said.has(at) or @in_time(row).any(it => @evidence(it) != :good)
  if @grade(at) != :error and not (is_real and has_row) {
    press_at(tab, @lines[at].name.address, "Mark as an error page: {@copy_name(at)}")
    for it in row { @work.said[it] = :error }
    @work.picks.retain((_, pick) => not (pick is :keep(kept) and row.has(kept)))
    return
  }

  show(tab, "Error pages")
  if @work.said.has(at) {
    tab.click("Take that back: {@row_name(at)}")
    @work.said.retain((it, _) => not row.any(other => other == it))
  } else {
    tab.click("It's real: {@row_name(at)}")
    for it in row { @work.said[it] = :good }
  }
}

fn Model.take_step(edit self, tab: BrowserTab, step: Step) {
  before = copy @work
  match step {
    // The page has no button for a late line.
    :keep(at) | :leave_hole(at) | :mark(at) | :call_real(at) if @is_late(at) => {}
    :keep(at) => @pick(tab, @lines[at].name, :keep(at), "Keep {@copy_name(at)}")
    :leave_hole(at) => @pick(tab, @lines[at].name, :hole, "Leave a hole")
    :mark(at) => @judge(tab, at, false)
    :call_real(at) => @judge(tab, at, true)
    :end_on(day) => {
      set_last_day(tab, day?.written else "")
      @work.last_day = day
    }
    :undo => if @history.pop() is some(earlier) {
      tab.click("Undo")
      @work = earlier
    }
    :reload => {
      tab.reload()
      @history.clear()
    }
  }

  if step is not :undo and @work != before { @history.push(before) }
}

fn Model.is_left_out(self, name: Name) -> Bool { @work.picks.get(name) is some(:hole) }

// The search may keep any of these.
fn Model.allowed(self, name: Name) -> List<At> {
  if @is_left_out(name) { return [] }
  if @work.picks.get(name) is some(:keep(at)) and not @is_late(at) { return [at] }

  good = @copies(name).filter(at => @grade(at) == :good)
  if good.is_empty() { @copies(name).filter(at => @grade(at) == :suspect) } else { good }
}

fn Model.hole_at(self, name: Name) -> Text? {
  if not @allowed(name).is_empty() { return none }
  if @is_left_out(name) { return "{name.address},Left out by you" }
  if not @copies(name).is_empty() { return "{name.address},Only error pages" }
  if not @lines_at(name).is_empty() { return "{name.address},Only late captures" }
  if positions.any(at => @listed_embeds(at).has(name)) {
    "{name.address},Never captured"
  } else {
    none
  }
}

fn Model.pieces(self, name: Name, kept: Map<Name, At>, depth: Int) -> List<Name> {
  at = kept.get(name) else return [name]
  if depth == 0 { return [name] }
  embeds = @twins(at).flat_map(it => @listed_embeds(it))
  embeds.flat_map(embed => @pieces(embed, kept, depth - 1)) + [name]
}

fn Model.has_unknown_pieces(self, at: At) -> Bool {
  @lines[at].name.sort != "picture" and @twins(at).all(it => @lines[it].mark == :unchecked)
}

fn Model.marks(self, name: Name, kept: Map<Name, At>) -> Text {
  var marks = List<Text>()
  if name.sort == "page" {
    pieces = @pieces(name, kept, Name.all.size - 1)
    minutes =
      pieces.filter_map(it => kept.get(it)).map(at => @lines[at].day.number * 24 * 60 + at).sorted()
    if minutes[minutes.size - 1] - minutes[0] > limit_minutes { marks.push("mixed") }
    if pieces.any(it => not kept.has(it)) { marks.push("incomplete") }
    if pieces.filter_map(it => kept.get(it)).any(at => @has_unknown_pieces(at)) {
      marks.push("unchecked")
    }
  } else if @has_unknown_pieces(kept[name]) {
    marks.push("unchecked")
  }

  if @grade(kept[name]) == :suspect { marks.push("suspect") }
  if @grade(kept[name]) == :error { marks.push("error page") }
  marks.join("; ")
}

test "the downloads follow every choice, verdict and date" (lines: [Line; 6], steps: [Step; 6]) {
  set_time_limit(30m)
  var model = Model { lines }
  tab = open_with(model.inventory("A"), model.inventory("B"))
  for step in steps { model.take_step(tab, step) }

  expect holes_with_reasons(tab) == Name.all.filter_map(name => model.hole_at(name))

  merged = rows_of(merged_sheet(tab))
  names = Name.all.filter(name => not model.allowed(name).is_empty())
  expect merged.map(row => row["address"]) == names.map(name => Text(name.address))

  var kept = Map<Name, At>()
  for i, name in names {
    row = merged[i]
    sources = model.allowed(name)
      .filter(at => row["crawl"] == letter(at) and row["line"] == "{at % lines_a_side + 2}")
    expect sources.size == 1
    at = sources[0]
    expect row["time"] == "{lines[at].day.written}T00:0{at}:00Z"
      and row["fingerprint"] == model.content(at)
    kept[name] = at
  }

  expect merged.map(row => row["marks"]) == names.map(name => model.marks(name, kept))
}
