// The volunteer's work, which is saved in the browser, and all that follows from it.
import storage
import extra/undo
import ./rules/capture { Side }
import ./rules/decisions { Decisions }
import ./rules/doubts
import ./rules/inventory { Inventory }
import ./rules/merge { Choice }
import ./rules/older_work
import ./rules/plan as planning
import ./rules/reasons { Reason }
import ./rules/refiling { Change }
import ./rules/saved_work { SavedWork }
import ./rules/site
import ./rules/verdicts as verdict_rules { Subject, Verdict }

const example_a: Str = embed "example/a.csv"
const example_b: Str = embed "example/b.csv"

live saved_a =
  storage.slot("crawl-a", Text(""), shows_notice: false, on.outside_change: @edition += 1)

live saved_b =
  storage.slot("crawl-b", Text(""), shows_notice: false, on.outside_change: @edition += 1)

live saved_decisions =
  storage.slot("decisions", SavedWork {}, shows_notice: false, on.outside_change: @history.clear())

// It's cleared when another tab decides something, so that Undo can't erase that tab's work.
var history = undo.History<Decisions>.new()

// Goes up when the inventories are changed other than by typing, so that their fields start over.
pub var edition = 0

live text_a = @saved_a.value
live text_b = @saved_b.value
live inventory_a = inventory.read(@text_a)
live inventory_b = inventory.read(@text_b)

// Decisions outlast their inventories, and apply again when those are pasted back.
pub live is_blank = @text_a.is_blank() and @text_b.is_blank() and @saved.is_blank()

pub live is_ready = not @inventory_a.entries.is_empty() and not @inventory_b.entries.is_empty()
pub live has_save_failed = @saved_a.has_failed or @saved_b.has_failed or @saved_decisions.has_failed

live saved = @saved_decisions.value
pub live decided = @saved.open(@crawls)
pub live settings = @saved.settings.value

// The places, the last day and the verdicts have names of their own so that other decisions don't
// collect or survey the site again.
live given = @settings.given()
live last_day = @settings.last_day
pub live crawls = capture.collect(@inventory_a, @inventory_b, given: @given, last_day: @last_day)
pub live verdicts = @decided.verdicts
pub live files = site.survey(@crawls, @verdicts)
pub live choices = @decided.choices(@files)
pub live plan = planning.make(@files, @choices, @settings.limit(), @settings.era)
pub live mixed_pages = @plan.mixed_pages()
pub live open_doubts = doubts.find(@files, @choices, @plan, @settings.limit())
pub live set_aside = refiling.count_set_aside(@decided.filed, @crawls)

live unread = Set.of(@crawls.unread)

pub fn reason_for(address: Str) -> Reason {
  choice = @choices.get(address)
  reasons.of(@plan.outcomes[address], @files[address], choice, @settings.era, @unread.has(address))
}

pub fn decide(change: fn(edit Decisions)) {
  var changed = copy @decided
  change(edit changed)
  if changed == @decided { return }
  @history.record(@decided)
  save(changed)
}

fn save(changed: Decisions) { @saved_decisions.set(saved_work.of(changed)) }

pub fn set_places(text: Str, moves_index_pages: Bool) {
  decide(it => {
    it.settings.places = text
    it.settings.moves_index_pages = moves_index_pages
    now = capture.places_for(@inventory_a, @inventory_b, it.settings.given())
    it.refile(@crawls.captures, Change { was: @crawls.places, now })
  })
}

pub fn choose(address: Str, choice: Choice) { decide(it => it.choose(address, choice)) }

pub fn forget_choice(address: Str) { decide(it => it.forget_choice(address)) }

pub fn pass_verdict(subject: Subject, verdict: Verdict) {
  claim Decisions.pass_verdict(_, subject, verdict, _, _) called

  decide(it => it.pass_verdict(subject, verdict, @files, @crawls.places))
}

pub fn forget_verdict(subject: Subject) {
  claim Decisions.forget_verdict(_, subject) called

  decide(it => it.forget_verdict(subject))
}

pub live can_undo = @history.can_undo()
pub live can_redo = @history.can_redo()

pub fn undo_decision() {
  var restored = copy @decided
  if @history.undo(edit restored) { save(restored) }
}

pub fn redo_decision() {
  var restored = copy @decided
  if @history.redo(edit restored) { save(restored) }
}

pub fn text_of(side: Side) -> Text {
  if side == :a { @text_a } else { @text_b }
}

pub fn inventory_of(side: Side) -> Inventory {
  if side == :a { @inventory_a } else { @inventory_b }
}

pub fn write(side: Side, text: Text) {
  if text == text_of(side) { return }
  if older_work.needs_saving(@saved) and @is_ready { save(@decided) }
  if side == :a { @saved_a.set(text) } else { @saved_b.set(text) }
}

pub fn replace_inventory(side: Side, text: Text) {
  write(side, text)
  @edition += 1
}

pub fn load_example() { start_with(example_a, example_b) }

pub fn clear() { start_with("", "") }

fn start_with(a: Text, b: Text) {
  replace_inventory(:a, a)
  replace_inventory(:b, b)
  @saved_decisions.set(SavedWork {})
  @history.clear()
}
