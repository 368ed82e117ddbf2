// Everything that the volunteer has decided. It's one value, so that it can be saved and undone.
import format { Flat }
import json { Json }
import time { Date }
import ./address as addresses
import ./assembly { Limit }
import ./capture { Capture, Crawls }
import ./merge { Choices }
import ./places { Places }
import ./propose { Era }
import ./refiling { Change }
import ./site { Files }
import ./verdict_refiling
import ./verdicts { Subject, Verdict, Verdicts }

pub table Unit | length: Duration | singular: Str {
  minutes      | 1m               | "minute"
  hours        | 1h               | "hour"
  days         | 24h              | "day"
}

pub type Amount = Int where 1 <= it <= 99_999, "Give a whole number from 1 to 99,999."

pub data Decisions {
  choices: Choices = Map(),
  verdicts: Flat<Verdicts> = Flat(Verdicts {}),
  amount: Amount = 30,
  unit: Unit = :days,
  era: Era = :later,
  // "Where the site lived", as it was typed.
  places: Text = "",
  moves_index_pages: Bool = false,
  // Whatever was captured after this day is late.
  last_day: Date? = none,
  // The name that these addresses leave out, which an edit may have changed since they were saved.
  site_name: Text? = none,
}

pub Decisions is Json

pub fn Decisions.limit(self) -> Limit { @unit.length * @amount }

pub fn Decisions.limit_in_words(self) -> Text { @amount.with_noun(@unit.singular, @unit.name) }

pub fn Decisions.given(self) -> Places { places.of(@places, moves_index_pages: @moves_index_pages) }

pub fn Decisions.is_blank(self) -> Bool { self == Decisions { site_name: @site_name } }

// Saved decisions, as they apply to the inventories now. An edit doesn't rewrite what's saved, so
// nothing is lost to the states that a text goes through as it's typed.
pub fn Decisions.caught_up(self, crawls: Crawls) -> Decisions {
  // Older saved work may spell an address's punctuation another way.
  var decided = Decisions { ..self, choices: Choices() }
  for address, choice in @choices { decided.choices[addresses.respell(address)] = choice }

  host = crawls.places.host
  has_waiting = @choices.any((address, _) => refiling.is_waiting(address, host))
  if @site_name != host or (has_waiting and @given().host.is_empty()) {
    decided.refile(crawls.captures, refiling.since(@site_name, crawls))
  }

  decided
}

pub fn Decisions.refile(edit self, captures: [Capture], change: Change) {
  @choices = refiling.refiled(@choices, captures, change)
  if change.was != change.now {
    @verdicts.value = verdict_refiling.refiled(@verdicts.value, captures, change)
  }

  @site_name = change.now.host
}

// A copy that was kept by hand is let go once the volunteer calls it an error page.
pub fn Decisions.pass_verdict(
  edit self,
  subject: Subject,
  verdict: Verdict,
  files: Files,
  places: Places,
) {
  claim has_only_judged(self, old self, subject, verdict)
  claim every address: Text {
    @choices.get(address)
      == if verdict == :error and keeps_by_hand(old self, address, subject, files, places) {
        none
      } else {
        (old @choices).get(address)
      }
  }

  @verdicts.value.set(subject, verdict)
  if verdict != :error { return }
  @choices.retain((address, choice) => {
    is_judged_apart = files.get(where_copies_are(address, files, places)) is some(copies)
      and copies.any(it => it.content == subject.content and it.reach != subject.reach)
    is_judged_apart or not (choice is :keep(id) and id.content == subject.content)
  })
}

// A choice that's set aside has its copy at the moved address.
fn where_copies_are(address: Str, files: Files, places: Places) -> Text {
  if files.has(address) { address } else { places.moved(address) }
}

pub fn Decisions.forget_verdict(edit self, subject: Subject) {
  claim has_only_judged(self, old self, subject, none) and identical(@choices, old @choices)

  @verdicts.value.set(subject, none)
}

// The subject has this verdict, and the other verdicts and the settings are as they were.
spec fn has_only_judged(
  now: Decisions,
  was: Decisions,
  subject: Subject,
  verdict: Verdict?,
) -> Bool {
  now.amount == was.amount
    and now.unit == was.unit
    and now.era == was.era
    and now.places == was.places
    and now.moves_index_pages == was.moves_index_pages
    and now.last_day == was.last_day
    and every other: Subject {
      now.verdicts.value.on(other)
        == if subject.covers(other) { verdict } else { was.verdicts.value.on(other) }
    }
}

spec fn keeps_by_hand(
  decided: Decisions,
  address: Str,
  subject: Subject,
  files: Files,
  places: Places,
) -> Bool {
  decided.choices.get(address) is some(:keep(id))
    and id.content == subject.content
    and if files.get(where_copies_are(address, files, places)) is some(copies) {
      every it in copies {
        if it.content == id.content { it.subject() == subject }
      }
    }
}

expect Decisions {}.limit() == 720h
expect Decisions { amount: 90, unit: :minutes }.limit() == 1.5h
expect Decisions { amount: 1, unit: :hours }.limit_in_words() == "1 hour"
