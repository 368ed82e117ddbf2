// Everything that the volunteer has decided. It's one value, so that it can be saved and undone.
import ./capture { Capture, Crawls }
import ./merge { Choice, Choices }
import ./places { Places }
import ./refiling { Change }
import ./settings { Settings }
import ./site { Files }
import ./slots { Filed, Slot }
import ./verdict_refiling
import ./verdicts { Subject, Verdict, Verdicts }

pub data Decisions {
  filed: Filed = Map(),
  verdicts: Verdicts = Verdicts {},
  settings: Settings = Settings {},
  // The name that these addresses leave out, which an edit may have changed since they were saved.
  site_name: Text = "",
}

// The choices that the merge goes by.
pub fn Decisions.choices(self, files: Files) -> Choices { slots.in_force(@filed, files) }

pub fn Decisions.choose(edit self, address: Str, choice: Choice) {
  @filed[slots.of(address, @site_name)] = choice
}

pub fn Decisions.forget_choice(edit self, address: Str) {
  _ = @filed.swap_remove(slots.of(address, @site_name))
}

// Saved decisions, as they apply to the inventories now. An edit doesn't rewrite what's saved, so
// nothing is lost to the states that a text goes through as it's typed.
pub fn Decisions.caught_up(self, crawls: Crawls) -> Decisions {
  var decided = self
  host = crawls.places.host

  // While the name is a guess, a choice that waits may take over from one that has since gone.
  has_waiting = @filed.any((slot, _) => slot is :waiting(_))
  if @site_name != host or (has_waiting and @settings.given().host.is_empty()) {
    decided.refile(crawls.captures, refiling.since(@site_name, crawls))
  }

  decided
}

pub fn Decisions.refile(edit self, captures: [Capture], change: Change) {
  @filed = refiling.refiled(@filed, captures, change)
  if change.was != change.now {
    @verdicts = verdict_refiling.refiled(@verdicts, captures, change)
  }

  @site_name = change.now.host
}

// A copy that was kept by hand is let go once the volunteer calls it an error page.
pub fn Decisions.pass_verdict(
  edit self,
  subject: Subject,
  verdict: Verdict,
  files: Files,
  places: Places,
) {
  claim has_only_judged(self, old self, subject, verdict)
  claim every slot: Slot {
    @filed.get(slot)
      == if verdict == :error and keeps_by_hand(old self, slot, subject, files, places) {
        none
      } else {
        (old @filed).get(slot)
      }
  }

  @verdicts.set(subject, verdict)
  if verdict != :error { return }
  @filed.retain((slot, choice) => {
    is_judged_apart = files.get(where_copies_are(slot, files, places)) is some(copies)
      and copies.any(it => it.content == subject.content and it.reach != subject.reach)
    is_judged_apart or not (choice is :keep(id) and id.content == subject.content)
  })
}

// A choice that's set aside has its copy at the moved address.
fn where_copies_are(slot: Slot, files: Files, places: Places) -> Text {
  if files.has(slot.key()) { slot.key() } else { places.moved(slot.key()) }
}

pub fn Decisions.forget_verdict(edit self, subject: Subject) {
  claim has_only_judged(self, old self, subject, none) and identical(@filed, old @filed)

  @verdicts.set(subject, none)
}

// The subject has this verdict, and the other verdicts and the settings are as they were.
spec fn has_only_judged(
  now: Decisions,
  was: Decisions,
  subject: Subject,
  verdict: Verdict?,
) -> Bool {
  now.settings == was.settings and every other: Subject {
    now.verdicts.on(other) == if subject.covers(other) { verdict } else { was.verdicts.on(other) }
  }
}

spec fn keeps_by_hand(
  decided: Decisions,
  slot: Slot,
  subject: Subject,
  files: Files,
  places: Places,
) -> Bool {
  decided.filed.get(slot) is some(:keep(id))
    and id.content == subject.content
    and if files.get(where_copies_are(slot, files, places)) is some(copies) {
      every it in copies {
        if it.content == id.content { it.subject() == subject }
      }
    }
}
