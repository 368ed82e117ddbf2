// What the volunteer can count on after giving a verdict, or taking one back.
import ./capture { Capture, Crawls }
import ./decisions { Decisions }
import ./health { Health }
import ./kind
import ./places { Places }
import ./plan
import ./recognize
import ./site { Files }
import ./verdicts { Subject, Verdict }

// What the buttons call. With no verdict, that's "Take that back". This isn't a spec function,
// since a proof may only suppose that an ordinary one returns.
fn press(
  decided: Decisions,
  subject: Subject,
  verdict: Verdict?,
  files: Files,
  places: Places,
) -> Decisions {
  var changed = decided
  match verdict {
    some(given) => changed.pass_verdict(subject, given, files, places)
    none => changed.forget_verdict(subject)
  }

  changed
}

// Whatever was said before, a verdict holds for every copy that it's about, and for no other.
// Taking it back leaves those copies to the evidence. A late copy stays late.
pub proof fn verdicts_take_effect(
  captures: [Capture],
  places: Places,
  decided: Decisions,
  files: Files,
  verdict: Verdict?,
  target: Size,
  i: Size,
) {
  require target < captures.size and i < captures.size
  claim if recognize.by_evidence(captures, places.home) returns found
      and recognize.judge(captures, places.home, decided.verdicts) returns before {
    if press(decided, before[target].subject(), verdict, files, places) returns changed {
      if recognize.judge(captures, places.home, changed.verdicts) returns after {
        after[i].health == match verdict {
          _ if captures[i].is_late() => Health.late
          _ if before[i].subject() != before[target].subject() => before[i].health
          some(:real) => Health.good
          some(:error) => Health.error(:marked_by_hand)
          none => found[i]
        }
      }
    }
  }
}

// So a verdict on a suspect front page changes how no other file is judged, and a verdict on
// another file doesn't change how that front page is.
pub proof fn front_page_is_judged_apart(
  captures: [Capture],
  places: Places,
  decided: Decisions,
  files: Files,
  verdict: Verdict?,
  front: Size,
  other: Size,
  is_on_front: Bool,
) {
  require front < captures.size and kind.is_front_page(captures[front].address, places.home)
  require other < captures.size and not kind.is_front_page(captures[other].address, places.home)

  spec target = if is_on_front { front } else { other }
  spec bystander = if is_on_front { other } else { front }
  claim if recognize.by_evidence(captures, places.home) returns found
      and found[front] is :suspect(_) {
    if recognize.judge(captures, places.home, decided.verdicts) returns before {
      if press(decided, before[target].subject(), verdict, files, places) returns changed {
        if recognize.judge(captures, places.home, changed.verdicts) returns after {
          after[bystander].health == before[bystander].health
        }
      }
    }
  }

  verdicts_take_effect(captures, places, decided, files, verdict, target, bystander)
}

// Once a copy is called an error page, its content isn't kept at that address, even if it had been
// kept there by hand.
pub proof fn marked_copies_are_let_go(crawls: Crawls, decided: Decisions, marked: Capture) {
  claim if site.survey(crawls, decided.verdicts) returns before and site.is_filed(marked, before) {
    if press(decided, marked.subject(), some(:error), before, crawls.places) returns changed {
      if site.survey(crawls, changed.verdicts) returns after {
        if plan.make(
          after,
          changed.choices(after),
          changed.settings.limit(),
          changed.settings.era,
        ) returns made {
          if made.outcomes.get(marked.address) is some(:kept(it)) { it.content != marked.content }
        }
      }
    }
  }

  twins_are_judged_together(crawls, decided, marked)
  verdicts_reach_the_files(crawls, decided, marked, :error)
  files = site.survey(crawls, decided.verdicts)
  if site.is_filed(marked, files) {
    no_choice_keeps_it(decided, marked, files, crawls.places)
    pressed = press(decided, marked.subject(), some(:error), files, crawls.places)
    choices = pressed.choices(site.survey(crawls, pressed.verdicts))
    prove if choices.get(marked.address) is some(:keep(id)) { id.content != marked.content }
  }
}

// Once a copy is called real, a good copy is kept at its address, unless there's a choice there.
pub proof fn real_copies_fill_holes(crawls: Crawls, decided: Decisions, real: Capture) {
  require (every slot, _ in decided.filed { slot.key() != real.address }) and not real.is_late()
  claim if site.survey(crawls, decided.verdicts) returns before and site.is_filed(real, before) {
    if press(decided, real.subject(), some(:real), before, crawls.places) returns changed {
      if site.survey(crawls, changed.verdicts) returns after {
        if plan.make(
          after,
          changed.choices(after),
          changed.settings.limit(),
          changed.settings.era,
        ) returns made {
          made.outcomes.get(real.address) is some(:kept(it)) and it.health == :good
        }
      }
    }
  }

  verdicts_reach_the_files(crawls, decided, real, :real)
}

proof fn twins_are_judged_together(crawls: Crawls, decided: Decisions, one: Capture) {
  claim if site.survey(crawls, decided.verdicts) returns files and site.is_filed(one, files) {
    every it in files[one.address] {
      if it.content == one.content { it.reach == one.reach }
    }
  }
}

proof fn no_choice_keeps_it(decided: Decisions, marked: Capture, files: Files, places: Places) {
  require files.get(marked.address) is some(copies) and every it in copies {
    if it.content == marked.content { it.reach == marked.reach }
  }

  claim if press(decided, marked.subject(), some(:error), files, places) returns changed {
    every slot, choice in changed.filed {
      if slot.key() == marked.address and choice is :keep(id) { id.content != marked.content }
    }
  }
}

proof fn verdicts_reach_the_files(
  crawls: Crawls,
  decided: Decisions,
  on: Capture,
  verdict: Verdict,
) {
  claim if site.survey(crawls, decided.verdicts) returns before and site.is_filed(on, before) {
    if press(decided, on.subject(), verdict, before, crawls.places) returns changed {
      if site.survey(crawls, changed.verdicts) returns after {
        after.get(on.address) is some(copies)
          and (any it in copies { it.content == on.content and it.is_late() == on.is_late() })
          and every it in copies {
            if it.content == on.content and not it.is_late() {
              if verdict == :real { it.health == :good } else { it.health is :error(_) }
            }
          }
      }
    }
  }

  files = site.survey(crawls, decided.verdicts)
  if site.is_filed(on, files) {
    judged = recognize.judge(crawls.captures, crawls.places.home, decided.verdicts)
    prove judged.has(on)
    verdicts = press(decided, on.subject(), verdict, files, crawls.places).verdicts
    again = recognize.judge(crawls.captures, crawls.places.home, verdicts)
    prove any it in again {
      it.address == on.address and it.content == on.content and it.is_late() == on.is_late()
    }

    prove every it in again {
      if it.address == on.address and it.content == on.content {
        verdicts.on(it.subject()) == verdict
      }
    }
  }
}
