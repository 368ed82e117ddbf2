// What the volunteer can count on after giving a verdict, or taking one back.
import ./capture { Capture }
import ./decisions { Decisions }
import ./health { Health }
import ./kind
import ./recognize
import ./site { Files }
import ./verdicts { Subject, Verdict }

// What the buttons call. With no verdict, that's "Take that back". This isn't a spec function,
// since a proof may only suppose that an ordinary one returns.
fn press(decided: Decisions, subject: Subject, verdict: Verdict?, files: Files) -> Decisions {
  var changed = decided
  match verdict {
    some(given) => changed.pass_verdict(subject, given, files)
    none => changed.forget_verdict(subject)
  }

  changed
}

// Whatever was said before, a verdict holds for every copy that it's about, and for no other.
// Taking it back leaves those copies to the evidence.
pub proof fn verdicts_take_effect(
  captures: [Capture],
  decided: Decisions,
  files: Files,
  verdict: Verdict?,
  target: Size,
  i: Size,
) {
  require target < captures.size and i < captures.size
  claim if recognize.by_evidence(captures) returns found
      and recognize.judge(captures, decided.verdicts.value) returns before {
    if press(decided, before[target].subject(), verdict, files) returns changed {
      if recognize.judge(captures, changed.verdicts.value) returns after {
        after[i].health == match verdict {
          _ if before[i].subject() != before[target].subject() => before[i].health
          some(:real) => Health.good
          some(:error) => Health.error(:marked_by_hand)
          none => found[i]
        }
      }
    }
  }
}

// So a verdict on a suspect front page changes how no other file is judged, and a verdict on
// another file doesn't change how that front page is.
pub proof fn front_page_is_judged_apart(
  captures: [Capture],
  decided: Decisions,
  files: Files,
  verdict: Verdict?,
  front: Size,
  other: Size,
  is_on_front: Bool,
) {
  require front < captures.size and kind.is_front_page(captures[front].address)
  require other < captures.size and not kind.is_front_page(captures[other].address)

  spec target = if is_on_front { front } else { other }
  spec bystander = if is_on_front { other } else { front }
  claim if recognize.by_evidence(captures) returns found and found[front] is :suspect(_) {
    if recognize.judge(captures, decided.verdicts.value) returns before {
      if press(decided, before[target].subject(), verdict, files) returns changed {
        if recognize.judge(captures, changed.verdicts.value) returns after {
          after[bystander].health == before[bystander].health
        }
      }
    }
  }
}
