// The first rule: a recognized error page never displaces a good capture automatically.
//
// `good_copies_win` is the rule itself. It would be true if nothing were ever recognized, so the
// next three say what can't pass for a good copy. It would also be true if no copy were ever good,
// so the last says what has to be one.
import time { Date }
import ./assembly { Limit }
import ./capture { Capture, Crawls }
import ./inventory { Inventory }
import ./merge { Choices }
import ./places { Places }
import ./plan
import ./propose { Era }
import ./recognize
import ./site { Files }
import ./verdicts { Verdicts }

// Where there's a good copy and no choice, a good copy is kept.
pub proof fn good_copies_win(files: Files, choices: Choices, limit: Limit, era: Era, at: Text) {
  require files.get(at) is some(copies) and any it in copies { it.health == :good }
  require not choices.has(at)
  claim if plan.make(files, choices, limit, era) returns made {
    made.outcomes.get(at) is some(:kept(it)) and it.health == :good
  }
}

// A line that gives itself away as an error page is never kept, unless it's chosen or called real.
pub proof fn plain_errors_are_never_kept(
  crawls: Crawls,
  verdicts: Verdicts,
  choices: Choices,
  limit: Limit,
  era: Era,
  at: Text,
) {
  require not choices.has(at)
  claim if site.survey(crawls, verdicts) returns files {
    if plan.make(files, choices, limit, era) returns made
        and made.outcomes.get(at) is some(:kept(it)) {
      not recognize.is_plainly_an_error(it) or verdicts.on(it.subject()) == some(:real)
    }
  }
}

// A line that says anything against itself never displaces a good copy, unless it's chosen or
// called real. That takes in a web page served as another kind of file, and an earlier merge's
// marks.
pub proof fn flawed_lines_lose(
  crawls: Crawls,
  verdicts: Verdicts,
  choices: Choices,
  limit: Limit,
  era: Era,
  at: Text,
) {
  require not choices.has(at)
  claim if site.survey(crawls, verdicts) returns files {
    if files.get(at) is some(copies) and any it in copies { it.health == :good } {
      if plan.make(files, choices, limit, era) returns made {
        made.outcomes.get(at) is some(:kept(it))
          and it.health == :good
          and (recognize.has_clean_line(it) or verdicts.on(it.subject()) == some(:real))
      }
    }
  }
}

// Nor does any twin of such a web page, or of a line that's marked as a suspect, however often it
// was captured.
pub proof fn suspect_content_loses(
  crawls: Crawls,
  verdicts: Verdicts,
  choices: Choices,
  limit: Limit,
  era: Era,
  accused: Capture,
) {
  require crawls.captures.has(accused) and recognize.taints_its_twins(accused)
  require not choices.has(accused.address)
  claim if site.survey(crawls, verdicts) returns files {
    if plan.make(files, choices, limit, era) returns made
        and made.outcomes.get(accused.address) is some(:kept(it))
        and it.content == accused.content
        and verdicts.on(it.subject()) != some(:real) {
      it.health is :suspect(_) and every other in files[accused.address] { other.health != :good }
    }
  }

  files = site.survey(crawls, verdicts)
  prove every it in files[accused.address] {
    if it.content == accused.content and it.health == :good {
      verdicts.on(it.subject()) == some(:real)
    }
  }
}

// A line that has no sign against it is good. So what's kept at its address has a clean line too,
// unless the volunteer has said otherwise.
pub proof fn clean_lines_win(
  a: Inventory,
  b: Inventory,
  given: Places,
  last_day: Date?,
  verdicts: Verdicts,
  choices: Choices,
  limit: Limit,
  era: Era,
  clean: Capture,
) {
  require not choices.has(clean.address) and not verdicts.calls_an_error(clean.content)
  claim if capture.collect(a, b, given: given, last_day: last_day) returns crawls
      and crawls.captures.has(clean)
      and recognize.has_no_sign(clean, crawls.captures) {
    if site.survey(crawls, verdicts) returns files {
      if plan.make(files, choices, limit, era) returns made {
        made.outcomes.get(clean.address) is some(:kept(it))
          and it.health == :good
          and (recognize.has_clean_line(it) or verdicts.on(it.subject()) == some(:real))
      }
    }
  }

  crawls = capture.collect(a, b, given: given, last_day: last_day)
  if crawls.captures.has(clean) and recognize.has_no_sign(clean, crawls.captures) {
    files = site.survey(crawls, verdicts)
    good_copies_win(files, choices, limit, era, clean.address)
  }
}
